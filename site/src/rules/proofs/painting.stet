// Each brush does the same to a cell as to its next copy, so the copies stay alike.
part of brush

spec fn is_fourfold_edit(panel: Panel, targets: [Spot]) -> Bool {
  turning.has_alike_copies(panel) and turning.are_copies(panel, targets)
}

spec fn have_one_size(one: Panel, other: Panel) -> Bool {
  one.width == other.width and one.height == other.height
}

proof fn targets_go_round(panel: Panel, targets: [Spot], spot: Spot) {
  require is_fourfold_edit(panel, targets) and panel.has(spot)

  spec next = turning.turned_spot(panel, spot)
  claim targets.has(next) == targets.has(spot) and panel.at(next).looks_like(panel.at(spot))
}

spec fn is_erased(before: Panel, after: Panel, targets: [Spot]) -> Bool {
  have_one_size(before, after) and every spot: Spot {
    after.at(spot)
      == if targets.has(spot) and before.is_ink(spot) { Cell {} } else { before.at(spot) }
  }
}

proof fn erasing_goes_round(before: Panel, after: Panel, targets: [Spot]) {
  require is_erased(before, after, targets)
  claim if is_fourfold_edit(before, targets) { turning.has_alike_copies(after) }

  if is_fourfold_edit(before, targets) {
    prove every spot: Spot {
      if after.has(spot) { turning.cell_goes_round(after, spot) }
    } by {
      targets_go_round(before, targets, spot)
    }
  }
}

spec fn is_marked(before: Panel, after: Panel, targets: [Spot], is_protected: Bool) -> Bool {
  have_one_size(before, after) and every spot: Spot {
    was = before.at(spot)
    after.at(spot) == if targets.has(spot) { Cell { ..was, is_protected } } else { was }
  }
}

// Just these spots and their copies have been marked.
spec fn is_marked_around(before: Design, after: Panel, spots: [Spot], is_protected: Bool) -> Bool {
  have_one_size(before.panel, after) and every spot: Spot {
    was = before.panel.at(spot)
    is_target = any from in spots { before.panel.has(from) and before.is_copy(from, spot) }
    after.at(spot) == if is_target { Cell { ..was, is_protected } } else { was }
  }
}

proof fn marking_goes_round(before: Panel, after: Panel, targets: [Spot], is_protected: Bool) {
  require is_marked(before, after, targets, is_protected)
  claim if is_fourfold_edit(before, targets) { turning.has_alike_copies(after) }

  if is_fourfold_edit(before, targets) {
    prove every spot: Spot {
      if after.has(spot) { turning.cell_goes_round(after, spot) }
    } by {
      targets_go_round(before, targets, spot)
    }
  }
}

spec fn is_on_stroke(panel: Panel, targets: [Spot], spot: Spot) -> Bool {
  any target in targets { panel.is_one_stroke(spot, target) }
}

spec fn is_stretched(before: Panel, after: Panel, targets: [Spot], may_stretch: Bool) -> Bool {
  have_one_size(before, after) and every spot: Spot {
    was = before.at(spot)
    after.at(spot)
      == if was.stroke is some(stroke) and is_on_stroke(before, targets, spot) {
        Cell { ..was, stroke: Stroke { ..stroke, may_stretch } }
      } else {
        was
      }
  }
}

proof fn stretching_goes_round(before: Panel, after: Panel, targets: [Spot], may_stretch: Bool) {
  require if absorbs(before, before) { is_stretched(before, after, targets, may_stretch) }
  claim if is_fourfold_edit(before, targets) { turning.has_alike_copies(after) }

  if is_fourfold_edit(before, targets) {
    copies_absorb_themselves(before)
    prove targets == [targets[0], targets[1], targets[2], targets[3]]
    prove every spot: Spot {
      if after.has(spot) { turning.cell_goes_round(after, spot) }
    } by {
      targets_go_round(before, targets, spot)
      turning.strokes_turn_together(before, spot, targets[0])
      turning.strokes_turn_together(before, spot, targets[1])
      turning.strokes_turn_together(before, spot, targets[2])
      turning.strokes_turn_together(before, spot, targets[3])
      prove is_on_stroke(before, targets, spot)
        == is_on_stroke(before, targets, turning.turned_spot(before, spot))
    }

    same_strokes_go_round(before, after)
  }
}

// If all the ink keeps its number, copies that look alike are alike.
proof fn same_strokes_go_round(before: Panel, after: Panel) {
  require turning.has_alike_copies(before) and turning.cells_go_round(after)
  require have_one_size(before, after) and every spot: Spot {
    if after.is_ink(spot) { after.at(spot).stroke?.id == before.at(spot).stroke?.id }
  }

  require every a: Spot {
    every b: Spot {
      if after.is_one_stroke(a, b) and before.at(a).stroke == before.at(b).stroke {
        after.at(a).stroke == after.at(b).stroke
      }
    }
  }

  claim turning.strokes_go_round(after)

  prove every a: Spot {
    every b: Spot {
      if after.is_one_stroke(a, b) { turning.turn_to_one_stroke(after, a, b) }
    }
  } by {
    turning.strokes_turn_together(before, a, b)
  }
}

spec fn Brush.suits(self, design: Design) -> Bool {
  if design.is_fourfold and self is :ink(inks) { inks.go_round(design.panel) }
}

// A quarter turn takes each of the four strokes to the next, and only the middle has the spare.
spec fn Inks.go_round(self, panel: Panel) -> Bool {
  @are_alike() and every spot: Spot {
    if panel.has(spot) { @go_round_at(panel, spot) }
  }
}

spec fn Inks.are_alike(self) -> Bool {
  @strokes is [a, b, c, d]
    and a.may_stretch == b.may_stretch
    and b.may_stretch == c.may_stretch
    and c.may_stretch == d.may_stretch
    and (a == b) == (b == c)
    and (b == c) == (c == d)
    and (c == d) == (d == a)
    and (a == c) == (b == d)
    and a.id != @spare_id
    and b.id != @spare_id
    and c.id != @spare_id
    and d.id != @spare_id
}

spec fn Inks.go_round_at(self, panel: Panel, spot: Spot) -> Bool {
  require panel.has(spot)

  (id, next) = (panel.at(spot).stroke?.id, turning.turned_spot(panel, spot))
  onward = panel.at(next).stroke
  @strokes is [a, b, c, d]
    and (id != a.id or onward == b)
    and (id != b.id or onward == c)
    and (id != c.id or onward == d)
    and (id != d.id or onward == a)
    and (id != @spare_id or next == spot)
}

spec fn is_above_all(panel: Panel, id: Int) -> Bool {
  every spot: Spot {
    if panel.at(spot).stroke is some(stroke) { stroke.id < id }
  }
}

spec fn Inks.cell_for(self, targets: [Spot], spot: Spot) -> Cell {
  require @strokes.size == 4 and targets.size == 4

  if targets[0] == targets[1] and @strokes[0] != @strokes[1] {
    return Cell { stroke: Stroke { ..@strokes[0], id: @spare_id } }
  }

  if spot == targets[0] { return Cell { stroke: @strokes[0] } }
  if spot == targets[1] { return Cell { stroke: @strokes[1] } }
  Cell { stroke: @strokes[if spot == targets[2] { 2 } else { 3 }] }
}

spec fn is_inked(before: Panel, after: Panel, targets: [Spot], done: Int, inks: Inks) -> Bool {
  require inks.strokes.size == 4 and targets.size == 4 and 0 <= done <= 4

  have_one_size(before, after) and every spot: Spot {
    is_new = targets[..done].has(spot) and not before.is_ink(spot)
    after.at(spot) == if is_new { inks.cell_for(targets, spot) } else { before.at(spot) }
  }
}

proof fn ink_goes_round(before: Panel, after: Panel, targets: [Spot], inks: Inks) {
  require is_fourfold_edit(before, targets) and inks.go_round(before)
  require is_inked(before, after, targets, 4, inks)
  claim turning.has_alike_copies(after) and inks.go_round(after)

  prove every spot: Spot {
    if after.has(spot) {
      turning.cell_goes_round(after, spot) and inks.go_round_at(after, spot)
    }
  } by {
    inked_cell_goes_round(before, after, targets, inks, spot)
  }

  prove every a: Spot {
    every b: Spot {
      if after.is_one_stroke(a, b) { turning.turn_to_one_stroke(after, a, b) }
    }
  }
}

proof fn inked_cell_goes_round(
  before: Panel,
  after: Panel,
  targets: [Spot],
  inks: Inks,
  spot: Spot,
) {
  require is_fourfold_edit(before, targets) and inks.go_round(before)
  require is_inked(before, after, targets, 4, inks) and before.has(spot)

  spec next = turning.turned_spot(before, spot)
  claim turning.cell_goes_round(after, spot) and inks.go_round_at(after, spot)
  claim after.at(spot) == inks.cell_for(targets, spot)
    or (after.at(spot) == before.at(spot) and after.at(next) == before.at(next))

  targets_go_round(before, targets, spot)
  prove inks.go_round_at(before, spot)
}

// A copy of a gap is a gap, so reserving one protects no ink.
proof fn copies_have_like_ink(design: Design, spot: Spot, other: Spot) {
  require design.panel.has(spot) and design.is_copy(spot, other)
  claim design.panel.is_ink(other) == design.panel.is_ink(spot)

  if design.is_fourfold {
    next = turning.turned_spot(design.panel, spot)
    opposite = turning.turned_spot(design.panel, next)
    prove turning.cell_goes_round(design.panel, spot)
    prove turning.cell_goes_round(design.panel, next)
    prove turning.cell_goes_round(design.panel, opposite)
  }
}
