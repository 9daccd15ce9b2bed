// What the student's own tools do to a design.
import ./design { Design }
import ./panel { Cell, Panel, Spot, Stroke }
import ./review { Join }
import ./strokes
import ./turning

part proofs/joining
part proofs/painting

pub type Tool = ink | erase | protect | stretch

// A brush is a tool that has been put down. The first cell decides what the whole drag does: which
// stroke it paints in each copy of the word, or whether it sets a mark or clears it.
type Brush = ink(Inks) | erase | protect(Bool) | stretch(Bool)

// The middle cell is in all four copies. If their strokes differ, it's a stroke by itself, with the
// spare number, since giving it to one of them would make that copy unlike the others.
data Inks { strokes: List<Stroke>, spare_id: Int }

// A drag paints on a draft, so it can be dropped without a trace, or kept as one step of history.
pub type Drag { brush: Brush, pub readonly last: Spot, pub readonly draft: Design }
  claim @brush.suits(@draft)

pub fn Drag.new(design: Design, tool: Tool, spot: Spot) -> Drag {
  claim result.draft.is_fourfold == design.is_fourfold

  brush = Brush.at(design, tool, spot)
  Drag { brush, last: spot, draft: brush.painted(design, [spot]) }
}

pub fn Drag.move_to(edit self, spot: Spot) {
  claim @draft.is_fourfold == old @draft.is_fourfold

  @draft = @brush.painted(@draft, path(@last, spot))
  @last = spot
}

// The cells after `from`, as far as `to`. They go side by side, however fast the pointer moved, so
// a drag is always one stroke.
fn path(from: Spot, to: Spot) -> List<Spot> {
  var spot = from, spots = List<Spot>()
  while spot != to {
    (across, down) = (to.x - spot.x, to.y - spot.y)
    spot = if across.abs() >= down.abs() {
      spot.step(if across > 0 { :right } else { :left })
    } else {
      spot.step(if down > 0 { :down } else { :up })
    }

    spots.push(spot)
  }

  spots
}

fn Brush.at(design: Design, tool: Tool, spot: Spot) -> Brush {
  claim result.suits(design)

  cell = design.panel.at(spot)
  match tool {
    :ink => :ink(Inks.at(design, spot))
    :erase => :erase
    :protect => :protect(not cell.is_protected)
    :stretch => :stretch(cell.stroke?.may_stretch != true)
  }
}

// A drag that begins on or beside a stroke continues it, and any other begins a new one.
fn Inks.at(design: Design, spot: Spot) -> Inks {
  claim if design.is_fourfold { result.go_round(design.panel) }

  panel = design.panel
  spare_id = unused_id(panel)
  if ([spot] + spot.neighbors(:side)).first_where(it => panel.is_ink(it)) is some(start) {
    cells = design.copies(start).map(it => panel.at(it))
    return Inks { strokes: cells.map(it => it.stroke else panic("the copies differ")), spare_id }
  }

  count = if design.is_fourfold { 4 } else { 1 }
  Inks { strokes: List.filled_by(count, i => Stroke { id: spare_id + 1 + i }), spare_id }
}

fn unused_id(panel: Panel) -> Int {
  claim is_above_all(panel, result)

  var unused = 0
  for spot in panel.spots() {
    if panel.at(spot).stroke is some(stroke) { unused = max(unused, stroke.id + 1) }
  }

  unused
}

// Protection is from suggestions. The student may still paint or erase a protected cell, which then
// loses its mark.
fn Brush.painted(self, design: Design, spots: [Spot]) -> Design {
  proved require @suits(design)
  claim @suits(result) and result.is_fourfold == design.is_fourfold
  claim if self is :protect(is_protected) {
    is_marked_around(design, result.panel, spots, is_protected)
  }

  var panel = copy design.panel
  for done, spot in spots {
    invariant if self is :protect(is_protected) {
      is_marked_around(design, panel, spots[..done], is_protected)
    }

    invariant if design.is_fourfold { turning.has_alike_copies(panel) }
    invariant if design.is_fourfold and self is :ink(inks) { inks.go_round(panel) }

    if not panel.has(spot) { continue }
    targets = design.copies(spot)
    match self {
      :ink(inks) => lay_ink(edit panel, targets, inks)
      :erase => erase(edit panel, targets)
      :protect(is_protected) => protect(edit panel, targets, is_protected)
      :stretch(may_stretch) => stretch(edit panel, targets, may_stretch)
    }
  }

  Design(panel, is_fourfold: design.is_fourfold)
}

fn lay_ink(edit panel: Panel, targets: [Spot], inks: Inks) {
  claim if is_fourfold_edit(old panel, targets) and inks.go_round(old panel) {
    turning.has_alike_copies(panel) and inks.go_round(panel)
  }

  is_shared = targets.size > 1 and targets[0] == targets[1] and inks.strokes[0] != inks.strokes[1]
  for i, target in targets {
    invariant if inks.strokes.size == 4 and targets.size == 4 {
      is_inked(old panel, panel, targets, i, inks)
    }

    if panel.is_ink(target) { continue }
    stroke = if is_shared {
      Stroke { ..inks.strokes[0], id: inks.spare_id }
    } else {
      inks.strokes[i]
    }

    panel.put(target, Cell { stroke })
  }

  prove if is_fourfold_edit(old panel, targets) and inks.go_round(old panel) {
    turning.has_alike_copies(panel) and inks.go_round(panel)
  } by {
    ink_goes_round(old panel, panel, targets, inks)
  }
}

fn erase(edit panel: Panel, targets: [Spot]) {
  claim if is_fourfold_edit(old panel, targets) { turning.has_alike_copies(panel) }

  for target in targets {
    if panel.is_ink(target) { panel.put(target, Cell {}) }
  }

  proof erasing_goes_round(old panel, panel, targets)
}

fn protect(edit panel: Panel, targets: [Spot], is_protected: Bool) {
  claim if is_fourfold_edit(old panel, targets) { turning.has_alike_copies(panel) }

  for target in targets { panel.put(target, Cell { ..panel.at(target), is_protected }) }

  proof marking_goes_round(old panel, panel, targets, is_protected)
}

fn stretch(edit panel: Panel, targets: [Spot], may_stretch: Bool) {
  claim if is_fourfold_edit(old panel, targets) { turning.has_alike_copies(panel) }

  for target in targets {
    if panel.at(target).stroke is some(stroke) and stroke.may_stretch != may_stretch {
      replace_stroke(edit panel, stroke.id, Stroke { ..stroke, may_stretch })
    }
  }

  proof stretching_goes_round(old panel, panel, targets, may_stretch)
}

fn replace_stroke(edit panel: Panel, id: Int, stroke: Stroke) {
  claim is_replaced(old panel, panel, id, stroke)

  spots = panel.spots()
  for done, spot in spots {
    invariant every other: Spot {
      was = (old panel).at(other)
      panel.at(other)
        == if spots[..done].has(other) and was.stroke?.id == id {
          Cell { ..was, stroke }
        } else {
          was
        }
    }

    cell = panel.at(spot)
    if cell.stroke?.id == id { panel.put(spot, Cell { ..cell, stroke }) }
  }
}

// Makes one stroke of two that were meant to meet. It may stretch only if both could.
pub fn keep_join(edit design: Design, join: Join) {
  claim design.is_fourfold == old design.is_fourfold

  // No ink or protection changes, and nothing that was fixed is set free.
  claim if strokes.are_whole(old design.panel) {
    every spot: Spot {
      is_no_freer(design.panel.at(spot), (old design.panel).at(spot))
    }
  }

  claim if strokes.are_whole(old design.panel) { unites(design.panel, join.from, join.to) }

  if not design.panel.has(join.from) or not design.panel.has(join.to) { return }
  (starts, ends) = (design.copies(join.from), design.copies(join.to))
  var panel = copy design.panel
  merge_strokes(edit panel, starts, ends)
  proof merges_go_round(design.panel, panel, starts, ends)
  design = Design(panel, is_fourfold: design.is_fourfold)
}

// Merges the stroke at each start with the one at its end.
fn merge_strokes(edit panel: Panel, starts: [Spot], ends: [Spot]) {
  require starts.size == ends.size
  claim if absorbs(old panel, old panel) { is_least_merge(old panel, panel, starts, ends) }

  for i, start in starts {
    // The pairs so far are merged, and nothing else is.
    invariant if absorbs(old panel, old panel) {
      is_least_merge(old panel, panel, starts[..i], ends)
    }

    one = panel.at(start).stroke else continue
    other = panel.at(ends[i]).stroke else continue
    spec before = panel
    if one.may_stretch {
      replace_stroke(edit panel, one.id, other)
      proof merge_is_least(before, panel, start, ends[i])
    } else {
      replace_stroke(edit panel, other.id, one)
      proof merge_is_least(before, panel, ends[i], start)
    }

    proof merges_add_up(old panel, before, panel, starts, ends, i)
  }
}

// Protects a gap of a loop that was meant, such as the eye of a letter.
pub fn keep_loop(edit design: Design, gap: Spot) {
  claim design.is_fourfold == old design.is_fourfold
  claim have_one_size(old design.panel, design.panel)
  claim if (old design).panel.has(gap) {
    every spot: Spot {
      was = (old design).panel.at(spot)
      design.panel.at(spot)
        == if (old design).is_copy(gap, spot) { Cell { ..was, is_protected: true } } else { was }
    }
  }

  design = Brush.protect(true).painted(design, [gap])
}

// Protects the cells of a pocket. The list of pockets follows a drag that's under way, so one of
// them may still be ink here, and that's left alone.
pub fn reserve(edit design: Design, cells: [Spot]) {
  claim design.is_fourfold == old design.is_fourfold
  claim have_one_size(old design.panel, design.panel)
  claim every spot: Spot {
    was = (old design).panel.at(spot)
    is_wanted = any gap in cells {
      (old design).panel.has(gap)
        and not (old design).panel.is_ink(gap)
        and (old design).is_copy(gap, spot)
    }

    design.panel.at(spot) == if is_wanted { Cell { ..was, is_protected: true } } else { was }
  }

  // The lettering is as it was, in every copy.
  claim every spot: Spot {
    if (old design).panel.is_ink(spot) or design.panel.is_ink(spot) {
      design.panel.at(spot) == (old design).panel.at(spot)
    }
  }

  prove every gap: Spot {
    every spot: Spot {
      if design.panel.has(gap) and design.is_copy(gap, spot) {
        design.panel.is_ink(spot) == design.panel.is_ink(gap)
      }
    }
  } by {
    copies_have_like_ink(design, gap, spot)
  }

  gaps = cells.filter(spot => not design.panel.is_ink(spot))
  design = Brush.protect(true).painted(design, gaps)
}

pub fn let_all_stretch(edit design: Design) {
  design = Brush.stretch(true).painted(design, design.panel.ink())
}
