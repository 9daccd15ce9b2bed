// Keep merges the four pairs of strokes one after another, and a later pair may include a stroke
// that's just been merged. But the outcome merges no more than it has to. The same outcome, turned,
// merges the same four pairs, so the two agree.
part of brush

spec fn is_replaced(before: Panel, after: Panel, id: Int, stroke: Stroke) -> Bool {
  after.width == before.width and after.height == before.height and every spot: Spot {
    was = before.at(spot)
    after.at(spot) == if was.stroke?.id == id { Cell { ..was, stroke } } else { was }
  }
}

// `merged` is `panel` with some strokes made one, and perhaps fixed. A panel absorbs itself if each
// of its strokes may stretch all over or not at all.
spec fn absorbs(merged: Panel, panel: Panel) -> Bool {
  merged.width == panel.width
    and merged.height == panel.height
    and (every spot: Spot { is_no_freer(merged.at(spot), panel.at(spot)) })
    and every a: Spot {
      every b: Spot {
        if panel.is_one_stroke(a, b) { merged.at(a).stroke == merged.at(b).stroke }
      }
    }
}

spec fn is_no_freer(cell: Cell, was: Cell) -> Bool {
  cell.is_ink() == was.is_ink()
    and cell.is_protected == was.is_protected
    and if cell.stroke?.may_stretch == true { was.stroke?.may_stretch == true }
}

spec fn unites(panel: Panel, a: Spot, b: Spot) -> Bool {
  if panel.is_ink(a) and panel.is_ink(b) { panel.at(a).stroke == panel.at(b).stroke }
}

spec fn is_merge(panel: Panel, merged: Panel, starts: [Spot], ends: [Spot]) -> Bool {
  absorbs(merged, panel)
    and starts.size <= ends.size
    and every i in 0..starts.size { unites(merged, starts[i], ends[i]) }
}

spec fn is_least_merge(panel: Panel, merged: Panel, starts: [Spot], ends: [Spot]) -> Bool {
  is_merge(panel, merged, starts, ends) and every other: Panel {
    if is_merge(panel, other, starts, ends) { absorbs(other, merged) }
  }
}

spec fn is_least_step(before: Panel, after: Panel, a: Spot, b: Spot) -> Bool {
  absorbs(after, before) and absorbs(after, after) and unites(after, a, b) and every other: Panel {
    if absorbs(other, before) and unites(other, a, b) { absorbs(other, after) }
  }
}

proof fn merge_is_least(before: Panel, after: Panel, lost: Spot, kept: Spot) {
  require before.at(lost).stroke is some(one)
    and before.at(kept).stroke is some(other)
    and (one.may_stretch or not other.may_stretch)
    and is_replaced(before, after, one.id, other)
  claim if absorbs(before, before) {
    is_least_step(before, after, lost, kept) and is_least_step(before, after, kept, lost)
  }
}

proof fn merges_add_up(
  first: Panel,
  before: Panel,
  after: Panel,
  starts: [Spot],
  ends: [Spot],
  i: Int,
) {
  require 0 <= i < starts.size and starts.size == ends.size
  claim if is_least_merge(first, before, starts[..i], ends)
      and is_least_step(before, after, starts[i], ends[i]) {
    is_least_merge(first, after, starts[..i + 1], ends)
  }
}

proof fn merges_go_round(before: Panel, after: Panel, starts: [Spot], ends: [Spot]) {
  require if absorbs(before, before) { is_least_merge(before, after, starts, ends) }

  spec applies = turning.has_alike_copies(before)
    and turning.are_copies(before, starts)
    and turning.are_copies(before, ends)
  claim if applies { turning.has_alike_copies(after) }

  if applies {
    copies_absorb_themselves(before)
    back = turned_back(after)
    turned_merge_is_merge(before, after, back, starts, ends)
    absorbed_copies_are_alike(after, back)
  }
}

proof fn copies_absorb_themselves(panel: Panel) {
  require turning.has_alike_copies(panel)
  claim absorbs(panel, panel)
}

spec fn is_turned_back(panel: Panel, back: Panel) -> Bool {
  back.width == panel.height and back.height == panel.width and every spot: Spot {
    if panel.has(spot) { back.at(spot) == panel.at(turning.turned_spot(panel, spot)) }
  }
}

spec fn turned_back(panel: Panel) -> Panel {
  require panel.width == panel.height
  claim is_turned_back(panel, result)

  once = turning.turned(panel)
  twice = turning.turned(once)
  thrice = turning.turned(twice)
  prove every spot: Spot {
    if panel.has(spot) {
      thrice.at(spot) == panel.at(turning.turned_spot(panel, spot))
    }
  } by {
    a = turning.turned_spot(panel, spot)
    b = turning.turned_spot(panel, a)
    c = turning.turned_spot(once, b)
    prove panel.has(a) and once.at(b) == panel.at(a)
    prove once.has(b) and twice.at(c) == once.at(b)
    prove twice.has(c) and thrice.at(turning.turned_spot(twice, c)) == twice.at(c)
  }

  thrice
}

proof fn turned_merge_is_merge(
  before: Panel,
  after: Panel,
  back: Panel,
  starts: [Spot],
  ends: [Spot],
) {
  require turning.has_alike_copies(before) and is_turned_back(after, back)
  require turning.are_copies(before, starts) and turning.are_copies(before, ends)
  require is_merge(before, after, starts, ends)
  claim is_merge(before, back, starts, ends)

  prove every spot: Spot {
    if before.has(spot) { is_no_freer(back.at(spot), before.at(spot)) }
  } by {
    next = turning.turned_spot(before, spot)
    prove after.has(spot) and back.at(spot) == after.at(next)
    prove is_no_freer(after.at(next), before.at(next))
  }

  prove every a: Spot {
    every b: Spot {
      if before.is_one_stroke(a, b) { back.at(a).stroke == back.at(b).stroke }
    }
  } by {
    turning.strokes_turn_together(before, a, b)
    prove after.has(a) and after.has(b)
  }

  prove every i in 0..4 { unites(back, starts[i], ends[i]) } by {
    prove after.has(starts[i]) and after.has(ends[i])
    prove unites(after, starts[(i + 1) % 4], ends[(i + 1) % 4])
  }
}

proof fn absorbed_copies_are_alike(panel: Panel, back: Panel) {
  require is_turned_back(panel, back) and absorbs(back, panel)
  claim turning.has_alike_copies(panel)

  // No cell is freer than the one before it, all the way round.
  prove every a: Spot {
    if panel.has(a) {
      panel.at(turning.turned_spot(panel, a)).looks_like(panel.at(a))
    }
  } by {
    b = turning.turned_spot(panel, a)
    c = turning.turned_spot(panel, b)
    d = turning.turned_spot(panel, c)
    prove panel.has(a) and is_no_freer(back.at(a), panel.at(a)) and back.at(a) == panel.at(b)
    prove panel.has(b) and is_no_freer(back.at(b), panel.at(b)) and back.at(b) == panel.at(c)
    prove panel.has(c) and is_no_freer(back.at(c), panel.at(c)) and back.at(c) == panel.at(d)
    prove panel.has(d) and is_no_freer(back.at(d), panel.at(d)) and back.at(d) == panel.at(a)
  }
}
