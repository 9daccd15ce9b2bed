part of design

// A stroke is in one piece, and a walk along it is still one after a quarter turn.
proof fn copies_outlast_renumbering(before: Panel, after: Panel) {
  require turning.has_alike_copies(before)
  require strokes.is_same_lettering(before, after) and strokes.are_whole(after)
  claim turning.has_alike_copies(after)

  looks_go_round(before, after)
  prove every walk: Walk {
    if walk.spots.size > 0
        and after.is_ink(walk.spots[0])
        and strokes.runs_along(after, walk.spots) {
      turn_to_one_stroke(after, walk.spots[0], walk.spots[walk.spots.size - 1])
    }
  } by {
    walk_turns(before, after, walk.spots, walk.spots.size - 1)
  }
}

proof fn looks_go_round(before: Panel, after: Panel) {
  require turning.cells_go_round(before) and before.looks_like(after)
  claim turning.cells_go_round(after)

  prove every spot: Spot {
    if after.has(spot) {
      after.at(turning.turned_spot(after, spot)).looks_like(after.at(spot))
    }
  } by {
    next = turning.turned_spot(before, spot)
    prove before.has(spot) and before.at(next).looks_like(before.at(spot))
    prove before.at(spot).looks_like(after.at(spot)) and before.at(next).looks_like(after.at(next))
  }
}

spec fn turn_to_one_stroke(panel: Panel, a: Spot, b: Spot) -> Bool {
  panel.has(a)
    and panel.has(b)
    and panel.at(turning.turned_spot(panel, a)).stroke
      == panel.at(turning.turned_spot(panel, b)).stroke
}

proof fn walk_turns(before: Panel, after: Panel, walk: [Spot], steps: Int) {
  require turning.has_alike_copies(before) and strokes.is_same_lettering(before, after)
  require 0 <= steps < walk.size and after.is_ink(walk[0]) and strokes.runs_along(after, walk)
  claim turn_to_one_stroke(after, walk[0], walk[steps])

  if steps > 0 {
    walk_turns(before, after, walk, steps - 1)
    (a, b) = (walk[steps - 1], walk[steps])
    prove strokes.run_on(before, a, b)
    prove strokes.run_on(before, turning.turned_spot(before, a), turning.turned_spot(before, b))
  }
}
