part of design

// A stroke is in one piece, and a walk along it is still one after a quarter turn.
proof fn copies_outlast_renumbering(before: Panel, after: Panel) {
  require turning.has_alike_copies(before)
  require strokes.is_same_lettering(before, after) and strokes.are_whole(after)
  claim turning.has_alike_copies(after)

  looks_go_round(before, after)
  prove every walk: Walk {
    if walk.spots.size > 0
        and after.is_ink(walk.spots[0])
        and strokes.runs_along(after, walk.spots) {
      turning.turn_to_one_stroke(after, walk.spots[0], walk.spots[walk.spots.size - 1])
    }
  } by {
    walk_turns(before, after, walk.spots, walk.spots.size - 1)
  }
}

proof fn looks_go_round(before: Panel, after: Panel) {
  require turning.cells_go_round(before) and before.looks_like(after)
  claim turning.cells_go_round(after)

  prove every spot: Spot {
    if after.has(spot) { turning.cell_goes_round(after, spot) }
  } by {
    next = turning.turned_spot(before, spot)
    prove before.has(spot) and before.at(next).looks_like(before.at(spot))
    prove before.at(spot).looks_like(after.at(spot)) and before.at(next).looks_like(after.at(next))
  }
}

proof fn walk_turns(before: Panel, after: Panel, walk: [Spot], steps: Int) {
  require turning.has_alike_copies(before) and strokes.is_same_lettering(before, after)
  require 0 <= steps < walk.size and after.is_ink(walk[0]) and strokes.runs_along(after, walk)
  claim turning.turn_to_one_stroke(after, walk[0], walk[steps])

  if steps > 0 {
    walk_turns(before, after, walk, steps - 1)
    (a, b) = (walk[steps - 1], walk[steps])
    prove strokes.run_on(before, a, b)
    prove strokes.run_on(before, turning.turned_spot(before, a), turning.turned_spot(before, b))
  }
}

proof fn copies_outlast_turning(before: Panel, after: Panel) {
  require turning.is_turned(before, after)
  claim if turning.has_alike_copies(before) { turning.has_alike_copies(after) }

  if turning.has_alike_copies(before) {
    prove every a: Spot {
      every b: Spot {
        if after.has(a) and after.has(b) { go_round(after, a, b) }
      }
    } by {
      (old_a, old_b) =
        (Spot { x: a.y, y: after.width - 1 - a.x }, Spot { x: b.y, y: after.width - 1 - b.x })
      prove before.has(a) and before.has(b) and before.has(old_a) and before.has(old_b)
      prove go_round(before, old_a, old_b)
    }

    prove every spot: Spot {
      if after.has(spot) { go_round(after, spot, spot) }
    }
  }
}

spec fn go_round(panel: Panel, a: Spot, b: Spot) -> Bool {
  turning.cell_goes_round(panel, a)
    and if panel.is_one_stroke(a, b) { turning.turn_to_one_stroke(panel, a, b) }
}

// The new panel has the same center.
proof fn copies_outlast_resizing(before: Panel, after: Panel, margin: Distance) {
  require turning.has_alike_copies(before) and is_shifted(before, after, margin, margin)
  require after.width == before.width - 2 * margin and after.height == after.width
  claim turning.has_alike_copies(after)

  prove every a: Spot {
    every b: Spot {
      if after.has(a) and after.has(b) { go_round(after, a, b) }
    }
  } by {
    old_a = Spot { x: a.x + margin, y: a.y + margin }
    old_b = Spot { x: b.x + margin, y: b.y + margin }
    shifted_cell_turns(before, after, margin, a, old_a)
    shifted_cell_turns(before, after, margin, b, old_b)
  }
}

proof fn shifted_cell_turns(before: Panel, after: Panel, margin: Distance, spot: Spot, was: Spot) {
  require is_shifted(before, after, margin, margin) and before.width == before.height
  require after.width == before.width - 2 * margin and after.height == after.width
  require after.has(spot) and was.x == spot.x + margin and was.y == spot.y + margin

  spec next = turning.turned_spot(after, spot)
  claim after.at(spot) == before.at(was)
  claim after.at(next)
    == if before.has(was) { before.at(turning.turned_spot(before, was)) } else { Cell {} }

  cell_is_shifted(before, after, margin, next)
}

proof fn cell_is_shifted(before: Panel, after: Panel, margin: Distance, spot: Spot) {
  require is_shifted(before, after, margin, margin) and after.has(spot)
  claim after.at(spot) == before.at(Spot { x: spot.x + margin, y: spot.y + margin })
}

// The lettering reaches as far toward each edge as toward the next.
proof fn marks_go_round(panel: Panel, marked: [Spot]) {
  require turning.cells_go_round(panel)
  require every spot: Spot { marked.has(spot) == not panel.at(spot).is_blank() }
  claim every spot in marked {
    panel.has(spot) and marked.has(turning.turned_spot(panel, spot))
  }
}
