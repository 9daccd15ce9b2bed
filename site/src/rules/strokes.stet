// Finds which cells belong together.
import ./panel { Contact, Panel, Spot, Walk, leads }

part proofs/strokes

// Sorts spots into patches. Two neighbors are in the same patch if `belong_together` says so.
pub fn patches(
  spots: [Spot],
  contact: Contact,
  belong_together: pure fn(Spot, Spot) -> Bool,
) -> List<List<Spot>> {
  claim is_shared_out(spots, result)

  // No patch stops short of a neighbor that belongs with it.
  claim every i, patch in result {
    every j, other in result {
      every a in patch {
        every b in other {
          if a.meets(b, contact) and belong_together(a, b) { j <= i }
        }
      }
    }
  }

  // Each patch has grown from its first spot.
  claim every patch in result {
    patch.size > 0 and every i in 1..patch.size {
      any j in 0..i {
        patch[j].meets(patch[i], contact) and belong_together(patch[j], patch[i])
      }
    }
  }

  var unvisited = Set.of(spots), found = List<List<Spot>>()
  for done, start in spots {
    invariant every spot in spots[..done] { not unvisited.has(spot) }
    invariant every spot: Spot {
      spots.has(spot) == (unvisited.has(spot) or any patch in found { patch.has(spot) })
    }

    invariant are_apart(found)
    invariant every patch in found {
      every a in patch {
        not unvisited.has(a) and every b: Spot {
          if a.meets(b, contact) and belong_together(a, b) { not unvisited.has(b) }
        }
      }
    }

    if unvisited.has(start) {
      found.push(take_patch(edit unvisited, start, contact, belong_together))
    }
  }

  found
}

// Takes out `start`, and all that can be reached from it.
fn take_patch(
  edit unvisited: Set<Spot>,
  start: Spot,
  contact: Contact,
  belong_together: pure fn(Spot, Spot) -> Bool,
) -> List<Spot> {
  proved require unvisited.has(start)
  claim is_taken_from(old unvisited, unvisited, result)
  claim every a in result {
    every b: Spot {
      if a.meets(b, contact) and belong_together(a, b) { not unvisited.has(b) }
    }
  }

  claim result.size > 0 and every i in 1..result.size {
    any j in 0..i {
      result[j].meets(result[i], contact) and belong_together(result[j], result[i])
    }
  }

  unvisited.swap_remove(start)
  var patch: List<Spot> = [start], next = 0
  while next < patch.size {
    invariant 0 <= next <= patch.size and is_taken_from(old unvisited, unvisited, patch)
    invariant every i in 0..next {
      every b: Spot {
        if patch[i].meets(b, contact) and belong_together(patch[i], b) { not unvisited.has(b) }
      }
    }

    invariant patch.size > 0 and every i in 1..patch.size {
      any j in 0..i {
        patch[j].meets(patch[i], contact) and belong_together(patch[j], patch[i])
      }
    }

    decreases unvisited.size + patch.size - next

    spot = patch[next]
    neighbors = spot.neighbors(contact)
    spec earlier = patch
    spec left = unvisited
    for tried, neighbor in neighbors {
      invariant unvisited.size + patch.size == left.size + earlier.size
      invariant earlier.is_prefix_of(patch) and is_taken_from(old unvisited, unvisited, patch)
      invariant every b: Spot {
        if unvisited.has(b) { left.has(b) }
      }

      invariant every b in neighbors[..tried] {
        if belong_together(spot, b) { not unvisited.has(b) }
      }

      invariant every i in earlier.size..patch.size {
        spot.meets(patch[i], contact) and belong_together(spot, patch[i])
      }

      if unvisited.has(neighbor) and belong_together(spot, neighbor) {
        unvisited.swap_remove(neighbor)
        patch.push(neighbor)
      }
    }

    prove patch[next] == spot
    next += 1
  }

  patch
}

// Each spot is in just one patch, and the patches have no others.
spec fn is_shared_out(spots: [Spot], found: [List<Spot>]) -> Bool {
  are_apart(found) and every spot: Spot {
    spots.has(spot) == any patch in found { patch.has(spot) }
  }
}

pub spec fn are_apart(found: [List<Spot>]) -> Bool {
  every i, patch in found {
    every j, other in found {
      every spot in patch { i == j or not other.has(spot) }
    }
  }
}

// The cells of each stroke.
pub fn all(panel: Panel) -> List<List<Spot>> {
  claim are_strokes(panel, result)

  patches(panel.ink(), :side, (a, b) => panel.at(a).stroke == panel.at(b).stroke)
}

// Numbers the strokes from 0, so that one that the eraser has cut in two becomes two strokes.
pub fn renumber(edit panel: Panel) {
  claim is_same_lettering(old panel, panel)
  claim are_whole(panel)
  claim every spot: Spot {
    if panel.at(spot).stroke is some(stroke) { 0 <= stroke.id < Size.max_items() }
  }

  found = all(panel)
  for id, spots in found {
    for done, spot in spots {
      invariant (old panel).looks_like(panel)
      invariant every i in 0..id { has_number(panel, found[i], i) }
      invariant has_number(panel, spots[..done], id)

      panel.put(spot, panel.at(spot).numbered(id))
    }
  }

  proof numbers_are_right(old panel, panel, found)
}

// The panels differ only in the numbers of their strokes. Two cells that share a side are one
// stroke in both or in neither, so no join has been made or hidden.
pub spec fn is_same_lettering(one: Panel, other: Panel) -> Bool {
  one.looks_like(other) and every a: Spot {
    every b: Spot { run_on(one, a, b) == run_on(other, a, b) }
  }
}

// A stroke runs on from one cell to the next.
pub spec fn run_on(panel: Panel, a: Spot, b: Spot) -> Bool {
  a.is_beside(b) and panel.is_ink(a) and panel.at(a).stroke == panel.at(b).stroke
}

// Each stroke is in one piece, and may stretch all over or not at all.
pub spec fn are_whole(panel: Panel) -> Bool {
  every a: Spot {
    every b: Spot {
      if panel.is_one_stroke(a, b) {
        panel.at(a).stroke == panel.at(b).stroke and runs_to(panel, a, b)
      }
    }
  }
}

pub spec fn runs_to(panel: Panel, a: Spot, b: Spot) -> Bool {
  any walk: Walk { leads(walk.spots, a, b) and runs_along(panel, walk.spots) }
}

pub spec fn runs_along(panel: Panel, spots: [Spot]) -> Bool {
  every i in 1..spots.size { run_on(panel, spots[i - 1], spots[i]) }
}
