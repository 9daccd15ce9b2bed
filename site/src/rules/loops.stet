// A loop is a patch of gaps, connected by sides or corners, with no cell in the panel's outermost
// rows or columns. It's bare if none of its gaps is protected, and is then taken for a slip.
import ./panel { Cell, Panel, Spot }
import ./strokes

part proofs/loops

// A loop is listed and kept at its `place`, which is the leftmost gap of its top row.
pub data Loop { place: Spot, gaps: List<Spot> }

pub fn bare(panel: Panel) -> List<Loop> {
  claim are_listed(panel, result)

  var found = List<Loop>()
  patches = gap_patches(panel)
  for done, patch in patches {
    invariant every one in found { is_bare_loop(panel, one) and patches[..done].has(one.gaps) }
    invariant every seen in patches[..done] {
      if are_shut_in(panel, seen) {
        any one in found { one.gaps == seen }
      }
    }

    if is_bare(panel, patch) { found.push(Loop { place: top_left(patch), gaps: patch }) }
  }

  prove every gaps: Gaps {
    every patch in patches {
      every spot in patch {
        if gaps.spots.has(spot) and are_shut_in(panel, gaps.spots) { are_shut_in(panel, patch) }
      }
    }
  } by {
    patch_is_shut_in(panel, gaps.spots, patch, spot)
  }

  found
}

fn gap_patches(panel: Panel) -> List<List<Spot>> {
  claim strokes.are_apart(result) and every patch in result { is_gap_patch(panel, patch) }
  claim every spot: Spot {
    if panel.has(spot) and not panel.is_ink(spot) {
      any patch in result { patch.has(spot) }
    }
  }

  gaps = panel.spots().filter(spot => not panel.is_ink(spot))
  strokes.patches(gaps, :side_or_corner, (_, _) => true)
}

fn is_bare(panel: Panel, patch: [Spot]) -> Bool {
  claim if is_gap_patch(panel, patch) { result == are_shut_in(panel, patch) }

  patch.all(gap => is_inner(panel, gap) and not panel.at(gap).is_protected)
}

fn is_inner(panel: Panel, spot: Spot) -> Bool {
  0 < spot.x < panel.width - 1 and 0 < spot.y < panel.height - 1
}

fn top_left(spots: [Spot]) -> Spot {
  spots.min_by(spot => (spot.y, spot.x)) else panic("a patch is empty")
}

// Each bare loop is listed once, and nothing else is.
pub spec fn are_listed(panel: Panel, found: [Loop]) -> Bool {
  (every one in found { is_bare_loop(panel, one) })
    and (every spot: Spot {
      if is_shut_in(panel, spot) {
        any one in found { one.gaps.has(spot) }
      }
    })
    and are_distinct(found)
}

spec fn are_distinct(found: [Loop]) -> Bool {
  every i, one in found {
    every j, other in found { i == j or not other.gaps.has(one.place) }
  }
}

spec fn is_bare_loop(panel: Panel, found: Loop) -> Bool {
  are_shut_in(panel, found.gaps)
    and are_connected(found.gaps)
    and found.gaps.has(found.place)
    and every gap in found.gaps {
      found.place.y < gap.y or (found.place.y == gap.y and found.place.x <= gap.x)
    }
}

// Each gap meets one that's earlier in the list.
spec fn are_connected(gaps: [Spot]) -> Bool {
  every i in 1..gaps.size {
    any j in 0..i { gaps[j].meets(gaps[i], :side_or_corner) }
  }
}

pub spec fn has_no_bare_loop(panel: Panel) -> Bool {
  every spot: Spot { not is_shut_in(panel, spot) }
}

// Each gap that's in a bare loop afterward was in one before.
pub spec fn shuts_nothing_in(before: Panel, after: Panel) -> Bool {
  every spot: Spot {
    if is_shut_in(after, spot) { is_shut_in(before, spot) }
  }
}

// The spot is in a bare loop.
pub spec fn is_shut_in(panel: Panel, spot: Spot) -> Bool {
  any gaps: Gaps { gaps.spots.has(spot) and are_shut_in(panel, gaps.spots) }
}

pub spec data Gaps { spots: [Spot] }

// These gaps are unprotected and clear of the edge, and all else that touches them is ink.
pub spec fn are_shut_in(panel: Panel, gaps: [Spot]) -> Bool {
  every gap in gaps {
    1 <= gap.x <= panel.width - 2
      and 1 <= gap.y <= panel.height - 2
      and panel.at(gap) == Cell {}
      and every other: Spot {
        if -1 <= other.x - gap.x <= 1 and -1 <= other.y - gap.y <= 1 {
          panel.is_ink(other) or gaps.has(other)
        }
      }
  }
}
