part of strokes

spec fn is_taken_from(before: Set<Spot>, after: Set<Spot>, patch: [Spot]) -> Bool {
  every spot: Spot {
    before.has(spot) == (after.has(spot) or patch.has(spot))
      and not (after.has(spot) and patch.has(spot))
  }
}

// What `patches` claims, for the ink of a panel.
spec fn are_strokes(panel: Panel, found: [List<Spot>]) -> Bool {
  are_apart(found)
    and (every spot: Spot {
      panel.is_ink(spot) == any patch in found { patch.has(spot) }
    })
    and (every patch in found { patch.size > 0 and is_tree(panel, patch) })
    and every i, patch in found {
      every j, other in found {
        every a in patch {
          every b in other {
            if run_on(panel, a, b) { j <= i }
          }
        }
      }
    }
}

// The stroke runs on to each cell from one that's earlier in the list.
spec fn is_tree(panel: Panel, patch: [Spot]) -> Bool {
  every i in 1..patch.size {
    any j in 0..i { run_on(panel, patch[j], patch[i]) }
  }
}

spec fn has_number(panel: Panel, spots: [Spot], id: Int) -> Bool {
  every spot in spots { panel.at(spot).stroke is some(stroke) and stroke.id == id }
}

proof fn numbers_are_right(before: Panel, after: Panel, found: [List<Spot>]) {
  require are_strokes(before, found) and before.looks_like(after)
  require every i in 0..found.size { has_number(after, found[i], i) }
  claim is_same_lettering(before, after) and are_whole(after)

  prove every a: Spot {
    every b: Spot {
      if after.is_one_stroke(a, b) {
        before.at(a).stroke == before.at(b).stroke and runs_to(after, a, b)
      }
    }
  } by {
    patch = found[after.at(a).stroke?.id else 0]
    tree_is_whole(before, after, patch, patch.find(a) else 0, patch.find(b) else 0)
  }
}

// The later of two cells steps back along the tree, until they meet.
proof fn tree_is_whole(before: Panel, after: Panel, patch: [Spot], i: Int, j: Int) {
  require is_tree(before, patch) and 0 <= i < patch.size and 0 <= j < patch.size
  require every a: Spot {
    every b: Spot {
      if run_on(before, a, b) { run_on(after, a, b) }
    }
  }

  claim before.at(patch[i]).stroke == before.at(patch[j]).stroke
  claim runs_to(after, patch[i], patch[j])
  decreases i + j

  if i == j {
    walk_runs(after, Walk { spots: [patch[i]] })
  } else if i < j {
    prove every k in 0..j {
      if run_on(before, patch[k], patch[j]) {
        before.at(patch[i]).stroke == before.at(patch[j]).stroke
          and runs_to(after, patch[i], patch[j])
      }
    } by {
      tree_is_whole(before, after, patch, i, k)
      runs_further(after, patch[i], patch[k], patch[j])
    }
  } else {
    prove every k in 0..i {
      if run_on(before, patch[k], patch[i]) {
        before.at(patch[i]).stroke == before.at(patch[j]).stroke
          and runs_to(after, patch[i], patch[j])
      }
    } by {
      tree_is_whole(before, after, patch, k, j)
      runs_further(after, patch[k], patch[j], patch[i])
    }
  }
}

proof fn runs_further(panel: Panel, a: Spot, b: Spot, next: Spot) {
  require runs_to(panel, a, b)
  claim if run_on(panel, b, next) { runs_to(panel, a, next) }
  claim if run_on(panel, a, next) { runs_to(panel, next, b) }

  prove every walk: Walk {
    if leads(walk.spots, a, b) and runs_along(panel, walk.spots) {
      (if run_on(panel, b, next) { runs_to(panel, a, next) })
        and (if run_on(panel, a, next) { runs_to(panel, next, b) })
    }
  } by {
    if run_on(panel, b, next) { walk_runs(panel, Walk { spots: walk.spots + [next] }) }
    if run_on(panel, a, next) { walk_runs(panel, Walk { spots: [next] + walk.spots }) }
  }
}

proof fn walk_runs(panel: Panel, walk: Walk) {
  require walk.spots.size > 0 and runs_along(panel, walk.spots)
  claim runs_to(panel, walk.spots[0], walk.spots[walk.spots.size - 1])
}
