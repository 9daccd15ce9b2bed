// Finds which cells belong together.
import ./panel { Panel, Spot }

// Sorts spots into patches. Two neighbors are in the same patch if `belong_together` says so.
pub fn patches(spots: [Spot], belong_together: fn(Spot, Spot) -> Bool) -> List<List<Spot>> {
  var unvisited = Set.of(spots), found = List<List<Spot>>()
  for start in spots {
    if not unvisited.swap_remove(start) { continue }
    var patch: List<Spot> = [start], next = 0
    while next < patch.size {
      spot = patch[next]
      next += 1
      for neighbor in spot.neighbors() {
        if unvisited.has(neighbor) and belong_together(spot, neighbor) {
          unvisited.swap_remove(neighbor)
          patch.push(neighbor)
        }
      }
    }

    found.push(patch)
  }

  found
}

// The cells of each stroke.
pub fn all(panel: Panel) -> List<List<Spot>> {
  patches(panel.ink(), (a, b) => panel.at(a).stroke == panel.at(b).stroke)
}

// Numbers the strokes from 0, so that one that the eraser has cut in two becomes two strokes.
pub fn renumber(edit panel: Panel) {
  for id, spots in all(panel) {
    for spot in spots { panel.put(spot, panel.at(spot).numbered(id)) }
  }
}
