// Which cells go with the strokes that the student picks. A stroke is known by its number.
import ./bounds { Bounds }
import ./panel { Cell, Panel, Spot }

// The strokes that are wholly inside the box.
pub fn strokes_within(panel: Panel, box: Bounds) -> Set<Int> {
  claim every spot: Spot {
    if panel.at(spot).stroke is some(stroke) {
      result.has(stroke.id) == every other: Spot {
        if panel.is_one_stroke(spot, other) { box.has(other) }
      }
    }
  }

  ink = panel.ink()
  cut = numbers(panel, ink.filter(spot => not box.has(spot)))
  numbers(panel, ink.filter(spot => not is_picked(panel, cut, spot)))
}

fn numbers(panel: Panel, spots: [Spot]) -> Set<Int> {
  claim every id: Int {
    result.has(id) == any spot in spots { panel.at(spot).stroke?.id == id }
  }

  var found = Set<Int>()
  for spot in spots {
    if panel.at(spot).stroke is some(stroke) { found.add(stroke.id) }
  }

  found
}

fn is_picked(panel: Panel, picked: Set<Int>, spot: Spot) -> Bool {
  panel.at(spot).stroke is some(stroke) and picked.has(stroke.id)
}

// The panel with just the cells that go with these strokes.
pub fn cells(panel: Panel, picked: Set<Int>) -> Panel {
  claim result.width == panel.width and result.height == panel.height
  claim every spot: Spot {
    result.at(spot) == if goes_with(panel, picked, spot) { panel.at(spot) } else { Cell {} }
  }

  Panel.filled_by(panel.width, panel.height, spot => {
    is_taken = is_picked(panel, picked, spot) or is_own_gap(panel, picked, spot)
    if is_taken { panel.at(spot) } else { Cell {} }
  })
}

fn is_own_gap(panel: Panel, picked: Set<Int>, spot: Spot) -> Bool {
  claim result == (not panel.is_ink(spot) and goes_with(panel, picked, spot))

  if panel.is_ink(spot) or not panel.at(spot).is_protected { return false }
  around = spot.neighbors(:side_or_corner)
  around.any(it => panel.is_ink(it))
    and around.all(it => not panel.is_ink(it) or is_picked(panel, picked, it))
}

// The cell is ink of a picked stroke, or a protected gap that touches their ink and no other.
pub spec fn goes_with(panel: Panel, picked: Set<Int>, spot: Spot) -> Bool {
  if panel.at(spot).stroke is some(stroke) { return picked.has(stroke.id) }
  panel.at(spot).is_protected
    and (any other: Spot { spot.meets(other, :side_or_corner) and panel.is_ink(other) })
    and every other: Spot {
      if spot.meets(other, :side_or_corner) and panel.at(other).stroke is some(stroke) {
        picked.has(stroke.id)
      }
    }
}
