// Turns lettering by quarter turns, which never mirror it.
import ./lattice { Lattice }
import ./panel { Cell, Panel, Side, Spot, Stroke, max_side }

// Where a spot goes when its panel is turned a quarter clockwise.
pub fn turned_spot(panel: Panel, spot: Spot) -> Spot {
  Spot { x: panel.height - 1 - spot.y, y: spot.x }
}

pub fn turned(panel: Panel) -> Panel {
  claim result.width == panel.height and result.height == panel.width
  claim every spot: Spot {
    if panel.has(spot) { result.at(turned_spot(panel, spot)) == panel.at(spot) }
  }

  Panel.filled_by(panel.height, panel.width, spot => panel.at(Spot {
    x: spot.y,
    y: panel.height - 1 - spot.x,
  }))
}

// A pen that bends to the right at b, on its way from a to c, still does so after a turn. In a
// mirror it would bend to the left.
pub proof fn turns_never_mirror(panel: Panel, a: Spot, b: Spot, c: Spot) {
  require panel.has(a) and panel.has(b) and panel.has(c)
  claim bend(turned_spot(panel, a), turned_spot(panel, b), turned_spot(panel, c)) == bend(a, b, c)
}

spec fn bend(a: Spot, b: Spot, c: Spot) -> Int {
  (b.x - a.x) * (c.y - b.y) - (b.y - a.y) * (c.x - b.x)
}

// The cell that a word is turned around, which may be outside the word's panel. A center between
// cells is never offered, since the four cells around it would be all ink or all gap.
pub data Center { x: Int, y: Int }
  where -max_side <= x <= 2 * max_side and -max_side <= y <= 2 * max_side

// How far the word's farthest edge is from the center.
fn reach(word: Panel, center: Center) -> Int {
  max(max(center.x, word.width - 1 - center.x), max(center.y, word.height - 1 - center.y))
}

// The word's cells that land on a spot of the rosette, after no turn, and one, two and three.
fn layers(word: Panel, center: Center, spot: Spot) -> [Cell; 4] {
  (dx, dy) = (spot.x - reach(word, center), spot.y - reach(word, center))
  [
    word.at(Spot { x: center.x + dx, y: center.y + dy }),
    word.at(Spot { x: center.x + dy, y: center.y - dx }),
    word.at(Spot { x: center.x - dx, y: center.y - dy }),
    word.at(Spot { x: center.x - dy, y: center.y + dx }),
  ]
}

// Each copy's strokes get numbers of their own, so that copies that touch are found to be joined.
fn top_layer(cells: [Cell; 4]) -> Cell {
  for quarter, cell in cells {
    if cell.is_blank() { continue }
    return Cell { ..cell, stroke: cell.stroke.map(it => Stroke { ..it, id: it.id * 4 + quarter }) }
  }

  Cell {}
}

fn overlap(cells: [Cell; 4]) -> Bool { cells.count(cell => not cell.is_blank()) > 1 }

pub type Refusal = too_large | overlapping

// Four copies of a word around a center, each a quarter turn on from the last.
pub fn rosette(word: Panel, center: Center) -> Panel fails Refusal {
  // The word is in the rosette, whole and the right way around.
  claim if succeeds {
    every spot: Spot {
      if not word.at(spot).is_blank() {
        middle = result.width / 2
        result.at(Spot { x: middle + spot.x - center.x, y: middle + spot.y - center.y })
          .looks_like(word.at(spot))
      }
    }
  }

  claim if succeeds { looks_fourfold(result) }

  side = Side.of(2 * reach(word, center) + 1) else fail Refusal.too_large
  whole = Panel.filled_by(side, side, spot => top_layer(layers(word, center, spot)))
  if whole.spots().any(spot => overlap(layers(word, center, spot))) { fail Refusal.overlapping }
  prove every spot: Spot {
    if whole.has(spot) {
      whole.at(turned_spot(whole, spot)).looks_like(whole.at(spot))
    }
  } by {
    prove whole.spots().has(spot)
    layers_go_round(word, center, spot, turned_spot(whole, spot))
  }

  whole
}

// A quarter turn on, the same layers lie in another order, and at most one of them isn't blank.
proof fn layers_go_round(word: Panel, center: Center, spot: Spot, next: Spot) {
  require 0 <= spot.x < max_side and 0 <= spot.y < max_side
  require next.x == 2 * reach(word, center) - spot.y and next.y == spot.x
  require not overlap(layers(word, center, spot))
  claim top_layer(layers(word, center, next)).looks_like(top_layer(layers(word, center, spot)))

  [a, b, c, d] = layers(word, center, spot)
  prove layers(word, center, next) == [d, a, b, c]
}

// Whether a change to one copy of the word can be made to the other three in the same way.
pub fn is_fourfold(panel: Panel) -> Bool { looks_fourfold(panel) and has_alike_strokes(panel) }

// Whether the panel looks the same after a quarter turn.
pub fn looks_fourfold(panel: Panel) -> Bool {
  claim result
    == (panel.width == panel.height and every spot: Spot {
      if panel.has(spot) {
        panel.at(turned_spot(panel, spot)).looks_like(panel.at(spot))
      }
    })

  panel.width == panel.height
    and panel.spots().all(spot => panel.at(turned_spot(panel, spot)).looks_like(panel.at(spot)))
}

// Whether a quarter turn takes all the cells of each stroke to one stroke.
fn has_alike_strokes(panel: Panel) -> Bool {
  claim result == every a: Spot {
    every b: Spot {
      if panel.is_one_stroke(a, b) {
        panel.at(turned_spot(panel, a)).stroke == panel.at(turned_spot(panel, b)).stroke
      }
    }
  }

  ink = panel.ink()
  var samples = Map<Int?, Spot>()
  for done, spot in ink {
    invariant every id, sample in samples {
      panel.is_ink(sample) and panel.at(sample).stroke?.id == id
    }

    invariant every seen in ink[..done] { samples.has(panel.at(seen).stroke?.id) }

    samples[panel.at(spot).stroke?.id] = spot
  }

  ink.all(spot => {
    sample = samples[panel.at(spot).stroke?.id]
    panel.at(turned_spot(panel, spot)).stroke == panel.at(turned_spot(panel, sample)).stroke
  })
}

// The center of the smallest rosette whose copies don't touch. It's a gap between four nodes, so
// the copies share one lattice, and the middle can be filled. Of two that are as small, it's the
// higher one, which the tall letters point toward.
pub fn snug_center(word: Panel) -> Center? {
  nodes = Lattice.of(word)
  var centers = List<Center>()
  for y in -max_side / 2..=max_side {
    for x in -max_side / 2..=max_side {
      center = Center { x, y }
      if nodes.has(Spot { x: x + 1, y: y + 1 }) and reach(word, center) <= max_side / 2 {
        centers.push(center)
      }
    }
  }

  centers.sort_by(center => reach(word, center))
  ink = word.ink()
  centers.first_where(center => keeps_clear(word, ink, center) and fits(word, center))
}

// Whether no ink of the word comes within a cell of its next copy or of the opposite one.
fn keeps_clear(word: Panel, ink: [Spot], center: Center) -> Bool {
  ink.all(spot => {
    (dx, dy) = (spot.x - center.x, spot.y - center.y)
    not is_near_ink(word, center.x - dy, center.y + dx)
      and not is_near_ink(word, center.x - dx, center.y - dy)
  })
}

fn is_near_ink(word: Panel, x: Int, y: Int) -> Bool {
  [-1, 0, 1].any(dx => [-1, 0, 1].any(dy => word.is_ink(Spot { x: x + dx, y: y + dy })))
}

fn fits(word: Panel, center: Center) -> Bool {
  _ = rosette(word, center) catch _ { return false }
  true
}
