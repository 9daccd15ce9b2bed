// Turns lettering by quarter turns, which never mirror it.
import ./lattice { Lattice }
import ./panel { Cell, Panel, Side, Spot, Stroke, max_side }
import ./strokes

part proofs/turning

// Where a spot goes when its panel is turned a quarter clockwise.
pub fn turned_spot(panel: Panel, spot: Spot) -> Spot {
  require panel.has(spot)
  claim never panics

  Spot { x: panel.height - 1 - spot.y, y: spot.x }
}

pub fn turned(panel: Panel) -> Panel {
  claim is_turned(panel, result)

  Panel.filled_by(panel.height, panel.width, spot => panel.at(Spot {
    x: spot.y,
    y: panel.height - 1 - spot.x,
  }))
}

pub spec fn is_turned(before: Panel, after: Panel) -> Bool {
  after.width == before.height and after.height == before.width and every spot: Spot {
    if before.has(spot) { after.at(turned_spot(before, spot)) == before.at(spot) }
  }
}

// A pen that bends to the right at b, on its way from a to c, still does so after a turn. In a
// mirror it would bend to the left.
pub proof fn turns_never_mirror(panel: Panel, a: Spot, b: Spot, c: Spot) {
  require panel.has(a) and panel.has(b) and panel.has(c)
  claim bend(turned_spot(panel, a), turned_spot(panel, b), turned_spot(panel, c)) == bend(a, b, c)
}

spec fn bend(a: Spot, b: Spot, c: Spot) -> Int {
  (b.x - a.x) * (c.y - b.y) - (b.y - a.y) * (c.x - b.x)
}

// The cell that a word is turned around, which may be outside the word's panel. A center between
// cells is never offered, since the four cells around it would be all ink or all gap.
pub data Center { x: Int, y: Int }
  where -max_side <= x <= 2 * max_side and -max_side <= y <= 2 * max_side

// How far the word's farthest edge is from the center.
fn reach(word: Panel, center: Center) -> Int {
  max(max(center.x, word.width - 1 - center.x), max(center.y, word.height - 1 - center.y))
}

// The word's cells that land on a spot of the rosette, after no turn, and one, two and three.
fn layers(word: Panel, center: Center, spot: Spot) -> [Cell; 4] {
  (dx, dy) = (spot.x - reach(word, center), spot.y - reach(word, center))
  [
    word.at(Spot { x: center.x + dx, y: center.y + dy }),
    word.at(Spot { x: center.x + dy, y: center.y - dx }),
    word.at(Spot { x: center.x - dx, y: center.y - dy }),
    word.at(Spot { x: center.x - dy, y: center.y + dx }),
  ]
}

// Each copy's strokes get numbers of their own, so that copies that touch are found to be joined.
fn top_layer(cells: [Cell; 4]) -> Cell {
  for quarter, cell in cells {
    if cell.is_blank() { continue }
    return Cell { ..cell, stroke: cell.stroke.map(it => Stroke { ..it, id: it.id * 4 + quarter }) }
  }

  Cell {}
}

fn overlap(cells: [Cell; 4]) -> Bool { cells.count(cell => not cell.is_blank()) > 1 }

pub type Refusal = too_large | overlapping

// Four copies of a word around a center, each a quarter turn on from the last.
pub fn rosette(word: Panel, center: Center) -> Panel fails Refusal {
  claim if succeeds {
    is_rosette(word, center, result) and has_alike_copies(result)
  }

  claim succeeds == can_turn_around(word, center)
  claim never panics
  claim terminates

  side = Side.of(2 * reach(word, center) + 1) else fail Refusal.too_large

  // Small numbers leave room for those of the copies.
  var numbered = copy word
  strokes.renumber(edit numbered)
  var whole = Panel(side, side)
  spots = whole.spots()
  for done, spot in spots {
    invariant every laid in spots[..done] { is_laid(numbered, center, whole, laid) }

    cells = layers(numbered, center, spot)
    if overlap(cells) {
      proof overlap_is_collision(word, numbered, center, spot)
      fail Refusal.overlapping
    }

    whole.put(spot, top_layer(cells))
  }

  proof copies_are_whole(word, numbered, center, whole)
  proof copies_are_all(word, numbered, center, whole)
  proof copies_are_alike(numbered, center, whole)
  whole
}

pub spec fn is_rosette(word: Panel, center: Center, whole: Panel) -> Bool {
  has_four_copies(word, center, whole)
    and has_only_copies(word, center, whole)
    and keeps_copies_apart(word, center, whole)
}

pub spec fn can_turn_around(word: Panel, center: Center) -> Bool {
  is_in_reach(word, center) and not copies_collide(word, center)
}

pub type Quarters = Int where 0 <= it < 4

// Where a spot of the word lands after some quarter turns clockwise, if the center is put `middle`
// cells from the top and from the left.
spec fn landing(center: Center, middle: Int, spot: Spot, turns: Quarters) -> Spot {
  require 0 <= spot.x < max_side and 0 <= spot.y < max_side and 0 <= middle < max_side

  (right, down) = (spot.x - center.x, spot.y - center.y)
  match turns {
    0 => Spot { x: middle + right, y: middle + down }
    1 => Spot { x: middle - down, y: middle + right }
    2 => Spot { x: middle - right, y: middle - down }
    else => Spot { x: middle + down, y: middle - right }
  }
}

// The word is in the rosette four times, whole and the right way around.
spec fn has_four_copies(word: Panel, center: Center, whole: Panel) -> Bool {
  every spot: Spot {
    every turns: Quarters {
      if not word.at(spot).is_blank() {
        whole.at(landing(center, whole.width / 2, spot, turns)).looks_like(word.at(spot))
      }
    }
  }
}

// There's no other ink or protected gap, so there's no mirrored copy either.
spec fn has_only_copies(word: Panel, center: Center, whole: Panel) -> Bool {
  every spot: Spot {
    if not whole.at(spot).is_blank() { is_in_a_copy(word, center, whole.width / 2, spot) }
  }
}

spec fn is_in_a_copy(word: Panel, center: Center, middle: Int, spot: Spot) -> Bool {
  require 0 <= middle < max_side

  any source: Spot {
    any turns: Quarters {
      not word.at(source).is_blank() and landing(center, middle, source, turns) == spot
    }
  }
}

// No stroke is in two copies, and within a copy, strokes meet just where they do in the word.
spec fn keeps_copies_apart(word: Panel, center: Center, whole: Panel) -> Bool {
  every a: Spot {
    every b: Spot {
      every turns: Quarters {
        every others: Quarters {
          if word.is_ink(a) and word.is_ink(b) and (turns != others or a.is_beside(b)) {
            middle = whole.width / 2
            whole.is_one_stroke(
              landing(center, middle, a, turns),
              landing(center, middle, b, others),
            ) == (turns == others and strokes.run_on(word, a, b))
          }
        }
      }
    }
  }
}

// The largest panel has 31 cells on each side of its middle.
spec fn is_in_reach(word: Panel, center: Center) -> Bool {
  word.width - 32 <= center.x <= 31 and word.height - 32 <= center.y <= 31
}

spec fn copies_collide(word: Panel, center: Center) -> Bool {
  any a: Spot {
    any b: Spot {
      any turns: Quarters {
        not word.at(a).is_blank()
          and not word.at(b).is_blank()
          and turns > 0
          and landing(center, 0, a, 0) == landing(center, 0, b, turns)
      }
    }
  }
}

// Whether a change to one copy of the word can be made to the other three in the same way.
pub fn is_fourfold(panel: Panel) -> Bool {
  claim result == has_alike_copies(panel)

  looks_fourfold(panel) and has_alike_strokes(panel)
}

pub spec fn has_alike_copies(panel: Panel) -> Bool {
  cells_go_round(panel) and strokes_go_round(panel)
}

// A quarter turn takes each cell to one that looks like it.
pub spec fn cells_go_round(panel: Panel) -> Bool {
  panel.width == panel.height and every spot: Spot {
    if panel.has(spot) { cell_goes_round(panel, spot) }
  }
}

pub spec fn cell_goes_round(panel: Panel, spot: Spot) -> Bool {
  panel.has(spot) and panel.at(turned_spot(panel, spot)).looks_like(panel.at(spot))
}

// A quarter turn takes all the cells of each stroke to one stroke.
pub spec fn strokes_go_round(panel: Panel) -> Bool {
  every a: Spot {
    every b: Spot {
      if panel.is_one_stroke(a, b) { turn_to_one_stroke(panel, a, b) }
    }
  }
}

pub spec fn turn_to_one_stroke(panel: Panel, a: Spot, b: Spot) -> Bool {
  panel.has(a)
    and panel.has(b)
    and panel.at(turned_spot(panel, a)).stroke == panel.at(turned_spot(panel, b)).stroke
}

// Two cells are one stroke just when their next copies are.
pub proof fn strokes_turn_together(panel: Panel, a: Spot, b: Spot) {
  require has_alike_copies(panel) and panel.has(a) and panel.has(b)
  claim panel.is_one_stroke(a, b)
    == panel.is_one_stroke(turned_spot(panel, a), turned_spot(panel, b))
  claim if panel.is_one_stroke(a, b) { panel.at(a).stroke == panel.at(b).stroke }

  (a1, b1) = (turned_spot(panel, a), turned_spot(panel, b))
  (a2, b2) = (turned_spot(panel, a1), turned_spot(panel, b1))
  stroke_turns(panel, a, b)
  stroke_turns(panel, a1, b1)
  stroke_turns(panel, a2, b2)
  stroke_turns(panel, turned_spot(panel, a2), turned_spot(panel, b2))
}

// The spots are one cell in each of the four copies, going clockwise.
pub spec fn are_copies(panel: Panel, spots: [Spot]) -> Bool {
  spots.size == 4 and every i in 0..4 {
    panel.has(spots[i]) and turned_spot(panel, spots[i]) == spots[(i + 1) % 4]
  }
}

fn looks_fourfold(panel: Panel) -> Bool {
  claim result == cells_go_round(panel)

  panel.width == panel.height
    and panel.spots().all(spot => panel.at(turned_spot(panel, spot)).looks_like(panel.at(spot)))
}

fn has_alike_strokes(panel: Panel) -> Bool {
  claim result == strokes_go_round(panel)

  ink = panel.ink()
  var samples = Map<Int?, Spot>()
  for done, spot in ink {
    invariant every id, sample in samples {
      panel.is_ink(sample) and panel.at(sample).stroke?.id == id
    }

    invariant every seen in ink[..done] { samples.has(panel.at(seen).stroke?.id) }

    samples[panel.at(spot).stroke?.id] = spot
  }

  ink.all(spot => {
    sample = samples[panel.at(spot).stroke?.id]
    panel.at(turned_spot(panel, spot)).stroke == panel.at(turned_spot(panel, sample)).stroke
  })
}

// The center of the smallest rosette whose copies don't touch. If it can be, it's a gap between
// four nodes, so that the copies share one lattice, and the middle can be filled. Of two that are
// as small, it's the higher one, which the tall letters point toward.
pub fn snug_center(word: Panel) -> Center? {
  nodes = Lattice.of(word)
  var centers = List<Center>()
  for y in -max_side / 2..=max_side {
    for x in -max_side / 2..=max_side {
      center = Center { x, y }
      if reach(word, center) <= max_side / 2 { centers.push(center) }
    }
  }

  centers.sort_by(center => {
    is_off_lattice = not nodes.has(Spot { x: center.x + 1, y: center.y + 1 })
    (is_off_lattice, reach(word, center))
  })

  ink = word.ink()
  centers.first_where(center => keeps_clear(word, ink, center) and fits(word, center))
}

// Whether no ink of the word comes within a cell of its next copy or of the opposite one.
fn keeps_clear(word: Panel, ink: [Spot], center: Center) -> Bool {
  ink.all(spot => {
    (dx, dy) = (spot.x - center.x, spot.y - center.y)
    not is_near_ink(word, center.x - dy, center.y + dx)
      and not is_near_ink(word, center.x - dx, center.y - dy)
  })
}

fn is_near_ink(word: Panel, x: Int, y: Int) -> Bool {
  [-1, 0, 1].any(dx => [-1, 0, 1].any(dy => word.is_ink(Spot { x: x + dx, y: y + dy })))
}

fn fits(word: Panel, center: Center) -> Bool {
  _ = rosette(word, center) catch _ { return false }
  true
}
