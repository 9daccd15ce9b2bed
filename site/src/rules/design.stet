// A design is what the student works on. Once it has been turned four times, whatever is done to
// one copy of the word is done to all four.
import json { Json }
import ./panel { Cell, Direction, Panel, Side, Spot, Walk, ink_is_in_order, max_side, min_side }
import ./sketch
import ./strokes
import ./turning { Center, Quarters }

part proofs/design

pub type Design { pub readonly panel: Panel, pub readonly is_fourfold: Bool = false }
  claim if @is_fourfold { turning.has_alike_copies(@panel) }

pub fn Design.new(take panel: Panel, is_fourfold: Bool = false) -> Design {
  proved require if is_fourfold { turning.has_alike_copies(panel) }
  claim identical(result.panel, old panel) and result.is_fourfold == is_fourfold

  Design { panel, is_fourfold }
}

// The spot, and then where it is in each of the other copies, going clockwise.
pub fn Design.copies(self, spot: Spot) -> List<Spot> {
  claim result.size == (if @is_fourfold { 4 } else { 1 }) and result[0] == spot
  claim if @is_fourfold and @panel.width == @panel.height and @panel.has(spot) {
    turning.are_copies(@panel, result)
  }

  if not @is_fourfold { return [spot] }
  [spot, @copy_of(spot, 1), @copy_of(spot, 2), @copy_of(spot, 3)]
}

// Where a spot is in the copy that's some quarter turns clockwise around the middle of a linked
// design. It may be beyond an edge, as a piece's spots are.
pub fn Design.copy_of(self, spot: Spot, turns: Quarters) -> Spot {
  last = @panel.width - 1
  match turns {
    0 => spot
    1 => Spot { x: last - spot.y, y: spot.x }
    2 => Spot { x: last - spot.x, y: last - spot.y }
    else => Spot { x: spot.y, y: last - spot.x }
  }
}

// The two are one spot, or the design is linked and some quarter turns take one to the other.
pub spec fn Design.is_copy(self, a: Spot, b: Spot) -> Bool {
  last = @panel.width - 1
  is_turned = (b.x == last - a.y and b.y == a.x)
    or (b.x == last - a.x and b.y == last - a.y)
    or (b.x == a.y and b.y == last - a.x)
  a == b or (@is_fourfold and is_turned)
}

// The design as it's kept after each change.
pub fn Design.renumbered(self) -> Design {
  claim strokes.is_same_lettering(@panel, result.panel) and result.is_fourfold == @is_fourfold
  claim strokes.are_whole(result.panel)

  var panel = copy @panel
  strokes.renumber(edit panel)
  prove if @is_fourfold { turning.has_alike_copies(panel) } by {
    copies_outlast_renumbering(@panel, panel)
  }

  Design { ..self, panel }
}

pub fn Design.turned(self) -> Design {
  claim result.is_fourfold == @is_fourfold and turning.is_turned(@panel, result.panel)

  panel = turning.turned(@panel)
  proof copies_outlast_turning(@panel, panel)
  Design { ..self, panel }
}

// The word turned four times, with its copies linked.
pub fn Design.around(word: Panel, center: Center) -> Design? {
  claim (result is not none) == turning.can_turn_around(word, center)
  claim if result is some(design) {
    design.is_fourfold and turning.is_rosette(word, center, design.panel)
  }

  panel = turning.rosette(word, center) catch _ { return none }
  Design { panel, is_fourfold: true }
}

// How far an edge of the panel is moved, in cells.
pub type Distance = Int where -max_side <= it <= max_side

// Moves an edge outward, or inward if `cells` is negative. A fourfold design moves all four.
pub fn Design.with_edge_moved(self, edge: Direction, cells: Distance) -> Design? {
  spec x = if @is_fourfold or edge == :left { -cells } else { 0 }
  spec y = if @is_fourfold or edge == :up { -cells } else { 0 }
  spec wide = @panel.width - x + if @is_fourfold or edge == :right { cells } else { 0 }
  spec high = @panel.height - y + if @is_fourfold or edge == :down { cells } else { 0 }
  claim if result is some(moved) {
    is_shifted(@panel, moved.panel, x, y)
      and moved.panel.width == wide
      and moved.panel.height == high
      and moved.is_fourfold == @is_fourfold
  }

  claim (result is not none)
    == (3 <= wide <= 63 and 3 <= high <= 63 and holds_lettering(@panel, x, y, wide, high))

  (left, right) = (@shift(:left, edge, cells), @shift(:right, edge, cells))
  (top, bottom) = (@shift(:up, edge, cells), @shift(:down, edge, cells))
  width = try Side.of(@panel.width + left + right)
  height = try Side.of(@panel.height + top + bottom)
  panel = try with_new_edges(@panel, -left, -top, width, height)
  prove if @is_fourfold { turning.has_alike_copies(panel) } by {
    copies_outlast_resizing(@panel, panel, -left)
  }

  Design { ..self, panel }
}

fn Design.shift(self, edge: Direction, moved: Direction, cells: Distance) -> Distance {
  if @is_fourfold or edge == moved { cells } else { 0 }
}

// Drops the blank rows and columns around the lettering, as far as the smallest panel allows.
pub fn Design.trimmed(self) -> Design {
  claim any left: Distance {
    any top: Distance { is_shifted(@panel, result.panel, left, top) }
  }

  claim result.is_fourfold == @is_fourfold
  claim never panics

  // A fourfold design has to lose as much on one side as on the other, so an even side stays even.
  shortest = if @is_fourfold and @panel.width % 2 == 0 { min_side + 1 } else { min_side }
  marked = @panel.lettering()
  prove is_shifted(@panel, @panel, 0, 0)
  (left, width) = extent(marked.map(spot => spot.x), shortest) else return self
  (top, height) = extent(marked.map(spot => spot.y), shortest) else return self
  panel = with_new_edges(@panel, left, top, width, height) else panic("a trim cut a mark")
  prove if @is_fourfold { turning.has_alike_copies(panel) } by {
    marks_go_round(@panel, marked)
    prove left == top and width == height and width == @panel.width - 2 * left
    copies_outlast_resizing(@panel, panel, left)
  }

  Design { ..self, panel }
}

// Where the shortest side that covers these places starts, and how long it is.
fn extent(places: [Int], shortest: Side) -> (Int, Side)? {
  (low, high) = (try places.min(), try places.max())
  length = max(high - low + 1, shortest)
  (low - (length - (high - low + 1)) / 2, try Side.of(length))
}

// The same lettering on a new panel, which begins at `left` and `top`. It's none if that would cut
// off any ink or protected gap.
fn with_new_edges(
  panel: Panel,
  left: Distance,
  top: Distance,
  width: Side,
  height: Side,
) -> Panel? {
  claim (result is not none) == holds_lettering(panel, left, top, width, height)
  claim if result is some(resized) {
    is_shifted(panel, resized, left, top) and resized.width == width and resized.height == height
  }

  for spot in panel.spots() {
    is_inside = 0 <= spot.x - left < width and 0 <= spot.y - top < height
    if not is_inside and not panel.at(spot).is_blank() { return none }
  }

  Panel.filled_by(width, height, spot => panel.at(Spot { x: spot.x + left, y: spot.y + top }))
}

// The two panels agree in every cell, when `after` is laid with its corner at `left` and `top`.
// Whatever is in only one of them is blank, so nothing is cut off and nothing is added.
spec fn is_shifted(before: Panel, after: Panel, left: Distance, top: Distance) -> Bool {
  (every spot: Spot {
    if before.has(spot) {
      before.at(spot) == after.at(Spot { x: spot.x - left, y: spot.y - top })
    }
  })
    and every spot: Spot {
      if after.has(spot) {
        after.at(spot) == before.at(Spot { x: spot.x + left, y: spot.y + top })
      }
    }
}

// All the ink and protected gaps are inside this box.
spec fn holds_lettering(panel: Panel, left: Int, top: Int, width: Int, height: Int) -> Bool {
  every spot: Spot {
    if panel.is_ink(spot) or panel.at(spot).is_protected {
      left <= spot.x < left + width and top <= spot.y < top + height
    }
  }
}

// A design is saved as a sketch, with the number of the stroke that each cell of ink belongs to.
pub data Saved is Json { rows: List<Text>, stroke_ids: List<Int>, is_fourfold: Bool = false }

pub Design is StandIn {
  fn stand_in(self) -> Saved {
    claim records(result, @panel) and result.is_fourfold == @is_fourfold

    stroke_ids = @panel.ink().map(spot => @panel.at(spot).stroke?.id else panic("ink has a stroke"))
    Saved { rows: sketch.write(@panel), stroke_ids, is_fourfold: @is_fourfold }
  }

  fn from_stand_in(take saved: Saved) -> Design? {
    claim if result is some(opened) { strokes.are_whole(opened.panel) }

    // Whatever it says of its copies, the record of any lettering opens as that lettering.
    claim every kept: Panel {
      if records(old saved, kept) {
        result is some(opened)
          and strokes.is_same_lettering(kept, opened.panel)
          and if not (old saved).is_fourfold or turning.has_alike_copies(kept) {
            opened.is_fourfold == (old saved).is_fourfold
          }
      }
    }

    var panel = try saved.panel()
    strokes.renumber(edit panel)
    prove every kept: Panel {
      if records(saved, kept) and turning.has_alike_copies(kept) { turning.has_alike_copies(panel) }
    } by {
      copies_outlast_renumbering(kept, panel)
    }

    // Copies that differ can't be edited together, so they're unlinked.
    Design { panel, is_fourfold: saved.is_fourfold and turning.is_fourfold(panel) }
  }
}

fn Saved.panel(self) -> Panel? {
  claim every kept: Panel {
    if records(self, kept) {
      result is some(panel)
        and panel.looks_like(kept)
        and every spot: Spot { panel.at(spot) == kept.at(spot) }
    }
  }

  var panel = try sketch.read(@rows)
  spec sketched = panel
  ink = panel.ink()
  prove every kept: Panel {
    if records(self, kept) { kept.ink() == ink }
  } by {
    ink_is_in_order(kept, sketched)
  }

  if ink.size != @stroke_ids.size { return none }
  for i, spot in ink {
    invariant panel.looks_like(sketched)
    invariant every kept: Panel {
      if records(self, kept) {
        every j in 0..i { panel.at(ink[j]) == kept.at(ink[j]) }
      }
    }

    panel.put(spot, panel.at(spot).numbered(@stroke_ids[i]))
  }

  panel
}

spec fn records(saved: Saved, panel: Panel) -> Bool {
  sketch.depicts(saved.rows, panel)
    and saved.stroke_ids.size == panel.ink().size
    and every i, spot in panel.ink() { panel.at(spot).stroke?.id == saved.stroke_ids[i] }
}

// Whatever is saved reads back, and at most the numbers of its strokes have changed.
pub proof fn saved_designs_read_back(design: Design) {
  claim Design.from_stand_in(design.stand_in()) is some(opened)
    and strokes.is_same_lettering(design.panel, opened.panel)
    and opened.is_fourfold == design.is_fourfold
}
