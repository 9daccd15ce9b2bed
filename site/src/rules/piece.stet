// A piece is lettering that has been picked up, to be moved and turned before it's put down.
import ./bounds { Bounds }
import ./design { Design }
import ./panel { Cell, Panel, Spot }
import ./picking
import ./turning

part proofs/piece

// Its spots are counted as the design's are, and may be beyond any edge.
pub type Piece {
  // The design without the piece and its copies.
  pub readonly rest: Design,

  // The piece's cells, on a sheet that has its top left corner at `left` and `top`.
  sheet: Panel,
  left: i32 = 0,
  top: i32 = 0,

  // A cell and its copy were both picked, so they'd have to move two ways at once.
  pub readonly has_own_copy: Bool = false,
  pub readonly is_floating: Bool = false,
}

pub fn Piece.picked(design: Design, strokes: Set<Int>) -> Piece {
  claim every spot: Spot {
    result.at(spot)
      == if picking.goes_with(design.panel, strokes, spot) {
        design.panel.at(spot)
      } else {
        Cell {}
      }
  }

  claim result.left == 0 and result.top == 0 and not result.is_floating

  // The cells that it leaves become plain gaps, in every copy, and no other cell changes.
  claim is_left_by(design, result.sheet, result.rest.panel)
  claim result.rest.is_fourfold == design.is_fourfold
  claim result.has_own_copy == has_cell_and_copy(design, result.sheet)

  // No stroke is split, even in the other copies.
  claim every a: Spot {
    every b: Spot {
      if design.panel.is_one_stroke(a, b) {
        result.rest.panel.is_ink(a) == result.rest.panel.is_ink(b)
      }
    }
  }

  sheet = picking.cells(design.panel, strokes)
  rest = without(design, sheet)
  prove every a: Spot {
    every b: Spot {
      if design.panel.is_one_stroke(a, b) { rest.panel.is_ink(a) == rest.panel.is_ink(b) }
    }
  } by {
    stroke_leaves_whole(design, strokes, sheet, rest.panel, a, b)
  }

  Piece { rest, sheet, has_own_copy: meets_own_copy(design, sheet) }
}

// A word that floats flush right, with a blank row between it and the design's lettering.
pub fn Piece.added(design: Design, word: Panel) -> Piece {
  claim result.is_floating and not result.has_own_copy and identical(result.rest, design)
  claim every from: Spot {
    every to: Spot {
      if to.x == from.x + result.left and to.y == from.y + result.top {
        result.at(to) == word.at(from)
      }
    }
  }

  claim any box: Bounds {
    is_box_around(result, box) and is_next_line(design.panel, box)
  }

  box = Bounds.around(word.lettering()) else panic("a word has no letters")
  first_row = Bounds.around(design.panel.lettering()).map(it => it.bottom + 2) else 0
  (left, top) = (i32(design.panel.width - 1 - box.right), i32(first_row - box.top))
  piece = Piece { rest: design, sheet: word, left, top, is_floating: true }
  proof box_is_shifted(piece, box)
  piece
}

spec fn is_next_line(panel: Panel, box: Bounds) -> Bool {
  box.right == panel.width - 1
    and (every spot: Spot { panel.at(spot).is_blank() or spot.y <= box.top - 2 })
    and (box.top == 0 or any spot: Spot { not panel.at(spot).is_blank() and spot.y == box.top - 2 })
}

fn without(design: Design, sheet: Panel) -> Design {
  claim is_left_by(design, sheet, result.panel) and result.is_fourfold == design.is_fourfold

  var panel = copy design.panel
  spots = panel.spots()
  for done, spot in spots {
    invariant every other: Spot {
      is_emptied = spots[..done].has(other) and is_left(design, sheet, other)
      panel.at(other) == if is_emptied { Cell {} } else { design.panel.at(other) }
    }

    if design.copies(spot).any(it => not sheet.at(it).is_blank()) { panel.put(spot, Cell {}) }
  }

  prove if design.is_fourfold { turning.has_alike_copies(panel) } by {
    copies_outlast_lifting(design, sheet, panel)
  }

  Design(panel, is_fourfold: design.is_fourfold)
}

spec fn is_left_by(design: Design, sheet: Panel, rest: Panel) -> Bool {
  rest.width == design.panel.width and rest.height == design.panel.height and every spot: Spot {
    if rest.has(spot) {
      rest.at(spot) == if is_left(design, sheet, spot) { Cell {} } else { design.panel.at(spot) }
    }
  }
}

spec fn is_left(design: Design, sheet: Panel, spot: Spot) -> Bool {
  any other: Spot {
    design.is_copy(spot, other) and not sheet.at(other).is_blank()
  }
}

fn meets_own_copy(design: Design, sheet: Panel) -> Bool {
  require sheet.width == design.panel.width and sheet.height == design.panel.height
  claim result == has_cell_and_copy(design, sheet)

  sheet.lettering().any(spot => design.copies(spot)[1..].any(it => not sheet.at(it).is_blank()))
}

// The middle cell is its own copy.
spec fn has_cell_and_copy(design: Design, sheet: Panel) -> Bool {
  last = design.panel.width - 1
  design.is_fourfold and any a: Spot {
    any b: Spot {
      is_middle = 2 * a.x == last and 2 * a.y == last
      are_on_sheet = not sheet.at(a).is_blank() and not sheet.at(b).is_blank()
      are_on_sheet and design.is_copy(a, b) and (a != b or is_middle)
    }
  }
}

pub fn Piece.at(self, spot: Spot) -> Cell {
  (left, top) = (Int(@left), Int(@top))
  is_on_sheet = left <= spot.x < left + @sheet.width and top <= spot.y < top + @sheet.height
  if is_on_sheet { @sheet.at(Spot { x: spot.x - left, y: spot.y - top }) } else { Cell {} }
}

pub fn Piece.has(self, spot: Spot) -> Bool { not @at(spot).is_blank() }

// Its ink and its protected gaps.
pub fn Piece.spots(self) -> List<Spot> {
  claim every spot: Spot { result.has(spot) == @has(spot) }

  marked = @sheet.lettering()
  spots = marked.map(spot => Spot { x: spot.x + @left, y: spot.y + @top })
  prove every spot: Spot {
    if @has(spot) { spots.has(spot) }
  } by {
    source = Spot { x: spot.x - @left, y: spot.y - @top }
    prove marked.has(source)
    if marked.find(source) is some(i) { prove spots[i] == spot }
  }

  spots
}

// The smallest box around it.
pub fn Piece.bounds(self) -> Bounds {
  claim is_box_around(self, result)

  Bounds.around(@spots()) else panic("a piece has no cells")
}

pub spec fn is_box_around(piece: Piece, box: Bounds) -> Bool {
  (every spot: Spot {
    if piece.has(spot) { box.has(spot) }
  })
    and (any spot: Spot { piece.has(spot) and spot.x == box.left })
    and (any spot: Spot { piece.has(spot) and spot.y == box.top })
    and (any spot: Spot { piece.has(spot) and spot.x == box.right })
    and (any spot: Spot { piece.has(spot) and spot.y == box.bottom })
}

pub fn Piece.moved(self, right: Int, down: Int) -> Piece {
  claim floats_on_from(self, result)
  claim every from: Spot {
    every to: Spot {
      if to.x == from.x + right and to.y == from.y + down { result.at(to) == @at(from) }
    }
  }

  Piece { ..self, left: i32(@left + right), top: i32(@top + down), is_floating: true }
}

// A quarter turn clockwise, which keeps the top left corner of its box.
pub fn Piece.turned(self) -> Piece {
  claim floats_on_from(self, result)
  claim every box: Bounds {
    if is_box_around(self, box) { is_turned_in(box, self, result) }
  }

  Bounds { left, top, bottom, .. } = @bounds()
  Piece {
    ..self,
    sheet: turning.turned(@sheet),
    left: i32(left + bottom - (@top + @sheet.height - 1)),
    top: i32(top + @left - left),
    is_floating: true,
  }
}

// The bottom row of the box becomes its left column, and its left column becomes its top row.
spec fn is_turned_in(box: Bounds, before: Piece, after: Piece) -> Bool {
  every from: Spot {
    every to: Spot {
      if to.x - box.left == box.bottom - from.y and to.y - box.top == from.x - box.left {
        after.at(to) == before.at(from)
      }
    }
  }
}

spec fn floats_on_from(before: Piece, after: Piece) -> Bool {
  after.is_floating
    and identical(after.rest, before.rest)
    and after.has_own_copy == before.has_own_copy
}
