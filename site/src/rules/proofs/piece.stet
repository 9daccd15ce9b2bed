part of piece

// A cell is left just when its next copy is.
proof fn copies_outlast_lifting(design: Design, sheet: Panel, after: Panel) {
  require design.is_fourfold and is_left_by(design, sheet, after)
  claim turning.has_alike_copies(after)

  prove every spot: Spot {
    if after.has(spot) { turning.cell_goes_round(after, spot) }
  } by {
    copy_is_left_too(design, sheet, after, spot)
  }

  prove every a: Spot {
    every b: Spot {
      if after.is_one_stroke(a, b) { turning.turn_to_one_stroke(after, a, b) }
    }
  }
}

proof fn copy_is_left_too(design: Design, sheet: Panel, after: Panel, spot: Spot) {
  require design.is_fourfold and is_left_by(design, sheet, after) and after.has(spot)

  spec next = turning.turned_spot(after, spot)
  claim (after.at(spot) == Cell {} and after.at(next) == Cell {})
    or (after.at(spot) == design.panel.at(spot) and after.at(next) == design.panel.at(next))

  prove every other: Spot { design.is_copy(spot, other) == design.is_copy(next, other) }
}

// The copies of two cells of one stroke are one stroke too, so they're picked together.
proof fn stroke_leaves_whole(
  design: Design,
  strokes: Set<Int>,
  sheet: Panel,
  rest: Panel,
  a: Spot,
  b: Spot,
) {
  require is_left_by(design, sheet, rest) and design.panel.is_one_stroke(a, b)
  require every spot: Spot {
    if design.panel.at(spot).stroke is some(stroke) {
      sheet.at(spot).is_blank() != strokes.has(stroke.id)
    }
  }

  claim rest.is_ink(a) == rest.is_ink(b)

  if design.is_fourfold {
    panel = design.panel
    (a1, b1) = (turning.turned_spot(panel, a), turning.turned_spot(panel, b))
    (a2, b2) = (turning.turned_spot(panel, a1), turning.turned_spot(panel, b1))
    (a3, b3) = (turning.turned_spot(panel, a2), turning.turned_spot(panel, b2))

    // Each turn keeps them one stroke, and three turns reach all of their copies.
    turning.strokes_turn_together(panel, a, b)
    turning.strokes_turn_together(panel, a1, b1)
    turning.strokes_turn_together(panel, a2, b2)
    prove every it: Spot {
      design.is_copy(a, it) == (it == a or it == a1 or it == a2 or it == a3)
    }

    prove every it: Spot {
      design.is_copy(b, it) == (it == b or it == b1 or it == b2 or it == b3)
    }
  }
}

proof fn box_is_shifted(piece: Piece, box: Bounds) {
  require every spot: Spot { piece.sheet.at(spot).is_blank() or box.has(spot) }
  require any spot: Spot { not piece.sheet.at(spot).is_blank() and spot.x == box.left }
  require any spot: Spot { not piece.sheet.at(spot).is_blank() and spot.y == box.top }
  require any spot: Spot { not piece.sheet.at(spot).is_blank() and spot.x == box.right }
  require any spot: Spot { not piece.sheet.at(spot).is_blank() and spot.y == box.bottom }
  claim is_box_around(piece, Bounds {
    left: box.left + piece.left,
    top: box.top + piece.top,
    right: box.right + piece.left,
    bottom: box.bottom + piece.top,
  })

  prove every spot: Spot {
    if piece.has(spot) {
      box.left <= spot.x - piece.left <= box.right and box.top <= spot.y - piece.top <= box.bottom
    }
  } by {
    cell_is_in_box(piece.sheet, box, Spot { x: spot.x - piece.left, y: spot.y - piece.top })
  }

  prove every spot: Spot {
    if not piece.sheet.at(spot).is_blank() {
      piece.has(Spot { x: spot.x + piece.left, y: spot.y + piece.top })
    }
  }
}

proof fn cell_is_in_box(sheet: Panel, box: Bounds, spot: Spot) {
  require every other: Spot { sheet.at(other).is_blank() or box.has(other) }
  claim sheet.at(spot).is_blank() or box.has(spot)
}
