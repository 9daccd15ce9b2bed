part of landing

// The cell is the one that some layer has here, or is blank if none has any.
spec fn is_on_top(piece: Piece, x: Int, y: Int, cell: Cell) -> Bool {
  if cell.is_blank() {
    every layer: Layer {
      every from: Spot { not lands(piece, layer, from, x, y) }
    }
  } else {
    any layer: Layer {
      any from: Spot {
        lands(piece, layer, from, x, y) and shows(cell, source(piece, layer, from), layer)
      }
    }
  }
}

// The cell is the original, with a last digit added to its number for its layer and its stretching.
spec fn shows(cell: Cell, original: Cell, layer: Layer) -> Bool {
  digit = match layer {
    :piece(turns) => turns
    :rest => 4
  }

  cell.looks_like(original)
    and if original.stroke is some(was) {
      cell.stroke is some(now)
        and now.id == was.id * 10 + digit + if was.may_stretch { 5 } else { 0 }
    }
}

spec fn is_laid(piece: Piece, box: Bounds, panel: Panel, to: Spot) -> Bool {
  is_on_top(piece, to.x + box.left, to.y + box.top, panel.at(to))
}

spec fn is_laid_out(piece: Piece, box: Bounds, panel: Panel) -> Bool {
  is_grown_bounds(piece, box)
    and can_land(piece, box)
    and panel.width == box.right - box.left + 1
    and panel.height == box.bottom - box.top + 1
    and every to: Spot {
      if panel.has(to) { is_laid(piece, box, panel, to) }
    }
}

// No other layer has a cell there, so this one is on top.
proof fn cell_arrives(piece: Piece, box: Bounds, panel: Panel, layer: Layer, from: Spot, to: Spot) {
  require is_laid_out(piece, box, panel) and arrives(piece, box, layer, from, to)
  claim panel.has(to) and shows(panel.at(to), source(piece, layer, from), layer)
}

proof fn all_has_landed(piece: Piece, box: Bounds, panel: Panel) {
  require is_laid_out(piece, box, panel)
  claim has_landed(piece, box, panel)

  prove every layer: Layer {
    every from: Spot {
      every to: Spot {
        if arrives(piece, box, layer, from, to) {
          shows(panel.at(to), source(piece, layer, from), layer)
        }
      }
    }
  } by {
    cell_arrives(piece, box, panel, layer, from, to)
  }

  prove has_every_cell(piece, box, panel)
  prove has_same_strokes(piece, box, panel)
}

spec fn next_layer(layer: Layer) -> Layer {
  match layer {
    :rest => :rest
    :piece(turns) => :piece((turns + 1) % 4)
  }
}

proof fn needs_go_round(piece: Piece, spot: Spot) {
  require piece.rest.is_fourfold and is_needed(piece, spot)
  claim is_needed(piece, Spot { x: piece.rest.panel.width - 1 - spot.y, y: spot.x })
}

// The panel grows as far toward each edge as toward the next.
proof fn panel_grows_evenly(piece: Piece, box: Bounds) {
  require piece.rest.is_fourfold and is_grown_bounds(piece, box)
  claim is_centered(piece, box)

  last = piece.rest.panel.width - 1
  prove every spot: Spot {
    if is_needed(piece, spot) {
      box.left <= last - spot.y <= box.right and box.top <= spot.x <= box.bottom
    }
  } by {
    needs_go_round(piece, spot)
  }
}

spec fn is_centered(piece: Piece, box: Bounds) -> Bool {
  box.left == box.top
    and box.right == box.bottom
    and box.left + box.right == piece.rest.panel.width - 1
}

// What arrives a quarter turn on is the same cell of the piece's next copy, or the next copy of the
// same cell of the other lettering.
proof fn next_cell_arrives(
  piece: Piece,
  box: Bounds,
  panel: Panel,
  layer: Layer,
  from: Spot,
  to: Spot,
) {
  require piece.rest.is_fourfold and is_laid_out(piece, box, panel) and panel.has(to)
  require arrives(piece, box, layer, from, to)

  spec start = if layer == :rest { turning.turned_spot(piece.rest.panel, from) } else { from }
  claim shows(
    panel.at(turning.turned_spot(panel, to)),
    source(piece, next_layer(layer), start),
    next_layer(layer),
  )
  claim source(piece, next_layer(layer), start).looks_like(source(piece, layer, from))

  panel_grows_evenly(piece, box)
  cell_arrives(piece, box, panel, next_layer(layer), start, turning.turned_spot(panel, to))
}

proof fn mark_goes_round(piece: Piece, box: Bounds, panel: Panel, to: Spot) {
  require piece.rest.is_fourfold and is_laid_out(piece, box, panel) and panel.has(to)
  claim if not panel.at(to).is_blank() { turning.cell_goes_round(panel, to) }

  prove every layer: Layer {
    every from: Spot {
      if arrives(piece, box, layer, from, to) { turning.cell_goes_round(panel, to) }
    }
  } by {
    cell_arrives(piece, box, panel, layer, from, to)
    next_cell_arrives(piece, box, panel, layer, from, to)
  }
}

proof fn stroke_goes_round(piece: Piece, box: Bounds, panel: Panel, one: Move, other: Move) {
  require piece.rest.is_fourfold
    and is_laid_out(piece, box, panel)
    and panel.is_one_stroke(one.to, other.to)
  require arrives(piece, box, one.layer, one.from, one.to)
  require arrives(piece, box, other.layer, other.from, other.to)
  claim turning.turn_to_one_stroke(panel, one.to, other.to)

  cell_arrives(piece, box, panel, one.layer, one.from, one.to)
  cell_arrives(piece, box, panel, other.layer, other.from, other.to)
  prove one.layer == other.layer
  prove source(piece, one.layer, one.from).stroke == source(piece, other.layer, other.from).stroke
  next_cell_arrives(piece, box, panel, one.layer, one.from, one.to)
  next_cell_arrives(piece, box, panel, other.layer, other.from, other.to)
  prove if one.layer == :rest { piece.rest.panel.is_one_stroke(one.from, other.from) }
}

proof fn strokes_go_round(piece: Piece, box: Bounds, panel: Panel, a: Spot, b: Spot) {
  require piece.rest.is_fourfold and is_laid_out(piece, box, panel) and panel.is_one_stroke(a, b)
  claim turning.turn_to_one_stroke(panel, a, b)

  prove is_laid(piece, box, panel, a) and is_laid(piece, box, panel, b)
  prove every layer: Layer {
    every from: Spot {
      every other: Layer {
        every start: Spot {
          if arrives(piece, box, layer, from, a) and arrives(piece, box, other, start, b) {
            turning.turn_to_one_stroke(panel, a, b)
          }
        }
      }
    }
  } by {
    stroke_goes_round(
      piece,
      box,
      panel,
      Move { layer, from, to: a },
      Move { layer: other, from: start, to: b },
    )
  }
}

proof fn copies_land_alike(piece: Piece, box: Bounds, panel: Panel) {
  require piece.rest.is_fourfold and is_laid_out(piece, box, panel)
  claim turning.has_alike_copies(panel)

  panel_grows_evenly(piece, box)

  // A blank cell's next copy is blank too, since three more turns lead back to it.
  prove every spot: Spot {
    if panel.has(spot) { turning.cell_goes_round(panel, spot) }
  } by {
    next = turning.turned_spot(panel, spot)
    opposite = turning.turned_spot(panel, next)
    mark_goes_round(piece, box, panel, spot)
    mark_goes_round(piece, box, panel, next)
    mark_goes_round(piece, box, panel, opposite)
    mark_goes_round(piece, box, panel, turning.turned_spot(panel, opposite))
  }

  prove every a: Spot {
    every b: Spot {
      if panel.is_one_stroke(a, b) { turning.turn_to_one_stroke(panel, a, b) }
    }
  } by {
    strokes_go_round(piece, box, panel, a, b)
  }
}
