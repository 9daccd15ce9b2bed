// Puts a piece down, or says why it can't be.
import ./bounds { Bounds }
import ./design { Design }
import ./panel { Cell, Panel, Side, Spot, Stroke, max_side }
import ./piece { Piece }
import ./turning { Quarters }

part proofs/landing

pub type Refusal = own_copy | too_wide | too_high | on_lettering | copies_overlap

// The design with the piece in it.
pub fn put_down(piece: Piece) -> Design fails Refusal {
  claim any box: Bounds {
    is_grown_bounds(piece, box)
      and succeeds == can_land(piece, box)
      and if succeeds { has_landed(piece, box, result.panel) }
  }

  claim if succeeds { result.is_fourfold == piece.rest.is_fourfold }

  box = grown_bounds(piece)
  if refusal(piece, box) is some(why) { fail why }
  var panel = Panel(Side(box.width()), Side(box.height()))
  spots = panel.spots()
  for done, spot in spots {
    invariant every to in spots[..done] { is_laid(piece, box, panel, to) }

    panel.put(spot, top_cell(piece, Spot { x: spot.x + box.left, y: spot.y + box.top }))
  }

  proof all_has_landed(piece, box, panel)
  prove if piece.rest.is_fourfold { turning.has_alike_copies(panel) } by {
    copies_land_alike(piece, box, panel)
  }

  Design(panel, is_fourfold: piece.rest.is_fourfold)
}

pub fn refusal(piece: Piece, box: Bounds) -> Refusal? {
  claim (result is none) == can_land(piece, box)

  if piece.has_own_copy { return :own_copy }
  if box.width() > max_side { return :too_wide }
  if box.height() > max_side { return :too_high }
  crowded = clashes(piece)
  if crowded.is_empty() { return none }
  is_on_lettering = crowded.any(spot => not piece.rest.panel.at(spot).is_blank())
  if is_on_lettering { :on_lettering } else { :copies_overlap }
}

// The smallest box that holds the panel, the piece and its copies.
pub fn grown_bounds(piece: Piece) -> Bounds {
  claim is_grown_bounds(piece, result)

  panel = piece.rest.panel
  corners = [Spot { x: 0, y: 0 }, Spot { x: panel.width - 1, y: panel.height - 1 }]
  Bounds.around(covered(piece) + corners) else panic("a panel has corners")
}

// Where the piece or a copy would land on other lettering, or on one another.
pub fn clashes(piece: Piece) -> List<Spot> {
  claim every spot: Spot { result.has(spot) == is_clash(piece, spot) }

  covered(piece).filter(spot => is_crowded(piece, spot))
}

fn is_crowded(piece: Piece, spot: Spot) -> Bool {
  claim result == is_clash(piece, spot)

  var first: Layer? = none
  for done, layer in layers {
    invariant if first is some(found) { layers[..done].has(found) and covers(piece, found, spot) }
    invariant every seen in layers[..done] {
      if covers(piece, seen, spot) { first == seen }
    }

    if cell_in(piece, layer, spot).is_blank() { continue }
    if first is not none { return true }
    first = layer
  }

  false
}

// The spots of the piece and its copies.
pub fn covered(piece: Piece) -> List<Spot> {
  claim every spot: Spot {
    result.has(spot) == any turns: Quarters { covers(piece, :piece(turns), spot) }
  }

  spots = piece.spots()
  if not piece.rest.is_fourfold { return spots }
  spots
    + spots.map(spot => piece.rest.copy_of(spot, 1))
    + spots.map(spot => piece.rest.copy_of(spot, 2))
    + spots.map(spot => piece.rest.copy_of(spot, 3))
}

// What's laid on the new panel: the rest of the design, and the piece after some quarter turns.
type Layer = rest | piece(Quarters)

const layers: [Layer; 5] = [:rest, :piece(0), :piece(1), :piece(2), :piece(3)]

fn cell_in(piece: Piece, layer: Layer, spot: Spot) -> Cell {
  claim if result.is_blank() {
    not covers(piece, layer, spot)
  } else {
    any from: Spot {
      lands(piece, layer, from, spot.x, spot.y) and result == source(piece, layer, from)
    }
  }

  match layer {
    :rest => piece.rest.panel.at(spot)
    :piece(turns) if turns > 0 and not piece.rest.is_fourfold => Cell {}
    :piece(turns) => piece.at(piece.rest.copy_of(spot, (4 - turns) % 4))
  }
}

fn top_cell(piece: Piece, spot: Spot) -> Cell {
  claim is_on_top(piece, spot.x, spot.y, result)

  for layer in layers {
    cell = cell_in(piece, layer, spot)
    if cell.is_blank() { continue }
    return Cell { ..cell, stroke: cell.stroke.map(it => Stroke { ..it, id: number(it, layer) }) }
  }

  Cell {}
}

// A stroke's number on the new panel. No two strokes get the same one, so those that touch are
// found to be joined. Two layers may use one number, so the layer is packed in. So is stretching,
// since a Panel doesn't promise that the cells with one number agree on it, and those that differ
// mustn't come to be one stroke.
fn number(stroke: Stroke, layer: Layer) -> Int {
  within_layer = 2 * stroke.id + if stroke.may_stretch { 1 } else { 0 }
  within_layer * layers.size + layer.index()
}

// Each layer has its own, from 0 up to the number of layers. The piece's four turns come first.
fn Layer.index(self) -> Int {
  match self {
    :piece(turns) => turns
    :rest => layers.size - 1
  }
}

// A layer's cell, at the spot where it is before any turn.
spec fn source(piece: Piece, layer: Layer, from: Spot) -> Cell {
  match layer {
    :rest => piece.rest.panel.at(from)
    :piece(turns) => if turns == 0 or piece.rest.is_fourfold { piece.at(from) } else { Cell {} }
  }
}

// The layer has ink or a protected gap at `from`, and that lands this far across and down.
spec fn lands(piece: Piece, layer: Layer, from: Spot, x: Int, y: Int) -> Bool {
  last = piece.rest.panel.width - 1
  not source(piece, layer, from).is_blank() and match layer {
    :rest | :piece(0) => x == from.x and y == from.y
    :piece(1) => x == last - from.y and y == from.x
    :piece(2) => x == last - from.x and y == last - from.y
    :piece(_) => x == from.y and y == last - from.x
  }
}

spec fn covers(piece: Piece, layer: Layer, spot: Spot) -> Bool {
  any from: Spot { lands(piece, layer, from, spot.x, spot.y) }
}

spec fn is_clash(piece: Piece, spot: Spot) -> Bool {
  any one: Layer {
    any other: Layer {
      one != other and covers(piece, one, spot) and covers(piece, other, spot)
    }
  }
}

// The box holds the old panel and all that's put down, and couldn't be any smaller.
spec fn is_grown_bounds(piece: Piece, box: Bounds) -> Bool {
  (every spot: Spot {
    if is_needed(piece, spot) { box.has(spot) }
  })
    and (any spot: Spot { is_needed(piece, spot) and spot.x == box.left })
    and (any spot: Spot { is_needed(piece, spot) and spot.y == box.top })
    and (any spot: Spot { is_needed(piece, spot) and spot.x == box.right })
    and (any spot: Spot { is_needed(piece, spot) and spot.y == box.bottom })
}

spec fn is_needed(piece: Piece, spot: Spot) -> Bool {
  piece.rest.panel.has(spot) or any turns: Quarters { covers(piece, :piece(turns), spot) }
}

spec fn can_land(piece: Piece, box: Bounds) -> Bool {
  not piece.has_own_copy
    and box.right - box.left < 63
    and box.bottom - box.top < 63
    and every spot: Spot { not is_clash(piece, spot) }
}

spec fn has_landed(piece: Piece, box: Bounds, panel: Panel) -> Bool {
  panel.width == box.right - box.left + 1
    and panel.height == box.bottom - box.top + 1
    and has_every_cell(piece, box, panel)
    and has_no_other_cell(piece, box, panel)
    and has_same_strokes(piece, box, panel)
}

// The new panel has its top left corner where the box does.
spec fn arrives(piece: Piece, box: Bounds, layer: Layer, from: Spot, to: Spot) -> Bool {
  lands(piece, layer, from, to.x + box.left, to.y + box.top)
}

// The piece, its copies and the other lettering are all there, with the same marks.
spec fn has_every_cell(piece: Piece, box: Bounds, panel: Panel) -> Bool {
  every layer: Layer {
    every from: Spot {
      every to: Spot {
        if arrives(piece, box, layer, from, to) {
          panel.at(to).looks_like(source(piece, layer, from))
        }
      }
    }
  }
}

spec fn has_no_other_cell(piece: Piece, box: Bounds, panel: Panel) -> Bool {
  every to: Spot {
    panel.at(to).is_blank() or any layer: Layer {
      any from: Spot { arrives(piece, box, layer, from, to) }
    }
  }
}

// Two cells are one stroke just if they were, so no strokes are merged or split.
spec fn has_same_strokes(piece: Piece, box: Bounds, panel: Panel) -> Bool {
  every one: Move {
    every other: Move {
      if arrives(piece, box, one.layer, one.from, one.to)
          and arrives(piece, box, other.layer, other.from, other.to) {
        (a, b) = (source(piece, one.layer, one.from), source(piece, other.layer, other.from))
        were_one = one.layer == other.layer and a.is_ink() and a.stroke == b.stroke
        panel.is_one_stroke(one.to, other.to) == were_one
      }
    }
  }
}

spec data Move { layer: Layer, from: Spot, to: Spot }
