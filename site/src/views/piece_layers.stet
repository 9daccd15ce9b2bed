// Draws the piece over the grid, with its copies and its clashes, and the box that's being dragged.
import ../arranging
import ../rules/bounds { Bounds }
import ../rules/landing
import ../rules/panel { Cell, Spot }
import ../rules/piece { Piece }
import ../rules/turning { Quarters }
import ../workbench
import ./shapes

pub view PieceLayers() {
  if arranging.piece is some(piece) {
    // If a copy was picked too, the others would only hide what was.
    if piece.rest.is_fourfold and not piece.has_own_copy {
      for turns in 1..4 { <Held class="copy" piece={piece} turns={turns}/> }
    }

    <Held class="piece" piece={piece} turns={0}/>
    <Clashes piece={piece}/>
  }

  if workbench.picking_box is some(box) { <Area class="marquee" box={box}/> }
}

view Held(piece: Piece, turns: Quarters, ...g) {
  live cells = piece.spots().map(it => (piece.rest.copy_of(it, turns), piece.at(it)))
  live gaps = spots_where(@cells, cell => not cell.is_ink())
  live fixed = spots_where(@cells, cell => cell.stroke?.may_stretch == false)
  live stretchy = spots_where(@cells, cell => cell.stroke?.may_stretch == true)
  live protected = spots_where(@cells, cell => cell.is_protected)
  live outline = shapes.outline(spots_where(@cells, _ => true))

  <g ...>
    <path class="held-gaps" d={shapes.cells(@gaps)}/>
    <path class="held-fixed" d={shapes.cells(@fixed)}/>
    <path class="held-stretchy" d={shapes.cells(@stretchy)}/>
    <path class="held-protected" d={shapes.dots(@protected)}/>
    <path class="halo" d={@outline}/>
    <path class="outline" d={@outline}/>
  </g>
}

fn spots_where(cells: [(Spot, Cell)], is_wanted: fn(Cell) -> Bool) -> List<Spot> {
  cells.filter(((_, cell)) => is_wanted(cell)).map(((spot, _)) => spot)
}

// Copies that aren't drawn aren't marked either.
view Clashes(piece: Piece) {
  live spots = landing.clashes(piece).filter(spot => {
    not piece.has_own_copy or (piece.has(spot) and not piece.rest.panel.at(spot).is_blank())
  })

  <path class="clashes" d={shapes.cells(@spots)}/>
  <path class="crosses" d={shapes.crosses(@spots)}/>
}

pub view Area(box: Bounds, ...rect) {
  <rect x={box.left} y={box.top} width={box.width()} height={box.height()} .../>
}
