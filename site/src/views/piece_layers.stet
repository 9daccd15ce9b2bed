// Draws the piece over the grid, and the box that's being dragged.
import ../arranging
import ../rules/bounds { Bounds }
import ../rules/panel { Spot }
import ../rules/piece { Piece }
import ./shapes

pub view PieceLayers() {
  if arranging.piece is some(piece) { <Held piece={piece}/> }
  if arranging.box is some(box) { <Area class="marquee" box={box}/> }
}

view Held(piece: Piece) {
  live spots = piece.spots()
  live outline = shapes.outline(@spots)

  <g class="piece">
    <path class="held-fixed" d={shapes.cells(ink(piece, @spots, may_stretch: false))}/>
    <path class="held-stretchy" d={shapes.cells(ink(piece, @spots, may_stretch: true))}/>
    <path
      class="held-protected"
      d={shapes.dots(@spots.filter(spot => piece.at(spot).is_protected))}
    />
    <path class="halo" d={@outline}/>
    <path class="outline" d={@outline}/>
  </g>
}

fn ink(piece: Piece, spots: [Spot], may_stretch: Bool) -> List<Spot> {
  spots.filter(spot => piece.at(spot).stroke?.may_stretch == may_stretch)
}

pub view Area(box: Bounds, ...rect) {
  <rect x={box.left} y={box.top} width={box.width()} height={box.height()} .../>
}
