// Which cells the board draws.
import ../arranging
import ../rules/bounds { Bounds }
import ../rules/landing
import ../workbench
import ./holding

pub live floating = if arranging.is_floating { arranging.piece } else { none }

// The design's panel, without a piece that floats.
pub live panel = @floating?.rest.panel else workbench.design.panel

// The panel as it will be once the piece is put down.
pub live grown = if @floating is some(piece) {
  landing.grown_bounds(piece)
} else {
  Bounds.of(@panel)
}

pub live will_grow = @grown != Bounds.of(@panel)

// All that's drawn, which takes in a piece that's past an edge. If that changed in a drag, the grid
// would slip from under the pointer.
pub live shown = if holding.holder is :pointer(press) {
  press.shown
} else if @will_grow {
  @grown.widened(1)
} else {
  @grown
}
