// Keeps a part of the grid in view while it's zoomed in. The frame is extra/zoomable's name for the
// box that the grid is seen through.
import extra/gestures { Motion }
import extra/zoomable/zoom { Extent, Zoom, drawn_at }
import ../rules/bounds { Bounds }
import ./measuring { box }

// The view that's panned just enough to show these cells of the scene that's drawn.
pub fn showing(current: Zoom, scene: Bounds, cells: Bounds) -> Zoom {
  (frame, fit) = (box(".easel .zoomable-frame"), box(".easel .zoomable-fit"))
  (across, down) = (Extent(frame.width, fit.width), Extent(frame.height, fit.height))

  // These two may still be gliding, but the cell's share of the picture stays the same.
  (picture, grid) = (box(".easel .zoomable-picture"), box("#board"))
  side = grid.width / F64(scene.width())
  left = grid.x - picture.x + F64(cells.left - scene.left) * side
  top = grid.y - picture.y + F64(cells.top - scene.top) * side
  (right, bottom) = (left + F64(cells.width()) * side, top + F64(cells.height()) * side)
  dx = pan(left / picture.width, right / picture.width, current.x, current.scale, across)
  dy = pan(top / picture.height, bottom / picture.height, current.y, current.scale, down)

  var panned = copy current
  panned.follow(Motion { x: 0.0, y: 0.0, dx, dy }, across, down, current.scale)
  panned
}

// The fewest pixels to move the picture, so that this part of it is in the frame. A part that's
// too large for that fills the frame.
fn pan(start: F64, end: F64, middle: F64, scale: F64, extent: Extent) -> F64 {
  to_start = -drawn_at(start, middle, scale, extent)
  to_end = extent.frame - drawn_at(end, middle, scale, extent)
  0.0.clamp(min(to_start, to_end), max(to_start, to_end))
}
