// Zooms and pans the grid. The frame is extra/zoomable's name for the box that it's seen through.
import extra/gestures { Motion }
import extra/zoomable { Zoomable }
import extra/zoomable/zoom { Extent, Zoom, drawn_at }
import ../arranging
import ../rules/bounds { Bounds }
import ../workbench
import ./measuring { box }
import ./scene

// `followed` is the view that the keys last panned to.
pub data Viewpoint { zoom: Zoom = Zoom(), followed: Zoom? = none }

pub view Easel(edit viewpoint: Viewpoint, children: view()) {
  live size = (scene.shown.width(), scene.shown.height())

  // A `key` would do this too, but would take the focus off the grid.
  task show_all {
    restart on @size, arranging.words_added

    @viewpoint.zoom = Zoom()
  }

  <Zoomable
    label="The panel"
    fills={true}
    most={6.0}
    class="easel"
    class.following={@viewpoint.zoom == @viewpoint.followed}
    class.carrying={workbench.is_carrying and @viewpoint.zoom.scale == 1.0}
    style.--shape={F64(scene.shown.height()) / F64(scene.shown.width())}
    zoom={edit @viewpoint.zoom}
  >
    children()
  </Zoomable>
}

// The viewpoint that's panned just enough to show these cells.
pub fn following(current: Zoom, cells: Bounds) -> Viewpoint {
  (frame, fit) = (box(".easel .zoomable-frame"), box(".easel .zoomable-fit"))
  (across, down) = (Extent(frame.width, fit.width), Extent(frame.height, fit.height))

  // These two may still be gliding, but the cell's share of the picture stays the same.
  (picture, grid) = (box(".easel .zoomable-picture"), box("#board"))
  side = grid.width / F64(scene.shown.width())
  left = grid.x - picture.x + F64(cells.left - scene.shown.left) * side
  top = grid.y - picture.y + F64(cells.top - scene.shown.top) * side
  (right, bottom) = (left + F64(cells.width()) * side, top + F64(cells.height()) * side)
  dx = pan(left / picture.width, right / picture.width, current.x, current.scale, across)
  dy = pan(top / picture.height, bottom / picture.height, current.y, current.scale, down)

  var panned = copy current
  panned.follow(Motion { x: 0.0, y: 0.0, dx, dy }, across, down, current.scale)
  Viewpoint { zoom: panned, followed: panned }
}

// The fewest pixels to move the picture, so that this part of it is in the frame. A part that's
// too large for that fills the frame.
fn pan(start: F64, end: F64, middle: F64, scale: F64, extent: Extent) -> F64 {
  to_start = -drawn_at(start, middle, scale, extent)
  to_end = extent.frame - drawn_at(end, middle, scale, extent)
  0.0.clamp(min(to_start, to_end), max(to_start, to_end))
}
