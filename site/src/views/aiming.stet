// Finds the cell that a pointer means. In a drag that's by the grid as it was drawn at the press,
// so nothing that the page does meanwhile can put other cells under the pointer.
import page
import extra/zoomable { Zoom }
import ../rules/bounds { Bounds }
import ../rules/panel { Spot }
import ./measuring { box }

// What changes when the student herself zooms, scrolls or resizes.
data Outlook { zoom: Zoom, scrolled_to: F64, window: (Int, Int) }

fn Outlook.now(zoom: Zoom) -> Outlook {
  Outlook { zoom, scrolled_to: measuring.scrolled_to(), window: Window.size() }
}

// A pointer that has gone down, and the grid as it then was.
pub type Press {
  pub readonly pointer_id: Int,
  pub readonly scene: Bounds,
  grid: page.Rect,
  outlook: Outlook,
}

pub fn Press.new(event: PointerEvent, scene: Bounds, zoom: Zoom) -> Press {
  Press { pointer_id: event.id, scene, grid: box("#board"), outlook: Outlook.now(zoom) }
}

pub fn Press.scrolled_to(self) -> F64 { @outlook.scrolled_to }

// Once she has moved the grid herself, she's aiming at it where it is now.
pub fn Press.spot_under(self, zoom: Zoom, event: PointerEvent) -> Spot {
  spot_in(@scene, if Outlook.now(zoom) == @outlook { @grid } else { box("#board") }, event)
}

pub fn spot_under(scene: Bounds, event: PointerEvent) -> Spot {
  spot_in(scene, box("#board"), event)
}

// It may be beyond the edge.
fn spot_in(scene: Bounds, grid: page.Rect, event: PointerEvent) -> Spot {
  Spot {
    x: scene.left + cells_along((event.client_x - grid.x) / grid.width, scene.width()),
    y: scene.top + cells_along((event.client_y - grid.y) / grid.height, scene.height()),
  }
}

fn cells_along(share: F64, length: Int) -> Int {
  (share * F64(length)).floor().to_int() else panic("the grid has no size")
}
