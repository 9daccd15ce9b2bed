// Finds the cell that a pointer means. In a drag that's by the grid as it was drawn at the press,
// so nothing that the page does meanwhile can put other cells under the pointer.
import page
import extra/zoomable { Zoom }
import ../rules/bounds { Bounds }
import ../rules/panel { Spot }
import ./measuring { box }

// What changes when the student herself zooms, scrolls or resizes.
data Outlook { zoom: Zoom, scrolled_to: F64, window: (Int, Int) }

fn Outlook.now(zoom: Zoom) -> Outlook {
  Outlook { zoom, scrolled_to: measuring.scrolled_to(), window: Window.size() }
}

// A pointer that has gone down, and the grid as it then was.
pub type Press {
  pub readonly pointer_id: Int,
  pub readonly shown: Bounds,
  grid: page.Rect,
  outlook: Outlook,
}

pub fn Press.new(event: PointerEvent, shown: Bounds, zoom: Zoom) -> Press {
  Press { pointer_id: event.id, shown, grid: box("#board"), outlook: Outlook.now(zoom) }
}

pub fn Press.scrolled_to(self) -> F64 { @outlook.scrolled_to }

// Once she has moved the grid herself, she's aiming at it where it is now.
pub fn Press.spot_under(self, zoom: Zoom, event: PointerEvent) -> Spot {
  spot_in(@shown, if Outlook.now(zoom) == @outlook { @grid } else { box("#board") }, event)
}

pub fn spot_under(shown: Bounds, event: PointerEvent) -> Spot {
  spot_in(shown, box("#board"), event)
}

// It may be beyond the edge.
fn spot_in(shown: Bounds, grid: page.Rect, event: PointerEvent) -> Spot {
  Spot {
    x: shown.left + cells_along((event.client_x - grid.x) / grid.width, shown.width()),
    y: shown.top + cells_along((event.client_y - grid.y) / grid.height, shown.height()),
  }
}

fn cells_along(share: F64, length: Int) -> Int {
  (share * F64(length)).floor().to_int() else panic("the grid has no size")
}
