// Where the parts of the Draw tab are in the window, in pixels.
import page

pub fn box(selector: Str) -> page.Rect { page.rect(selector) else panic("the grid isn't drawn") }

// How far down the page the window's foot is.
pub fn scrolled_to() -> F64 {
  stage = box(".stage")
  stage.y + stage.height - box(".desk").y
}
