// What a mouse, a pen or a finger does on the grid.
import extra/zoomable { Zoom }
import ../workbench
import ./aiming { Press }
import ./cursor { grid_cursor }
import ./holding
import ./scene
import ./unmeant_presses

// A press that isn't stopped here goes on to the easel, which pans.
pub fn press(event: PointerEvent, cursor: grid_cursor, zoom: Zoom) {
  if unmeant_presses.closes_menu {
    event.stop_propagation()
    return
  }

  // On a Mac, Ctrl makes a right click, whose release the page never hears.
  if workbench.hand == :pan or event.button != 0 or event.ctrl { return }
  event.stop_propagation()
  if holding.holder is not :nobody { return }
  spot = aiming.spot_under(scene.shown, event)
  cursor.aim_at(spot)

  // A browser may hand the grid a touch that's just outside it.
  if workbench.hand != :arrange and not scene.panel.has(spot) { return }
  holding.begin_drag(:pointer(Press(event, scene.shown, zoom)), spot)
}

pub fn move(event: PointerEvent, cursor: grid_cursor, zoom: Zoom) {
  if held_press(event) is some(held) {
    spot = held.spot_under(zoom, event)
    cursor.aim_at(spot)
    workbench.drag_to(spot)
  } else if holding.holder is :nobody {
    cursor.aim_at(aiming.spot_under(scene.shown, event))
  }
}

pub fn lift(event: PointerEvent) {
  if held_press(event) is not none { workbench.end_drag() }
}

pub fn cancel(event: PointerEvent) {
  if held_press(event) is not none { workbench.drop_drag_and_spotlight() }
}

// The easel would zoom in, which is only wanted with Pan.
pub fn double_click(event: PointerEvent) {
  if workbench.hand != :pan { event.stop_propagation() }
}

// It's none unless this pointer holds the drag.
fn held_press(event: PointerEvent) -> Press? {
  if holding.holder is :pointer(held) and held.pointer_id == event.id { held } else { none }
}
