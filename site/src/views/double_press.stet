// The first half of a double click or tap may close a dialog or move a control, and so leave the
// second half to land on something that the student never pointed at. This drops that half.
import browser

const longest_gap = 500ms

// How many pixels apart the two halves may be.
const mouse_slip = 8.0
const finger_slip = 40.0

data Click { event: MouseEvent, answers_dialog: Bool }

var recent: Click? = none

// Whether the latest press is a second half. That's settled as it goes down.
var is_dropped = false

pub fn watch() {
  window.on_pointerdown(event => hear_press(event), capture: true)
  window.on_mousedown(event => hear_mouse_press(event), capture: true)
  window.on_click(event => hear_click(event), capture: true)
  window.on_dblclick(event => drop(event), capture: true)
}

// After an answer to a dialog, nothing may take the second half. Any other control may be pressed
// again, so then it's only kept off the grid.
fn hear_press(press: browser.PointerEvent) {
  is_mouse = press.pointer_type == "mouse"
  @is_dropped = @recent is some(first)
    and (is_in(press, ".easel .zoomable-frame") or (first.answers_dialog and not is_mouse))
    and is_near(press, first.event, if is_mouse { mouse_slip } else { finger_slip })

  drop(press)
}

// The browser counts a mouse's clicks, but says so only here, after the grid has taken the press.
fn hear_mouse_press(press: MouseEvent) {
  if press.detail > 1 and @recent?.answers_dialog == true { @is_dropped = true }
  drop(press)
}

fn hear_click(event: MouseEvent) {
  // The keys click too, with no press.
  if event.detail == 0 { return }
  drop(event)
  if @is_dropped {
    // A third press may follow.
    remember(@recent else return)
  } else if is_in(event, "button, summary, dialog") {
    remember(Click { event, answers_dialog: is_in(event, "dialog footer button") })
  }
}

fn drop(event: Event) {
  if not @is_dropped { return }
  event.stop_propagation()
  event.prevent_default()
}

fn is_near(a: MouseEvent, b: MouseEvent, slip: F64) -> Bool {
  (a.client_x - b.client_x).abs() <= slip and (a.client_y - b.client_y).abs() <= slip
}

fn is_in(event: Event, selector: Literal) -> Bool {
  event.target_element?.closest(selector) is not none
}

action remember(click: Click) {
  restart if running

  @recent = click

  // A large design takes a while to draw, and until then she sees only what she clicked.
  _ = await Window.next_frame()
  await sleep(longest_gap)
  @recent = none
}
