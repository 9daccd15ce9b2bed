// Ignores a press that the student didn't mean for what it lands on.
//
// When you add a button, ask just one thing: could the second half of a double click on it accept
// something that she hasn't seen, such as the row that moves up into its place, or the next plan?
// If so, give it `data-ignore-double-press=""`. The rest needs no mark:
// - After a button in a dialog's footer, nothing takes the second half of a double click or tap.
// - After any other button or a list's heading, the grid doesn't take it.
// - A press on the grid while Panel size is open only closes that.
// - Otherwise a button counts every press.
import browser
import ./panel_size

const longest_gap = 500ms

// How many pixels apart the two halves may be.
const mouse_slip = 8.0
const finger_slip = 40.0

data Click { event: MouseEvent, answers_dialog: Bool }

var recent: Click? = none

// These two are about the latest press, and are settled as it goes down.
var is_dropped = false

// Such a press isn't dropped, since the menu has to hear it. The grid asks, and leaves it alone.
pub var closes_menu = false

pub fn watch() {
  window.on_pointerdown(event => hear_press(event), capture: true)
  window.on_mousedown(event => hear_mouse_press(event), capture: true)
  window.on_click(event => hear_click(event), capture: true)
  window.on_dblclick(event => drop(event), capture: true)
}

fn hear_press(press: browser.PointerEvent) {
  // The menu will have closed by the time that the press reaches the grid.
  @closes_menu = panel_size.is_open()
  @is_dropped = is_stray_half(press)
  drop(press)
}

// Whether this is the second half of a double press, on something that mustn't take it.
fn is_stray_half(press: browser.PointerEvent) -> Bool {
  first = @recent else return false
  is_mouse = press.pointer_type == "mouse"
  if not is_near(press, first.event, if is_mouse { mouse_slip } else { finger_slip }) {
    return false
  }

  if is_in(press, ".easel .zoomable-frame") { return true }

  // Off the grid, a mouse's second half is left to `hear_mouse_press`.
  if is_mouse { return false }
  first.answers_dialog
}

// The browser counts a mouse's clicks, but says so only here, after the grid has taken the press.
fn hear_mouse_press(press: MouseEvent) {
  if press.detail > 1 and @recent?.answers_dialog == true { @is_dropped = true }
  drop(press)
}

fn hear_click(event: MouseEvent) {
  // The keys click too, with no press.
  if event.detail == 0 { return }

  // A marked button hears only the first of the clicks that the browser counts in a row.
  if event.detail > 1 and is_in(event, "[data-ignore-double-press]") { event.stop_propagation() }
  drop(event)
  if @is_dropped {
    // A third press may follow.
    remember(@recent else return)
  } else if is_in(event, "button, summary, dialog") {
    remember(Click { event, answers_dialog: is_in(event, "dialog footer button") })
  }
}

fn drop(event: Event) {
  if not @is_dropped { return }
  event.stop_propagation()
  event.prevent_default()
}

fn is_near(a: MouseEvent, b: MouseEvent, slip: F64) -> Bool {
  (a.client_x - b.client_x).abs() <= slip and (a.client_y - b.client_y).abs() <= slip
}

fn is_in(event: Event, selector: Literal) -> Bool {
  event.target_element?.closest(selector) is not none
}

action remember(click: Click) {
  restart if running

  @recent = click

  // A large design takes a while to draw, and until then she sees only what she clicked.
  _ = await Window.next_frame()
  await sleep(longest_gap)
  @recent = none
}
