// The design that's open, its history, and the drag that's under way. Every change to the design
// goes through here.
import storage
import extra/undo
import ./arranging { Grip }
import ./rules/brush { Tool }
import ./rules/design { Design }
import ./rules/lettering
import ./rules/panel { Panel, Spot }
import ./rules/review { Join, Review }
import ./spotlight

// The tool that the student is holding.
pub type Hand = brush(Tool) | arrange | pan

// There's one drag at a time. It's of the kind that it began as, whichever tool is in hand by now.
type Drag = painting(brush.Drag) | arranging(Grip)

const first_design = Design(samarkand())

fn samarkand() -> Panel {
  lettering.set("سمرقند", has_dots: true) catch _ { panic("Samarkand can't be set") }
}

var drag: Drag? = none
var history = undo.History<Design>.new(max_steps: 100)

pub var hand: Hand = :brush(:ink)

// This area is the one that outlasts a crash of the browser.
live store =
  storage.slot("design", first_design, area: :unsent, on.outside_change: forget_history())

// Earlier versions of the page kept the design here. It's never written now.
live old_store = storage.slot("design", first_design, on.outside_change: forget_history())

// The design as it was when the last change was finished.
pub live settled = @store.found else @old_store.value

pub live design = if @drag is some(:painting(it)) { it.draft } else { @settled }
pub live findings = Review.of(@design.panel)
pub live is_first_design = @settled == first_design
pub live is_unreadable = @store.found is none and (@store.is_unreadable or @old_store.is_unreadable)
pub live can_undo = @history.can_undo() or arranging.piece is not none
pub live can_redo = @history.can_redo()

pub live is_dragging = @drag is not none
pub live is_carrying = @drag is some(:arranging(grip)) and grip.is_carrying()
pub live picking_box = if @drag is some(:arranging(grip)) { grip.box() } else { none }

// Makes this the design, as one step that can be undone.
pub fn change_to(changed: Design) {
  let_go()
  next = changed.renumbered()
  if next == @settled { return }
  @history.record(@settled)
  @store.set(next)
}

fn change_by(change: fn(edit Design)) {
  var next = copy @settled
  change(edit next)
  change_to(next)
}

// While there's a piece, this only lets go of it.
pub fn undo() {
  had_piece = arranging.piece is not none
  let_go()
  if had_piece { return }
  var next = copy @settled
  if @history.undo(edit next) { @store.set(next) }
}

pub fn redo() {
  if @can_redo { let_go() } else { drop_drag_and_spotlight() }
  var next = copy @settled
  if @history.redo(edit next) { @store.set(next) }
}

// Undoing past another tab's change would erase it.
fn forget_history() {
  let_go()
  @history.clear()
}

// Gives up all that would be out of date once the design changed under it.
pub fn let_go() {
  drop_drag_and_spotlight()
  arranging.clear()
}

// While there's a piece, this turns it alone.
pub fn rotate() {
  if arranging.piece is none { change_to(@settled.turned()) } else { arranging.turn() }
}

pub fn keep_join(join: Join) { change_by((edit next) => brush.keep_join(edit next, join)) }

pub fn keep_loop(gap: Spot) { change_by((edit next) => brush.keep_loop(edit next, gap)) }

pub fn reserve(cells: [Spot]) { change_by((edit next) => brush.reserve(edit next, cells)) }

pub fn let_all_stretch() { change_by(brush.let_all_stretch) }

pub fn add_word(word: Panel) {
  let_go()
  choose_tool(:arrange)
  arranging.float_word(@settled, word)
}

pub fn put_piece_down() { change_to(arranging.try_landing() else return) }

pub fn delete_piece() { change_to(arranging.piece?.rest else return) }

// A change of tool lets go of a piece, and of a drag that was picking one. A brush's drag goes on.
pub fn choose_tool(chosen: Hand) {
  if chosen == @hand { return }
  if @drag is some(:arranging(_)) { @drag = none }
  arranging.clear()
  @hand = chosen
}

pub fn begin_drag(spot: Spot) {
  match @hand {
    :brush(tool) => @drag = :painting(brush.Drag(@settled, tool, spot))
    :arrange => @drag = :arranging(Grip(spot))
    :pan => {}
  }
}

pub fn drag_to(spot: Spot) {
  match @drag {
    some(:painting(paint)) => paint_to(paint, spot)
    some(:arranging(grip)) => if spot != grip.last { @drag = :arranging(grip.pull_to(spot)) }
    none => {}
  }
}

fn paint_to(paint: brush.Drag, spot: Spot) {
  // A brush stops just beyond the edge, however far the pointer goes.
  (width, height) = (@settled.panel.width, @settled.panel.height)
  near = Spot { x: spot.x.clamp(-1, width), y: spot.y.clamp(-1, height) }
  if near == paint.last { return }
  var moved = copy paint
  moved.move_to(near)
  @drag = :painting(moved)
}

pub fn end_drag() {
  ended = @drag.take() else return
  match ended {
    :painting(paint) => change_to(paint.draft)
    :arranging(grip) => arranging.pick_by(grip, @settled)
  }
}

// The drag leaves no trace. A piece stays in hand.
pub fn drop_drag_and_spotlight() {
  if @drag.take() is some(:arranging(grip)) { arranging.put_back(grip) }
  spotlight.turn_off()
}
