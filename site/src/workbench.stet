// The design that's open, its history, and the drag that's under way.
import storage
import extra/undo
import ./rules/brush { Drag, Tool }
import ./rules/design { Design }
import ./rules/lettering
import ./rules/panel { Panel, Spot }
import ./rules/review { Join, Review }
import ./rules/strokes

// The tool that the student is holding.
pub type Hand = brush(Tool) | pan

const first_design = Design(samarkand())

fn samarkand() -> Panel {
  lettering.set("سمرقند", has_dots: true) catch _ { panic("Samarkand can't be set") }
}

var drag: Drag? = none
var history = undo.History<Design>.new(max_steps: 100)

pub var hand: Hand = :brush(:ink)

// The cells of the finding or suggestion that the student is pointing at in a list.
pub var spotlight: List<Spot> = []

// This area is the one that outlasts a crash of the browser.
live store =
  storage.slot("design", first_design, area: :unsent, on.outside_change: forget_history())

// Earlier versions of the page kept the design here. It's never written now.
live old_store = storage.slot("design", first_design, on.outside_change: forget_history())

// The design as it was when the last change was finished.
pub live settled = @store.found else @old_store.value

pub live design = @drag?.draft else @settled
pub live findings = Review.of(@design.panel)
pub live is_first_design = @settled == first_design
pub live is_unreadable = @store.found is none and (@store.is_unreadable or @old_store.is_unreadable)
pub live is_dragging = @drag is not none
pub live can_undo = @history.can_undo()
pub live can_redo = @history.can_redo()

// Makes this the design, as one step that can be undone.
pub fn change_to(changed: Design) {
  let_go()
  next = changed.renumbered()
  if next == @settled { return }
  @history.record(@settled)
  @store.set(next)
}

pub fn undo() {
  let_go()
  var next = copy @settled
  if @history.undo(edit next) { @store.set(next) }
}

pub fn redo() {
  let_go()
  var next = copy @settled
  if @history.redo(edit next) { @store.set(next) }
}

// Undoing past another tab's change would erase it.
fn forget_history() {
  let_go()
  @history.clear()
}

// Gives up any drag and spotlight, which would be out of date once the design changed under them.
pub fn let_go() {
  @drag = none
  @spotlight = []
}

pub fn rotate() { change_to(@settled.turned()) }

pub fn shine_on(spots: [Spot]) { @spotlight = spots }

pub fn keep_join(join: Join) {
  var next = copy @settled
  brush.keep_join(edit next, join)
  change_to(next)
}

pub fn keep_loop(gap: Spot) {
  var next = copy @settled
  brush.keep_loop(edit next, gap)
  change_to(next)
}

pub fn pick_up(chosen: Hand) { @hand = chosen }

pub fn begin_drag(spot: Spot) {
  if @hand is :brush(tool) { @drag = Drag(@settled, tool, spot) }
}

pub fn drag_to(spot: Spot) {
  if @drag?.last == spot { return }
  if edit @drag is some(drag) { drag.move_to(spot) }
}

pub fn end_drag() { change_to(@drag?.draft else return) }
