// The design that's open, its history, and the drag that's under way.
import storage
import extra/undo
import ./arranging
import ./rules/brush { Drag, Tool }
import ./rules/design { Design }
import ./rules/lettering
import ./rules/panel { Panel, Spot }
import ./rules/review { Join, Review }
import ./rules/strokes

// The tool that the student is holding.
pub type Hand = brush(Tool) | arrange | pan

const first_design = Design(samarkand())

fn samarkand() -> Panel {
  lettering.set("سمرقند", has_dots: true) catch _ { panic("Samarkand can't be set") }
}

var drag: Drag? = none
var history = undo.History<Design>.new(max_steps: 100)

pub var hand: Hand = :brush(:ink)

// The cells of the finding or suggestion that the student is pointing at in a list.
pub var spotlight: List<Spot> = []

// This area is the one that outlasts a crash of the browser.
live store =
  storage.slot("design", first_design, area: :unsent, on.outside_change: forget_history())

// Earlier versions of the page kept the design here. It's never written now.
live old_store = storage.slot("design", first_design, on.outside_change: forget_history())

// The design as it was when the last change was finished.
pub live settled = @store.found else @old_store.value

pub live design = @drag?.draft else @settled
pub live findings = Review.of(@design.panel)
pub live is_first_design = @settled == first_design
pub live is_unreadable = @store.found is none and (@store.is_unreadable or @old_store.is_unreadable)
pub live is_dragging = @drag is not none or arranging.is_dragging
pub live can_undo = @history.can_undo() or arranging.piece is not none
pub live can_redo = @history.can_redo()

// Makes this the design, as one step that can be undone.
pub fn change_to(changed: Design) {
  let_go()
  next = changed.renumbered()
  if next == @settled { return }
  @history.record(@settled)
  @store.set(next)
}

// While there's a piece, this only lets go of it.
pub fn undo() {
  had_piece = arranging.piece is not none
  let_go()
  if had_piece { return }
  var next = copy @settled
  if @history.undo(edit next) { @store.set(next) }
}

pub fn redo() {
  if @can_redo { let_go() } else { drop_drag() }
  var next = copy @settled
  if @history.redo(edit next) { @store.set(next) }
}

// Undoing past another tab's change would erase it.
fn forget_history() {
  let_go()
  @history.clear()
}

// Gives up all that would be out of date once the design changed under it.
pub fn let_go() {
  drop_drag()
  arranging.let_go()
}

// Gives up any drag and spotlight, but holds on to a piece.
pub fn drop_drag() {
  @drag = none
  @spotlight = []
  arranging.drop_drag()
}

// While there's a piece, this turns it alone.
pub fn rotate() {
  if arranging.piece is none { change_to(@settled.turned()) } else { arranging.turn() }
}

pub fn shine_on(spots: [Spot]) { @spotlight = spots }

pub fn keep_join(join: Join) {
  var next = copy @settled
  brush.keep_join(edit next, join)
  change_to(next)
}

pub fn keep_loop(gap: Spot) {
  var next = copy @settled
  brush.keep_loop(edit next, gap)
  change_to(next)
}

pub fn reserve(cells: [Spot]) {
  var next = copy @settled
  brush.reserve(edit next, cells)
  change_to(next)
}

pub fn choose_tool(chosen: Hand) {
  if chosen != @hand { arranging.let_go() }
  @hand = chosen
}

pub fn begin_drag(spot: Spot) {
  match @hand {
    :brush(tool) => @drag = Drag(@settled, tool, spot)
    :arrange => arranging.begin_drag(spot)
    :pan => {}
  }
}

pub fn drag_to(spot: Spot) {
  arranging.drag_to(spot)

  // A brush stops just beyond the edge, however far the pointer goes.
  (width, height) = (@settled.panel.width, @settled.panel.height)
  near = Spot { x: spot.x.clamp(-1, width), y: spot.y.clamp(-1, height) }
  if @drag?.last == near { return }
  if edit @drag is some(drag) { drag.move_to(near) }
}

pub fn end_drag() {
  arranging.end_drag()
  change_to(@drag?.draft else return)
}
