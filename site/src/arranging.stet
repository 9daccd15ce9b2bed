// The piece that the student has picked, and the Arrange tool's drag that's under way. The design
// doesn't change until the piece is put down or deleted.
import ./rules/bounds { Bounds }
import ./rules/landing
import ./rules/panel { Panel, Spot }
import ./rules/picking
import ./rules/piece { Piece }
import ./workbench

// A press that never leaves its cell is a click. One that began on the piece carries it, and
// remembers how it lay in case the drag is interrupted.
data Drag { from: Spot, last: Spot, carried: Piece?, is_click: Bool = true }

var drag: Drag? = none
var picked_strokes = Set<Int>()

pub var piece: Piece? = none

// Put down has been tried, and the piece hasn't changed since.
pub var was_refused = false

// The grid zooms out each time, so that the word can be seen.
pub var words_added = 0

pub live is_floating = @piece?.is_floating == true
pub live is_dragging = @drag is not none
pub live is_carrying = @drag is some(it) and it.carried is not none

pub live box = if @drag is some(it) and not it.is_click and not @is_floating {
  Bounds.between(it.from, it.last)
} else {
  none
}

pub fn begin_drag(spot: Spot) {
  // Once it floats there's no box to draw, so it can be held by an eye too.
  is_on_piece = @piece is some(it) and it.has(spot) and (it.is_floating or it.at(spot).is_ink())
  @drag = Drag { from: spot, last: spot, carried: if is_on_piece { @piece } else { none } }
}

pub fn drag_to(spot: Spot) {
  last = @drag?.last else return
  if last == spot { return }
  if edit @drag is some(drag) { (drag.last, drag.is_click) = (spot, false) }
  if @is_carrying { move(spot.x - last.x, spot.y - last.y) }
}

pub fn end_drag() {
  ended = @drag.take() else return
  if @is_floating { return }
  panel = workbench.settled.panel
  if not ended.is_click {
    @picked_strokes.add_all(picking.strokes_within(panel, Bounds.between(ended.from, ended.last)))
  } else if panel.at(ended.from).stroke is some(stroke) {
    if not @picked_strokes.swap_remove(stroke.id) { @picked_strokes.add(stroke.id) }
  }

  hold(
    if @picked_strokes.is_empty() { none } else { Piece.picked(workbench.settled, @picked_strokes) }
  )
}

pub fn drop_drag() { hold(@drag.take()?.carried else return) }

pub fn let_go() {
  @drag = none
  @picked_strokes.clear()
  hold(none)
}

fn hold(next: Piece?) {
  @piece = next
  @was_refused = false

  // The spotlight may be on a suggestion, which is about to be hidden.
  if @is_floating { workbench.shine_on([]) }
}

pub fn add(word: Panel) {
  workbench.let_go()
  workbench.choose_tool(:arrange)
  hold(Piece.added(workbench.settled, word))
  @words_added += 1
}

pub fn move(right: Int, down: Int) { hold(@piece?.moved(right, down)) }

pub fn turn() { hold(@piece?.turned()) }

pub fn put_down() {
  landed = landing.put_down(@piece else return) catch _ {
    @was_refused = true
    return
  }

  workbench.change_to(landed)
}

pub fn delete() { workbench.change_to(@piece?.rest else return) }
