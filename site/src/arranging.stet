// The piece that the student has picked, and the Arrange tool's drag that's under way. The design
// doesn't change until the piece is put down or deleted.
import ./rules/bounds { Bounds }
import ./rules/panel { Spot }
import ./rules/picking
import ./rules/piece { Piece }
import ./workbench

// A press that never leaves its cell is a click.
data Drag { from: Spot, last: Spot, is_click: Bool = true }

var drag: Drag? = none
var picked_strokes = Set<Int>()

pub var piece: Piece? = none

pub live is_dragging = @drag is not none

pub live box = if @drag is some(it) and not it.is_click {
  Bounds.between(it.from, it.last)
} else {
  none
}

pub fn begin_drag(spot: Spot) { @drag = Drag { from: spot, last: spot } }

pub fn drag_to(spot: Spot) {
  current = @drag else return
  if current.last != spot { @drag = Drag { ..current, last: spot, is_click: false } }
}

pub fn end_drag() {
  ended = @drag.take() else return
  panel = workbench.settled.panel
  if not ended.is_click {
    @picked_strokes.add_all(picking.strokes_within(panel, Bounds.between(ended.from, ended.last)))
  } else if panel.at(ended.from).stroke is some(stroke) {
    if not @picked_strokes.swap_remove(stroke.id) { @picked_strokes.add(stroke.id) }
  }

  @piece = if @picked_strokes.is_empty() {
    none
  } else {
    Piece.picked(workbench.settled, @picked_strokes)
  }
}

pub fn drop_drag() { @drag = none }

pub fn let_go() {
  @drag = none
  @picked_strokes.clear()
  @piece = none
}

pub fn delete() { workbench.change_to(@piece?.rest else return) }
