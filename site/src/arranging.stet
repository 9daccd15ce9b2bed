// The piece that the student has picked, and what the Arrange tool does to it. Nothing here changes
// the design. The workbench does that, when the piece is put down or deleted.
import ./rules/bounds { Bounds }
import ./rules/design { Design }
import ./rules/landing
import ./rules/panel { Panel, Spot }
import ./rules/picking
import ./rules/piece { Piece }
import ./spotlight

var picked_strokes = Set<Int>()

pub var piece: Piece? = none

// Put down has been tried, and the piece hasn't changed since.
pub var was_refused = false

// The grid zooms out each time, so that the word can be seen.
pub var words_added = 0

pub live is_floating = @piece?.is_floating == true

fn hold(next: Piece?) {
  @piece = next
  @was_refused = false

  // The spotlight may be on a suggestion, which is about to be hidden.
  if @is_floating { spotlight.turn_off() }
}

pub fn clear() {
  @picked_strokes.clear()
  hold(none)
}

pub fn float_word(design: Design, word: Panel) {
  hold(Piece.added(design, word))
  @words_added += 1
}

pub fn move(right: Int, down: Int) { hold(@piece?.moved(right, down)) }

pub fn turn() { hold(@piece?.turned()) }

// The design with the piece put down. It's none if there's no piece, or it's refused.
pub fn try_landing() -> Design? {
  landing.put_down(try @piece) catch _ {
    @was_refused = true
    return none
  }
}

// A press of the Arrange tool, until it's lifted. One that never leaves its cell is a click. One
// that began on the piece carries it, and remembers how it lay in case it's interrupted.
pub type Grip { from: Spot, pub readonly last: Spot, carried: Piece?, is_click: Bool = true }

pub fn Grip.new(spot: Spot) -> Grip {
  // Once it floats there's no box to draw, so it can be held by an eye too.
  is_on_piece = @piece is some(it) and it.has(spot) and (it.is_floating or it.at(spot).is_ink())
  Grip { from: spot, last: spot, carried: if is_on_piece { @piece } else { none } }
}

pub fn Grip.is_carrying(self) -> Bool { @carried is not none }

// The box that's being drawn around strokes, if any.
pub fn Grip.box(self) -> Bounds? {
  if @is_click or arranging.is_floating { none } else { Bounds.between(@from, @last) }
}

// Moves the piece if it's being carried, and gives the grip as it then is.
pub fn Grip.pull_to(self, spot: Spot) -> Grip {
  if @is_carrying() { move(spot.x - @last.x, spot.y - @last.y) }
  Grip { ..self, last: spot, is_click: false }
}

// A box adds the strokes inside it, and a click picks or unpicks one.
pub fn pick_by(grip: Grip, design: Design) {
  if @is_floating { return }
  if grip.box() is some(box) {
    @picked_strokes.add_all(picking.strokes_within(design.panel, box))
  } else if design.panel.at(grip.from).stroke is some(stroke) {
    if not @picked_strokes.swap_remove(stroke.id) { @picked_strokes.add(stroke.id) }
  }

  hold(if @picked_strokes.is_empty() { none } else { Piece.picked(design, @picked_strokes) })
}

// Puts a piece that was being carried back as it lay.
pub fn put_back(grip: Grip) {
  if grip.is_carrying() { hold(grip.carried) }
}
