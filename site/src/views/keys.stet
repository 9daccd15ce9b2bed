// The keys of the grid and of a piece. If the grid has the focus, a key goes first to
// `use_on_grid`. Any that's left goes to `use_anywhere`, and then to the shortcuts in
// commands.stet. Each of the two returns false for a key that it leaves.
import page
import ../arranging
import ../rules/panel { Direction }
import ../workbench
import ./cursor { grid_cursor, nearest_cell }
import ./holding

type Focus = grid | elsewhere

// Alt and Meta count as Ctrl, and so do any of those with Shift.
type Modifier = plain | shift | ctrl

fn modifier(event: KeyEvent) -> Modifier {
  if event.ctrl or event.meta or event.alt { :ctrl } else if event.shift { :shift } else { :plain }
}

table arrow(key: Str) -> Direction? {
  "ArrowUp"    => :up
  "ArrowRight" => :right
  "ArrowDown"  => :down
  "ArrowLeft"  => :left
  else         => none
}

// Whether an arrow moves the piece. Until that floats, the grid keeps Shift and Ctrl to pick more.
table is_for_piece(focus: Focus, is_floating: Bool, held: Modifier) -> Bool {
  _          | _     | :plain => true
  :grid      | true  | _      => true
  :grid      | false | _      => false
  :elsewhere | _     | :shift => true
  :elsewhere | _     | :ctrl  => false
}

// Returns false if there's no piece, or the arrow isn't for it.
fn move_piece(direction: Direction, focus: Focus, held: Modifier) -> Bool {
  if arranging.piece is none or not is_for_piece(focus, arranging.is_floating, held) {
    return false
  }

  arranging.move(direction.dx, direction.dy)
  true
}

// The arrows move the piece or else the cursor, and Space uses the tool.
pub fn use_on_grid(event: KeyEvent, cursor: grid_cursor) -> Bool {
  if workbench.hand == :pan or holding.holder is :pointer(_) { return false }
  held = modifier(event)
  is_click = event.key == " " or (event.key == "Enter" and arranging.piece is none)
  if arrow(event.key) is some(direction) {
    if held == :ctrl and workbench.hand != :arrange { return false }
    if move_piece(direction, :grid, held) {
      cursor.aim_at(cursor.spot.step(direction))
    } else {
      move_cursor(cursor, direction, is_dragging: event.shift)
    }
  } else if is_click and held != :ctrl {
    if not event.repeat {
      holding.begin_drag(:keys, cursor.spot)
      lift()
    }
  } else {
    return false
  }

  event.prevent_default()
  event.stop_propagation()
  true
}

fn move_cursor(cursor: grid_cursor, direction: Direction, is_dragging: Bool = false) {
  if is_dragging { holding.begin_drag(:keys, cursor.spot) } else { lift() }
  cursor.aim_at(nearest_cell(cursor.spot.step(direction)))
  workbench.drag_to(cursor.spot)
}

// A drag by the keys lasts while Shift is held and the grid has the focus.
pub fn lift() {
  if holding.holder is :keys { workbench.end_drag() }
}

// A piece's keys work wherever the focus is, and then give it to the grid.
pub fn use_anywhere(event: KeyEvent) -> Bool {
  if arranging.piece is none { return false }
  held = modifier(event)
  if arrow(event.key) is some(direction) {
    if workbench.is_dragging or not move_piece(direction, :elsewhere, held) { return false }
  } else if held == :ctrl {
    return false
  } else if event.key == "Enter" and not page.exists(":is(button, summary):focus") {
    if not event.repeat { workbench.put_piece_down() }
  } else if event.key == "Delete" or event.key == "Backspace" {
    workbench.delete_piece()
  } else {
    return false
  }

  Window.focus("board")
  event.prevent_default()
  true
}
