import random
import test_tabs { BoundingBox, BrowserTab, css, open_tab, role }
import ../helpers {
  Pointer, Student, add_word, board, dab, drag, glazed, held, middle, open_sketch, peace, pick_meem,
  piece_status, point, samarkand, size, spots, type_word,
}

with test_tabs

test "the page opens on the word Samarkand" {
  tab = open_tab("/")
  expect board(tab) == samarkand
  expect tab.is_disabled("Undo") and tab.is_disabled("Redo")
}

test "each tool does what it says, and a drag is one step to undo" {
  tab = open_tab("/")
  drag(tab, (12, 0), (16, 0))
  expect board(tab)[0] == "......X.X...xxxxx......"
  tab.click("Protect")
  drag(tab, (16, 0), (17, 0))
  expect board(tab)[0] == "......X.X...xxxxXo....."
  tab.click("Erase")
  dab(tab, 13, 0)
  tab.click("Stretch")
  dab(tab, 14, 0)
  expect board(tab)[0] == "......X.X...x.++#o....."
  expect tab.is_visible("At row 9, column 15: ink that may stretch")
  for _ in 0..4 { tab.click("Undo") }
  expect board(tab) == samarkand and tab.is_disabled("Undo")
  tab.click("Redo")
  expect board(tab)[0] == "......X.X...xxxxx......"
}

test "a click that changes nothing, a right click and the Pan tool leave no step" {
  tab = open_tab("/")
  dab(tab, 6, 0)
  point(tab, 12, 0)
  tab.right_click(css("#board"))
  tab.click("Pan")
  drag(tab, (12, 0), (16, 0))
  expect board(tab) == samarkand and tab.is_disabled("Undo")
}

test "a drag that ends off the panel is kept, and the pointer then paints no more" {
  tab = open_tab("/")
  drag(tab, (20, 2), (20, -2))
  point(tab, 12, 0)
  expect board(tab)[..3].map(row => "{row[12..]}") == ["........x..", "........x..", "........x.."]
}

test "a second finger doesn't disturb the first one's stroke" {
  tab = open_tab("/")
  tab.finger_down(css("#board"), 12.5, 0.5)
  tab.finger_down(css("#board"), 20.5, 0.5, finger: 2)
  tab.finger_move(css("#board"), 21.5, 0.5, finger: 2)
  tab.finger_up(finger: 2)
  tab.finger_move(css("#board"), 14.5, 0.5)
  tab.finger_up()
  expect board(tab)[0] == "......X.X...xxx........"
}

test "painting finds the right cell when zoomed in" {
  tab = open_tab("/")
  tab.click("Zoom in")
  test_tabs.wait(1s)
  dab(tab, 11, 3)
  expect board(tab)[3] == "......#o#..x..........."
}

test "the keys move a cursor and paint" {
  tab = open_tab("/")
  tab.focus(css("#board"))
  for key in ["left", "space", "right", "right", "shift+down", "shift+down"] { tab.press(key) }
  expect board(tab)[..3].map(row => "{row[..4]}") == ["x.x.", "..x.", "..x."]
}

test "a drag by the keys lasts while Shift is held, so it protects every cell on its way" {
  tab = open_tab("/")
  tab.click("Protect")
  tab.focus(css("#board"))
  tab.key_down("shift")
  for _ in 0..3 { tab.press("right") }
  tab.key_up("shift")
  expect board(tab)[0] == "oooo..X.X.............."
  tab.click("Undo")
  expect board(tab) == samarkand
}

test "a touch that's interrupted leaves no ink" {
  tab = open_tab("/")
  tab.finger_down(css("#board"), 12.5, 0.5)
  tab.finger_move(css("#board"), 14.5, 0.5)
  tab.cancel_touch()
  expect board(tab) == samarkand and tab.is_disabled("Undo")
}

test "the keys go on painting after a rotation" {
  tab = open_tab("/")
  tab.focus(css("#board"))
  for key in ["r", "space"] { tab.press(key) }
  expect board(tab)[0] == "x.+.+...."
}

test "the view stays zoomed in while painting, and shows all of a panel that changes size" {
  tab = open_tab("/")
  tab.click("Zoom in")
  test_tabs.wait(1s)
  dab(tab, 11, 3)
  expect tab.is_enabled("Zoom out")
  tab.press("r")
  test_tabs.wait(1s)
  expect tab.is_disabled("Zoom out")
  dab(tab, 8, 22)
  expect board(tab)[22] == "..###...x"
}

fn zoom_all_the_way(tab: BrowserTab) {
  while tab.is_enabled("Zoom in") {
    tab.click("Zoom in")
    test_tabs.wait(1s)
  }
}

// Where the cursor's cell is on the screen.
fn cursor_box(tab: BrowserTab) -> BoundingBox {
  (grid, (x, y)) = (tab.bounding_box(css("#board")), spots(tab, "#board .cursor")[0])
  side = grid.width / F64(size(tab, "#board").0)
  BoundingBox { x: grid.x + F64(x) * side, y: grid.y + F64(y) * side, width: side, height: side }
}

// The browser rounds its layout to a fraction of a pixel.
const slack = 0.5

fn is_within(inner: BoundingBox, outer: BoundingBox) -> Bool {
  inner.x >= outer.x - slack
    and inner.y >= outer.y - slack
    and inner.x + inner.width <= outer.x + outer.width + slack
    and inner.y + inner.height <= outer.y + outer.height + slack
}

test "the view follows the arrows, at the same zoom" {
  tab = open_tab("/")
  type_word(tab, "سلام")
  zoom_all_the_way(tab)
  (frame, side) = (tab.bounding_box("The panel"), cursor_box(tab).width)
  tab.focus(css("#board"))
  for key in List.filled(12, "right") + List.filled(8, "down") {
    tab.press(key)
    expect is_within(cursor_box(tab), frame) and (cursor_box(tab).width - side).abs() < 0.01
  }

  expect tab.is_visible("At row 1, column 13: gap")
}

// How far something has to move to be inside a frame, along one axis.
fn overhang(start: F64, length: F64, frame_start: F64, frame_length: F64) -> F64 {
  max(frame_start - start, 0.0) - max(start + length - frame_start - frame_length, 0.0)
}

test "each key that moves or uses the cursor pans just enough, and the pointer never does" {
  set_time_limit(120s)
  tab = open_tab("/")
  (is_rotated, tool_key) = each((false, "space"), (true, "enter"))
  if is_rotated { tab.click("Rotate") }
  for _ in 0..each(0, 1, 2) { tab.click("Zoom in") }
  tab.focus(css("#board"))
  test_tabs.wait(1s)
  frame = tab.bounding_box("The panel")
  keys = [tool_key]
    + ["right", "shift+down", "left", "shift+up"].flat_map(key => List.filled(9, "{key}"))

  for key in keys {
    before = tab.bounding_box(css("#board"))
    tab.press(key)
    (after, cell) = (tab.bounding_box(css("#board")), cursor_box(tab))
    (dx, dy) = (after.x - before.x, after.y - before.y)
    expect is_within(cell, frame) and (after.width - before.width).abs() < 0.01
    expect (dx - overhang(cell.x - dx, cell.width, frame.x, frame.width)).abs() < slack
    expect (dy - overhang(cell.y - dy, cell.height, frame.y, frame.height)).abs() < slack
  }

  view = tab.bounding_box(css("#board"))
  tab.point_at("The panel", frame.width - 2.0, frame.height / 2.0)
  tab.point_at("The panel", frame.width / 2.0, frame.height - 2.0)
  expect tab.bounding_box(css("#board")) == view
}

test "the cursor is shown in a window that has to scroll, with the pointer resting on the grid" {
  tab = open_tab("/")
  tab.resize(700, 480)
  tab.click("Rotate")
  zoom_all_the_way(tab)
  tab.hover("The panel")
  tab.focus(css("#board"))
  for (key, dy) in [("down", 1), ("up", -1)] {
    for _ in 0..23 {
      (x, y) = spots(tab, "#board .cursor")[0]
      tab.press(key)
      expect spots(tab, "#board .cursor") == [(x, (y + dy).clamp(0, 22))]
      expect ["The panel", css(".stage")].all(
        it => is_within(cursor_box(tab), tab.bounding_box(it))
      )
    }
  }
}

fn press_times(tab: BrowserTab, key: Str, times: Int) {
  for _ in 0..times { tab.press(key) }
}

test "the keys alone pick strokes, move them and put them down" {
  tab = open_tab("/")
  type_word(tab, "نور")
  tab.press("v")
  tab.focus(css("#board"))
  press_times(tab, "right", 8)
  tab.press(each("space", "enter"))
  press_times(tab, "{each("ctrl", "alt")}+left", 6)
  press_times(tab, "ctrl+down", 4)
  tab.key_down("shift")
  for key in ["left", "left", "down", "down"] { tab.press(key) }
  tab.key_up("shift")
  expect piece_status(tab) == "Picked: 6 cells of ink and 0 protected gaps."
  for key in ["up", "up", "space"] { tab.press(key) }
  expect tab.is_visible("Top left at row 9, column 1")
  tab.press("enter")
  expect board(tab) == [
    "........X",
    ".........",
    ".........",
    ".........",
    "..#.###.#",
    "..#.#o#.#",
    "+#+.####+",
    "......#..",
    "....+#+..",
  ]
}

test "a piece past an edge has the row and column that it will have in the grown panel" {
  tab = open_tab("/")
  pick_meem(tab)
  press_times(tab, "left", 2)
  press_times(tab, "up", 6)
  expect tab.is_visible("Top left at row 11, column 1")
  tab.press("enter")
  expect size(tab, "#board") == (15, 11) and board(tab)[0].starts_with("###.")
}

test "the piece's keys work after a click on another control" {
  tab = open_tab("/")
  pick_meem(tab)
  tab.press("r")
  tab.click(each("Zoom in", "Arrange", "Put down", "3 empty pockets"))
  for key in ["left", "left", "enter"] { tab.press(key) }
  expect size(tab, "#board") == (15, 9) and held(tab).is_empty()
}

test "Enter puts down after a click on Rotate, but still presses a button that has the focus" {
  tab = open_tab("/")
  pick_meem(tab)
  tab.click("Rotate")
  tab.press("enter")
  expect piece_status(tab).starts_with("Not put down")
  tab.focus("Rotate")
  for _ in 0..3 { tab.press("enter") }
  tab.press_in(css("#board"), "enter")
  expect board(tab) == peace and held(tab).is_empty()
}

test "a piece can be seen far past the edge, and isn't in what's printed or saved" {
  set_time_limit(120s)
  tab = open_tab("/")
  pick_meem(tab)
  press_times(tab, "left", 51)
  tab.press("enter")
  expect piece_status(tab)
    == "Not put down: the panel would be too wide, at 64 × 9. The most is 63."
  expect is_within(tab.bounding_box(css(".piece")), tab.bounding_box("The panel"))
  tab.set_printing(true)
  expect tab.texts(css(".stats dd")) == ["37", "80", "117"]
  tab.set_printing(false)
  tab.click(role(:button, "Save as a file"))
  expect tab.downloads()[0].text().starts_with(`{"rows":["` + peace.join(`","`) + `"]`)
  expect board(open_tab("/")) == peace
  for key in ["right", "enter"] { tab.press(key) }
  expect size(tab, "#board") == (63, 9) and glazed(tab) == 37
}

test "the view follows a piece that the arrows move" {
  tab = open_tab("/")
  pick_meem(tab)
  tab.click("Zoom in")
  test_tabs.wait(1s)
  tab.focus(css("#board"))
  for key in List.filled(4, "up") + List.filled(10, "right") {
    tab.press(key)
    expect is_within(tab.bounding_box(css(".held-stretchy")), tab.bounding_box("The panel"))
  }

  expect tab.is_enabled("Zoom out")
}

fn longer_side(tab: BrowserTab) -> F64 {
  grid = tab.bounding_box(css("#board"))
  max(grid.width, grid.height)
}

// Scrolls by the wheel, as she would, until the target's middle is in the middle of what shows.
fn scroll_to(tab: BrowserTab, target: Str) {
  distance = middle(tab, target).1 - middle(tab, css(".stage")).1
  tab.scroll_by(css(".stage"), 0.0, distance)
  test_tabs.wait(1s)
}

test "on a phone that's held sideways, a word can be seen, dragged and put down" {
  student = Student(932, 340, :finger)
  tab = student.tab
  type_word(tab, "سلام")
  expect tab.bounding_box(css("#board")).width >= 150.0
  add_word(tab, "نور")
  expect longer_side(tab) >= 150.0
  scroll_to(tab, css("#board"))
  before = held(tab)
  expect before.has((12, 14))
  tab.finger_down(css("#board"), 12.5, 14.5)
  tab.finger_move(css("#board"), 10.5, 14.5)
  tab.finger_up()
  expect held(tab) == Set.of(before.into_list().map(((x, y)) => (x - 2, y)))
  scroll_to(tab, "Put down")
  student.tap(middle(tab, "Put down"))
  expect held(tab).is_empty() and size(tab, "#board") == (13, 17) and glazed(tab) == 37 + 22
}

test "on a phone that's held sideways, the opening example can be seen in Arrange" {
  tab = Student(915, 412, :finger).tab
  tab.click("Arrange")
  expect tab.bounding_box(css("#board")).width >= 150.0
}

// The widths are on both sides of each change of layout.
test "in any window, with any tool, design or piece, the grid is large enough and can be reached" {
  set_time_limit(120s)
  tab = Student(1280, 800, each(Pointer.all)).tab
  (columns, rows) = each((3, 3), (63, 3), (3, 63))
  open_sketch(tab, List.filled(rows, ".".repeat(columns)).join(" "))
  var rng = random.new(u64(columns + 2 * rows))
  for has_piece in [false, true] {
    if has_piece { add_word(tab, "نور") }
    for width in [340, 544, 545, 896, 897, 898 + rng.below(1000)] {
      for height in [340, 341 + rng.below(300)] {
        tab.resize(width, height)
        if not has_piece { tab.press(["i", "e", "p", "s", "v", "m"][rng.below(6)]) }
        expect longer_side(tab) >= 150.0
        scroll_to(tab, css("#board"))
        (grid, stage) = (tab.bounding_box(css("#board")), tab.bounding_box(css(".stage")))
        shown = min(grid.y + grid.height, stage.y + stage.height) - max(grid.y, stage.y)
        expect shown >= min(grid.height, 150.0) - slack and stage.y + stage.height <= F64(height)
        expect is_within(grid, tab.bounding_box("The panel"))
        expect not tab.overflows_horizontally(css(".stage"))
      }
    }
  }
}

test "a finger can scroll back to the tools when the grid's frame fills the window" {
  student = Student(340, 340, :finger)
  tab = student.tab
  add_word(tab, "نور")
  scroll_to(tab, css("#board"))
  top = tab.bounding_box(css("#board")).y
  student.press((24.0, 200.0))
  student.slide((24.0, 320.0))
  student.lift()
  expect tab.bounding_box(css("#board")).y > top + 50.0
}
