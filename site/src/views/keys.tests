// Painting and arranging by the keys.
import test_tabs { BrowserTab, css, open_tab, role }
import ../helpers {
  board, board_row, glazed, held, is_within, peace, pick_meem, piece_status, samarkand, size,
  type_word,
}

with test_tabs

test "the keys move a cursor and paint" {
  tab = open_tab("/")
  tab.focus(css("#board"))
  for key in ["left", "space", "right", "right", "shift+down", "shift+down"] { tab.press(key) }
  expect board(tab)[..3].map(row => "{row[..4]}") == ["x.x.", "..x.", "..x."]
}

test "a drag by the keys lasts while Shift is held, so it protects every cell on its way" {
  tab = open_tab("/")
  tab.click("Protect")
  tab.focus(css("#board"))
  tab.key_down("shift")
  for _ in 0..3 { tab.press("right") }
  tab.key_up("shift")
  expect board_row(tab, 9) == "oooo..X.X.............."
  tab.click("Undo")
  expect board(tab) == samarkand
}

test "the keys go on painting after a rotation" {
  tab = open_tab("/")
  tab.focus(css("#board"))
  for key in ["r", "space"] { tab.press(key) }
  expect board_row(tab, 23) == "x.+.+...."
}

fn press_times(tab: BrowserTab, key: Str, times: Int) {
  for _ in 0..times { tab.press(key) }
}

test "the keys alone pick strokes, move them and put them down" {
  tab = open_tab("/")
  type_word(tab, "نور")
  tab.press("v")
  tab.focus(css("#board"))
  press_times(tab, "right", 8)
  tab.press(each("space", "enter"))
  press_times(tab, "{each("ctrl", "alt")}+left", 6)
  press_times(tab, "ctrl+down", 4)
  tab.key_down("shift")
  for key in ["left", "left", "down", "down"] { tab.press(key) }
  tab.key_up("shift")
  expect piece_status(tab) == "Picked: 6 cells of ink and 0 protected gaps."
  for key in ["up", "up", "space"] { tab.press(key) }
  expect tab.is_visible("Top left at row 9, column 1")
  tab.press("enter")
  expect board(tab) == [
    "........X",
    ".........",
    ".........",
    ".........",
    "..#.###.#",
    "..#.#o#.#",
    "+#+.####+",
    "......#..",
    "....+#+..",
  ]
}

test "a piece past an edge has the row and column that it will have in the grown panel" {
  tab = open_tab("/")
  pick_meem(tab)
  press_times(tab, "left", 2)
  press_times(tab, "up", 6)
  expect tab.is_visible("Top left at row 11, column 1")
  tab.press("enter")
  expect size(tab, "#board") == (15, 11) and board_row(tab, 11).starts_with("###.")
}

test "the piece's keys work after a click on another control" {
  tab = open_tab("/")
  pick_meem(tab)
  tab.press("r")
  tab.click(each("Zoom in", "Arrange", "Put down", "3 empty pockets"))
  for key in ["left", "left", "enter"] { tab.press(key) }
  expect size(tab, "#board") == (15, 9) and held(tab).is_empty()
}

test "Enter puts down after a click on Rotate, but still presses a button that has the focus" {
  tab = open_tab("/")
  pick_meem(tab)
  tab.click("Rotate")
  tab.press("enter")
  expect piece_status(tab).starts_with("Not put down")
  tab.focus("Rotate")
  for _ in 0..3 { tab.press("enter") }
  tab.press_in(css("#board"), "enter")
  expect board(tab) == peace and held(tab).is_empty()
}

test "a piece can be seen far past the edge, and isn't in what's printed or saved" {
  set_time_limit(120s)
  tab = open_tab("/")
  pick_meem(tab)
  press_times(tab, "left", 51)
  tab.press("enter")
  expect piece_status(tab)
    == "Not put down: the panel would be too wide, at 64 × 9. The most is 63."
  expect is_within(tab.bounding_box(css(".piece")), tab.bounding_box("The panel"))
  tab.set_printing(true)
  expect tab.texts(css(".stats dd")) == ["37", "80", "117"]
  tab.set_printing(false)
  tab.click(role(:button, "Save as a file"))
  expect tab.downloads()[0].text().starts_with(`{"rows":["` + peace.join(`","`) + `"]`)
  expect board(open_tab("/")) == peace
  for key in ["right", "enter"] { tab.press(key) }
  expect size(tab, "#board") == (63, 9) and glazed(tab) == 37
}
