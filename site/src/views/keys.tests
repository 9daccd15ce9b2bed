// Painting and arranging by the keys.
import test_tabs { BrowserTab, css, open_tab, role }
import ../helpers {
  board, board_row, dab, glazed, held, ink, is_within, open_sketch, peace, pick_meem, piece_status,
  point, samarkand, size, symbol_at, type_word,
}

with test_tabs

test "the keys move a cursor and paint" {
  tab = open_tab("/")
  tab.focus(css("#board"))
  for key in ["left", "space", "right", "right", "shift+down", "shift+down"] { tab.press(key) }
  expect board(tab)[..3].map(row => "{row[..4]}") == ["x.x.", "..x.", "..x."]
}

test "a drag by the keys lasts while Shift is held, so it protects every cell on its way" {
  tab = open_tab("/")
  tab.click("Protect")
  tab.focus(css("#board"))
  tab.key_down("shift")
  for _ in 0..3 { tab.press("right") }
  tab.key_up("shift")
  expect board_row(tab, 9) == "oooo..X.X.............."
  tab.click("Undo")
  expect board(tab) == samarkand
}

test "the keys go on painting after a rotation" {
  tab = open_tab("/")
  tab.focus(css("#board"))
  for key in ["r", "space"] { tab.press(key) }
  expect board_row(tab, 23) == "x.+.+...."
}

fn press_times(tab: BrowserTab, key: Str, times: Int) {
  for _ in 0..times { tab.press(key) }
}

test "the keys alone pick strokes, move them and put them down" {
  tab = open_tab("/")
  type_word(tab, "نور")
  tab.press("v")
  tab.focus(css("#board"))
  press_times(tab, "right", 8)
  tab.press(each("space", "enter"))
  press_times(tab, "{each("ctrl", "alt")}+left", 6)
  press_times(tab, "ctrl+down", 4)
  tab.key_down("shift")
  for key in ["left", "left", "down", "down"] { tab.press(key) }
  tab.key_up("shift")
  expect piece_status(tab) == "Picked: 6 cells of ink and 0 protected gaps."
  for key in ["up", "up", "space"] { tab.press(key) }
  expect tab.is_visible("Top left at row 9, column 1")
  tab.press("enter")
  expect board(tab) == [
    "........X",
    ".........",
    ".........",
    ".........",
    "..#.###.#",
    "..#.#o#.#",
    "+#+.####+",
    "......#..",
    "....+#+..",
  ]
}

test "a piece past an edge has the row and column that it will have in the grown panel" {
  tab = open_tab("/")
  pick_meem(tab)
  press_times(tab, "left", 2)
  press_times(tab, "up", 6)
  expect tab.is_visible("Top left at row 11, column 1")
  tab.press("enter")
  expect size(tab, "#board") == (15, 11) and board_row(tab, 11).starts_with("###.")
}

test "the piece's keys work after a click on another control" {
  tab = open_tab("/")
  pick_meem(tab)
  tab.press("r")
  tab.click(each("Zoom in", "Arrange", "Put down", "3 empty pockets"))
  for key in ["left", "left", "enter"] { tab.press(key) }
  expect size(tab, "#board") == (15, 9) and held(tab).is_empty()
}

test "Enter puts down after a click on Rotate, but still presses a button that has the focus" {
  tab = open_tab("/")
  pick_meem(tab)
  tab.click("Rotate")
  tab.press("enter")
  expect piece_status(tab).starts_with("Not put down")
  tab.focus("Rotate")
  for _ in 0..3 { tab.press("enter") }
  tab.press_in(css("#board"), "enter")
  expect board(tab) == peace and held(tab).is_empty()
}

test "a piece can be seen far past the edge, and isn't in what's printed or saved" {
  set_time_limit(120s)
  tab = open_tab("/")
  pick_meem(tab)
  press_times(tab, "left", 51)
  tab.press("enter")
  expect piece_status(tab)
    == "Not put down: the panel would be too wide, at 64 × 9. The most is 63."
  expect is_within(tab.bounding_box(css(".piece")), tab.bounding_box("The panel"))
  tab.set_printing(true)
  expect tab.texts(css(".stats dd")) == ["37", "80", "117"]
  tab.set_printing(false)
  tab.click(role(:button, "Save as a file"))
  expect tab.downloads()[0].text().starts_with(`{"rows":["` + peace.join(`","`) + `"]`)
  expect board(open_tab("/")) == peace
  for key in ["right", "enter"] { tab.press(key) }
  expect size(tab, "#board") == (63, 9) and glazed(tab) == 37
}

test "a click with Ctrl only moves the cursor, and Space paints there unless Pan is in hand" {
  tab = open_tab("/")
  type_word(tab, "سلام")
  tab.key_down("ctrl")
  dab(tab, 9, 13)
  tab.key_up("ctrl")
  expect glazed(tab) == 37
  tab.focus(css("#board"))
  for key in ["m", "space"] { tab.press(key) }
  expect glazed(tab) == 37
  for key in ["i", "space"] { tab.press(key) }
  expect glazed(tab) == 38 and symbol_at(tab, 9, 13) == 'x'
}

test "a drag by the keys ends as one step when the focus leaves the grid" {
  tab = open_tab("/")
  tab.click("Blank grid")
  tab.focus(css("#board"))
  expect tab.is_visible("At row 11, column 1: gap")
  tab.key_down("shift")
  press_times(tab, "right", 3)
  tab.press("tab")
  tab.key_up("shift")
  expect ink(tab) == [(11, 1), (11, 2), (11, 3), (11, 4)]
  tab.click("Undo")
  expect glazed(tab) == 0 and size(tab, "#board") == (19, 11)
}

test "whether an arrow moves the piece goes by the focus, the keys held and whether it floats" {
  set_time_limit(120s)
  tab = open_tab("/")
  open_sketch(tab, "x...x ..... .....")
  tab.click("Arrange")
  cases: List<(Text, Bool, List<Text>)> = [
    (css("#board"), false, ["down"]),
    (css("#board"), true, ["down", "shift+down", "ctrl+down", "alt+down"]),
    ("Arrange", false, ["down", "shift+down"]),
    ("Arrange", true, ["down", "shift+down"]),
  ]

  for (focus, is_floating, moving_keys) in cases {
    for key in ["down", "shift+down", "ctrl+down", "alt+down"] {
      dab(tab, 3, 1)
      if is_floating { tab.press("r") }

      // A drag that began on the piece would carry it.
      point(tab, 3, 3)
      tab.press_in(focus, key)
      expect held(tab) == Set.of([(if moving_keys.has(key) { 2 } else { 3 }, 1)])
      tab.press("escape")
    }
  }
}
