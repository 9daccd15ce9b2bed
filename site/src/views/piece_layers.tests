import test_tabs { BrowserTab, css, open_tab }
import ../helpers {
  board, board_row, dab, drag, glazed, held, peace, pick_meem, piece_status, places, point, size,
  slide_finger, symbol_at, touch, turn_four_times, type_word,
}

with test_tabs

test "a piece that's dragged and put down is one step, and leaves plain gaps" {
  tab = open_tab("/")
  pick_meem(tab)
  drag(tab, (5, 1), (9, 1))
  tab.click("Put down")
  expect board(tab) == [
    "###.+.+......",
    "#o#.#.#......",
    "###.#.#......",
    "#...#.#......",
    "+...#.#.#.#.#",
    "....#.#.#.#.#",
    "....##+###+##",
    ".............",
    ".............",
  ]

  expect held(tab).is_empty() and tab.is_visible("No accidental joins")
  tab.click("Undo")
  expect board(tab) == peace
}

test "a piece that clashes is refused and marked, and can then go past the edge" {
  tab = open_tab("/")
  pick_meem(tab)
  tab.click("Rotate")
  tab.click("Put down")
  expect piece_status(tab) == "Not put down: it would land on other lettering, at the crosses."
  expect places(tab, ".clashes") == [(5, 5), (4, 5), (3, 5)] and held(tab).size == 10
  drag(tab, (5, 3), (5, 1))
  expect piece_status(tab) == "Floating. Once it's put down, the panel will be 15 × 9."
  expect places(tab, ".clashes").is_empty() and places(tab, ".piece .held-protected").has((5, 0))
  (piece, frame) = (tab.bounding_box(css(".piece")), tab.bounding_box("The panel"))
  expect piece.x >= frame.x and piece.x < tab.bounding_box(css("#board .ground")).x
  tab.click("Put down")
  expect size(tab, "#board") == (15, 9)
  expect board(tab)[3..8].map(row => "{row[..7]}")
    == ["......#", "+####.#", "..#o#.#", "..###.#", "......."]
}

test "a piece that lands against a stroke stays a stroke of its own" {
  tab = open_tab("/")
  pick_meem(tab)
  drag(tab, (5, 1), (5, 2))
  tab.click("Put down")
  expect tab.is_visible("1 accidental join") and tab.is_visible("1 thick spot")
  tab.reload()
  expect tab.is_visible("1 accidental join") and tab.is_visible("1 thick spot")
  tab.click("Arrange")
  dab(tab, 5, 2)
  expect piece_status(tab) == "Picked: 10 cells of ink and 1 protected gap."
  tab.click("Delete")
  expect glazed(tab) == 27 and board(tab) == peace.map(row => "...{row[3..]}")
}

test "a whole word turns by itself, in a panel that doesn't shrink" {
  tab = open_tab("/")
  type_word(tab, "نور")
  tab.click("Arrange")
  drag(tab, (7, 1), (1, 9))
  tab.click("Rotate")
  tab.click("Put down")
  expect size(tab, "#board") == (9, 9) and glazed(tab) == 22

  // The eye is at row 4, column 4, and the dot at row 1, column 7.
  expect board_row(tab, 4) == "#.#o#...." and board_row(tab, 1) == "..+##.X.."
}

fn pick_linked_meem(tab: BrowserTab) {
  type_word(tab, "سلام")
  turn_four_times(tab)
  tab.click("Arrange")
  expect size(tab, "#board") == (19, 19)
  dab(tab, 5, 7)
}

test "linked copies move with the piece, unless one of them is picked too" {
  tab = open_tab("/")
  pick_linked_meem(tab)
  drag(tab, (5, 7), (3, 7))
  expect tab.count(css("#board .copy")) == 3
  tab.click("Put down")
  expect size(tab, "#board") == (23, 23) and glazed(tab) == 148
  expect tab.is_visible("Unlink the copies") and tab.is_visible("No accidental joins")
  rows = board(tab)
  expect [(4, 10), (14, 4), (20, 14), (10, 20)].all(
    ((row, column)) => symbol_at(tab, row, column) == 'o'
  )
  drag(tab, (23, 1), (1, 23))
  drag(tab, (5, 9), (6, 9))
  tab.click("Put down")
  expect piece_status(tab)
    == "Not put down: you picked both a cell and its copy. Unlink the copies first."
  tab.click("Cancel")
  expect board(tab) == rows
}

test "a piece that has its own copy in it is still marked where it lands on other lettering" {
  tab = open_tab("/")
  pick_linked_meem(tab)
  dab(tab, 15, 13)
  expect piece_status(tab).ends_with("Unlink the copies first.")
    and places(tab, ".clashes").is_empty()
  drag(tab, (5, 7), (5, 9))
  expect [(5, 11), (4, 11), (3, 11)].all(place => places(tab, ".clashes").has(place))
}

test "linked copies vanish together, and mayn't overlap" {
  tab = open_tab("/")
  pick_linked_meem(tab)
  dab(tab, 5, 7)
  dab(tab, 5, 11)
  tab.click("Delete")
  expect glazed(tab) == 4 * 10 and tab.is_visible("Unlink the copies")
  dab(tab, 5, 7)
  drag(tab, (5, 7), (10, 10))
  tab.click("Put down")
  expect piece_status(tab) == "Not put down: its copies would overlap, at the crosses."
  expect places(tab, ".clashes").has((10, 10))
}

test "while a piece floats, nothing more is picked and there are no suggestions" {
  tab = open_tab("/")
  pick_meem(tab)
  expect tab.count(css("#board .suggested, .suggestions .primary")) == 2
  drag(tab, (5, 1), (6, 1))
  drag(tab, (5, 2), (4, 2))
  floating = held(tab)
  expect floating.has((1, 1))
  dab(tab, 9, 5)
  dab(tab, 5, 1)
  drag(tab, (9, 4), (1, 13))
  tab.press("a")
  expect held(tab) == floating and tab.count(css("#board .suggested, .suggestions .primary")) == 0
  tab.click("Put down")
  expect board(tab) == peace and tab.count(css("#board .suggested")) == 1
}

test "a finger picks and carries, and an interrupted touch puts the piece back" {
  tab = open_tab("/")
  type_word(tab, "سلام")
  tab.click("Arrange")
  touch(tab, 5, 1)
  tab.finger_up()
  for is_interrupted in [true, false] {
    touch(tab, 5, 1)
    touch(tab, 9, 5, finger: 2)
    tab.finger_up(finger: 2)
    slide_finger(tab, 9, 1)
    if is_interrupted { tab.cancel_touch() } else { tab.finger_up() }
    expect held(tab).size == 10 and held(tab).has((9, 1)) != is_interrupted
  }
}

test "the grid stays still under a piece that's carried past its edge" {
  tab = open_tab("/")
  tab.resize(each(1280, 360), 800)
  type_word(tab, "سلام")
  tab.click("Arrange")
  grid = tab.bounding_box(css("#board .ground"))
  dab(tab, 5, 1)
  tab.pointer_down()
  for column in [4, 13] {
    point(tab, 1, column)
    expect held(tab).has((1, column)) and tab.bounding_box(css("#board .ground")) == grid
  }

  tab.pointer_up()
  expect size(tab, "#board") == (15 + 2, 13 + 2) and not tab.overflows_horizontally(css(".stage"))
}

test "Cancel, Escape and Undo only let go, and so does a change of tool or tab" {
  set_time_limit(120s)
  tab = open_tab("/")
  pick_meem(tab)
  tab.click("Rotate")
  way = each("Cancel", "Undo", "Pan", "Wall", "escape", "ctrl+z", "i")
  if way[0] is 'A'..='Z' { tab.click(way) } else { tab.press(way) }
  tab.click("Draw")
  expect held(tab).is_empty() and board(tab) == peace and tab.is_disabled("Redo")
}

test "any other change lets go of the piece first, even in another tab" {
  (tab, other) = (open_tab("/"), open_tab("/"))
  pick_meem(tab)
  tab.click("Rotate")
  changer = if each(true, false) { tab } else { other }
  for button in ["13 × 9", "Top edge out"] { changer.click(button) }
  expect held(tab).is_empty() and board(tab) == [".".repeat(13)] + peace
}
