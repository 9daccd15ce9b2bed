import test_tabs { css, open_tab }
import ../helpers {
  accept_offer, board, board_row, dab, ink, open_sketch, places, places_in_picture, point,
  samarkand, size, turn_four_times,
}

with test_tabs

// The rows after a quarter turn clockwise: each column, read from the bottom up.
fn clockwise(rows: [Text]) -> List<Text> {
  List.filled_by(rows[0].size, x => rows.reversed().map(row => "{row[x..x + 1]}").join(""))
}

test "Rotate turns the panel clockwise" {
  tab = open_tab("/")
  tab.click("Rotate")
  expect board_row(tab, 23) == "..+.+...." and board(tab) == clockwise(samarkand)
  expect tab.is_visible("9 × 23")
}

test "edges move out and in, but never through the lettering" {
  tab = open_tab("/")
  tab.click("23 × 9")
  expect tab.is_disabled("Top edge in") and tab.is_disabled("Trim to the lettering")
  for button in ["Top edge out", "Top edge out", "Top edge in", "Right edge out"] {
    tab.click(button)
  }

  expect board(tab) == [".".repeat(24)] + samarkand.map(row => "{row}.")
  tab.click("Left edge out")
  tab.click("Bottom edge out")
  expect board_row(tab, 10) == ".{samarkand[0]}." and board_row(tab, 1) == ".".repeat(25)
  tab.click("Trim to the lettering")
  expect board(tab) == samarkand
}

test "a turned word is what the preview showed, is the right way around, and can be filled" {
  tab = open_tab("/")
  tab.click("Turn four times")
  expect tab.is_visible("31 × 31 cells. Suggestions, in turquoise, can fill all of it.")
  previewed = places_in_picture(tab, "dialog .lettering", 31)
  tab.click("Turn it")
  expect Set.of(previewed) == Set.of(ink(tab))
  expect board(tab)[26..].map(row => "{row[8..]}") == samarkand[4..]
  accept_offer(tab)
  expect tab.is_visible("This design passes") and board(tab) == clockwise(board(tab))
}

test "the center can be moved until the copies would overlap, and Cancel changes nothing" {
  tab = open_tab("/")
  tab.click("Turn four times")
  tab.click("Center up")
  expect size(tab, "dialog .picture") == (35 + 2, 35 + 2)
  tab.click("Snug fit")
  expect size(tab, "dialog .picture") == (31 + 2, 31 + 2)

  // Two moves down, the next copy's meem would land on this one's dal.
  tab.click("Center down")
  expect tab.is_disabled("Center down")
  tab.click("Cancel")
  expect board(tab) == samarkand and tab.is_disabled("Undo")
}

test "the copies are painted together until they're unlinked" {
  tab = open_tab("/")
  turn_four_times(tab)
  dab(tab, 31, 1)
  corners = [(31, 1), (31, 31), (1, 1), (1, 31)]
  expect corners.all(corner => places(tab, "#board .fixed").has(corner))
  tab.click("Unlink the copies")
  tab.click("Erase")
  dab(tab, 31, 1)
  expect corners.count(corner => places(tab, "#board .fixed").has(corner)) == 3
}

test "a linked design can shrink from under the cursor" {
  tab = open_tab("/")
  turn_four_times(tab)
  for button in ["31 × 31", "Every edge out"] { tab.click(button) }
  tab.press("escape")
  point(tab, 1, 33)
  tab.press("ctrl+z")
  expect places(tab, "#board .cursor") == [(1, 31), (1, 1), (31, 1), (31, 31)]
}

test "a word's blank margins aren't turned with it" {
  tab = open_tab("/")
  open_sketch(tab, "........... ..x........ ..x........ ..xxx...... ...........")
  turn_four_times(tab)
  expect tab.is_visible("7 × 7")
}

test "the preview warns of accidental joins" {
  tab = open_tab("/")
  open_sketch(tab, each("x.. .x. ...", "xxx x.x xxx"))
  tab.click("Turn four times")
  expect tab.texts(css("dialog [role=status]"))[0].ends_with("It has accidental joins.")
}

test "when the preview says that suggestions can fill it all, those that are offered do" {
  tab = open_tab("/")
  tab.click("Try others")
  open_sketch(tab, "...+ +..+ ...+")
  tab.click("Turn four times")
  is_promised = tab.has_text(css("dialog"), "can fill all of it")
  tab.click("Turn it")
  expect tab.has_text(css(".outcome"), "fills every pocket") == is_promised
}

test "the preview doesn't count reserved space as left empty" {
  tab = open_tab("/")
  open_sketch(tab, "+++++.. +ooo+.. +ooo+.. +ooo+.. +++++++")
  tab.click("Turn four times")
  expect tab.texts(css("dialog [role=status]"))[0]
    .ends_with("can fill all of it that isn't reserved.")
}

test "the suggestions in the preview are those that are offered after turning" {
  tab = open_tab("/")
  tab.click(each("Long lines", "Shared out", "Meanders"))
  for _ in 0..each(0, 2) { tab.click("Try others") }
  tab.click("Turn four times")
  previewed = places_in_picture(tab, "dialog .added", 31)
  tab.click("Turn it")
  expect previewed.size > 0 and places(tab, "#board .suggested") == previewed
}
