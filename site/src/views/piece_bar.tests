import test_tabs { css, open_tab }
import ../helpers {
  board, dab, drag, held, peace, pick_meem, piece_status, places, point, samarkand, type_word,
}

with test_tabs

test "a click picks a whole stroke with its eye, and another unpicks it" {
  tab = open_tab("/")
  pick_meem(tab)
  expect piece_status(tab) == "Picked: 10 cells of ink and 1 protected gap."
  expect held(tab).size == 10 and places(tab, ".piece .held-protected").has((4, 2))
  dab(tab, 9, 9)
  dab(tab, 9, 5)
  expect held(tab).size == 37
  dab(tab, 1, 1)
  expect held(tab).size == 27 and not held(tab).has((5, 1))
  dab(tab, 3, 13)
  expect piece_status(tab) == "Nothing is picked." and tab.is_disabled("Delete")
  expect board(tab) == peace
}

test "a box adds the strokes that are wholly inside it, and may begin outside the panel" {
  tab = open_tab("/")
  type_word(tab, "نور")
  tab.click("Arrange")
  drag(tab, (1, 6), (5, 9))
  expect held(tab).is_empty()
  dab(tab, 7, 9)
  point(tab, 0, 0)
  tab.pointer_down()
  point(tab, 4, 3)
  expect ["x", "y", "width", "height"].map(it => "{tab.attribute(css(".marquee"), it) else ""}")
    == ["-1", "3", "4", "5"]
  tab.pointer_up()
  expect held(tab) == Set.of([(7, 9), (3, 3), (2, 3), (1, 3), (1, 2), (1, 1)])
  drag(tab, (7, 1), (1, 9))
  expect piece_status(tab) == "Picked: 22 cells of ink and 1 protected gap."
}

test "Delete removes the piece, as one step" {
  tab = open_tab("/")
  pick_meem(tab)
  key = each("", "delete", "backspace")
  if key.is_empty() { tab.click("Delete") } else { tab.press(key) }
  expect board(tab) == peace.map(row => "...{row[3..]}") and held(tab).is_empty()
  expect tab.is_focused(css("#board"))
  tab.click("Undo")
  expect board(tab) == peace
}

test "Undo lets go of a piece even when there's nothing to undo" {
  tab = open_tab("/")
  tab.click("Arrange")
  dab(tab, 9, 7)
  expect held(tab).size == 1
  tab.click("Undo")
  expect held(tab).is_empty() and board(tab) == samarkand and tab.is_disabled("Undo")
}

test "looking through the suggestions keeps what's picked, and accepting them lets go of it" {
  tab = open_tab("/")
  pick_meem(tab)
  for button in ["Meanders", "Try others", "Arrange", "Draw"] { tab.click(button) }
  tab.press("ctrl+shift+z")
  expect held(tab).size == 10
  tab.press("a")
  expect held(tab).is_empty() and tab.is_visible("This design passes")
}
