// Painting with a mouse or a finger.
import test_tabs { css, open_tab }
import ../helpers { board, board_row, dab, drag, point, samarkand, slide_finger, touch }

with test_tabs

test "the page opens on the word Samarkand" {
  tab = open_tab("/")
  expect board(tab) == samarkand
  expect tab.is_disabled("Undo") and tab.is_disabled("Redo")
}

test "each tool does what it says, and a drag is one step to undo" {
  tab = open_tab("/")
  drag(tab, (9, 13), (9, 17))
  expect board_row(tab, 9) == "......X.X...xxxxx......"
  tab.click("Protect")
  drag(tab, (9, 17), (9, 18))
  expect board_row(tab, 9) == "......X.X...xxxxXo....."
  tab.click("Erase")
  dab(tab, 9, 14)
  tab.click("Stretch")
  dab(tab, 9, 15)
  expect board_row(tab, 9) == "......X.X...x.++#o....."
  expect tab.is_visible("At row 9, column 15: ink that may stretch")
  for _ in 0..4 { tab.click("Undo") }
  expect board(tab) == samarkand and tab.is_disabled("Undo")
  tab.click("Redo")
  expect board_row(tab, 9) == "......X.X...xxxxx......"
}

test "a click that changes nothing, a right click and the Pan tool leave no step" {
  tab = open_tab("/")
  dab(tab, 9, 7)
  point(tab, 9, 13)
  tab.right_click(css("#board"))
  tab.click("Pan")
  drag(tab, (9, 13), (9, 17))
  expect board(tab) == samarkand and tab.is_disabled("Undo")
}

test "a drag that ends off the panel is kept, and the pointer then paints no more" {
  tab = open_tab("/")
  drag(tab, (7, 21), (11, 21))
  point(tab, 9, 13)
  expect board(tab)[..3].map(row => "{row[12..]}") == ["........x..", "........x..", "........x.."]
}

test "a second finger doesn't disturb the first one's stroke" {
  tab = open_tab("/")
  touch(tab, 9, 13)
  touch(tab, 9, 21, finger: 2)
  slide_finger(tab, 9, 22, finger: 2)
  tab.finger_up(finger: 2)
  slide_finger(tab, 9, 15)
  tab.finger_up()
  expect board_row(tab, 9) == "......X.X...xxx........"
}

test "painting finds the right cell when zoomed in" {
  tab = open_tab("/")
  tab.click("Zoom in")
  test_tabs.wait(1s)
  dab(tab, 6, 12)
  expect board_row(tab, 6) == "......#o#..x..........."
}

test "a touch that's interrupted leaves no ink" {
  tab = open_tab("/")
  touch(tab, 9, 13)
  slide_finger(tab, 9, 15)
  tab.cancel_touch()
  expect board(tab) == samarkand and tab.is_disabled("Undo")
}

test "the cursor and the zoom start afresh after a visit to another tab" {
  tab = open_tab("/")
  point(tab, 6, 12)
  for button in ["Zoom in", "Wall", "Draw"] { tab.click(button) }
  expect tab.is_visible("At row 9, column 1: gap") and tab.is_disabled("Zoom out")
}
