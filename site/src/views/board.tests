// Painting with a mouse or a finger.
import test_tabs { css, open_tab }
import ../helpers { board, dab, drag, point, samarkand }

with test_tabs

test "the page opens on the word Samarkand" {
  tab = open_tab("/")
  expect board(tab) == samarkand
  expect tab.is_disabled("Undo") and tab.is_disabled("Redo")
}

test "each tool does what it says, and a drag is one step to undo" {
  tab = open_tab("/")
  drag(tab, (12, 0), (16, 0))
  expect board(tab)[0] == "......X.X...xxxxx......"
  tab.click("Protect")
  drag(tab, (16, 0), (17, 0))
  expect board(tab)[0] == "......X.X...xxxxXo....."
  tab.click("Erase")
  dab(tab, 13, 0)
  tab.click("Stretch")
  dab(tab, 14, 0)
  expect board(tab)[0] == "......X.X...x.++#o....."
  expect tab.is_visible("At row 9, column 15: ink that may stretch")
  for _ in 0..4 { tab.click("Undo") }
  expect board(tab) == samarkand and tab.is_disabled("Undo")
  tab.click("Redo")
  expect board(tab)[0] == "......X.X...xxxxx......"
}

test "a click that changes nothing, a right click and the Pan tool leave no step" {
  tab = open_tab("/")
  dab(tab, 6, 0)
  point(tab, 12, 0)
  tab.right_click(css("#board"))
  tab.click("Pan")
  drag(tab, (12, 0), (16, 0))
  expect board(tab) == samarkand and tab.is_disabled("Undo")
}

test "a drag that ends off the panel is kept, and the pointer then paints no more" {
  tab = open_tab("/")
  drag(tab, (20, 2), (20, -2))
  point(tab, 12, 0)
  expect board(tab)[..3].map(row => "{row[12..]}") == ["........x..", "........x..", "........x.."]
}

test "a second finger doesn't disturb the first one's stroke" {
  tab = open_tab("/")
  tab.finger_down(css("#board"), 12.5, 0.5)
  tab.finger_down(css("#board"), 20.5, 0.5, finger: 2)
  tab.finger_move(css("#board"), 21.5, 0.5, finger: 2)
  tab.finger_up(finger: 2)
  tab.finger_move(css("#board"), 14.5, 0.5)
  tab.finger_up()
  expect board(tab)[0] == "......X.X...xxx........"
}

test "painting finds the right cell when zoomed in" {
  tab = open_tab("/")
  tab.click("Zoom in")
  test_tabs.wait(1s)
  dab(tab, 11, 3)
  expect board(tab)[3] == "......#o#..x..........."
}

test "a touch that's interrupted leaves no ink" {
  tab = open_tab("/")
  tab.finger_down(css("#board"), 12.5, 0.5)
  tab.finger_move(css("#board"), 14.5, 0.5)
  tab.cancel_touch()
  expect board(tab) == samarkand and tab.is_disabled("Undo")
}
