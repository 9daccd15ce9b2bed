// Zooming, and the view that follows the keys.
import test_tabs { BoundingBox, BrowserTab, css, open_tab }
import ../helpers { board_row, dab, is_within, pick_meem, places, size, slack, type_word }

with test_tabs

test "the view stays zoomed in while painting, and shows all of a panel that changes size" {
  tab = open_tab("/")
  tab.click("Zoom in")
  test_tabs.wait(1s)
  dab(tab, 6, 12)
  expect tab.is_enabled("Zoom out")
  tab.press("r")
  test_tabs.wait(1s)
  expect tab.is_disabled("Zoom out")
  dab(tab, 1, 9)
  expect board_row(tab, 1) == "..###...x"
}

fn zoom_all_the_way(tab: BrowserTab) {
  while tab.is_enabled("Zoom in") {
    tab.click("Zoom in")
    test_tabs.wait(1s)
  }
}

// Where the cursor's cell is on the screen.
fn cursor_box(tab: BrowserTab) -> BoundingBox {
  (grid, (row, column)) = (tab.bounding_box(css("#board")), places(tab, "#board .cursor")[0])
  (columns, rows) = size(tab, "#board")
  (x, y, side) = (column - 1, rows - row, grid.width / F64(columns))
  BoundingBox { x: grid.x + F64(x) * side, y: grid.y + F64(y) * side, width: side, height: side }
}

test "the view follows the arrows, at the same zoom" {
  tab = open_tab("/")
  type_word(tab, "سلام")
  zoom_all_the_way(tab)
  (frame, side) = (tab.bounding_box("The panel"), cursor_box(tab).width)
  tab.focus(css("#board"))
  for key in List.filled(12, "right") + List.filled(8, "down") {
    tab.press(key)
    expect is_within(cursor_box(tab), frame) and (cursor_box(tab).width - side).abs() < 0.01
  }

  expect tab.is_visible("At row 1, column 13: gap")
}

// How far something has to move to be inside a frame, along one axis.
fn overhang(start: F64, length: F64, frame_start: F64, frame_length: F64) -> F64 {
  max(frame_start - start, 0.0) - max(start + length - frame_start - frame_length, 0.0)
}

test "each key that moves or uses the cursor pans just enough, and the pointer never does" {
  set_time_limit(120s)
  tab = open_tab("/")
  (is_rotated, tool_key) = each((false, "space"), (true, "enter"))
  if is_rotated { tab.click("Rotate") }
  for _ in 0..each(0, 1, 2) { tab.click("Zoom in") }
  tab.focus(css("#board"))
  test_tabs.wait(1s)
  frame = tab.bounding_box("The panel")
  keys = [tool_key]
    + ["right", "shift+down", "left", "shift+up"].flat_map(key => List.filled(9, "{key}"))

  for key in keys {
    before = tab.bounding_box(css("#board"))
    tab.press(key)
    (after, cell) = (tab.bounding_box(css("#board")), cursor_box(tab))
    (dx, dy) = (after.x - before.x, after.y - before.y)
    expect is_within(cell, frame) and (after.width - before.width).abs() < 0.01
    expect (dx - overhang(cell.x - dx, cell.width, frame.x, frame.width)).abs() < slack
    expect (dy - overhang(cell.y - dy, cell.height, frame.y, frame.height)).abs() < slack
  }

  view = tab.bounding_box(css("#board"))
  tab.point_at("The panel", frame.width - 2.0, frame.height / 2.0)
  tab.point_at("The panel", frame.width / 2.0, frame.height - 2.0)
  expect tab.bounding_box(css("#board")) == view
}

test "the cursor is shown in a window that has to scroll, with the pointer resting on the grid" {
  tab = open_tab("/")
  tab.resize(700, 480)
  tab.click("Rotate")
  zoom_all_the_way(tab)
  tab.hover("The panel")
  tab.focus(css("#board"))
  for (key, rise) in [("down", -1), ("up", 1)] {
    for _ in 0..23 {
      (row, column) = places(tab, "#board .cursor")[0]
      tab.press(key)
      expect places(tab, "#board .cursor") == [((row + rise).clamp(1, 23), column)]
      expect ["The panel", css(".stage")].all(
        it => is_within(cursor_box(tab), tab.bounding_box(it))
      )
    }
  }
}

test "the view follows a piece that the arrows move" {
  tab = open_tab("/")
  pick_meem(tab)
  tab.click("Zoom in")
  test_tabs.wait(1s)
  tab.focus(css("#board"))
  for key in List.filled(4, "up") + List.filled(10, "right") {
    tab.press(key)
    expect is_within(tab.bounding_box(css(".held-stretchy")), tab.bounding_box("The panel"))
  }

  expect tab.is_enabled("Zoom out")
}
