// The grid can be seen and reached in a small window.
import random
import test_tabs { BrowserTab, css }
import ../helpers {
  Pointer, Student, add_word, glazed, held, is_within, middle, open_sketch, size, slack,
  slide_finger, touch, type_word,
}

with test_tabs

fn longer_side(tab: BrowserTab) -> F64 {
  grid = tab.bounding_box(css("#board"))
  max(grid.width, grid.height)
}

// Scrolls by the wheel, as she would, until the target's middle is in the middle of what shows.
fn scroll_to(tab: BrowserTab, target: Str) {
  distance = middle(tab, target).1 - middle(tab, css(".stage")).1
  tab.scroll_by(css(".stage"), 0.0, distance)
  test_tabs.wait(1s)
}

test "on a phone that's held sideways, a word can be seen, dragged and put down" {
  student = Student(932, 340, :finger)
  tab = student.tab
  type_word(tab, "سلام")
  expect tab.bounding_box(css("#board")).width >= 150.0
  add_word(tab, "نور")
  expect longer_side(tab) >= 150.0
  scroll_to(tab, css("#board"))

  // The word floats below the panel.
  before = held(tab)
  expect before.has((-5, 13))
  touch(tab, -5, 13)
  slide_finger(tab, -5, 11)
  tab.finger_up()
  expect held(tab) == Set.of(before.into_list().map(((row, column)) => (row, column - 2)))
  scroll_to(tab, "Put down")
  student.tap(middle(tab, "Put down"))
  expect held(tab).is_empty() and size(tab, "#board") == (13, 17) and glazed(tab) == 37 + 22
}

test "on a phone that's held sideways, the opening example can be seen in Arrange" {
  tab = Student(915, 412, :finger).tab
  tab.click("Arrange")
  expect tab.bounding_box(css("#board")).width >= 150.0
}

// The widths are on both sides of each change of layout.
test "in any window, with any tool, design or piece, the grid is large enough and can be reached" {
  set_time_limit(120s)
  tab = Student(1280, 800, each(Pointer.all)).tab
  (columns, rows) = each((3, 3), (63, 3), (3, 63))
  open_sketch(tab, List.filled(rows, ".".repeat(columns)).join(" "))
  var rng = random.new(u64(columns + 2 * rows))
  for has_piece in [false, true] {
    if has_piece { add_word(tab, "نور") }
    for width in [340, 544, 545, 896, 897, 898 + rng.below(1000)] {
      for height in [340, 341 + rng.below(300)] {
        tab.resize(width, height)
        if not has_piece { tab.press(["i", "e", "p", "s", "v", "m"][rng.below(6)]) }
        expect longer_side(tab) >= 150.0
        scroll_to(tab, css("#board"))
        (grid, stage) = (tab.bounding_box(css("#board")), tab.bounding_box(css(".stage")))
        shown = min(grid.y + grid.height, stage.y + stage.height) - max(grid.y, stage.y)
        expect shown >= min(grid.height, 150.0) - slack and stage.y + stage.height <= F64(height)
        expect is_within(grid, tab.bounding_box("The panel"))
        expect not tab.overflows_horizontally(css(".stage"))
      }
    }
  }
}

test "a finger can scroll back to the tools when the grid's frame fills the window" {
  student = Student(340, 340, :finger)
  tab = student.tab
  add_word(tab, "نور")
  scroll_to(tab, css("#board"))
  top = tab.bounding_box(css("#board")).y
  student.press((24.0, 200.0))
  student.slide((24.0, 320.0))
  student.lift()
  expect tab.bounding_box(css("#board")).y > top + 50.0
}
