import random
import test_tabs { BoundingBox, BrowserTab, css, open_tab, wait }
import ../helpers {
  Pointer, Student, board, board_row, cell_at, dab, drag, fill_peace, front, glazed, middle,
  open_sketch, peace, scroll_to_foot, symbol_at, touch, type_word,
}

with test_tabs

fn press_twice(student: Student, button: Str, gap: Duration) {
  at = middle(student.tab, button)
  student.tap(at)
  wait(gap)
  student.tap(at)
}

test "a double click on Cancel erases nothing, and a click a second later does" {
  (width, height, pointer) = each((1280, 800, Pointer.mouse), (820, 1100, Pointer.finger))
  student = Student(width, height, pointer)
  tab = student.tab
  fill_peace(tab)
  for button in ["Erase", "Blank grid"] { tab.click(button) }
  press_twice(student, "Cancel", 150ms)
  expect glazed(tab) == 69 and tab.is_visible("This design passes")
  wait(1s)
  student.tap(cell_at(tab, 5, 9))
  expect glazed(tab) == 68 and symbol_at(tab, 5, 9) == '.'
}

test "a double click on Replace leaves a blank grid, as one step of Undo" {
  student = Student(1280, 800, :mouse)
  tab = student.tab
  fill_peace(tab)
  tab.click("Blank grid")
  press_twice(student, "Replace", 150ms)
  expect glazed(tab) == 0
  tab.click("Undo")
  expect glazed(tab) == 69
}

test "a slow double click on Cancel in Type a word leaves no dot" {
  student = Student(1280, 800, :mouse)
  type_word(student.tab, "سلام")
  student.tab.click("Type a word")
  press_twice(student, "Cancel", 300ms)
  expect board(student.tab) == peace
}

test "a double tap on Turn it leaves just the four copies" {
  student = Student(390, 800, :finger)
  tab = student.tab
  type_word(tab, "سلام")
  tab.click("Turn four times")
  press_twice(student, "Turn it", 150ms)
  expect glazed(tab) == 148 and tab.is_visible("No accidental joins")
}

// Each button that answers a dialog, after the buttons that lead to it.
const answers: List<List<Text>> = [
  ["Blank grid", "Cancel"],
  ["Blank grid", "Replace"],
  ["Blank grid", "Save and replace"],
  ["Type a word", "Cancel"],
  ["Type a word", "Add to design"],
  ["Type a word", "Start"],
  ["Type a word", "Start", "Cancel"],
  ["Type a word", "Start", "Replace"],
  ["Wall", "Type a word", "Start", "Replace"],
  ["Turn four times", "Cancel"],
  ["Turn four times", "Turn it"],
  ["Help", "Close"],
]

// The line under the grid is left out, since it follows the pointer.
fn all_that_shows(tab: BrowserTab) -> (Text, Text?, BoundingBox, Bool, Int) {
  readout = tab.texts(css(".readout")).first() else "no readout"
  (
    tab.screen().replace(readout, ""),
    tab.stored(:unsent, "design"),
    tab.bounding_box(css("#board")),
    tab.count(css(".easel :focus")) > 0,
    tab.downloads().size,
  )
}

test "the rest of a double or triple press on any answer does nothing, whatever is behind it" {
  set_time_limit(120s)
  i = each(0..answers.size)
  pointer = each(Pointer.all)
  var rng = random.new(u64(2 * i + Int(pointer)))
  student = Student(380 + rng.below(1000), 700 + rng.below(400), pointer)
  tab = student.tab
  fill_peace(tab)
  tab.click(["Ink", "Erase", "Protect", "Stretch", "Arrange", "Pan"][rng.below(6)])
  (answer, way) = (answers[i].last() else panic("no answer"), answers[i][..answers[i].size - 1])
  for button in way {
    wait(1s)
    tab.click(button)
  }

  wait(1s)
  button = css("{front(tab)} button", text: answer)
  tab.focus(button)
  at = middle(tab, button)
  student.tap(at)
  once = all_that_shows(tab)

  // A finger seldom comes down in just the same place.
  slip = if pointer == :finger { 12.0 } else { 3.0 }
  for _ in 0..2 {
    wait(Duration.from_ms(50 + rng.below(400)))
    student.tap((at.0 + slip * rng.float(), at.1 - slip * rng.float()))
    expect all_that_shows(tab) == once
  }
}

test "a double press on a list's heading doesn't paint the grid that slides under it" {
  student = Student(390, 800, each(Pointer.all))
  tab = student.tab
  open_sketch(tab, List.filled(4, "xx.xx.xx. xx.xx.xx. .........").join(" "))
  for button in ["Protect", "12 thick spots"] { tab.click(button) }
  scroll_to_foot(tab)
  (before, at) = (board(tab), middle(tab, "12 thick spots"))
  student.tap(at)
  grid = tab.bounding_box(css("#board"))
  expect grid.y < at.1 < grid.y + grid.height
  wait(150ms)
  student.tap(at)
  expect board(tab) == before
}

test "a quick press somewhere else paints, and a letter's button counts each press" {
  student = Student(1280, 800, each(Pointer.all))
  tab = student.tab
  tab.click("Type a word")
  tab.type("Word in Arabic", "ا")
  press_twice(student, "ل", 150ms)
  expect tab.value("Word in Arabic") == "الل"
  tab.click("Peace")
  student.tap(middle(tab, "Start"))
  wait(100ms)
  student.tap(cell_at(tab, 9, 13))
  expect glazed(tab) == 38
}

test "a double press on Keep doesn't keep the join that moves up into its row" {
  (width, height, pointer) = each((1280, 800, Pointer.mouse), (820, 1100, Pointer.finger))
  student = Student(width, height, pointer)
  tab = student.tab
  tab.click("Blank grid")
  wait(1s)
  for row in [9, 5] {
    drag(tab, (row, 2), (row, 3))
    drag(tab, (row, 7), (row, 4))
  }

  tab.click("2 accidental joins")
  scroll_to_foot(tab)

  // Keep goes by the browser's count of clicks, and a test's mouse counts two only in this step.
  keep = "Keep the join at row 9, column 3"
  if pointer == :mouse { tab.double_click(keep) } else { press_twice(student, keep, 150ms) }
  expect tab.is_visible("1 accidental join")
  expect tab.texts(css(".found-joins li span")) == ["At row 5, column 3"]
}

test "both halves of a double click count on Rotate and on Undo" {
  student = Student(1280, 800, :mouse)
  tab = student.tab
  type_word(tab, "سلام")
  press_twice(student, "Rotate", 150ms)
  half_turned =
    peace.reversed().map(row => List.filled_by(13, i => "{row[12 - i..13 - i]}").join(""))
  expect board(tab) == half_turned
  press_twice(student, "Undo", 150ms)
  expect board(tab) == peace
}

test "a click that puts Panel size away doesn't paint, and the next one does" {
  tab = open_tab("/")
  type_word(tab, "سلام")
  before = board(tab)
  tab.click("13 × 9")
  expect tab.is_visible("Top edge out")
  dab(tab, 1, 9)
  expect not tab.is_visible("Top edge out") and board(tab) == before
  dab(tab, 1, 9)
  expect board_row(tab, 1) == "+.......x...."
}

type Gesture = click | drag | tap

test "a press on the grid only closes Panel size, with any tool and any pointer" {
  set_time_limit(120s)
  tab = open_tab("/")
  open_sketch(tab, "......... ......... ...x..... ......... .........")
  tab.click(each("Ink", "Erase", "Protect", "Stretch", "Pan"))
  tab.click("Zoom in")
  wait(1s)
  (before, view) = (board(tab), tab.bounding_box(css("#board")))

  // Ink would change the gap, and the other brushes would change the dot.
  gesture = each(Gesture.all)
  for column in [4, 5] {
    tab.click("9 × 5")
    expect tab.is_visible("Top edge out")
    match gesture {
      :click => dab(tab, 3, column)
      :drag => drag(tab, (3, column), (2, 6))
      :tap => {
        touch(tab, 3, column)
        tab.finger_up()
      }
    }

    wait(1s)
    expect not tab.is_visible("Top edge out")
    expect board(tab) == before and tab.bounding_box(css("#board")) == view
  }
}
