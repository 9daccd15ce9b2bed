import test_tabs { css, wait }
import ../helpers { Pointer, Student, board, cell_at, fill_peace, glazed, middle, peace, type_word }

with test_tabs

fn press_twice(student: Student, button: Str, gap: Duration) {
  at = middle(student.tab, button)
  student.tap(at)
  wait(gap)
  student.tap(at)
}

test "a double click on Cancel erases nothing, and a click a second later does" {
  (width, height, pointer) = each((1280, 800, Pointer.mouse), (820, 1100, Pointer.finger))
  student = Student(width, height, pointer)
  tab = student.tab
  fill_peace(tab)
  for button in ["Erase", "Blank grid"] { tab.click(button) }
  press_twice(student, "Cancel", 150ms)
  expect glazed(tab) == 69 and tab.is_visible("This design passes")
  wait(1s)
  student.tap(cell_at(tab, 5, 9))
  expect glazed(tab) == 68 and board(tab)[4][8] == '.'
}

test "a double click on Replace leaves a blank grid, as one step of Undo" {
  student = Student(1280, 800, :mouse)
  tab = student.tab
  fill_peace(tab)
  tab.click("Blank grid")
  press_twice(student, "Replace", 150ms)
  expect glazed(tab) == 0
  tab.click("Undo")
  expect glazed(tab) == 69
}

test "a slow double click on Cancel in Type a word leaves no dot" {
  student = Student(1280, 800, :mouse)
  type_word(student.tab, "سلام")
  student.tab.click("Type a word")
  press_twice(student, "Cancel", 300ms)
  expect board(student.tab) == peace
}

test "a double tap on Turn it leaves just the four copies" {
  student = Student(390, 800, :finger)
  tab = student.tab
  type_word(tab, "سلام")
  tab.click("Turn four times")
  press_twice(student, "Turn it", 150ms)
  expect glazed(tab) == 148 and tab.is_visible("No accidental joins")
}
