import test_tabs { css, wait }
import ../helpers { Pointer, Student, board, cell_at, dab, fill_peace, glazed, scroll_to_foot }

with test_tabs

test "erasing a listed join at the foot of the page erases just that cell" {
  (width, height, pointer) =
    each((820, 1100, Pointer.finger), (390, 800, Pointer.finger), (800, 900, Pointer.mouse))
  student = Student(width, height, pointer)
  tab = student.tab
  fill_peace(tab)
  filled = board(tab)
  wait(1s)
  dab(tab, 8, 7)
  for button in ["Erase", "1 accidental join"] { tab.click(button) }
  scroll_to_foot(tab)
  (x, y) = cell_at(tab, 2, 9)
  student.press((x, y))
  for step in [1.0, 2.0] { student.slide((x + step, y)) }
  student.lift()
  expect board(tab) == filled and glazed(tab) == 69 and tab.is_visible("This design passes")
  expect cell_at(tab, 2, 9) == (x, y)
}

test "a level drag near a row's lower edge inks just that row" {
  student = Student(each(1120, 1080), 768, :mouse)
  tab = student.tab
  for button in ["Turn four times", "Turn it"] { tab.click(button) }
  wait(1s)
  before = board(tab)
  ((from, middle), (to, _)) = (cell_at(tab, 2, 2), cell_at(tab, 2, 5))
  y = middle + (to - from) / 6.0 - 3.0
  student.press((from, y))
  for step in 1..=12 { student.slide((from + (to - from) * F64(step) / 12.0, y)) }
  student.lift()
  inked = [1, 3, 4].flat_map(x => [(x, 29), (1, x), (30 - x, 1), (29, 30 - x)])
  expect changed(before, board(tab)) == Set.of(inked)
}

fn changed(before: [Text], after: [Text]) -> Set<(Int, Int)> {
  var cells = Set<(Int, Int)>()
  for y, row in before {
    for x in 0..row.size {
      if row[x] != after[y][x] { cells.add((x, y)) }
    }
  }

  cells
}
