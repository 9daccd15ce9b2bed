import random
import test_tabs { css, wait }
import ../helpers {
  Place, Pointer, Student, board, board_row, cell_at, dab, fill_peace, glazed, open_sketch,
  piece_status, point, samarkand, scroll_to_foot, turn_four_times,
}

with test_tabs

test "erasing a listed join at the foot of the page erases just that cell" {
  (width, height, pointer) =
    each((820, 1100, Pointer.finger), (390, 800, Pointer.finger), (800, 900, Pointer.mouse))
  student = Student(width, height, pointer)
  tab = student.tab
  fill_peace(tab)
  filled = board(tab)
  wait(1s)
  dab(tab, 2, 9)
  for button in ["Erase", "1 accidental join"] { tab.click(button) }
  scroll_to_foot(tab)
  (x, y) = cell_at(tab, 2, 9)
  student.press((x, y))
  for step in [1.0, 2.0] { student.slide((x + step, y)) }
  student.lift()
  expect board(tab) == filled and glazed(tab) == 69 and tab.is_visible("This design passes")
  expect cell_at(tab, 2, 9) == (x, y)
}

test "a level drag near a row's lower edge inks just that row" {
  student = Student(each(1120, 1080), 768, :mouse)
  tab = student.tab
  turn_four_times(tab)
  wait(1s)
  before = board(tab)
  ((from, middle), (to, _)) = (cell_at(tab, 2, 2), cell_at(tab, 2, 5))
  y = middle + (to - from) / 6.0 - 3.0
  student.press((from, y))
  for step in 1..=12 { student.slide((from + (to - from) * F64(step) / 12.0, y)) }
  student.lift()
  inked = [2, 4, 5].flat_map(it => [(2, it), (32 - it, 2), (30, 32 - it), (it, 30)])
  expect changed(before, board(tab)) == Set.of(inked)
}

fn changed(before: [Text], after: [Text]) -> Set<Place> {
  var cells = Set<Place>()
  for y, row in before {
    for x in 0..row.size {
      if row[x] != after[y][x] { cells.add((before.size - y, x + 1)) }
    }
  }

  cells
}

// Drags through the middles of these columns of a row, as they're drawn before the press, and calls
// `midway` after each move. Returns the cells that changed.
fn drag_along(student: Student, row: Int, columns: [Int], midway: fn()) -> Set<Place> {
  before = board(student.tab)
  way = columns.map(column => cell_at(student.tab, row, column))
  student.press(way[0])
  for (x, y) in way {
    student.slide((x + 1.0, y))
    midway()
  }

  student.lift()
  changed(before, board(student.tab))
}

// Its bottom rows have a thick spot, a join and a pocket, so a drag there changes the lists.
const faulty = "x.x.x.x.x x.x.x.x.x x.x.x.x.x x.x.x.x.x xx.x..x.. xx.x..x.."

test "in any window, with any list open, a drag changes just its cells and the grid stays still" {
  set_time_limit(120s)
  var rng = random.new(u64(each(0..12)))
  student = Student(340 + rng.below(900), 600 + rng.below(500), Pointer.all[rng.below(2)])
  tab = student.tab
  open_sketch(tab, faulty)
  for list in ["thick", "pockets", "joins"] {
    tool = ["Ink", "Erase", "Protect"][rng.below(3)]
    tab.click(tool)
    tab.click(css(".found-{list} summary"))
    scroll_to_foot(tab)
    stage = tab.bounding_box(css(".stage"))

    // The page's foot may be too far down to see the bottom rows.
    tab.scroll_by(css(".notes h2.verdict"), 0.0, min(cell_at(tab, 2, 1).1 - stage.y - 5.0, 0.0))
    wait(1s)
    (row, drawn) = (1 + rng.below(2), tab.bounding_box(css("#board")))
    cells = board_row(tab, row)
    wanted = List.filled_by(9, i => (row, i + 1)).filter(((_, column)) => {
      tool == "Protect" or (cells[column - 1] == 'x') == (tool == "Erase")
    })

    painted = drag_along(student, row, [1, 2, 4, 7, 9], () => {
      expect tab.bounding_box(css("#board")) == drawn
    })

    expect painted == Set.of(wanted) and tab.bounding_box(css("#board")) == drawn
    tab.press("ctrl+z")
  }
}

test "at no width does pointing at cells move or resize the grid" {
  set_time_limit(120s)
  tab = Student(1280, 768, :mouse).tab
  turn_four_times(tab)
  for width in 540..1400 by 40 {
    tab.resize(width, 768)

    // The line under the grid is at its shortest and its longest.
    point(tab, 2, 2)
    grid = tab.bounding_box(css("#board"))
    point(tab, 29, 29)
    expect tab.bounding_box(css("#board")) == grid
  }
}

test "at no width does carrying a piece move or resize the grid, whatever is said of it" {
  set_time_limit(120s)
  tab = Student(1280, 900, each(Pointer.all)).tab
  open_sketch(tab, "x.x{".".repeat(60)} {".".repeat(63)} {".".repeat(63)}")
  tab.click("Arrange")
  for width in [340, 420, 560, 640, 900, 960, 1100] {
    tab.resize(width, 900)
    dab(tab, 3, 1)
    grid = tab.bounding_box(css("#board"))
    tab.pointer_down()
    for (column, status) in [(5, "Floating"), (3, "other lettering"), (0, "too wide")] {
      point(tab, 3, column)
      expect piece_status(tab).contains(status) and tab.bounding_box(css("#board")) == grid
    }

    tab.press("escape")
    tab.pointer_up()
  }
}

test "a drag keeps to its cells when a change of tool moves the grid" {
  student = Student(each(1280, 600), 800, :mouse)
  expect drag_along(student, 9, [13, 14, 15], () => student.tab.press("v"))
    == Set.of([(9, 13), (9, 14), (9, 15)])
}

test "after a scroll, a zoom or a resize, a drag goes on over the grid as it's now drawn" {
  student = Student(700, 600, :mouse)
  tab = student.tab
  student.press(cell_at(tab, 6, 11))
  match each("scroll", "zoom", "resize") {
    "scroll" => tab.scroll_by(css("#board"), 0.0, 60.0)
    "zoom" => tab.press("+")
    else => tab.resize(600, 600)
  }

  wait(1s)
  student.slide(cell_at(tab, 6, 14))
  expect tab.is_visible("At row 6, column 14: fixed ink")
}

test "a drag that leaves a zoomed view goes on painting" {
  student = Student(1280, 800, :mouse)
  tab = student.tab
  for button in ["Blank grid", "Zoom in", "Zoom in"] {
    tab.click(button)
    wait(1s)
  }

  frame = tab.bounding_box("The panel")
  expect cell_at(tab, 6, 14).0 > frame.x + frame.width
  expect drag_along(student, 6, [10, 14], () => {})
    == Set.of([(6, 10), (6, 11), (6, 12), (6, 13), (6, 14)])
}

test "a touch just outside the grid changes nothing" {
  student = Student(820, 1100, :finger)
  grid = student.tab.bounding_box(css("#board"))
  for away in 1..=12 {
    student.tap((grid.x + grid.width * 0.6, grid.y - F64(away)))
    wait(1s)
  }

  expect board(student.tab) == samarkand
}
