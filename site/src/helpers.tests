// Steps and readings that the page tests share.
import json
import test_tabs { BoundingBox, BrowserTab, css, open_blank_tab }
import ./rules/design { Design }
import ./rules/sketch

pub fn open_file(tab: BrowserTab, contents: [u8]) {
  tab.add_file("mine.json", "application/json", contents)
  tab.type(css("input[type=file]"), "mine.json")
}

// Opens a sketch as a file. Its rows are set apart by spaces.
pub fn open_sketch(tab: BrowserTab, rows: Str) {
  panel = sketch.read(rows.split(' ').list().map(row => "{row}")) else panic("not a sketch")
  open_file(tab, json.encode(Design(panel)).bytes)
}

pub fn type_word(tab: BrowserTab, word: Str) {
  tab.click("Type a word")
  tab.type("Word in Arabic", word)
  tab.click("Start")
}

pub fn add_word(tab: BrowserTab, word: Str, widest: Int = 63) {
  tab.click("Type a word")
  tab.type("Word in Arabic", word)
  tab.type("Widest line", "{widest}")
  tab.click("Add to design")
}

// Turns the design around the center that's first offered.
pub fn turn_four_times(tab: BrowserTab) {
  tab.click("Turn four times")
  tab.click("Turn it")
}

pub fn accept_offer(tab: BrowserTab) { tab.click(css(".suggestions .primary")) }

// A cell's row and column, which is how every page test names one. As on the page, rows count from
// the bottom and columns from the left, and both count from 1. A cell that's below the panel or
// left of it has 0 or less.
pub type Place = (Int, Int)

fn row_count(tab: BrowserTab) -> Int {
  tab.attribute(css("#board .ground"), "height")?.to_int() else panic("there's no grid")
}

// The middle of a cell, in the units of the board's drawing.
fn in_drawing(tab: BrowserTab, row: Int, column: Int) -> (F64, F64) {
  (F64(column) - 0.5, F64(row_count(tab) - row) + 0.5)
}

pub fn point(tab: BrowserTab, row: Int, column: Int) {
  (x, y) = in_drawing(tab, row, column)
  tab.point_at(css("#board"), x, y)
}

pub fn drag(tab: BrowserTab, from: Place, to: Place) {
  point(tab, from.0, from.1)
  tab.pointer_down()
  point(tab, to.0, to.1)
  tab.pointer_up()
}

pub fn dab(tab: BrowserTab, row: Int, column: Int) { drag(tab, (row, column), (row, column)) }

pub fn touch(tab: BrowserTab, row: Int, column: Int, finger: Int = 1) {
  (x, y) = in_drawing(tab, row, column)
  tab.finger_down(css("#board"), x, y, finger: finger)
}

pub fn slide_finger(tab: BrowserTab, row: Int, column: Int, finger: Int = 1) {
  (x, y) = in_drawing(tab, row, column)
  tab.finger_move(css("#board"), x, y, finger: finger)
}

// The cell in which each part of a path on the board starts. That's the top left cell of a tinted
// block, and the bottom right cell of one that has a diamond.
pub fn places(tab: BrowserTab, selector: Str) -> List<Place> {
  places_in_picture(tab, selector, row_count(tab))
}

// The same, for any picture of a panel that has this many rows.
pub fn places_in_picture(tab: BrowserTab, selector: Str, rows: Int) -> List<Place> {
  path = tab.attribute(css(selector), "d") else ""
  path.split('M').list().filter_map(part => {
    (x, y) = part.cut('h').0.cut('m').0.cut(' ')
    (rows - try (try y).cut('.').0.to_int(), 1 + try x.cut('.').0.to_int())
  })
}

pub fn size(tab: BrowserTab, svg: Str) -> (Int, Int) {
  numbers =
    (tab.attribute(css(svg), "viewBox") else "").split(' ').list().filter_map(it => it.to_int())
  (numbers[2], numbers[3])
}

// What the board draws, as a sketch. Like any picture, it has its top row first.
pub fn board(tab: BrowserTab) -> List<Text> {
  (columns, rows) = size(tab, "#board")
  fixed = places_in_picture(tab, "#board .fixed", rows)
  stretchy = places_in_picture(tab, "#board .stretchy", rows)
  protected = places_in_picture(tab, "#board .protected", rows)
  List.filled_by(
    rows,
    y => List
      .filled_by(columns, x => {
        place = (rows - y, x + 1)
        symbols = if fixed.has(place) {
          ["x", "X"]
        } else if stretchy.has(place) {
          ["+", "#"]
        } else {
          [".", "o"]
        }

        symbols[if protected.has(place) { 1 } else { 0 }]
      })
      .join(""),
  )
}

pub fn board_row(tab: BrowserTab, row: Int) -> Text { board(tab)[row_count(tab) - row] }

pub fn symbol_at(tab: BrowserTab, row: Int, column: Int) -> u8 { board_row(tab, row)[column - 1] }

pub const samarkand: List<Text> = [
  "......X.X..............",
  ".......................",
  "....X.###..............",
  "......#o#..............",
  "+##.#.###.....###.#.#.#",
  "..#.#...#.....#o#.#.#.#",
  "+###+#+##...##+#####+##",
  "............#..........",
  "..........+#+..........",
]

// The ink of the piece.
pub fn held(tab: BrowserTab) -> Set<Place> {
  if tab.count(css("#board .piece")) == 0 { return Set() }
  Set.of(places(tab, "#board .piece .held-fixed") + places(tab, "#board .piece .held-stretchy"))
}

pub fn piece_status(tab: BrowserTab) -> Text { tab.texts(css(".piece-bar p"))[0] }

// Types سلام and picks its meem.
pub fn pick_meem(tab: BrowserTab) {
  type_word(tab, "سلام")
  tab.click("Arrange")
  dab(tab, 5, 1)
}

pub const peace: List<Text> = [
  "....+.+......",
  "....#.#......",
  "....#.#......",
  "....#.#......",
  "###.#.#.#.#.#",
  "#o#.#.#.#.#.#",
  "###.##+###+##",
  "#............",
  "+............",
]

// The ink that the board draws, apart from a piece that floats.
pub fn ink(tab: BrowserTab) -> List<Place> {
  places(tab, "#board .fixed") + places(tab, "#board .stretchy")
}

pub fn glazed(tab: BrowserTab) -> Int { ink(tab).size }

pub fn diamonds(tab: BrowserTab) -> Int { places(tab, "#board .pockets").size }

pub type Pointer = mouse | finger

// Someone at a window of the page. She aims in pixels from the window's corner, so a press lands
// on whatever is there by then.
pub data Student { tab: BrowserTab, pointer: Pointer }

pub fn Student.new(width: Int, height: Int, pointer: Pointer) -> Student {
  tab = open_blank_tab()
  if pointer == :finger { tab.add_touch_screen() }
  tab.resize(width, height)
  tab.visit("/")
  Student { tab, pointer }
}

// The selector of the dialog that's on top, or else of the page.
pub fn front(tab: BrowserTab) -> Text {
  [".replacing", "dialog"].first_where(it => tab.count(css(it)) > 0) else "body"
}

pub fn Student.press(self, at: (F64, F64)) {
  layer = css(front(@tab))
  box = @tab.bounding_box(layer)
  (x, y) = (at.0 - box.x, at.1 - box.y)
  match @pointer {
    :mouse => {
      @tab.point_at(layer, x, y)
      @tab.pointer_down()
    }
    :finger => @tab.finger_down(layer, x, y)
  }
}

pub fn Student.slide(self, to: (F64, F64)) {
  match @pointer {
    :mouse => @tab.point_at(css("body"), to.0, to.1)
    :finger => @tab.finger_move(css("body"), to.0, to.1)
  }
}

pub fn Student.lift(self) {
  match @pointer {
    :mouse => @tab.pointer_up()
    :finger => @tab.finger_up()
  }
}

pub fn Student.tap(self, at: (F64, F64)) {
  @press(at)
  @lift()
}

pub fn middle(tab: BrowserTab, target: Str) -> (F64, F64) {
  box = tab.bounding_box(target)
  (box.x + box.width / 2.0, box.y + box.height / 2.0)
}

// The browser rounds its layout to a fraction of a pixel.
pub const slack = 0.5

pub fn is_within(inner: BoundingBox, outer: BoundingBox) -> Bool {
  inner.x >= outer.x - slack
    and inner.y >= outer.y - slack
    and inner.x + inner.width <= outer.x + outer.width + slack
    and inner.y + inner.height <= outer.y + outer.height + slack
}

// The pixel of the window at which a cell's middle is drawn.
pub fn cell_at(tab: BrowserTab, row: Int, column: Int) -> (F64, F64) {
  grid = tab.bounding_box(css("#board"))
  side = grid.width / F64(size(tab, "#board").0)
  (grid.x + (F64(column) - 0.5) * side, grid.y + grid.height - (F64(row) - 0.5) * side)
}

// Types سلام and accepts the first offer, which makes 69 glazed bricks.
pub fn fill_peace(tab: BrowserTab) {
  type_word(tab, "سلام")
  accept_offer(tab)
}

pub fn scroll_to_foot(tab: BrowserTab) {
  tab.scroll_by(css(".desk-foot"), 0.0, 5000.0)
  test_tabs.wait(1s)
}
