// Steps and readings that the page tests share.
import json
import test_tabs { BoundingBox, BrowserTab, css, open_blank_tab }
import ./rules/design { Design }
import ./rules/sketch

pub fn open_file(tab: BrowserTab, contents: [u8]) {
  tab.add_file("mine.json", "application/json", contents)
  tab.type(css("input[type=file]"), "mine.json")
}

// Opens a sketch as a file. Its rows are set apart by spaces.
pub fn open_sketch(tab: BrowserTab, rows: Str) {
  panel = sketch.read(rows.split(' ').list().map(row => "{row}")) else panic("not a sketch")
  open_file(tab, json.encode(Design(panel)).bytes)
}

pub fn type_word(tab: BrowserTab, word: Str) {
  tab.click("Type a word")
  tab.type("Word in Arabic", word)
  tab.click("Start")
}

pub fn add_word(tab: BrowserTab, word: Str, widest: Int = 63) {
  tab.click("Type a word")
  tab.type("Word in Arabic", word)
  tab.type("Widest line", "{widest}")
  tab.click("Add to design")
}

// Turns the design around the center that's first offered.
pub fn turn_four_times(tab: BrowserTab) {
  tab.click("Turn four times")
  tab.click("Turn it")
}

pub fn accept_offer(tab: BrowserTab) { tab.click(css(".suggestions .primary")) }

pub fn point(tab: BrowserTab, x: Int, y: Int) {
  tab.point_at(css("#board"), F64(x) + 0.5, F64(y) + 0.5)
}

pub fn drag(tab: BrowserTab, from: (Int, Int), to: (Int, Int)) {
  point(tab, from.0, from.1)
  tab.pointer_down()
  point(tab, to.0, to.1)
  tab.pointer_up()
}

pub fn dab(tab: BrowserTab, x: Int, y: Int) { drag(tab, (x, y), (x, y)) }

// The whole numbers at which each part of a path starts.
pub fn spots(tab: BrowserTab, selector: Str) -> List<(Int, Int)> {
  path = tab.attribute(css(selector), "d") else ""
  path.split('M').list().filter_map(part => {
    (x, rest) = part.cut('h').0.cut('m').0.cut(' ')
    (try x.cut('.').0.to_int(), try (try rest).cut('.').0.to_int())
  })
}

pub fn size(tab: BrowserTab, svg: Str) -> (Int, Int) {
  numbers =
    (tab.attribute(css(svg), "viewBox") else "").split(' ').list().filter_map(it => it.to_int())
  (numbers[2], numbers[3])
}

// What the board draws, in the symbols of a sketch.
pub fn board(tab: BrowserTab) -> List<Text> {
  (width, height) = size(tab, "#board")
  (fixed, stretchy) = (spots(tab, "#board .fixed"), spots(tab, "#board .stretchy"))
  protected = spots(tab, "#board .protected")
  List.filled_by(
    height,
    y => List
      .filled_by(width, x => {
        symbols = if fixed.has((x, y)) {
          ["x", "X"]
        } else if stretchy.has((x, y)) {
          ["+", "#"]
        } else {
          [".", "o"]
        }

        symbols[if protected.has((x, y)) { 1 } else { 0 }]
      })
      .join(""),
  )
}

pub const samarkand: List<Text> = [
  "......X.X..............",
  ".......................",
  "....X.###..............",
  "......#o#..............",
  "+##.#.###.....###.#.#.#",
  "..#.#...#.....#o#.#.#.#",
  "+###+#+##...##+#####+##",
  "............#..........",
  "..........+#+..........",
]

// The ink of the piece.
pub fn held(tab: BrowserTab) -> Set<(Int, Int)> {
  if tab.count(css("#board .piece")) == 0 { return Set() }
  Set.of(spots(tab, "#board .piece .held-fixed") + spots(tab, "#board .piece .held-stretchy"))
}

pub fn piece_status(tab: BrowserTab) -> Text { tab.texts(css(".piece-bar p"))[0] }

// Types سلام and picks its meem.
pub fn pick_meem(tab: BrowserTab) {
  type_word(tab, "سلام")
  tab.click("Arrange")
  dab(tab, 0, 4)
}

pub const peace: List<Text> = [
  "....+.+......",
  "....#.#......",
  "....#.#......",
  "....#.#......",
  "###.#.#.#.#.#",
  "#o#.#.#.#.#.#",
  "###.##+###+##",
  "#............",
  "+............",
]

// The ink that the board draws, apart from a piece that floats.
pub fn ink(tab: BrowserTab) -> List<(Int, Int)> {
  spots(tab, "#board .fixed") + spots(tab, "#board .stretchy")
}

pub fn glazed(tab: BrowserTab) -> Int { ink(tab).size }

pub fn diamonds(tab: BrowserTab) -> Int { spots(tab, "#board .pockets").size }

pub type Pointer = mouse | finger

// Someone at a window of the page. Places are pixels from the window's corner, so a press lands on
// whatever is there by then.
pub data Student { tab: BrowserTab, pointer: Pointer }

pub fn Student.new(width: Int, height: Int, pointer: Pointer) -> Student {
  tab = open_blank_tab()
  if pointer == :finger { tab.add_touch_screen() }
  tab.resize(width, height)
  tab.visit("/")
  Student { tab, pointer }
}

// The selector of the dialog that's on top, or else of the page.
pub fn front(tab: BrowserTab) -> Text {
  [".replacing", "dialog"].first_where(it => tab.count(css(it)) > 0) else "body"
}

pub fn Student.press(self, at: (F64, F64)) {
  layer = css(front(@tab))
  box = @tab.bounding_box(layer)
  (x, y) = (at.0 - box.x, at.1 - box.y)
  match @pointer {
    :mouse => {
      @tab.point_at(layer, x, y)
      @tab.pointer_down()
    }
    :finger => @tab.finger_down(layer, x, y)
  }
}

pub fn Student.slide(self, to: (F64, F64)) {
  match @pointer {
    :mouse => @tab.point_at(css("body"), to.0, to.1)
    :finger => @tab.finger_move(css("body"), to.0, to.1)
  }
}

pub fn Student.lift(self) {
  match @pointer {
    :mouse => @tab.pointer_up()
    :finger => @tab.finger_up()
  }
}

pub fn Student.tap(self, at: (F64, F64)) {
  @press(at)
  @lift()
}

pub fn middle(tab: BrowserTab, target: Str) -> (F64, F64) {
  box = tab.bounding_box(target)
  (box.x + box.width / 2.0, box.y + box.height / 2.0)
}

// The browser rounds its layout to a fraction of a pixel.
pub const slack = 0.5

pub fn is_within(inner: BoundingBox, outer: BoundingBox) -> Bool {
  inner.x >= outer.x - slack
    and inner.y >= outer.y - slack
    and inner.x + inner.width <= outer.x + outer.width + slack
    and inner.y + inner.height <= outer.y + outer.height + slack
}

// Where the middle of a cell is drawn. Rows count from the bottom, and both count from 1.
pub fn cell_at(tab: BrowserTab, row: Int, column: Int) -> (F64, F64) {
  grid = tab.bounding_box(css("#board"))
  side = grid.width / F64(size(tab, "#board").0)
  (grid.x + (F64(column) - 0.5) * side, grid.y + grid.height - (F64(row) - 0.5) * side)
}

// Types سلام and accepts the first offer, which makes 69 glazed bricks.
pub fn fill_peace(tab: BrowserTab) {
  type_word(tab, "سلام")
  accept_offer(tab)
}

pub fn scroll_to_foot(tab: BrowserTab) {
  tab.scroll_by(css(".desk-foot"), 0.0, 5000.0)
  test_tabs.wait(1s)
}
