import test_tabs { BrowserTab, css, open_tab }
import ../helpers {
  accept_offer, board, board_row, dab, diamonds, drag, glazed, held, open_sketch, peace, pick_meem,
  places, point, turn_four_times, type_word,
}

with test_tabs

test "the pockets of the first design are counted, placed and measured" {
  tab = open_tab("/")
  expect tab.is_visible("This design doesn't pass yet")
  expect tab.texts(css(".finding")) == ["No thick spots", "4 empty pockets", "No accidental joins"]
  tab.click(css("summary.pockets"))
  expect tab.texts(css(".found-pockets li span")) == [
    "From row 9, column 1",
    "From row 9, column 10",
    "From row 2, column 1",
    "From row 2, column 14",
  ]

  // The second has four rows of 14 cells, two of 5 and two of 3.
  expect tab.texts(css(".found-pockets small")) == ["20 cells", "72 cells", "20 cells", "20 cells"]
}

test "a thick spot is marked where it is, and lit up from the list" {
  tab = open_tab("/")
  drag(tab, (9, 15), (9, 16))
  drag(tab, (8, 15), (8, 16))
  expect tab.texts(css(".finding.thick")) == ["1 thick spot"]
  expect (tab.attribute(css("#board .thick"), "d") else "").starts_with("M15 1m")
  tab.click(css("summary.thick"))
  expect tab.count(css(".found-thick button")) == 0
  tab.hover(css(".found-thick li"))
  expect places(tab, ".spotlight") == [(9, 15), (9, 16), (8, 15), (8, 16)]
  tab.click("Undo")
  expect tab.is_visible("No thick spots") and places(tab, ".spotlight").is_empty()
}

test "a stroke that runs into another is a join until it's kept" {
  tab = open_tab("/")
  drag(tab, (9, 21), (6, 21))
  expect tab.texts(css(".finding.joins")) == ["1 accidental join"]
  expect (tab.attribute(css(".join"), "cx"), tab.attribute(css(".join"), "cy"))
    == (some("20.5"), some("4"))
  tab.click(css("summary.joins"))
  tab.click("Keep the join at row 6, column 21")
  expect tab.is_visible("No accidental joins")
  expect board_row(tab, 3) == "+###+#+##...XXxXXXXXxXX"
}

test "a join at a corner can't be kept" {
  tab = open_tab("/")
  dab(tab, 6, 14)
  tab.click(css("summary.joins"))
  expect tab.texts(css(".found-joins li > *")) == ["At row 6, column 14", "corners touch"]
}

test "each empty block is marked on the grid, at the corner that its cells share" {
  tab = open_tab("/")
  marks = places(tab, "#board .pockets")

  // The four pockets have 11, 51, 9 and 9 blocks.
  expect marks.size == 80 and marks.has((8, 2)) and marks.has((1, 23)) and not marks.has((7, 5))
}

test "a pocket is tinted all over, and its marks are nearly half a cell wide" {
  tab = open_tab("/")
  open_sketch(tab, "xxx x.. x.. xxx")
  expect tab.attribute(css("#board .wash"), "d") == "M1 1h2v2h-2z"
  cell = tab.bounding_box(css("#board")).width / 3.0
  expect tab.bounding_box(css("#board .pockets")).width >= 0.4 * cell
}

test "any one fault keeps a design from passing, on the grid and on the chart" {
  (rows, verdict) = each(
    ("xxx x.. xxx", "This design passes"),
    ("xxx xx. x.. xxx", "This design doesn't pass yet"),
    ("xxx x.. x.. xxx", "This design doesn't pass yet"),
    ("xxx xoo xoo xxx", "This design doesn't pass yet"),
    (".xx x.. xxx", "This design doesn't pass yet"),
  )

  tab = open_tab("/")
  open_sketch(tab, rows)
  expect board(tab).join(" ") == rows and tab.texts(css(".verdict")) == [verdict]
  tab.click("Brick chart")
  expect tab.texts(css(".verdict")) == [verdict]
}

test "two strokes that touch twice are marked in both places, and Keep says that it keeps both" {
  tab = open_tab("/")
  open_sketch(tab, "+++++ +.o.+ x...x xxxxx")
  expect tab.count(css("#board .join")) == 2
  tab.click(css("summary.joins"))
  expect tab.texts(css(".found-joins li > *"))
    == ["At row 3, column 1, and 1 more place", "Keep all"]
  tab.hover(css(".found-joins li"))
  expect places(tab, ".spotlight") == [(3, 1), (2, 1), (3, 5), (2, 5)]
  tab.click(css(".found-joins button"))
  expect tab.is_visible("No accidental joins")
}

test "a stroke that closes on itself is a join until its gap is kept" {
  tab = open_tab("/")
  type_word(tab, "سلام")
  expect tab.is_visible("13 × 9") and tab.is_visible("No accidental joins")
  dab(tab, 9, 6)
  expect tab.texts(css(".finding.joins")) == ["1 accidental join"]
  expect (tab.attribute(css(".join"), "cx"), tab.attribute(css(".join"), "cy"))
    == (some("5.5"), some("1.5"))

  accept_offer(tab)
  expect tab.is_visible("No empty pockets") and tab.is_visible("This design doesn't pass yet")
  tab.click("Brick chart")
  expect tab.is_visible("This design doesn't pass yet")
  tab.click("Draw")
  tab.click(css("summary.joins"))
  expect tab.texts(css(".found-joins li > *")) == ["At row 8, column 6", "closed loop", "Keep"]

  before = board(tab)
  tab.click("Keep the loop at row 8, column 6")
  expect board(tab) == before[..1] + ["{before[1][..5]}o{before[1][6..]}"] + before[2..]
  expect tab.is_visible("This design passes")
  tab.click("Undo")
  tab.click(css("summary.joins"))
  expect board(tab) == before and tab.is_visible("At row 8, column 6")
}

test "a painted eye is a loop until it's protected, and isn't one if a corner is open" {
  tab = open_tab("/")
  tab.click("Blank grid")
  point(tab, 9, 3)
  tab.pointer_down()
  for (row, column) in [(9, 5), (7, 5), (7, 3), (8, 3)] { point(tab, row, column) }
  tab.pointer_up()
  tab.click(css("summary.joins"))
  expect tab.is_visible("1 accidental join")
  expect tab.texts(css(".found-joins li > *")) == ["At row 8, column 4", "closed loop", "Keep"]
  expect tab.has_text(css(".found-joins .advice"), "needs protecting before the design passes")
  tab.click("Protect")
  dab(tab, 8, 4)
  expect tab.is_visible("No accidental joins")
  tab.click("Undo")
  tab.click("Erase")
  dab(tab, 9, 3)
  tab.click(css("summary.joins"))
  expect tab.is_visible("1 accidental join")
  expect tab.texts(css(".found-joins small")) == ["corners touch"]
}

test "gaps that reach the edge aren't a loop" {
  tab = open_tab("/")
  tab.click("Blank grid")
  point(tab, 1, 3)
  tab.pointer_down()
  for (row, column) in [(3, 3), (3, 5), (1, 5)] { point(tab, row, column) }
  tab.pointer_up()
  expect board(tab)[8..].map(row => "{row[..6]}") == ["..xxx.", "..x.x.", "..x.x."]
  expect tab.is_visible("No accidental joins")
}

test "keeping a loop in a linked design keeps its copies" {
  tab = open_tab("/")
  type_word(tab, "سلام")
  turn_four_times(tab)
  expect tab.is_visible("19 × 19")
  dab(tab, 9, 12)
  tab.click(css("summary.joins"))
  expect tab.is_visible("4 accidental joins")
  expect tab.texts(css(".found-joins small")) == List.filled(4, "closed loop")
  protected = places(tab, "#board .protected")
  tab.click(css(".found-joins li:nth-child({each(1..=4)}) button"))
  expect places(tab, "#board .protected").size == protected.size + 4
  expect tab.is_visible("No accidental joins") and tab.is_visible("Unlink the copies")
}

test "a loop is counted beside the joins that shut it in, and a double click keeps just one" {
  tab = open_tab("/")
  open_sketch(tab, "+++++ +.+.+ x.+.x xxxxx")
  tab.click(css("summary.joins"))
  expect tab.is_visible("3 accidental joins") and tab.count(css("#board .join")) == 5
  tab.hover("Keep the loop at row 3, column 2")
  expect places(tab, ".spotlight") == [(3, 2), (2, 2)]
  tab.double_click("Keep the loop at row 3, column 2")
  expect board(tab).join(" ") == "+++++ +o+.+ x.+.x xxxxx"
}

// Each pocket's place and size. The list has to be open.
fn pockets(tab: BrowserTab) -> List<Text> {
  sizes = tab.texts(css(".found-pockets li small"))
  names = tab.texts(css(".found-pockets li span"))
  List.filled_by(names.size, i => "{names[i]}: {sizes[i]}")
}

test "a block loses its diamond and its tint once all four of its gaps are protected" {
  tab = open_tab("/")
  type_word(tab, "سلام")
  tab.click("Protect")
  for (row, column) in [(9, 1), (9, 2), (8, 1)] { dab(tab, row, column) }
  expect diamonds(tab) == 35 and tab.count(css(".reserved")) == 0
  dab(tab, 8, 2)
  expect diamonds(tab) == 34 and tab.is_visible("3 empty pockets")
  expect places(tab, "#board .wash").size == 34 and not places(tab, "#board .wash").has((9, 1))
  tab.click(css("summary.pockets"))
  expect pockets(tab).has("From row 9, column 2: 15 cells")
}

test "when only reserved space is empty, nothing is left to fill, and the verdict is explained" {
  tab = open_tab("/")
  open_sketch(tab, "xxx xoo xoo xxx")
  expect tab.texts(css(".finding")) == ["No thick spots", "No empty pockets", "No accidental joins"]
  expect tab.has_text(css(".reserved"), "keeps the design from passing")
  expect tab.is_visible("There's no empty space left to fill.")
  tab.click(each("Wall", "Brick chart"))
  expect not tab.screen().contains("Suggestions")
}

fn protected_gaps(tab: BrowserTab) -> Int {
  board(tab).sum(row => row.bytes.count(it => it == 'o'))
}

fn reserve(tab: BrowserTab, place: Str) { tab.click("Reserve the pocket from {place}") }

test "Reserve protects a pocket as one step, and the suggestions fill the rest" {
  tab = open_tab("/")
  type_word(tab, "سلام")
  expect (glazed(tab), protected_gaps(tab), diamonds(tab)) == (37, 1, 35)
  tab.click("3 empty pockets")
  reserve(tab, "row 9, column 8")
  expect board(tab) == peace[..4].map(row => "{row[..7]}oooooo") + peace[4..]
  expect (glazed(tab), protected_gaps(tab), diamonds(tab)) == (37, 25, 20)
  expect tab.is_visible("2 empty pockets") and places(tab, ".spotlight").is_empty()

  // A block's tint reaches one cell to the right of its corner, and one cell down.
  expect not places(tab, "#board .wash").any(((row, column)) => row >= 6 and column >= 7)
  expect not places(tab, "#board .suggested").any(((row, column)) => row >= 6 and column >= 8)
  expect tab.has_text(css(".outcome"), "fills every pocket") and places(tab, ".unfilled").is_empty()
  tab.click("Undo")
  expect board(tab) == peace and tab.is_visible("3 empty pockets") and diamonds(tab) == 35
}

test "a double click reserves one pocket, which lasts until a gap of it is unprotected" {
  tab = open_tab("/")
  type_word(tab, "سلام")
  tab.click("3 empty pockets")
  tab.double_click("Reserve the pocket from row 9, column 8")
  tab.reload()
  expect protected_gaps(tab) == 25 and tab.is_visible("2 empty pockets")
  tab.click("Protect")
  dab(tab, 9, 13)
  tab.click("3 empty pockets")
  expect diamonds(tab) == 21 and pockets(tab).has("From row 9, column 12: 4 cells")
}

test "a reserved block splits a pocket, and one half can be reserved alone" {
  tab = open_tab("/")
  type_word(tab, "سلام")
  tab.click("Protect")
  for row in [2, 1] { drag(tab, (row, 7), (row, 8)) }
  tab.click("4 empty pockets")
  expect diamonds(tab) == 34
  expect pockets(tab)[2..] == ["From row 2, column 2: 12 cells", "From row 2, column 8: 12 cells"]
  reserve(tab, "row 2, column 2")
  expect tab.is_visible("3 empty pockets") and (diamonds(tab), protected_gaps(tab)) == (29, 15)
}

test "reserving a pocket in a linked design reserves its copies" {
  tab = open_tab("/")
  type_word(tab, "حب")
  turn_four_times(tab)
  tab.click("5 empty pockets")
  expect tab.is_visible("15 × 15") and glazed(tab) == 80
  expect pockets(tab).has("From row 15, column 4: 10 cells")
  reserve(tab, "row 15, column 4")
  expect tab.is_visible("1 empty pocket") and (protected_gaps(tab), diamonds(tab)) == (40, 48)
  expect tab.is_visible("Unlink the copies")
  tab.click("Undo")
  reserve(tab, "row 12, column 4")
  expect tab.is_visible("4 empty pockets") and (protected_gaps(tab), diamonds(tab)) == (73, 16)
}

test "a double click on the last Reserve presses nothing that takes its place" {
  tab = open_tab("/")
  open_sketch(tab, each("+.. #.. ###", "x.. X.. XXX"))
  before = board(tab)
  tab.click("1 empty pocket")
  tab.double_click("Reserve the pocket from row 3, column 2")
  expect board(tab) == before.map(row => row.replace(".", "o"))
  tab.click("Undo")
  expect board(tab) == before
}

test "holding Enter on Reserve reserves one pocket" {
  tab = open_tab("/")
  tab.click("4 empty pockets")
  tab.focus("Reserve the pocket from row 9, column 1")
  tab.key_down("enter")
  tab.key_repeat("enter")
  tab.key_up("enter")
  expect tab.is_visible("3 empty pockets")
}

test "Reserve lets go of a piece that floats, and leaves its strokes where they were" {
  tab = open_tab("/")
  pick_meem(tab)
  for _ in 0..4 { tab.press("up") }
  tab.click("3 empty pockets")
  reserve(tab, "row 9, column 1")
  expect held(tab).is_empty()
  expect board(tab) == peace[..4].map(row => "oooo{row[4..]}") + peace[4..]
}

test "Reserve protects no ink that a drag was about to erase" {
  tab = open_tab("/")
  open_sketch(tab, "..x ..x xxx")
  for button in ["1 empty pocket", "Erase"] { tab.click(button) }
  point(tab, 3, 3)
  tab.pointer_down()
  point(tab, 2, 3)
  expect pockets(tab) == ["From row 3, column 1: 6 cells"]
  tab.press_in("Reserve the pocket from row 3, column 1", "enter")
  tab.pointer_up()
  expect board(tab).join(" ") == "oox oox xxx"
}
