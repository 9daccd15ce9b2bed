import test_tabs { BrowserTab, css, open_tab }
import ../helpers {
  Place, accept_offer, board, board_row, dab, drag, glazed, ink, open_sketch, places,
  places_in_picture, samarkand, type_word,
}

with test_tabs

fn suggested(tab: BrowserTab) -> List<Place> { places(tab, "#board .suggested") }

// The first design, with these cells added as ink that may stretch.
fn samarkand_with(added: [Place]) -> List<Text> {
  List.filled_by(
    9,
    y => List
      .filled_by(23, x => if added.has((9 - y, x + 1)) { "+" } else { "{samarkand[y][x..x + 1]}" })
      .join(""),
  )
}

test "accepting inks just the cells that were shown, and the design passes" {
  tab = open_tab("/")
  tab.click(each("Long lines", "Shared out", "Meanders"))
  shown = suggested(tab)
  expect shown == places_in_picture(tab, ".offer[aria-pressed=true] .added", 9)

  // The lattice has 60 nodes and the word is on 28. Each of the others takes two cells to reach.
  expect shown.size == 64 and tab.is_visible("Adds 64 cells, and fills every pocket.")
  accept_offer(tab)
  expect board(tab) == samarkand_with(shown)
  expect tab.is_visible("This design passes")
    and tab.is_visible("There's no empty space left to fill.")
  tab.click("Undo")
  expect board(tab) == samarkand and tab.is_visible("This design doesn't pass yet")
}

test "an extension that's unticked is left out" {
  tab = open_tab("/")
  tab.click("From row 1, column 13")
  expect tab.is_visible("Adds 54 cells, and leaves 1 pocket.")
  expect places(tab, ".unfilled").size == 9
  tab.click("Accept 3 extensions")
  expect board_row(tab, 1) == "+++++++++.+#+.........."
  expect tab.is_visible("1 empty pocket") and tab.is_visible("Accept 1 extension")
}

test "with nothing ticked there's nothing to accept" {
  tab = open_tab("/")
  for place in ["5, column 1", "3, column 1", "1, column 11", "1, column 13"] {
    tab.click("From row {place}")
  }

  expect tab.is_disabled("Accept 0 extensions") and suggested(tab).is_empty()
  tab.click("From row 3, column 1")
  expect suggested(tab).size == 10
}

test "other suggestions can be tried, and hidden" {
  tab = open_tab("/")
  tab.click("Meanders")
  first = suggested(tab)
  tab.click("Try others")
  expect suggested(tab) != first and board(tab) == samarkand
  tab.click("Show them on the grid")
  expect tab.count(css("#board .suggested")) == 0
}

test "suggestions go around gaps that are protected" {
  tab = open_tab("/")
  expect suggested(tab).has((9, 17))
  tab.click("Protect")
  drag(tab, (9, 17), (7, 17))
  expect [9, 8, 7].all(row => not suggested(tab).has((row, 17))) and suggested(tab).has((9, 15))
}

test "only strokes that may stretch do so" {
  tab = open_tab("/")
  tab.click("Stretch")
  dab(tab, 3, 23)
  expect not suggested(tab).has((1, 10)) and not suggested(tab).has((1, 14))
  dab(tab, 3, 1)
  expect suggested(tab).is_empty()
  tab.click("Let every stroke stretch")
  expect suggested(tab).size == 64
}

test "a double click doesn't go on to accept what was unticked" {
  tab = open_tab("/")
  tab.click("Rotate")
  tab.click(css(".extensions li:last-child input"))
  tab.double_click(css(".suggestions .primary"))
  expect tab.is_visible("1 empty pocket")
}

test "each extension says how long it is, and lights up its own cells" {
  tab = open_tab("/")
  expect tab.texts(css(".extensions small")) == ["10 cells", "10 cells", "34 cells", "10 cells"]
  tab.hover("From row 1, column 13")
  expect places(tab, ".spotlight") == List.filled_by(10, i => (1, 14 + i))
}

test "the pockets that a suggestion would leave have no reserved block, and may be split by one" {
  tab = open_tab("/")
  open_sketch(tab, "+..o.oo. #..o.oo. ########")
  expect tab.is_visible("Adds 2 cells, and leaves 2 pockets.")
  expect places(tab, ".unfilled") == [(2, 5), (2, 6), (2, 8)]
}

test "the A key does nothing while the suggestions are hidden, and the button still accepts" {
  tab = open_tab("/")
  type_word(tab, "سلام")
  tab.click("Show them on the grid")
  tab.press("a")
  expect glazed(tab) == 37
  tab.click("Show them on the grid")
  tab.press("a")
  expect glazed(tab) == 69
  for target in ["Undo", "Show them on the grid", css(".suggestions .primary")] {
    tab.click(target)
  }

  expect glazed(tab) == 69
}

type Step = switch | choose | try_others | tick | rotate | undo

test "whatever came before, the A key inks just the suggestions that the grid shows" (
  steps: [Step; 4],
) {
  set_time_limit(120s)

  // A small design is quick to draw.
  tab = open_tab("/")
  open_sketch(tab, "+.... #.... #.... #.... +....")
  for step in steps {
    has_offers = tab.count(css(".offers")) > 0
    match step {
      :switch => if has_offers { tab.click("Show them on the grid") }
      :choose => if has_offers { tab.click("Meanders") }
      :try_others => if has_offers { tab.click("Try others") }
      :tick => if has_offers { tab.click(css(".extensions li:first-child input")) }
      :rotate => tab.press("r")
      :undo => tab.press("ctrl+z")
    }

    before = Set.of(ink(tab))
    var wanted = copy before
    if tab.count(css("#board .suggested")) > 0 { wanted.extend(suggested(tab)) }
    tab.press("a")
    expect Set.of(ink(tab)) == wanted
    if wanted != before { tab.press("ctrl+z") }
  }
}
