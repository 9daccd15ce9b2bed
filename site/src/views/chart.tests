import test_tabs { css, open_tab }
import ../helpers { samarkand, spots, type_word }

with test_tabs

test "the chart counts the bricks of the design, and not those that are only suggested" {
  tab = open_tab("/")
  tab.click("Brick chart")
  expect tab.texts(css(".stats dd")) == ["53", "154", "207"]
  expect tab.is_visible("This design doesn't pass yet")
  tab.click("Draw")
  tab.click(css(".suggestions .primary"))
  tab.click("Brick chart")
  expect tab.texts(css(".stats dd")) == ["117", "90", "207"]
    and tab.is_visible("This design passes")
}

test "rows are listed from the bottom, and their runs from the left" {
  tab = open_tab("/")
  tab.click("Brick chart")
  expect tab.texts(css("tbody td:nth-child(1)")) == ["1", "2", "3", "4", "5", "6", "7", "8", "9"]
  expect tab.texts(css("tbody td:nth-child(2)")) == ["3", "1", "20", "8", "13", "2", "4", "0", "2"]
  expect tab.texts(css("tbody td:nth-child(3)"))
    == ["20", "22", "3", "15", "10", "21", "19", "23", "21"]
  expect tab.texts(css("tbody tr:nth-child(3) .runs span")) == ["9", "3", "11"]
  expect tab.texts(css("tbody tr:nth-child(9) .runs span")) == ["6", "1", "1", "1", "14"]
  expect tab.texts(css("tbody tr:nth-child(3) .glazed")) == ["9", "11"]
}

test "the drawing is the right way around, with row 1 at the bottom" {
  tab = open_tab("/")
  tab.click("Brick chart")
  drawn = spots(tab, ".elevation .lettering")
  for y, row in samarkand {
    for x, mark in row.bytes { expect drawn.has((x, y)) == "#+X".has(mark) }
  }

  expect tab.attribute(css(".row-number", text: "1"), "y") == "8.7"
  expect tab.attribute(css(".column-number", text: "23"), "x") == "22.5"
}

test "the tallest panel has all of its rows on paper, with no buttons" {
  tab = open_tab("/")
  tab.click("Type a word")
  tab.type("Word in Arabic", "ا".repeat(32))
  tab.click("Start")
  tab.click("Rotate")
  tab.click("Brick chart")
  expect tab.is_visible("Print")
  tab.set_printing(true)
  expect tab.count(css("tbody tr")) == 63
    and not tab.is_visible("Print")
    and not tab.is_visible("Blank grid")
  expect tab.bounding_box(css(".stage")).height >= tab.bounding_box(css(".chart")).height
}

test "a stray A on the chart doesn't accept suggestions, which aren't shown there" {
  tab = open_tab("/")
  tab.click("Brick chart")
  tab.press("a")
  expect tab.texts(css(".stats dd")) == ["53", "154", "207"]
}

test "the browser's own Print gives the chart from the Draw tab" {
  tab = open_tab("/")
  type_word(tab, "سلام")
  shown = ["Ink", "Suggestions", "Zoom in"]
  expect shown.all(part => tab.is_visible(part))
  tab.set_printing(true)
  expect tab.texts(css(".stats dd")) == ["37", "80", "117"]
  expect not shown.any(part => tab.is_visible(part))
}
