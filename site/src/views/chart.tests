import test_tabs { css, open_tab }
import ../helpers { accept_offer, board, places_in_picture, point, samarkand, type_word }

with test_tabs

test "the chart counts the bricks of the design, and not those that are only suggested" {
  tab = open_tab("/")
  tab.click("Brick chart")
  expect tab.texts(css(".stats dd")) == ["53", "154", "207"]
  expect tab.is_visible("This design doesn't pass yet")
  tab.click("Draw")
  accept_offer(tab)
  tab.click("Brick chart")
  expect tab.texts(css(".stats dd")) == ["117", "90", "207"]
    and tab.is_visible("This design passes")
}

test "rows are listed from the bottom, and their runs from the left" {
  tab = open_tab("/")
  tab.click("Brick chart")
  expect tab.texts(css("tbody td:nth-child(1)")) == ["1", "2", "3", "4", "5", "6", "7", "8", "9"]
  expect tab.texts(css("tbody td:nth-child(2)")) == ["3", "1", "20", "8", "13", "2", "4", "0", "2"]
  expect tab.texts(css("tbody td:nth-child(3)"))
    == ["20", "22", "3", "15", "10", "21", "19", "23", "21"]
  expect tab.texts(css("tbody tr:nth-child(3) .runs span")) == ["9", "3", "11"]
  expect tab.texts(css("tbody tr:nth-child(9) .runs span")) == ["6", "1", "1", "1", "14"]
  expect tab.texts(css("tbody tr:nth-child(3) .glazed")) == ["9", "11"]
}

test "the drawing is the right way around, with row 1 at the bottom" {
  tab = open_tab("/")
  tab.click("Brick chart")
  drawn = places_in_picture(tab, ".elevation .lettering", 9)
  for y, row in samarkand {
    for x, mark in row.bytes { expect drawn.has((9 - y, x + 1)) == "#+X".has(mark) }
  }

  expect tab.attribute(css(".row-number", text: "1"), "y") == "8.7"
  expect tab.attribute(css(".column-number", text: "23"), "x") == "22.5"
}

test "the tallest panel has all of its rows on paper, with no buttons" {
  tab = open_tab("/")
  type_word(tab, "ا".repeat(32))
  tab.click("Rotate")
  tab.click("Brick chart")
  expect tab.is_visible("Print")
  tab.set_printing(true)
  expect tab.count(css("tbody tr")) == 63
    and not tab.is_visible("Print")
    and not tab.is_visible("Blank grid")
  expect tab.bounding_box(css(".stage")).height >= tab.bounding_box(css(".chart")).height
}

test "a stray A on the chart doesn't accept suggestions, which aren't shown there" {
  tab = open_tab("/")
  tab.click("Brick chart")
  tab.press("a")
  expect tab.texts(css(".stats dd")) == ["53", "154", "207"]
}

test "the browser's own Print gives the chart from the Draw tab" {
  tab = open_tab("/")
  type_word(tab, "سلام")
  shown = [css(".toolbar"), css(".suggestions"), css("#board")]
  expect shown.all(part => tab.is_visible(part))
  tab.set_printing(true)
  expect tab.texts(css(".stats dd")) == ["37", "80", "117"]
  expect not shown.any(part => tab.is_visible(part))
}

type Doing = nothing | dragging | zooming | sizing | starting_blank

test "whatever is under way on the Draw tab, the browser prints the sheet that Ctrl+P does" {
  set_time_limit(120s)
  doing = each(Doing.all)
  sheets = [false, true].map(is_by_keys => {
    tab = open_tab("/", browser: "{is_by_keys}")
    match doing {
      :nothing => {}
      :dragging => {
        point(tab, 9, 13)
        tab.pointer_down()
      }
      :zooming => tab.click("Zoom in")
      :sizing => tab.click("23 × 9")
      :starting_blank => tab.click("Blank grid")
    }

    if is_by_keys { tab.press("ctrl+p") }
    tab.set_printing(true)
    (
      tab.screen(),
      tab.bounding_box(css(".chart")),
      places_in_picture(tab, ".elevation .lettering", 9),
    )
  })

  expect sheets[0] == sheets[1]
}

test "after printing, the Draw tab is as it was, and the next sheet is up to date" {
  tab = open_tab("/")
  tab.click("Zoom in")
  for printing in [true, false] { tab.set_printing(printing) }
  expect board(tab) == samarkand and tab.is_visible("Ink") and tab.is_enabled("Zoom out")
  expect tab.count(css(".chart")) == 0
  tab.press("a")
  tab.set_printing(true)
  expect tab.texts(css(".stats dd")) == ["117", "90", "207"]
}

test "the wall prints as itself, and so does an open dialog" {
  (button, printed) =
    each(("Wall", ".wall > svg"), ("Turn four times", "dialog"), ("Help", "dialog"))
  tab = open_tab("/")
  tab.click(button)
  tab.set_printing(true)
  expect tab.is_visible(css(printed)) and not tab.is_visible(css(".chart"))
}
