import test_tabs { css, open_tab }
import ../helpers { ink, places_in_picture }

with test_tabs

test "the wall repeats the design one cell apart, straight or on the diagonal" {
  tab = open_tab("/")
  drawn = ink(tab)
  tab.click("Wall")
  expect Set.of(places_in_picture(tab, "#bond g:nth-of-type(4) path", 9)) == Set.of(drawn)
  expect tab.attribute(css("#bond g:nth-of-type(4)"), "transform") == "translate(24 10)"
  expect tab.attribute(css("#bond"), "patternTransform") == "rotate(-45) scale(10)"
  tab.click("On the diagonal")
  tab.type("Brick size", "20")
  expect tab.attribute(css("#bond"), "patternTransform") == "rotate(0) scale(20)"
}

test "the saved picture has the design's ink, in the chosen glaze" {
  tab = open_tab("/")
  tab.click("Wall")
  tab.click("Dome")
  tab.click("Save one panel")
  file = tab.downloads()[0]
  expect file.name == "square-kufic.svg" and file.body.contains(`viewBox="-1 -1 25 11"`)
  expect file.body.contains(`<path fill="#f4efe0" d="M6 0h1v1h-1zM8 0h1v1h-1zM4 2h`)
  expect file.body.count(byte => byte == 'M') == 53
}
