import test_tabs { css, open_tab }
import ../helpers { board, drag, samarkand, size, spots }
import ../rules/plans { Plan }
import ../rules/review { Review }
import ../rules/turning

with test_tabs

test "a word can be picked out letter by letter, and Undo brings back the last design" {
  tab = open_tab("/")
  tab.click("Type a word")
  tab.type("Word in Arabic", "")
  for key in ["ح", "س", "Delete the last letter", "ب"] { tab.click(key) }
  expect tab.value("Word in Arabic") == "حب" and spots(tab, ".proof .lettering").size == 20
  tab.click("Start")
  expect board(tab) == ["....#.+####", "....#.....#", "+#+#####+##", "...........", "..X........"]
  tab.click("Undo")
  expect board(tab) == samarkand
}

test "the dots can be left off" {
  tab = open_tab("/")
  tab.click("Type a word")
  tab.click("Samarkand")
  tab.click("Draw the dots")
  tab.press_in("Word in Arabic", "enter")
  expect board(tab) == samarkand[2..].map(row => row.replace("X", "."))
}

test "what can't be set is explained, and can't be started" {
  (text, reason) = each(
    ("", "Type a word, or pick its letters above."),
    ("salam", "There's no shape for “s”. Use the letters above."),
    ("سسسسسسسسسسس", "The word “سسسسسسسسسسس” is 67 cells wide, and the widest line is 63."),
  )

  tab = open_tab("/")
  tab.click("Type a word")
  tab.type("Word in Arabic", text)
  tab.press_in("Word in Arabic", "enter")
  expect tab.is_visible(reason) and tab.is_disabled("Start")
  tab.click("Cancel")
  expect board(tab) == samarkand
}

test "every sample can be filled until it passes, alone and turned" {
  word = lettering.set(each(Sample.all).word, has_dots: true)
  whole = turning.rosette(word, turning.snug_center(word) else panic("no center"))
  start = each(Design(word), Design(whole, is_fourfold: true))
  expect Review.of(Plan.of(start, :long_lines, 0).filled).passes()
}

test "a word that's too long to turn says so" {
  tab = open_tab("/")
  tab.click("Type a word")
  tab.type("Word in Arabic", "ا".repeat(32))
  tab.click("Start")
  tab.click("Turn four times")
  expect tab.is_disabled("Turn it") and tab.has_text(css("dialog"), "Try a shorter one.")
}

test "a stroke that's painted on a blank grid fills it, once it may stretch" {
  tab = open_tab("/")
  tab.click("Blank grid")
  expect tab.is_disabled("Turn four times") and tab.is_visible("This design doesn't pass yet")
  drag(tab, (4, 6), (14, 6))
  expect spots(tab, "#board .suggested").is_empty()
  tab.click("Let every stroke stretch")
  tab.click(css(".suggestions .primary"))
  expect tab.is_visible("This design passes")
}

const basmala = "بسم الله الرحمن الرحيم"

test "the preview and Start both keep to the widest line" {
  tab = open_tab("/")
  tab.click("Type a word")
  tab.type("Word in Arabic", basmala)
  expect tab.value("Widest line") == "63" and size(tab, ".proof .picture") == (43 + 2, 19 + 2)
  tab.type("Widest line", "21")
  previewed = spots(tab, ".proof .lettering")
  tab.click("Start")
  expect size(tab, "#board") == (21, 29) and previewed.size == 161
  expect Set.of(previewed) == Set.of(spots(tab, "#board .fixed") + spots(tab, "#board .stretchy"))
  tab.click(css(".suggestions .primary"))
  expect tab.is_visible("This design passes")
}

test "lines that don't fit are explained, and so is a width that can't be" {
  (text, widest, reason) = each(
    (basmala, "20", "The word “الرحمن” is 21 cells wide, and the widest line is 20."),
    ("د ".repeat(17), "3", "These lines are 67 cells high, and the highest panel is 63."),
    ("د", each("2", "64", "", "4.5"), "The widest line can be 3 to 63 cells."),
  )

  tab = open_tab("/")
  tab.click("Type a word")
  tab.type("Word in Arabic", text)
  tab.type("Widest line", widest)
  expect tab.is_visible(reason) and tab.is_disabled("Start")
}
