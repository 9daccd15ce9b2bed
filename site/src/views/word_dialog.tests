import test_tabs { BrowserTab, css, open_tab }
import ../helpers {
  accept_offer, add_word, board, dab, drag, glazed, held, ink, pick_meem, piece_status, places,
  places_in_picture, samarkand, size, symbol_at, turn_four_times, type_word,
}
import ../rules/plans { Plan }
import ../rules/review { Review }
import ../rules/sketch
import ../rules/turning

with test_tabs

test "a word can be picked out letter by letter, and Undo brings back the last design" {
  tab = open_tab("/")
  tab.click("Type a word")
  tab.type("Word in Arabic", "")
  for key in ["ح", "س", "Delete the last letter", "ب"] { tab.click(key) }
  expect tab.value("Word in Arabic") == "حب"
    and places_in_picture(tab, ".proof .lettering", 5).size == 20
  tab.click("Start")
  expect board(tab) == ["....#.+####", "....#.....#", "+#+#####+##", "...........", "..X........"]
  tab.click("Undo")
  expect board(tab) == samarkand
}

test "the dots can be left off" {
  tab = open_tab("/")
  tab.click("Type a word")
  tab.click("Samarkand")
  tab.click("Draw the dots")
  tab.press_in("Word in Arabic", "enter")
  expect board(tab) == samarkand[2..].map(row => row.replace("X", "."))
}

test "what can't be set is explained, and can't be started" {
  (text, reason) = each(
    ("", "Type a word, or pick its letters above."),
    ("salam", "There's no shape for “s”. Use the letters above."),
    ("سسسسسسسسسسس", "The word “سسسسسسسسسسس” is 67 cells wide, and the widest line is 63."),
  )

  tab = open_tab("/")
  tab.click("Type a word")
  tab.type("Word in Arabic", text)
  tab.press_in("Word in Arabic", "enter")
  expect tab.is_visible(reason) and tab.is_disabled("Start")
  tab.click("Cancel")
  expect board(tab) == samarkand
}

test "every sample can be filled until it passes, alone and turned" {
  word = lettering.set(each(Sample.all).word, has_dots: true)
  whole = turning.rosette(word, turning.snug_center(word) else panic("no center"))
  start = each(Design(word), Design(whole, is_fourfold: true))
  filled = plans.accept(start, Plan.of(start, :long_lines, 0).extensions)
  expect Review.of(filled.panel).passes()
}

test "a word that's too long to turn says so" {
  tab = open_tab("/")
  type_word(tab, "ا".repeat(32))
  tab.click("Turn four times")
  expect tab.is_disabled("Turn it") and tab.has_text(css("dialog"), "Try a shorter one.")
}

test "a stroke that's painted on a blank grid fills it, once it may stretch" {
  tab = open_tab("/")
  tab.click("Blank grid")
  expect tab.is_disabled("Turn four times") and tab.is_visible("This design doesn't pass yet")
  drag(tab, (5, 5), (5, 15))
  expect places(tab, "#board .suggested").is_empty()
  tab.click("Let every stroke stretch")
  accept_offer(tab)
  expect tab.is_visible("This design passes")
}

const basmala = "بسم الله الرحمن الرحيم"

test "the preview and Start both keep to the widest line" {
  tab = open_tab("/")
  tab.click("Type a word")
  tab.type("Word in Arabic", basmala)
  expect tab.value("Widest line") == "63" and size(tab, ".proof .picture") == (43 + 2, 19 + 2)
  tab.type("Widest line", "21")
  previewed = places_in_picture(tab, ".proof .lettering", 29)
  tab.click("Start")
  expect size(tab, "#board") == (21, 29) and previewed.size == 161
  expect Set.of(previewed) == Set.of(ink(tab))
  accept_offer(tab)
  expect tab.is_visible("This design passes")
}

test "lines that don't fit are explained, and so is a width that can't be" {
  (text, widest, reason) = each(
    (basmala, "20", "The word “الرحمن” is 21 cells wide, and the widest line is 20."),
    ("د ".repeat(17), "3", "These lines are 67 cells high, and the highest panel is 63."),
    ("د", each("2", "64", "", "4.5"), "The widest line can be 3 to 63 cells."),
  )

  tab = open_tab("/")
  tab.click("Type a word")
  tab.type("Word in Arabic", text)
  tab.type("Widest line", widest)
  expect tab.is_visible(reason) and tab.is_disabled("Start") and tab.is_disabled("Add to design")
}

test "an added word asks nothing, floats under the design, and counts as work once it's down" {
  tab = open_tab("/")
  type_word(tab, "سلام")
  accept_offer(tab)
  filled = board(tab)
  expect glazed(tab) == 69
  add_word(tab, "نور")
  expect tab.count(css("dialog")) == 0 and held(tab).size == 22
  tab.press("escape")
  expect board(tab) == filled and held(tab).is_empty()
  add_word(tab, "نور")
  tab.press("enter")
  word = sketch.write(lettering.set("نور", has_dots: true))
  expect board(tab) == filled + [".".repeat(13)] + word.map(row => "....{row}")
  expect size(tab, "#board") == (13, 17) and glazed(tab) == 91 and symbol_at(tab, 7, 13) == 'X'
  expect tab.is_visible("No accidental joins")
  tab.click("Blank grid")
  expect tab.count(css("dialog.replacing")) == 1
}

test "an added word has the row and column that it will have in the grown panel" {
  tab = open_tab("/")
  type_word(tab, "سلام")
  add_word(tab, "نور")
  expect tab.is_visible("Top left at row 7, column 5")
  tab.click("Cancel")
  dab(tab, 5, 1)
  for key in List.filled(2, "left") + List.filled(6, "up") { tab.press(key) }
  expect tab.is_visible("Top left at row 11, column 1")
}

test "lines can be added to a blank grid, from any tab" {
  tab = open_tab("/")
  tab.click("Blank grid")
  tab.click(each("Wall", "Zoom in"))
  add_word(tab, "د د", widest: 3)
  expect tab.is_focused(css("#board")) and tab.is_disabled("Zoom out")
  tab.click("Put down")
  expect board(tab)[..8].map(row => "{row[15..]}")
    == [".+##", "...#", ".+##", "....", ".+##", "...#", ".+##", "...."]
}

test "an added word takes the place of a piece, and deleting it changes nothing" {
  tab = open_tab("/")
  pick_meem(tab)
  tab.press("up")
  add_word(tab, "ا")

  // Row 0 is the blank one under the panel.
  expect held(tab) == Set.of(List.filled_by(7, i => (-1 - i, 13)))
  tab.click("Delete")
  expect glazed(tab) == 37
  tab.click("Undo")
  expect board(tab) == samarkand
}

test "a word that's added to a linked design is added four times" {
  tab = open_tab("/")
  type_word(tab, "سلام")
  turn_four_times(tab)
  add_word(tab, "نور")

  // The panel grows by eight cells on every side.
  expect tab.is_visible("Top left at row 7, column 19")
  tab.click("Put down")
  expect size(tab, "#board") == (35, 35) and glazed(tab) == 4 * (37 + 22)
  expect tab.is_visible("Unlink the copies") and tab.is_visible("No accidental joins")
}

test "a word that would make the panel too high goes on floating" {
  tab = open_tab("/")
  add_word(tab, "د ".repeat(14), widest: 3)
  tab.press("enter")
  expect piece_status(tab)
    == "Not put down: the panel would be too high, at 23 × 65. The most is 63."
  for key in ["up", "up", "enter"] { tab.press(key) }
  expect size(tab, "#board") == (23, 63)
}
