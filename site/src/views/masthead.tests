import test_tabs { BrowserTab, css, open_tab }
import ../helpers { board, type_word }

with test_tabs

fn is_asking(tab: BrowserTab) -> Bool { tab.count(css("dialog.replacing")) > 0 }

fn answer(tab: BrowserTab, choice: Str) { tab.click(css("dialog.replacing button", text: choice)) }

fn open_file(tab: BrowserTab, contents: [u8]) {
  tab.add_file("mine.json", "application/json", contents)
  tab.type(css("input[type=file]"), "mine.json")
}

const blank: List<Text> = List.filled(11, ".".repeat(19))

test "Blank grid asks before it replaces work, and can save it first" {
  tab = open_tab("/")
  type_word(tab, "سلام")
  type_word(tab, "نور")
  expect not is_asking(tab)
  typed = board(tab)
  tab.click(css(".suggestions .primary"))
  filled = board(tab)
  tab.click("Blank grid")
  expect tab.texts(css("dialog button")) == ["Cancel", "Replace", "Save and replace"]
  answer(tab, "Cancel")
  expect board(tab) == filled and tab.is_disabled("Redo")
  tab.click("Undo")
  expect board(tab) == typed
  tab.click("Redo")

  tab.click("Blank grid")
  answer(tab, "Save and replace")
  expect board(tab) == blank and tab.downloads().size == 1
  open_file(tab, tab.downloads()[0].body)
  expect board(tab) == filled and not is_asking(tab)
  tab.reload()
  tab.click("Blank grid")
  expect is_asking(tab)
}
