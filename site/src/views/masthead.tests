import test_tabs { BrowserTab, css, open_blank_tab, open_tab, role }
import ../helpers { accept_offer, board, dab, open_file, open_sketch, samarkand, type_word }

with test_tabs

fn is_asking(tab: BrowserTab) -> Bool { tab.count(css("dialog.replacing")) > 0 }

fn answer(tab: BrowserTab, choice: Str) { tab.click(css("dialog.replacing button", text: choice)) }

const blank: List<Text> = List.filled(11, ".".repeat(19))

test "Blank grid asks before it replaces work, and can save it first" {
  tab = open_tab("/")
  type_word(tab, "سلام")
  type_word(tab, "نور")
  expect not is_asking(tab)
  typed = board(tab)
  accept_offer(tab)
  filled = board(tab)
  tab.click("Blank grid")
  expect tab.texts(css("dialog button")) == ["Cancel", "Replace", "Save and replace"]
  answer(tab, "Cancel")
  expect board(tab) == filled and tab.is_disabled("Redo")
  tab.click("Undo")
  expect board(tab) == typed
  tab.click("Redo")

  tab.click("Blank grid")
  answer(tab, "Save and replace")
  expect board(tab) == blank and tab.downloads().size == 1
  open_file(tab, tab.downloads()[0].body)
  expect board(tab) == filled and not is_asking(tab)
  tab.reload()
  tab.click("Blank grid")
  expect is_asking(tab)
}

type Way = blank_grid | word | file | file_without_ink
type Reply = save | replace | cancel | escape
type Step = start(Way, Reply) | rotate | accept | undo | save | reload | rotate_in_other_tab

// Gives the design that would replace the open one.
fn start(tab: BrowserTab, way: Way) -> List<Text> {
  match way {
    :blank_grid => {
      tab.click("Blank grid")
      blank
    }
    :word => {
      type_word(tab, "ت")
      ["X.X.#", "....#", "+#+##"]
    }
    :file => {
      open_sketch(tab, "+.. ... ...")
      ["+..", "...", "..."]
    }
    :file_without_ink => {
      open_sketch(tab, "o.. ... ...")
      ["o..", "...", "..."]
    }
  }
}

test "a new design asks just when work would be lost, and does as it's told" (steps: [Step; 6]) {
  set_time_limit(120s)

  // A small design is quick to draw.
  tab = open_blank_tab()
  tab.store(:local, "design", `{"rows":["++.","...","..."],"stroke_ids":[0,0]}`)
  tab.visit("/")
  var safe: List<Text>? = none
  for step in steps {
    before = board(tab)
    match step {
      :rotate => tab.click("Rotate")
      :accept => tab.press("a")
      :undo => tab.press("ctrl+z")
      :save => {
        tab.click(role(:button, "Save as a file"))
        safe = before
      }
      :reload => {
        tab.reload()
        safe = none
      }
      :rotate_in_other_tab => {
        other = open_tab("/")
        other.click("Rotate")
        other.close()
      }
      :start(way, reply) => {
        has_ink = before.join("").bytes.any(mark => mark != '.' and mark != 'o')
        would_lose = has_ink and before != safe
        files = tab.downloads().size
        next = start(tab, way)
        expect is_asking(tab) == would_lose
        if would_lose {
          expect board(tab) == before
          match reply {
            :save => answer(tab, "Save and replace")
            :replace => answer(tab, "Replace")
            :cancel => answer(tab, "Cancel")
            :escape => tab.press("escape")
          }
        }

        is_saved = would_lose and reply == :save
        expect not is_asking(tab) and tab.downloads().size == files + if is_saved { 1 } else { 0 }
        if is_saved {
          expect tab.downloads()[files].text().contains(before.join(`","`))
          safe = before
        }

        if would_lose and reply is :cancel | :escape {
          expect board(tab) == before
          if way == :word {
            expect tab.value("Word in Arabic") == "ت"
            tab.click("Cancel")
          }
        } else {
          expect board(tab) == next and tab.count(css("dialog")) == 0
          if way != :blank_grid { safe = next }
        }
      }
    }
  }
}

test "the opening example is replaced without a question, even after a reload" {
  tab = open_tab("/")
  for button in ["Rotate", "Undo"] { tab.click(button) }
  tab.reload()
  expect board(tab) == samarkand
  next = start(tab, each(Way.all))
  expect board(tab) == next and not is_asking(tab)
}

test "Cancel leaves the tab and the tool as they were, and Undo brings back what's replaced" {
  way = each(Way.all)
  tab = open_tab("/")
  for button in ["Rotate", "Erase"] { tab.click(button) }
  work = board(tab)
  tab.click("Wall")
  _ = start(tab, way)
  answer(tab, "Cancel")
  if way == :word { tab.click("Cancel") }
  expect tab.is_visible("Save one panel") and tab.count(css(".toast")) == 0
  tab.click("Draw")
  expect tab.attribute("Erase", "aria-pressed") == "true"
  next = start(tab, way)
  answer(tab, "Replace")
  expect board(tab) == next
  tab.click("Undo")
  expect board(tab) == work
}

test "Escape closes just the question, which fits a phone, and the word can then be started" {
  tab = open_tab("/")
  tab.resize(360, 740)
  dab(tab, 9, 13)
  type_word(tab, "ت")
  expect not tab.overflows_horizontally(css("dialog.replacing"))
  tab.press("escape")
  expect not is_asking(tab) and tab.value("Word in Arabic") == "ت" and tab.is_focused("Start")
  tab.press("enter")
  answer(tab, "Replace")
  expect board(tab) == ["X.X.#", "....#", "+#+##"] and tab.count(css("dialog")) == 0
}

test "a held Enter or a double click doesn't replace the design" {
  tab = open_tab("/")
  tab.click("Rotate")
  work = board(tab)
  if each(true, false) {
    tab.focus("Blank grid")
    tab.key_down("enter")
    for _ in 0..2 { tab.key_repeat("enter") }
    tab.key_up("enter")
  } else {
    tab.double_click("Blank grid")
  }

  expect is_asking(tab) and board(tab) == work and tab.downloads().is_empty()
}

test "a file that can't be read gets its message, and no question" {
  tab = open_tab("/")
  tab.click("Rotate")
  open_file(tab, "nonsense".bytes)
  expect tab.is_visible("That file isn't a design from this workbench.") and not is_asking(tab)
}

test "what another tab changes during the question is saved too" {
  (tab, other) = (open_tab("/"), open_tab("/"))
  for button in ["Rotate", "Blank grid"] { tab.click(button) }
  other.press("a")
  work = board(other)
  answer(tab, "Save and replace")
  open_file(tab, tab.downloads()[0].body)
  expect board(tab) == work and tab.is_visible("This design passes")
}
