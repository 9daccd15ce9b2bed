import test_tabs { css, open_blank_tab, open_tab }
import ../helpers { board, dab, drag, open_file, open_sketch, point, samarkand, turn_four_times }

with test_tabs

test "a design lasts through a reload, with its accidental joins" {
  tab = open_tab("/")
  drag(tab, (9, 21), (6, 21))
  tab.click("Stretch")
  dab(tab, 9, 21)
  before = board(tab)
  tab.reload()
  expect board(tab) == before and tab.is_visible("1 accidental join")
}

test "a saved file opens as it was, in another browser" {
  tab = open_tab("/")
  turn_four_times(tab)
  tab.click("Save as a file")
  other = open_tab("/", browser: "teacher")
  open_file(other, tab.downloads()[0].body)
  expect board(other) == board(tab) and other.is_visible("Unlink the copies")
}

test "a file that isn't a design is refused" {
  tab = open_tab("/")
  open_file(tab, `{"rows":["x"]}`.bytes)
  expect tab.is_visible("That file isn't a design from this workbench.") and board(tab) == samarkand
}

test "another tab's work isn't lost to this tab's Undo or its unfinished drag" {
  (tab, other) = (open_tab("/"), open_tab("/"))
  dab(tab, 9, 13)
  point(tab, 9, 17)
  tab.pointer_down()
  other.click("Rotate")
  tab.pointer_up()
  expect board(tab) == board(other) and tab.is_visible("9 × 23") and tab.is_disabled("Undo")
}

const unreadable =
  "The design that was kept in this browser couldn't be read. If you saved it as a file, open that."

test "damaged storage gives the first design, and says so until it's changed" {
  tab = open_tab("/")
  expect not tab.is_visible(unreadable)
  tab.store(each(:unsent, :local), "design", "nonsense")
  tab.reload()
  expect board(tab) == samarkand and tab.is_visible(unreadable)
  tab.click("Rotate")
  expect not tab.is_visible(unreadable)
}

test "a kept design with a piece cut out is shown, or said to be unreadable" {
  set_time_limit(120s)
  whole = `{"rows":["xX.o","#+..","...+"],"stroke_ids":[0,1,2,2,3],"is_fourfold":false}`
  tab = open_tab("/")
  for from in 0..whole.size by 5 {
    tab.store(:unsent, "design", "{whole[..from]}{whole[min(from + from % 8, whole.size)..]}")
    expect tab.is_visible(unreadable) == (board(tab) != ["xX.o", "#+..", "...+"])
    tab.reload()
    expect tab.is_visible(unreadable) == (board(tab) != ["xX.o", "#+..", "...+"])
  }
}

test "work goes on when storage is full" {
  tab = open_tab("/")
  tab.set_storage_full(true)
  tab.click("Rotate")
  expect tab.is_visible("9 × 23")
  tab.click("Undo")
  expect board(tab) == samarkand
}

test "a file whose copies have unlike strokes opens unlinked, and lasts through an edit" {
  tab = open_tab("/")
  rows = `"rows":["xx..x","....x",".....","x....","x..xx"]`
  file = "\{{rows},\"stroke_ids\":[0,1,2,2,3,4,4,3],\"is_fourfold\":true}"
  open_file(tab, file.bytes)
  tab.click("Stretch")
  dab(tab, 5, 1)
  tab.reload()
  expect board(tab) == ["+x..x", "....x", ".....", "x....", "x..xx"]
  expect not tab.is_visible("Unlink the copies")
}

test "a file opens with its margins and every kind of cell" {
  tab = open_tab("/")
  open_sketch(tab, "...... .xX.o. .+#... ......")
  expect board(tab) == ["......", ".xX.o.", ".+#...", "......"]
}

// An earlier version of the page could leave the copies like this, and then save them.
test "a linked design whose copies have come to look different opens unlinked" {
  rows = `"rows":["+x..x","....x",".....","x....","x..xx"]`
  saved = "\{{rows},\"stroke_ids\":[0,1,2,2,3,4,4,3],\"is_fourfold\":true}"
  tab = open_blank_tab()
  if each(true, false) {
    tab.store(:local, "design", saved)
    tab.visit("/")
  } else {
    tab.visit("/")
    open_file(tab, saved.bytes)
  }

  expect board(tab) == ["+x..x", "....x", ".....", "x....", "x..xx"]
  expect tab.is_visible("Turn four times")
}

// A test can't kill its browser. Of a page's storage areas, only this one outlasts that.
test "the design is kept where a crash of the browser can't take it" {
  tab = open_tab("/")
  open_sketch(tab, "x.. ... ...")
  expect tab.stored(:unsent, "design")
    == `{"rows":["x..","...","..."],"stroke_ids":[0],"is_fourfold":false}`
}

test "a design that an earlier version kept is still there, until it's changed" {
  tab = open_blank_tab()
  tab.store(:local, "design", `{"rows":["x..","...","..."],"stroke_ids":[0]}`)
  tab.visit("/")
  expect board(tab) == ["x..", "...", "..."]
  for button in ["Type a word", "Samarkand", "Start", "Replace"] { tab.click(button) }
  tab.reload()
  expect board(tab) == samarkand
}
