import random
import test_tabs { css, open_tab }
import ./helpers {
  accept_offer, board, board_row, dab, drag, glazed, held, open_sketch, peace, places, point,
  samarkand, size, symbol_at, turn_four_times, type_word,
}

with test_tabs

test "the README's example runs as shown" {
  tab = open_tab("/")
  for button in ["Type a word", "Start"] { tab.click(button) }
  expect board(tab) == peace and tab.is_visible("13 × 9") and tab.is_visible("3 empty pockets")
  tab.click("Accept 3 extensions")
  tab.click("Brick chart")
  expect tab.is_visible("This design passes") and tab.texts(css(".stats dd")) == ["69", "48", "117"]
  expect tab.texts(css("tbody tr:nth-child(1) .runs span")) == ["13"]
  expect tab.texts(css("tbody tr:nth-child(1) .glazed")) == ["13"]
}

test "Undo goes back just 100 steps, and a change ends Redo" {
  set_time_limit(120s)
  tab = open_tab("/")
  tab.press("r")
  turned_once = board(tab)
  for _ in 0..100 { tab.press("r") }
  for _ in 0..100 { tab.click("Undo") }
  expect tab.is_disabled("Undo") and tab.is_visible("9 × 23") and board(tab) == turned_once
  tab.click("Redo")
  expect tab.is_enabled("Redo")
  dab(tab, 9, 1)
  expect symbol_at(tab, 9, 1) == 'x' and tab.is_disabled("Redo")
}

test "shortcuts accept, undo, redo and pick a tool" {
  tab = open_tab("/")
  expect tab.count(css(".welcome")) == 1
  tab.press("a")
  expect tab.is_visible("This design passes") and tab.count(css(".welcome")) == 0
  tab.press("ctrl+z")
  expect board(tab) == samarkand
  tab.press("ctrl+shift+z")
  expect tab.is_visible("This design passes")
  tab.press("e")
  expect tab.attribute("Erase", "aria-pressed") == "true"
}

test "a drag that's interrupted leaves no ink, and the next one works" {
  tab = open_tab("/")
  point(tab, 9, 13)
  tab.pointer_down()
  point(tab, 9, 15)
  expect board_row(tab, 9) == "......X.X...xxx........"
  tab.press(each("escape", "ctrl+z"))
  point(tab, 9, 17)
  tab.pointer_up()
  expect board(tab) == samarkand
  dab(tab, 9, 13)
  expect board_row(tab, 9) == "......X.X...x.........."
}

test "printing from the grid prints the chart, and gives up a drag" {
  tab = open_tab("/")
  point(tab, 9, 13)
  tab.pointer_down()
  tab.press("ctrl+p")
  tab.pointer_up()
  expect tab.is_visible("Glazed bricks")
  tab.click("Draw")
  dab(tab, 9, 15)
  expect board_row(tab, 9) == "......X.X.....x........"
}

test "help opens and closes, and keys in a dialog don't edit the design" {
  tab = open_tab("/")
  tab.click("Help")
  tab.press("r")
  tab.click("Close")
  expect board(tab) == samarkand and tab.count(css("dialog")) == 0
}

test "every tab and dialog fits a phone" {
  tab = open_tab("/")
  tab.resize(360, 740)
  for button in [
    "Turn four times", "Turn it", "Wall", "Brick chart", "Type a word", "Start", "Replace",
    "Arrange",
  ] {
    tab.click(button)
    expect ["html", ".stage", "dialog"].all(
      part => tab.count(css(part)) == 0 or not tab.overflows_horizontally(css(part))
    )
  }

  expect not tab.bounding_box(css("#board")).overlaps(tab.bounding_box("Zoom in"))
}

test "the largest panel can be painted and filled" {
  set_time_limit(120s)
  tab = open_tab("/")
  type_word(tab, "سمرقند سمرقند سر")
  turn_four_times(tab)
  expect tab.is_visible("63 × 63")
  point(tab, 33, 31)
  tab.pointer_down()
  for row in 34..=43 { point(tab, row, 31) }
  tab.pointer_up()
  tab.click("Unlink the copies")
  tab.click("Try others")
  accept_offer(tab)
  expect tab.is_visible("This design passes")
}

test "nothing that's clicked or typed at random makes the page panic" {
  set_time_limit(120s)
  tab = open_tab("/")
  tab.run_random_steps(120)
  expect tab.is_visible("Square Kufic Workbench")
}

test "holding R doesn't push the earlier design out of Undo's reach" {
  tab = open_tab("/")
  tab.click("Blank grid")
  tab.key_down("r")
  for _ in 0..100 { tab.key_repeat("r") }
  tab.key_up("r")
  for _ in 0..2 { tab.click("Undo") }
  expect board(tab) == samarkand
}

// The keys that need no Ctrl, whether they're shortcuts or the grid's own.
fn plain_keys() -> List<Text> {
  shortcuts = commands.all.map(it => "{it.keys}").filter(keys => not keys.contains("+"))
  shortcuts.filter(keys => keys != "?") + ["space", "enter"]
}

test "a key that's held changes the design at most once" {
  set_time_limit(120s)
  key = each(plain_keys())
  tab = open_tab("/")
  tab.click(each("Protect", "Stretch"))

  // Something is then left to accept, and the cursor is on ink.
  tab.click("From row 1, column 13")
  for _ in 0..4 { tab.press_in(css("#board"), "down") }
  tab.key_down(key)
  once = board(tab)
  tab.key_repeat(key)
  tab.key_up(key)
  expect board(tab) == once
}

test "no plain key changes the design or the tool while the grid is out of sight" {
  tab = open_tab("/")
  tab.click(each("Wall", "Brick chart"))
  for key in plain_keys() { tab.press(key) }
  tab.click("Draw")
  expect board(tab) == samarkand and tab.is_disabled("Undo")
  expect tab.attribute("Ink", "aria-pressed") == "true"
}

test "Undo and Redo work from the chart" {
  tab = open_tab("/")
  tab.press("a")
  tab.click("Brick chart")
  tab.press("ctrl+z")
  expect tab.is_visible("This design doesn't pass yet")
  tab.press("ctrl+shift+z")
  expect tab.is_visible("This design passes")
}

test "no shortcut takes the focus off the grid" {
  tab = open_tab("/")
  tab.click("Blank grid")
  tab.focus(css("#board"))
  for key in ["ctrl+z", "ctrl+shift+z", "ctrl+z"] + plain_keys() {
    tab.press(key)
    expect tab.is_focused(css("#board"))
  }
}

test "the largest panel can be picked whole, turned and put down" {
  set_time_limit(120s)
  tab = open_tab("/")
  open_sketch(tab, List.filled(32, "{"#.".repeat(31)}X").join(" {"o".repeat(63)} "))
  tab.click("Arrange")
  drag(tab, (1, 63), (63, 1))
  for key in ["r", "right", "enter"] { tab.press(key) }
  expect held(tab).size == 32 * 32
  for key in ["left", "enter"] { tab.press(key) }
  expect held(tab).is_empty() and size(tab, "#board") == (63, 63)
  expect board_row(tab, 1) == "{"Xo".repeat(31)}X"
}

test "the largest pocket can be reserved" {
  set_time_limit(120s)
  tab = open_tab("/")
  open_sketch(tab, List.filled(63, ".".repeat(63)).join(" "))
  tab.click("1 empty pocket")
  tab.click("Reserve the pocket from row 63, column 1")
  expect tab.is_visible("No empty pockets") and places(tab, "#board .protected").size == 63 * 63
  expect places(tab, "#board .wash").is_empty() and places(tab, "#board .pockets").is_empty()
}

const arranging_keys: List<Text> = [
  "left", "up", "right", "down", "shift+left", "shift+down", "ctrl+right", "r", "space", "enter",
  "enter", "escape", "ctrl+z", "ctrl+shift+z",
]

// One long session is much quicker in Chromium than many generated ones.
test "no mix of keys and drags loses any ink, or changes the design while there's a piece" {
  set_time_limit(120s)
  tab = open_tab("/")
  type_word(tab, "بم")
  if each(false, true) { turn_four_times(tab) }

  // Undo then can't go back to another word.
  tab.reload()
  tab.click("Arrange")
  tab.focus(css("#board"))
  bricks = glazed(tab)
  var rng = random.new(1), changes = 0
  for _ in 0..80 {
    before = tab.stored(:unsent, "design")
    key = arranging_keys[rng.below(arranging_keys.size)]
    targets = places(tab, "#board .stretchy") + held(tab).into_list()
    (row, column) = targets[rng.below(targets.size)]
    match rng.below(4) {
      0 => dab(tab, row, column)
      1 => {
        point(tab, row, column)
        tab.pointer_down()
        (right, down) = (rng.below(3) - 1, rng.below(3) - 1)
        point(tab, row - down, column + right)
        tab.press(key)
        tab.pointer_up()
      }
      else => tab.press(key)
    }

    is_changed = tab.stored(:unsent, "design") != before
    if is_changed { changes += 1 }
    if held(tab).is_empty() { expect glazed(tab) == bricks } else { expect not is_changed }
  }

  expect changes > 0
}
