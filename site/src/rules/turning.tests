import ./helpers { Doodle, drawn, shown }
import ./lettering
import ./review { Review }
import ./strokes

test "a panel turns clockwise, with its marks" {
  expect shown(turned(drawn("#... #o.. ##+."))) == "### #o. +.. ..."
}

test "four turns bring a panel back" (doodle: Doodle) {
  expect turned(turned(turned(turned(doodle.panel())))) == doodle.panel()
}

test "a hook turned four times makes a pinwheel" {
  whole = rosette(drawn("x.. x.. xxx"), Center { x: 3, y: 3 })
  expect shown(whole) == "x...xxx x...x.. xxx.x.. ....... ..x.xxx ..x...x xxx...x"
  expect strokes.all(whole).size == 4
}

test "copies that touch are joins" {
  whole = rosette(drawn("xx. ... ..."), Center { x: 1, y: 1 })
  expect shown(whole) == "xxx x.x xxx"
  expect Review.of(whole).joins.size == 4
}

test "copies may not cover each other's ink or protected gaps" {
  expect rosette(drawn("xxx ... ..."), Center { x: 1, y: 1 }) fails :overlapping
  expect rosette(drawn("x.o ... ..."), Center { x: 1, y: 1 }) fails :overlapping
}

test "a rosette is at most 63 cells wide" {
  expect rosette(drawn("x.. ... ..."), Center { x: 31, y: 1 }).width == 63
  expect rosette(drawn("x.. ... ..."), Center { x: 32, y: 1 }) fails :too_large
}

test "a rosette has four of each cell, and nothing else" (doodle: Doodle, x: i8, y: i8) {
  word = doodle.panel()
  whole = rosette(word, Center { x: x % 12, y: y % 12 }) catch _ { return }
  expect whole.ink().size == 4 * word.ink().size
}

test "the snug center leaves one cell between the copies" {
  word = lettering.set("محمد", has_dots: true)
  whole = rosette(word, snug_center(word) else panic("no center"))
  expect (word.width, word.height, whole.width) == (17, 3, 23)
  expect Review.of(whole).joins.is_empty()
}

test "copies around the snug center never touch" (doodle: Doodle) {
  word = doodle.panel()
  whole = rosette(word, snug_center(word) else panic("no center"))
  expect Review.of(whole).joins.size == 4 * Review.of(word).joins.size
}

test "a word that's too long for a rosette has no snug center" {
  expect snug_center(lettering.set("ا".repeat(32), has_dots: true)) is none
}

// A box of ink that's full of dots, which put the lattice where they are.
fn dotted_box(width: Side, height: Side, dots: Lattice) -> Panel {
  ink = drawn("x.. ... ...").at(Spot { x: 0, y: 0 })
  Panel.filled_by(width, height, spot => {
    depth = min(min(spot.x, width - 1 - spot.x), min(spot.y, height - 1 - spot.y))
    if depth == 0 or (depth > 1 and dots.has(spot)) { ink } else { Cell {} }
  })
}

test "a word that just fits has a snug center, even off its lattice" {
  word = dotted_box(31, 31, Lattice { x: 1, y: 1 })
  expect Review.of(rosette(word, Center { x: 31, y: 31 })).joins.is_empty()
  expect snug_center(word) is some(center) and Review.of(rosette(word, center)).joins.is_empty()
}

// Each side of a pinwheel is a copy's width, a gap and the next copy's height.
test "a center is found just when four copies fit" {
  set_time_limit(120s)
  (width, side) = (each(30, 31, 44, 45), each(62, 63, 64))
  word = dotted_box(width, side - 1 - width, each(lattice.all))
  expect (snug_center(word) is not none) == (side <= 63)
}
