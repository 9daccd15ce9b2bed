import ./helpers { shown }
import ./review { Review }
import ./strokes

test "a word is set from right to left, with its letters joined" {
  expect sketch.write(set("سلام", has_dots: true)) == [
    "....+.+......",
    "....#.#......",
    "....#.#......",
    "....#.#......",
    "###.#.#.#.#.#",
    "#o#.#.#.#.#.#",
    "###.##+###+##",
    "#............",
    "+............",
  ]
}

test "dots tell letters apart, and can be left off" {
  expect shown(set("ب", has_dots: true)) == "....# ....# +#+## ..... ..X.."
  expect shown(set("ت", has_dots: true)) == "X.X.# ....# +#+##"
  expect set("ت", has_dots: false) == set("ب", has_dots: false)
}

test "an ain is open at the start of a word, and closed inside it" {
  expect not shown(set("عد", has_dots: false)).contains("ooo")
  expect shown(set("بعد", has_dots: false)).contains("ooo")
}

test "a space keeps letters from joining, and vowel signs are skipped" {
  expect strokes.all(set("سل", has_dots: true)).size == 1
  expect strokes.all(set("س ل", has_dots: true)).size == 2
  expect set("عِلْم", has_dots: true) == set("علم", has_dots: true)
}

test "a pasted word is set as it looks, however it's encoded" {
  (pasted, typed) = each(
    ("قا\u{64a}\u{654}د", "قائد"),
    ("\u{627}\u{653}ب", "آب"),
    ("\u{202b}سلام\u{202c}", "سلام"),
    ("\u{61c}س\u{200d}لام\u{feff}", "سلام"),
    ("س\u{200c}ل", "س ل"),
  )

  expect set(pasted, has_dots: true) == set(typed, has_dots: true)
}

test "what can't be set is refused with the reason" {
  expect set("  ", has_dots: true) fails :no_letters
  expect set("سx", has_dots: true) fails :unknown('x')
  expect set("ا".repeat(32), has_dots: true).width == 63
  expect set("ا".repeat(33), has_dots: true) fails :too_long
}

test "every letter can be set alone" {
  review = Review.of(set(each(Letter.all).written(), has_dots: true))
  expect review.thick.is_empty() and not review.has_joins()
}

test "any two letters are one stroke just when they join, and never thick or touching" {
  (first, second) = (each(Letter.all), each(Letter.all))
  word = "{first.written()}{second.written()}"
  review = Review.of(set(word, has_dots: true))
  expect review.thick.is_empty() and not review.has_joins()
  stands_apart = "اأدذرزژوةء".contains(word.first_bytes(2)) or word.ends_with("ء")
  expect strokes.all(set(word, has_dots: false)).size == if stands_apart { 2 } else { 1 }
}

// Letters meet only on the baseline, so a loop would be within one shape. This tries them all.
test "no letter has an unprotected eye, wherever it is in a word" {
  word = "{each("ا", "ل")}{each(Letter.all).written()}{each("ء", "ل")}"
  expect Review.of(set(word, has_dots: each(true, false))).loops.is_empty()
}

test "no typed word has an accidental join" (letters: List<Letter?>, has_dots: Bool) {
  text = letters.map(letter => "{letter?.written() else " "}").join("")
  expect not Review.of(set(text, has_dots) catch _ { return }).has_joins()
}
