import ./helpers { shown }
import ./review { Review }
import ./strokes

test "a word is set from right to left, with its letters joined" {
  expect sketch.write(set("سلام", has_dots: true)) == [
    "....+.+......",
    "....#.#......",
    "....#.#......",
    "....#.#......",
    "###.#.#.#.#.#",
    "#o#.#.#.#.#.#",
    "###.##+###+##",
    "#............",
    "+............",
  ]
}

test "dots tell letters apart, and can be left off" {
  expect shown(set("ب", has_dots: true)) == "....# ....# +#+## ..... ..X.."
  expect shown(set("ت", has_dots: true)) == "X.X.# ....# +#+##"
  expect set("ت", has_dots: false) == set("ب", has_dots: false)
}

test "an ain is open at the start of a word, and closed inside it" {
  expect not shown(set("عد", has_dots: false)).contains("ooo")
  expect shown(set("بعد", has_dots: false)).contains("ooo")
}

test "a space keeps letters from joining, and vowel signs are skipped" {
  expect strokes.all(set("سل", has_dots: true)).size == 1
  expect strokes.all(set("س ل", has_dots: true)).size == 2
  expect set("عِلْم", has_dots: true) == set("علم", has_dots: true)
}

test "a pasted word is set as it looks, however it's encoded" {
  (pasted, typed) = each(
    ("قا\u{64a}\u{654}د", "قائد"),
    ("\u{627}\u{653}ب", "آب"),
    ("\u{202b}سلام\u{202c}", "سلام"),
    ("\u{61c}س\u{200d}لام\u{feff}", "سلام"),
    ("س\u{200c}ل", "س ل"),
  )

  expect set(pasted, has_dots: true) == set(typed, has_dots: true)
}

test "what can't be set is refused with the reason" {
  expect set("  ", has_dots: true) fails :no_letters
  expect set("سx", has_dots: true) fails :unknown('x')
  expect set("ا".repeat(32), has_dots: true).width == 63
  expect set("ا".repeat(33), has_dots: true) fails :too_wide(_, 65)
}

test "every letter can be set alone" {
  review = Review.of(set(each(Letter.all).written(), has_dots: true))
  expect review.thick.is_empty() and not review.has_joins()
}

test "any two letters are one stroke just when they join, and never thick or touching" {
  (first, second) = (each(Letter.all), each(Letter.all))
  word = "{first.written()}{second.written()}"
  review = Review.of(set(word, has_dots: true))
  expect review.thick.is_empty() and not review.has_joins()
  stands_apart = "اأدذرزژوةء".contains(word.first_bytes(2)) or word.ends_with("ء")
  expect strokes.all(set(word, has_dots: false)).size == if stands_apart { 2 } else { 1 }
}

// Letters meet only on the baseline, so a loop would be within one shape. This tries them all.
test "no letter has an unprotected eye, wherever it is in a word" {
  word = "{each("ا", "ل")}{each(Letter.all).written()}{each("ء", "ل")}"
  expect Review.of(set(word, has_dots: each(true, false))).loops.is_empty()
}

test "no typed word has an accidental join" (letters: List<Letter?>, has_dots: Bool) {
  text = letters.map(letter => "{letter?.written() else " "}").join("")
  expect not Review.of(set(text, has_dots) catch _ { return }).has_joins()
}

const basmala = "بسم الله الرحمن الرحيم"

fn size_of(panel: Panel) -> (Int, Int) { (panel.width, panel.height) }

// Each line is set by itself, and they're put one under another.
fn by_lines(lines: [Text], has_dots: Bool = true) -> List<Text> {
  var rows = List<Text>()
  for line in lines { rows += [""] + sketch.write(set(line, has_dots)) }

  width = rows.map(row => row.size).max() else 0
  rows[1..].map(row => row.pad_start(width, '.'))
}

test "a phrase is broken into lines, which are flush right and one row apart" {
  wide = set(basmala, has_dots: true)
  expect size_of(wide) == (43, 19) and sketch.write(wide) == by_lines(["بسم الله الرحمن", "الرحيم"])
  narrow = set(basmala, has_dots: true, widest: 21)
  expect size_of(narrow) == (21, 29) and narrow.ink().size == 161
  expect sketch.write(narrow) == by_lines(["بسم الله", "الرحمن", "الرحيم"])
  expect set(basmala, has_dots: true, widest: 20) fails :too_wide("الرحمن", 21)
  expect size_of(set("محمد رسول الله", has_dots: true)) == (45, 9)
  expect size_of(set("محمد رسول الله", has_dots: true, widest: 17)) == (17, 21)
}

test "a line breaks only at an ordinary space" {
  expect size_of(set("  د   \u{64e} د ", has_dots: true, widest: 6)) == (3, 7)
  expect size_of(set("  د   \u{64e} د ", has_dots: true, widest: 7)) == (7, 3)
  expect set("د{each("\u{a0}", "\u{200c}")}د", has_dots: true, widest: 6) fails :too_wide(_, 7)
}

test "lines may be 63 cells high in all, and no higher" {
  expect size_of(set("د ".repeat(16), has_dots: true, widest: 3)) == (3, 63)
  expect set("ذ " + "د ".repeat(15), has_dots: true, widest: 3) fails :too_high(65)
}

// Unlike a lone alif, a word of two letters is never padded, so its panel gives its width.
test "each line takes as many of the next words as fit" (
  pairs: List<(Letter, Letter)>,
  widest: Side,
  has_dots: Bool,
) {
  words = pairs.map(((first, second)) => "{first.written()}{second.written()}")
  var lines = List<Text>(), room = 0
  for word in words {
    width = set(word, has_dots).width
    if width > widest {
      expect set(words.join(" "), has_dots, widest) fails :too_wide(_, _)
      return
    }

    if width > room {
      lines.push("")
      room = widest
    }

    lines[lines.size - 1].add(" {word}")
    room -= width + 1
  }

  if lines.is_empty() { return }
  expected = by_lines(lines, has_dots)
  if expected.size > 63 {
    expect set(words.join(" "), has_dots, widest) fails :too_high(_)
  } else {
    expect sketch.write(set(words.join(" "), has_dots, widest)) == expected
  }
}
