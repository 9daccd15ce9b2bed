// Sets typed words in square Kufic, with the parts that make each letter recognizable protected.
import unicode
import ./alphabet { Letter }
import ./panel { Panel, Side, max_side, min_side }
import ./sketch

pub type Refusal = no_letters | too_wide(word: Text, width: Int) | too_high(Int) | unknown(Char)

// The rows of a sketch, as many as each shape in the alphabet has.
type Strip = List<Text>

const strip_height = 11

pub fn set(text: Str, has_dots: Bool, widest: Side = max_side) -> Panel fails Refusal {
  var lines = List<Strip>()
  for word in text.split(' ') {
    strip = set_word(word, has_dots) else continue
    width = strip[0].size
    if width > widest { fail Refusal.too_wide(word, width) }
    if lines.is_empty() or lines[lines.size - 1][0].size + 1 + width > widest {
      lines.push(strip)
    } else {
      add_on_left(edit lines[lines.size - 1], strip, false)
    }
  }

  stacked(lines)
}

// It's none if the word has nothing to draw.
fn set_word(word: Str, has_dots: Bool) -> Strip? fails Refusal {
  var rows: Strip = List.filled(strip_height, "")
  for run in spell(word) {
    for i, letter in run {
      follows_join = i > 0 and run[i - 1].joins(letter)
      joins_next = i + 1 < run.size and letter.joins(run[i + 1])
      dots = if has_dots { letter.dots } else { "" }
      shape = letter.shape(follows_join, joins_next).map(row => dotted(row, dots))
      add_on_left(edit rows, shape, follows_join)
    }
  }

  if rows[0].is_empty() { return none }
  rows
}

// Each line is as high as its own lettering and flush right, with a blank row before the next.
fn stacked(lines: [Strip]) -> Panel fails Refusal {
  widest = lines.map(line => line[0].size).max() else fail Refusal.no_letters
  var rows = List<Text>()
  for line in lines {
    if not rows.is_empty() { rows.push("") }
    top = line.find_where(has_marks) else panic("a line has no letters")
    bottom = line.find_last_where(has_marks) else top
    rows.extend(line[top..=bottom])
  }

  if rows.size > max_side { fail Refusal.too_high(rows.size) }

  // A lone alif is narrower than the smallest panel.
  padded = rows.map(row => row.pad_start(max(widest, min_side), '.'))
  sketch.read(padded) else panic("the alphabet has a shape that isn't a sketch")
}

fn has_marks(row: Text) -> Bool { row.bytes.any(mark => mark != '.') }

// A word's letters, in runs that are set apart but stay on one line.
fn spell(word: Str) -> List<List<Letter>> fails Refusal {
  var runs: List<List<Letter>> = [[]]
  for char in unicode.nfc(word).chars {
    match char {
      // These are a no-break space and the mark that keeps two letters from joining.
      '\u{a0}' | '\u{200c}' => runs.push([])
      // Vowel signs, the stretching dash and invisible marks aren't drawn.
      '\u{64b}'..='\u{655}' | '\u{670}' | '\u{640}' => {}
      _ if unicode.is_default_ignorable(char) => {}
      else => runs[runs.size - 1].push(Letter.spelled(char) else fail Refusal.unknown(char))
    }
  }

  runs
}

// Inks the places of the dots that the letter has, and leaves the others as gaps.
fn dotted(row: Str, dots: Str) -> Text {
  var marks = ""
  for char in row.chars {
    is_place = char is '1'..='3' | 'a'..='c'
    marks.push_char(if not is_place { char } else if dots.contains("{char}") { 'X' } else { '.' })
  }

  marks
}

// Arabic runs from right to left.
fn add_on_left(edit rows: Strip, shape: [Text], is_joined: Bool) {
  for y in 0..rows.size {
    between = if is_joined and y == alphabet.baseline { "#" } else { "." }
    rows[y] = if rows[y].is_empty() { shape[y] } else { "{shape[y]}{between}{rows[y]}" }
  }
}
