// Sets typed words in square Kufic, with the parts that make each letter recognizable protected.
import unicode
import ./alphabet { Letter }
import ./panel { Panel, max_side, min_side }
import ./sketch

pub type Refusal = no_letters | too_long | unknown(Char)

const line_height = 11

pub fn set(text: Str, has_dots: Bool) -> Panel fails Refusal {
  var rows: List<Text> = List.filled(line_height, "")
  for word in spell(text) {
    for i, letter in word {
      follows_join = i > 0 and word[i - 1].joins(letter)
      joins_next = i + 1 < word.size and letter.joins(word[i + 1])
      dots = if has_dots { letter.dots } else { "" }
      shape = letter.shape(follows_join, joins_next).map(row => dotted(row, dots))
      add_on_left(edit rows, shape, follows_join)
      if rows[0].size > max_side { fail Refusal.too_long }
    }
  }

  top = rows.find_where(has_marks) else fail Refusal.no_letters
  bottom = rows.find_last_where(has_marks) else top

  // A lone alif is narrower than the smallest panel.
  lines = rows[top..=bottom].map(row => row.pad_start(min_side, '.'))
  sketch.read(lines) else panic("the alphabet has a shape that isn't a sketch")
}

fn has_marks(row: Text) -> Bool { row.bytes.any(mark => mark != '.') }

// The letters of each word.
fn spell(text: Str) -> List<List<Letter>> fails Refusal {
  var words: List<List<Letter>> = [[]]
  for char in unicode.nfc(text).chars {
    match char {
      // These are a space, a no-break space and the mark that keeps two letters from joining.
      ' ' | '\u{a0}' | '\u{200c}' => words.push([])
      // Vowel signs, the stretching dash and invisible marks aren't drawn.
      '\u{64b}'..='\u{655}' | '\u{670}' | '\u{640}' => {}
      _ if unicode.is_default_ignorable(char) => {}
      else => words[words.size - 1].push(Letter.spelled(char) else fail Refusal.unknown(char))
    }
  }

  words
}

// Inks the places of the dots that the letter has, and leaves the others as gaps.
fn dotted(row: Str, dots: Str) -> Text {
  var marks = ""
  for char in row.chars {
    is_place = char is '1'..='3' | 'a'..='c'
    marks.push_char(if not is_place { char } else if dots.contains("{char}") { 'X' } else { '.' })
  }

  marks
}

// Arabic runs from right to left.
fn add_on_left(edit rows: List<Text>, shape: [Text], is_joined: Bool) {
  for y in 0..rows.size {
    between = if is_joined and y == alphabet.baseline { "#" } else { "." }
    rows[y] = if rows[y].is_empty() { shape[y] } else { "{shape[y]}{between}{rows[y]}" }
  }
}
