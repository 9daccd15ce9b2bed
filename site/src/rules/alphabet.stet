// The Arabic letters, and the shape that each takes by its place in a word.

pub const baseline = 6

const drawings: Str = embed "alphabet.txt"

// The rows of each shape in alphabet.txt, by its name.
pub const shapes: Map<Text, List<Text>> = read_shapes(drawings)

fn read_shapes(text: Str) -> Map<Text, List<Text>> {
  var found = Map<Text, List<Text>>()
  for band in text.split_text("\n\n") {
    if band.starts_with("//") { continue }
    lines = band.lines().map(line => line.words().list())
    for column, name in lines[0] {
      found[name.utf8_lossy()] = lines[1..].map(row => row[column].utf8_lossy())
    }
  }

  found
}

// `leading` is a letter's shape when it joins the next letter, which some never do, and `ending` is
// its shape otherwise. `spellings` has the letter, and then any others that are drawn like it.
pub table Letter | spellings: Str | leading: Str? | ending: Str    | dots: Str {
  alif           | "اأإآٱ"        | none          | "alif"         | ""
  beh            | "ب"            | "tooth"       | "flat_tail"    | "a"
  peh            | "پ"            | "wide_tooth"  | "flat_tail"    | "abc"
  teh            | "ت"            | "wide_tooth"  | "flat_tail"    | "12"
  theh           | "ث"            | "wide_tooth"  | "flat_tail"    | "123"
  jeem           | "ج"            | "hah"         | "hah_end"      | "a"
  cheh           | "چ"            | "hah"         | "hah_end"      | "abc"
  hah            | "ح"            | "hah"         | "hah_end"      | ""
  khah           | "خ"            | "hah"         | "hah_end"      | "1"
  dal            | "د"            | none          | "dal"          | ""
  thal           | "ذ"            | none          | "dal"          | "1"
  reh            | "ر"            | none          | "reh"          | ""
  zain           | "ز"            | none          | "reh"          | "1"
  zheh           | "ژ"            | none          | "reh"          | "123"
  seen           | "س"            | "seen"        | "seen_end"     | ""
  sheen          | "ش"            | "seen"        | "seen_end"     | "123"
  sad            | "ص"            | "sad"         | "sad_end"      | ""
  dad            | "ض"            | "sad"         | "sad_end"      | "1"
  tah            | "ط"            | "tah"         | "tah"          | ""
  zah            | "ظ"            | "tah"         | "tah"          | "1"
  ain            | "ع"            | "open_ain"    | "open_ain_end" | ""
  ghain          | "غ"            | "open_ain"    | "open_ain_end" | "1"
  feh            | "ف"            | "feh"         | "feh_end"      | "1"
  qaf            | "ق"            | "feh"         | "qaf_end"      | "12"
  kaf            | "كک"           | "kaf"         | "kaf"          | ""
  lam            | "ل"            | "lam"         | "lam_end"      | ""
  meem           | "م"            | "meem"        | "meem_end"     | ""
  noon           | "ن"            | "tooth"       | "noon_end"     | "1"
  heh            | "ه"            | "heh"         | "heh_end"      | ""
  teh_marbuta    | "ة"            | none          | "heh_end"      | "12"
  waw            | "وؤ"           | none          | "waw"          | ""
  yeh            | "يی"           | "wide_tooth"  | "yeh_end"      | "ab"
  dotless_yeh    | "ىئ"           | "tooth"       | "yeh_end"      | ""
  hamza          | "ء"            | none          | "hamza"        | ""
}

pub fn Letter.spelled(char: Char) -> Letter? {
  Letter.all.first_where(letter => letter.spellings.contains("{char}"))
}

// Every Arabic letter takes two bytes.
pub fn Letter.written(self) -> Str { @spellings.first_bytes(2) }

pub fn Letter.joins(self, next: Letter) -> Bool { @leading is not none and next != :hamza }

pub fn Letter.shape(self, follows_join: Bool, joins_next: Bool) -> List<Text> {
  name = if joins_next and @leading is some(leading) { leading } else { @ending }

  // An ain closes its mouth when a letter leads into it.
  shapes[if follows_join { name.replace("open_", "closed_") } else { name }]
}
