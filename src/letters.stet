// The block alphabet. A letter is five pixels high, and is drawn in three rows of the terminal,
// which are called bands here. Letters differ in width, so the length of a gap is evidence.

pub type Letter = u8 where 'A' <= it <= 'Z' or '0' <= it <= '9'

// What a reading is typed in. A dot stands for one unknown letter, and makes the reading partial.
pub type Sign = u8 where 'A' <= it <= 'Z' or '0' <= it <= '9' or it == '.'

pub const dot: Sign = '.'

pub const band_count = 3

// What's cut in one cell of the terminal, which holds two pixels.
pub table Cut | has_upper: Bool | has_lower: Bool {
  uncut       | false           | false
  upper       | true            | false
  lower       | false           | true
  full        | true            | true
}

pub type Column = [Cut; 3]

pub const blank: Column = [:uncut, :uncut, :uncut]

// Each drawing has five rows of pixels, from the top down.
table drawing(letter: u8) -> Str {
  'A'  => ".##. #..# #### #..# #..#"
  'B'  => "###. #..# ###. #..# ###."
  'C'  => ".### #... #... #... .###"
  'D'  => "###. #..# #..# #..# ###."
  'E'  => "### #.. ##. #.. ###"
  'F'  => "### #.. ##. #.. #.."
  'G'  => ".### #... #.## #..# .###"
  'H'  => "#..# #..# #### #..# #..#"
  'I'  => "# # # # #"
  'J'  => "..# ..# ..# #.# .#."
  'K'  => "#..# #.#. ##.. #.#. #..#"
  'L'  => "#.. #.. #.. #.. ###"
  'M'  => "#...# ##.## #.#.# #...# #...#"
  'N'  => "#..# ##.# #.## #..# #..#"
  'O'  => ".##. #..# #..# #..# .##."
  'P'  => "###. #..# ###. #... #..."
  'Q'  => ".##. #..# #..# #.#. .#.#"
  'R'  => "###. #..# ###. #.#. #..#"
  'S'  => ".### #... .##. ...# ###."
  'T'  => "### .#. .#. .#. .#."
  'U'  => "#..# #..# #..# #..# .##."
  'V'  => "#...# #...# .#.#. .#.#. ..#.."
  'W'  => "#...# #...# #.#.# ##.## #...#"
  'X'  => "#...# .#.#. ..#.. .#.#. #...#"
  'Y'  => "#.# #.# .#. .#. .#."
  'Z'  => "#### ...# .##. #... ####"
  '0'  => "### #.# #.# #.# ###"
  '1'  => ".#. ##. .#. .#. ###"
  '2'  => "### ..# ### #.. ###"
  '3'  => "### ..# .## ..# ###"
  '4'  => "#.# #.# ### ..# ..#"
  '5'  => "### #.. ### ..# ###"
  '6'  => "### #.. ### #.# ###"
  '7'  => "### ..# ..# .#. .#."
  '8'  => "### #.# ### #.# ###"
  '9'  => "### #.# ### ..# ###"
  else => ""
}

table cut_of(has_upper: Bool, has_lower: Bool) -> Cut {
  false | false => :uncut
  true  | false => :upper
  false | true  => :lower
  true  | true  => :full
}

type Shape = List<Column> where it.size > 0

fn parse_shape(pixels: Str) -> Shape {
  rows = pixels.words().list()
  var columns = List<Column>()
  for x in 0..(rows.first()?.size else 0) {
    is_cut = rows.map(row => row[x] == '#')
    columns.push([
      cut_of(is_cut[0], is_cut[1]),
      cut_of(is_cut[2], is_cut[3]),
      cut_of(is_cut[4], false),
    ])
  }

  columns.push(blank)
  columns
}

const shapes: List<Shape> = List.filled_by(128, code => parse_shape(drawing(u8(code))))

pub const alphabet: List<Letter> = of_text("ABCDEFGHIJKLMNOPQRSTUVWXYZ0123456789")

// A letter's columns, with the blank one that parts it from the next letter.
pub fn shape(letter: Letter) -> [Column] {
  claim result.size > 0

  shapes[letter]
}

pub spec fn carved(word: [Letter]) -> [Column] {
  claim result.size >= word.size

  last = word.last() else return []
  carved(word[..word.size - 1]) + shape(last)
}

// The columns of a word as it's freshly cut.
pub fn carve(word: [Letter]) -> List<Column> {
  claim result == carved(word)

  var columns = List<Column>()
  for letter in word { columns.extend(shape(letter)) }
  columns
}

pub fn width(word: [Letter]) -> Int {
  claim result == carved(word).size

  word.sum(letter => shape(letter).size)
}

// The least room that a reading can take. No letter is narrower than I.
pub fn least_width(reading: [Sign]) -> Int { width(reading.map(sign => Letter.of(sign) else 'I')) }

// The letters before the first dot, or all of them if there's none.
pub fn before_dots(reading: [Sign]) -> List<Letter> {
  claim result.size <= reading.size and every at in 0..result.size { result[at] == reading[at] }
  claim result.size == reading.size or reading[result.size] == dot

  var word = List<Letter>()
  for sign in reading { word.push(Letter.of(sign) else break) }
  word
}

// The letters of a whole reading. It's none for a partial one.
pub fn whole_word(reading: [Sign]) -> List<Letter>? {
  if reading.has(dot) { none } else { before_dots(reading) }
}

// The letter that a key stands for, in either case.
pub fn of_key(key: Char) -> Letter? { Letter.of((try u8.of(Int(key))).upper_ascii()) }

// This is for the program's own words, which have only capitals and digits.
pub fn of_text(word: Str) -> List<Letter> {
  word.bytes.map(byte => Letter.of(byte) else panic("{word} can't be carved"))
}

pub fn to_text(word: [Letter]) -> Text {
  var text = ""
  for letter in word { text.push(letter) }
  text
}

pub fn signs_to_text(reading: [Sign]) -> Text {
  var text = ""
  for sign in reading { text.push(sign) }
  text
}
