// The face of a stone: six centred lines, with a stop drilled before and after each word.
import ./handbook { Part }
import ./letters { Column, band_count }
import ./marks { Trace, could_become }
import ./settling

// In columns. With its edges, a stone fits a terminal that's 80 wide.
pub const width = 76
pub const line_count = 6

// A stop, and the blank column that follows it.
const stop_width = 2

// The space between two stops. Stops are too deep to wear away, and every stone is laid out alike,
// so a reader can see all of this however worn the word is.
pub data Word { part: Part, line: Size, start: Size, end: Size }

pub fn Word.width(self) -> Int { @end - @start }

// The columns of the stops on either side.
pub fn Word.stops(self) -> [Int; 2] { [@start - stop_width, @end] }

// A stone has only what can be seen. It doesn't remember what was carved.
pub type Stone { pub readonly lines: List<List<Trace>>, pub readonly words: List<Word> }

// A word that's to be carved.
pub data Wording { part: Part, text: Text }

// The line that a word goes on, given its position among the words of its part.
table line_of(part: Part, position: Size) -> Size {
  :opening              | _     => 0
  :forename or :surname | _     => 1
  :description          | _     => 2
  :dates                | 0..=1 => 3
  :dates                | _     => 4
  :closing              | _     => 5
}

// The words have to be in the order of their parts.
pub fn carve(wording: [Wording]) -> Stone {
  var by_line = List.filled(line_count, List<Wording>())
  for at, word in wording {
    position = wording[..at].count(earlier => earlier.part == word.part)
    by_line[line_of(word.part, position)].push(word)
  }

  var stone = Stone { lines: [], words: [] }
  for words in by_line { stone.add_line(words) }
  stone
}

fn Stone.add_line(edit self, words: [Wording]) {
  length = words.sum(word => stop_width + letters.width(letters.of_text(word.text))) + 1
  if length > width { panic("a line is too long for the stone") }

  smooth = marks.fresh(letters.blank)
  var line = List.filled((width - length) / 2, smooth)
  for word in words {
    line.grow_by(stop_width, smooth)
    start = line.size
    for column in letters.carve(letters.of_text(word.text)) { line.push(marks.fresh(column)) }
    @words.push(Word { part: word.part, line: @lines.size, start, end: line.size })
  }

  line.grow_to(width, smooth)
  @lines.push(line)
}

pub fn Stone.traces(self, word: Word) -> [Trace] { @lines[word.line][word.start..word.end] }

pub fn Stone.words_of(self, part: Part) -> List<Word> { @words.filter(word => word.part == part) }

// The word's text, if the marks settle every letter of it.
pub fn Stone.read(self, word: Word) -> Text? {
  letters.to_text(try settling.legible_word(@traces(word)))
}

// Wear only hides: each cell is worn or is as it was, and the words are where they were.
pub spec fn Stone.is_worn_from(self, fresh: Stone) -> Bool {
  @words == fresh.words and @lines.size == fresh.lines.size and every line in 0..@lines.size {
    @lines[line].size == fresh.lines[line].size and every x in 0..@lines[line].size {
      every band in 0..band_count {
        @lines[line][x][band] is :worn or @lines[line][x][band] == fresh.lines[line][x][band]
      }
    }
  }
}

// So whatever fitted a word when it was fresh, as the carver's own letters did, still fits it.
pub proof fn wear_keeps_what_fits(worn: Stone, fresh: Stone, word: Word, columns: [Column]) {
  require worn.is_worn_from(fresh)
  require word.line < fresh.lines.size, word.start <= word.end <= fresh.lines[word.line].size
  claim if could_become(columns, fresh.traces(word)) { could_become(columns, worn.traces(word)) }
}

// Wears one cell. Rows are counted in bands from the top of the stone. Wear may run off the edge.
pub fn Stone.wear(edit self, column: Int, row: Int) {
  claim @is_worn_from(old self)

  if 0 <= column < width and 0 <= row < line_count * band_count {
    @lines[row / band_count][column][row % band_count] = :worn
  }
}

// Takes back the wear on a word, given the same stone as it was before.
pub fn Stone.spare(edit self, word: Word, unworn: Stone) {
  claim if (old self).is_worn_from(unworn) { @is_worn_from(unworn) }

  for column in word.start..word.end { @lines[word.line][column] = unworn.lines[word.line][column] }
}
