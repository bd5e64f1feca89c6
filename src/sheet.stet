// The learner's recording sheet: a worn stone, and what's been typed for each of its gaps.
import ./fillings { has_filling, is_seen }
import ./letters { Sign }
import ./marks { Misfit, Trace }
import ./settling
import ./stone { Stone, Word }
import ./transcript { Answer, Recorded }

// A word with a letter that the marks don't settle. `index` is its place among the stone's words.
pub data Gap { index: Size, word: Word, answer: Answer = Answer {} }

pub type Sheet {
  pub readonly worn: Stone,
  pub readonly gaps: List<Gap>,
  pub readonly selected: Size,
} where selected < gaps.size
  // Each gap is a different word of the stone.
  claim every gap in @gaps {
    gap.index < @worn.words.size and gap.word == @worn.words[gap.index]
  }
  claim every j in 0..@gaps.size {
    every i in 0..j { @gaps[i].index < @gaps[j].index }
  }

// The stone has to have a gap.
pub fn Sheet.new(worn: Stone) -> Sheet {
  claim every index, word in worn.words {
    (any gap in result.gaps { gap.index == index })
      == (settling.legible_word(worn.traces(word)) is none)
  }

  var gaps = List<Gap>()
  for index, word in worn.words {
    if worn.read(word) is none { gaps.push(Gap { index, word }) }
  }

  Sheet { worn, gaps, selected: 0 }
}

pub fn Sheet.current(self) -> read Gap { @gaps[@selected] }

pub fn Sheet.traces(self, gap: Gap) -> [Trace] { @worn.traces(gap.word) }

// Why the gap's reading doesn't fit. It's none if it does, or if the gap is left open.
pub fn Sheet.misfit(self, gap: Gap) -> Misfit? {
  claim (result is none)
    == (gap.answer.reading.is_empty() or has_filling(gap.answer.reading, @traces(gap)))

  if gap.answer.reading.is_empty() {
    none
  } else {
    fillings.misfit(gap.answer.reading, @traces(gap))
  }
}

// Moves that many gaps on, and comes round again at either end.
pub fn Sheet.move(edit self, steps: Int) { @selected = (@selected + steps).floor_mod(@gaps.size) }

// A reading may overrun its gap, so that the learner can see by how much. It stops growing once
// it's wider than the whole stone.
pub fn Sheet.type_sign(edit self, sign: Sign) {
  if letters.least_width(@current().answer.reading) <= stone.width {
    @gaps[@selected].answer.reading.push(sign)
  }
}

pub fn Sheet.erase_sign(edit self) {
  _ = @gaps[@selected].answer.reading.pop()
  if @current().answer.reading.is_empty() { @clear() }
}

pub fn Sheet.clear(edit self) { @gaps[@selected].answer = Answer {} }

pub fn Sheet.toggle_query(edit self) {
  @gaps[@selected].answer.is_queried = not @current().answer.is_queried
}

// A word that isn't a gap has an empty answer.
fn Sheet.answer_for(self, word: Word) -> Answer {
  @gaps.first_where(gap => gap.word == word)?.answer else Answer {}
}

// A line of text for each line of the stone.
pub fn Sheet.transcript(self) -> List<Text> {
  var lines = List.filled(stone.line_count, List<Text>())
  for word in @worn.words {
    lines[word.line].push(transcript.of_word(@answer_for(word), @worn.traces(word)))
  }

  lines.map(words => words.join(" "))
}

// It's none if the transcript leaves the word open, as it does for a reading that doesn't fit.
pub fn Sheet.recorded(self, word: Word) -> Recorded? {
  // No word is recorded as a reading that its marks rule out, and no supposed letter is seen.
  claim if result is some(found) and settling.legible_word(@worn.traces(word)) is none {
    has_filling(found.signs, @worn.traces(word))
      and found.seen.size == found.signs.size
      and every at, seen in found.seen { seen == is_seen(found.signs, at, @worn.traces(word)) }
  }

  traces = @worn.traces(word)
  if settling.legible_word(traces) is some(legible) { return Recorded.legible(legible) }
  Recorded.of(@answer_for(word), traces)
}
