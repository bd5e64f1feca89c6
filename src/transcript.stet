// Writes a word down as a recorder would, as in M[AR]Y or M[A.]Y, or M[---]Y if it isn't restored.
// The marks decide where the brackets go, and the reader has no say in that.
part proofs/transcript

import ./fillings { has_filling, is_seen }
import ./letters { Letter, Sign, carved, shape }
import ./marks { Trace, could_become }
import ./settling { Placed, laid_out, marks_settle, settled_in }

// The first `count` signs of a reading, with brackets around each run of those that aren't seen.
pub spec fn as_restored(reading: [Sign], count: Int, traces: [Trace]) -> [u8] {
  last = reading.get(count - 1) else return []
  before = as_restored(reading, count - 1, traces)
  if is_seen(reading, count - 1, traces) { return before + [last] }
  opened = if before.last() == ']' { before[..before.size - 1] } else { before + ['['] }
  opened + [last, ']']
}

// The word's settled letters, with [---] in place of each run of the others.
pub spec fn as_left_open(word: [Placed], traces: [Trace]) -> [u8] {
  last = word.last() else return []
  before = as_left_open(word[..word.size - 1], traces)
  if marks_settle(last, traces) { return before + [last.letter] }
  if before.last() == ']' { before } else { before + "[---]" }
}

fn bracketed(reading: [Sign], seen: [Bool]) -> Text {
  claim every traces: [Trace] {
    if every at in 0..reading.size { seen.get(at) == is_seen(reading, at, traces) } {
      result.bytes == as_restored(reading, reading.size, traces)
    }
  }

  var text = ""
  for at, sign in reading {
    if seen[at] {
      text.push(sign)
    } else {
      // Neighbours share their brackets.
      if text.ends_with("]") { text.truncate(text.size - 1) } else { text.push('[') }
      text.push(sign)
      text.push(']')
    }
  }

  text
}

fn left_open(traces: [Trace]) -> Text {
  claim every cut: [Letter] {
    if could_become(carved(cut), traces) { result.bytes == as_left_open(laid_out(cut), traces) }
  }

  settled = settling.settled_letters(traces)
  var text = "", end = 0
  for at, placed in settled {
    invariant text.bytes == with_holes(settled[..at]) and end == end_of(settled[..at])

    if placed.start > end { text.add("[---]") }
    text.push(placed.letter)
    end = placed.start + shape(placed.letter).size
  }

  if end < traces.size { text.add("[---]") }
  prove every cut: [Letter] {
    if could_become(carved(cut), traces) { text.bytes == as_left_open(laid_out(cut), traces) }
  } by {
    holes_are_the_unsettled_runs(cut, traces)
  }

  text
}

// What the learner has typed for one word. With no signs, the gap is left open.
pub data Answer { reading: List<Sign> = [], is_queried: Bool = false }

// A word as it's written down. `seen` says for each sign whether it's read from the stone rather
// than supposed.
pub data Recorded { signs: List<Sign>, seen: List<Bool>, is_queried: Bool = false }

// It's none if the gap is left open, or the reading doesn't fit.
pub fn Recorded.of(answer: Answer, traces: [Trace]) -> Recorded? {
  if not fillings.fits(answer.reading, traces) { return none }
  Recorded {
    signs: answer.reading,
    seen: fillings.seen_signs(answer.reading, traces),
    is_queried: answer.is_queried,
  }
}

pub fn Recorded.legible(word: [Letter]) -> Recorded {
  Recorded { signs: word.map(letter => Sign(letter)), seen: List.filled(word.size, true) }
}

pub fn Recorded.text(self) -> Text {
  text = bracketed(@signs, @seen)
  if @is_queried { text + "(?)" } else { text }
}

pub fn of_word(answer: Answer, traces: [Trace]) -> Text {
  // A reading that fits is written in full, and a query doesn't move its brackets.
  claim if has_filling(answer.reading, traces) {
    result.bytes
      == as_restored(answer.reading, answer.reading.size, traces)
        + if answer.is_queried { "(?)" } else { "" }
  }

  // Otherwise nothing of the answer is written. Whatever was cut, all that's settled of it is kept,
  // and every loss is shown.
  claim has_filling(answer.reading, traces) or every cut: [Letter] {
    if could_become(carved(cut), traces) { result.bytes == as_left_open(laid_out(cut), traces) }
  }

  recorded = Recorded.of(answer, traces) else return left_open(traces)
  recorded.text()
}
