// Writes a word down as a recorder would, as in M[AR]Y, or M[---]Y if it isn't restored. The marks
// decide where the brackets go, and the reader has no say in that.
part proofs/transcript

import ./letters { Letter, carved, shape }
import ./marks { Trace, could_become }
import ./settling { Placed, laid_out, marks_settle, settled_in }

// The word in full, with brackets around each run of letters that the marks don't settle.
pub spec fn as_restored(word: [Placed], traces: [Trace]) -> [u8] {
  last = word.last() else return []
  before = as_restored(word[..word.size - 1], traces)
  if marks_settle(last, traces) { return before + [last.letter] }
  opened = if before.last() == ']' { before[..before.size - 1] } else { before + ['['] }
  opened + [last.letter, ']']
}

// The word's settled letters, with [---] in place of each run of the others.
pub spec fn as_left_open(word: [Placed], traces: [Trace]) -> [u8] {
  last = word.last() else return []
  before = as_left_open(word[..word.size - 1], traces)
  if marks_settle(last, traces) { return before + [last.letter] }
  if before.last() == ']' { before } else { before + "[---]" }
}

fn restored(reading: [Letter], traces: [Trace]) -> Text {
  proved require could_become(carved(reading), traces)
  claim result.bytes == as_restored(laid_out(reading), traces)

  word = settling.place(reading)
  var text = ""
  for placed in word {
    if settling.is_settled(placed, traces) {
      text.push(placed.letter)
    } else {
      // Neighbours share their brackets.
      if text.ends_with("]") { text.truncate(text.size - 1) } else { text.push('[') }
      text.push(placed.letter)
      text.push(']')
    }
  }

  text
}

fn left_open(traces: [Trace]) -> Text {
  claim every cut: [Letter] {
    if could_become(carved(cut), traces) { result.bytes == as_left_open(laid_out(cut), traces) }
  }

  settled = settling.settled_letters(traces)
  var text = "", end = 0
  for at, placed in settled {
    invariant text.bytes == with_holes(settled[..at]) and end == end_of(settled[..at])

    if placed.start > end { text.add("[---]") }
    text.push(placed.letter)
    end = placed.start + shape(placed.letter).size
  }

  if end < traces.size { text.add("[---]") }
  prove every cut: [Letter] {
    if could_become(carved(cut), traces) { text.bytes == as_left_open(laid_out(cut), traces) }
  } by {
    holes_are_the_unsettled_runs(cut, traces)
  }

  text
}

// What the learner has typed for one word. With no letters, the gap is left open.
pub data Answer { reading: List<Letter> = [], is_doubtful: Bool = false }

pub fn of_word(answer: Answer, traces: [Trace]) -> Text {
  // A reading that fits is written in full, and a query doesn't move its brackets.
  claim if could_become(carved(answer.reading), traces) {
    result.bytes
      == as_restored(laid_out(answer.reading), traces) + if answer.is_doubtful { "(?)" } else { "" }
  }

  // Otherwise nothing of the answer is written. Whatever was cut, all that's settled of it is kept,
  // and every loss is shown.
  claim could_become(carved(answer.reading), traces) or every cut: [Letter] {
    if could_become(carved(cut), traces) { result.bytes == as_left_open(laid_out(cut), traces) }
  }

  if not marks.fits(answer.reading, traces) { return left_open(traces) }
  text = restored(answer.reading, traces)
  if answer.is_doubtful { text + "(?)" } else { text }
}
