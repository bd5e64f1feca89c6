part of transcript

// The column after the last of these letters.
spec fn end_of(word: [Placed]) -> Int {
  last = word.last() else return 0
  last.start + shape(last.letter).size
}

// These letters, with [---] before each that doesn't begin where the one before it ends.
spec fn with_holes(word: [Placed]) -> [u8] {
  claim result.last() != ']'

  last = word.last() else return []
  earlier = word[..word.size - 1]
  with_holes(earlier) + (if last.start > end_of(earlier) { "[---]" } else { "" }) + [last.letter]
}

proof fn holes_are_the_unsettled_runs(cut: [Letter], traces: [Trace]) {
  require carved(cut).size <= 1 << 56

  spec settled = settled_in(laid_out(cut), traces)
  claim end_of(settled) <= carved(cut).size
  claim as_left_open(laid_out(cut), traces)
    == with_holes(settled) + if end_of(settled) < carved(cut).size { "[---]" } else { "" }

  if cut.size > 0 { holes_are_the_unsettled_runs(cut[..cut.size - 1], traces) }
}

// Whether a reader who has come to the end of this text is between brackets.
spec fn is_inside_brackets(text: [u8]) -> Bool {
  last = text.last() else return false
  last == '[' or (last != ']' and is_inside_brackets(text[..text.size - 1]))
}

// What a reader of this text takes to have been seen on the stone.
spec fn outside_brackets(text: [u8]) -> [u8] {
  last = text.last() else return []
  earlier = text[..text.size - 1]
  outside_brackets(earlier)
    + if last is '[' | ']' or is_inside_brackets(earlier) { [] } else { [last] }
}

// How a reader takes each thing that can be written next, from outside the brackets.
proof fn reads_on(text: [u8], sign: Sign) {
  require not is_inside_brackets(text)
  claim outside_brackets(text + [sign]) == outside_brackets(text) + [sign]
  claim not is_inside_brackets(text + [sign])
  claim outside_brackets(text + ['[']) == outside_brackets(text)
}

// And from inside them.
proof fn reads_past(text: [u8], supposed: [u8]) {
  require is_inside_brackets(text), not supposed.has(']')
  claim is_inside_brackets(text + supposed)
  claim outside_brackets(text + supposed) == outside_brackets(text)
  claim outside_brackets(text + supposed + [']']) == outside_brackets(text)

  if supposed.size > 0 { reads_past(text, supposed[..supposed.size - 1]) }
}

// Those of a reading's first `count` signs that are settled in every filling.
spec fn seen_letters(reading: [Sign], count: Int, traces: [Trace]) -> [u8] {
  last = reading.get(count - 1) else return []
  before = seen_letters(reading, count - 1, traces)
  if is_seen(reading, count - 1, traces) { before + [last] } else { before }
}

// These two read the text back, in case its definition has a slip. Nothing that's supposed passes
// for seen, nothing that's seen is hidden, and no bracket is left open.
pub proof fn restored_word_shows_what_is_settled(reading: [Sign], count: Int, traces: [Trace]) {
  require 0 <= count <= reading.size

  spec text = as_restored(reading, count, traces)
  claim outside_brackets(text) == seen_letters(reading, count, traces)
  claim not is_inside_brackets(text)
  claim if text.last() == ']' { is_inside_brackets(text[..text.size - 1]) }

  if reading.get(count - 1) is some(last) {
    restored_word_shows_what_is_settled(reading, count - 1, traces)
    before = as_restored(reading, count - 1, traces)

    // The last sign is either written in the open, or goes inside brackets.
    reads_on(before, last)
    reads_past(if before.last() == ']' { before[..before.size - 1] } else { before + ['['] }, [
      last,
    ])
  }
}

pub proof fn open_gap_shows_what_is_settled(word: [Placed], traces: [Trace]) {
  spec text = as_left_open(word, traces)
  claim outside_brackets(text) == settled_in(word, traces).map(placed => placed.letter)
  claim not is_inside_brackets(text)

  if word.last() is some(last) {
    open_gap_shows_what_is_settled(word[..word.size - 1], traces)
    before = as_left_open(word[..word.size - 1], traces)
    reads_on(before, last.letter)
    reads_past(before + ['['], "---")
  }
}
