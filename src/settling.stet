// Which letters the marks settle by themselves, with no help from the sense of the words. Any
// string of letters and digits that fits counts as a rival, even if it's nonsense.
part proofs/settling

import ./letters { Letter, alphabet, band_count, carved, shape }
import ./marks { Trace, could_become }

// A letter, and the column of its word at which it begins.
pub data Placed { letter: Letter, start: Size }

pub spec fn has_placed(reading: [Letter], placed: Placed) -> Bool {
  last = reading.last() else return false
  earlier = reading[..reading.size - 1]
  (last == placed.letter and carved(earlier).size == placed.start) or has_placed(earlier, placed)
}

// The letters of a reading, each with its place. The limit is the greatest Size.
pub spec fn laid_out(reading: [Letter]) -> [Placed] {
  require carved(reading).size <= 1 << 56
  claim result.map(placed => placed.letter) == reading

  letter = reading.last() else return []
  earlier = reading[..reading.size - 1]
  laid_out(earlier) + [Placed { letter, start: carved(earlier).size }]
}

// Every reading that fits has this letter in this place.
pub spec fn is_unavoidable(placed: Placed, traces: [Trace]) -> Bool {
  every reading: [Letter] {
    if could_become(carved(reading), traces) { has_placed(reading, placed) }
  }
}

// Something that was cut survives in the columns that this letter would take up.
pub spec fn shows_stroke(placed: Placed, traces: [Trace]) -> Bool {
  end = placed.start + shape(placed.letter).size
  end <= traces.size and any x in placed.start..end {
    any band in 0..band_count { traces[x][band] is :sound(:upper | :lower | :full) }
  }
}

// A letter is settled if some stroke of it survives, and no reading can do without it. So an I
// that's known only from the width of its gap is still a restoration.
pub spec fn marks_settle(placed: Placed, traces: [Trace]) -> Bool {
  shows_stroke(placed, traces) and is_unavoidable(placed, traces)
}

pub spec fn settled_in(word: [Placed], traces: [Trace]) -> [Placed] {
  word.filter(placed => marks_settle(placed, traces))
}

pub fn is_settled(placed: Placed, traces: [Trace]) -> Bool {
  claim result == marks_settle(placed, traces)

  has_stroke(placed, traces) and not can_avoid(placed, traces)
}

fn has_stroke(placed: Placed, traces: [Trace]) -> Bool {
  claim result == shows_stroke(placed, traces)

  under = traces.slice(placed.start, placed.start + shape(placed.letter).size) else return false
  under.any(trace => marks.has_stroke(trace))
}

// Whether some reading fits without that letter in that place.
fn can_avoid(placed: Placed, traces: [Trace]) -> Bool {
  claim result != is_unavoidable(placed, traces)

  proof has_what_is_unavoidable([], placed, traces[..0])

  // Each item says whether some letters can fill exactly that many columns, and avoid it.
  var can_fill: List<Bool> = [true]
  for end in 1..traces.size + 1 {
    // A span is ruled out just when every way of reading it has that letter.
    invariant every size in 0..end { can_fill[size] != is_unavoidable(placed, traces[..size]) }

    can_fill.push(can_extend(placed, traces[..end], can_fill))
  }

  can_fill[traces.size]
}

// Whether some letter can end a reading of these traces, given which shorter spans can be filled.
fn can_extend(avoided: Placed, traces: [Trace], can_fill: [Bool]) -> Bool {
  require can_fill.size == traces.size > 0
  proved require every size in 0..traces.size {
    can_fill[size] != is_unavoidable(avoided, traces[..size])
  }

  claim result != is_unavoidable(avoided, traces)

  for code in u8('0')..'Z' + 1 {
    // No reading that ends in a letter tried so far can avoid it.
    invariant every reading: [Letter] {
      if reading.size > 0
          and reading[reading.size - 1] < code
          and could_become(carved(reading), traces) {
        has_placed(reading, avoided)
      }
    }

    letter = Letter.of(code) else continue
    if can_end_with(letter, avoided, traces, can_fill) {
      proof still_avoided(letter, avoided, traces, traces.size - shape(letter).size)
      return true
    }
  }

  false
}

fn can_end_with(letter: Letter, avoided: Placed, traces: [Trace], can_fill: [Bool]) -> Bool {
  require can_fill.size == traces.size

  start = traces.size - shape(letter).size
  start >= 0
    and can_fill[start]
    and not (letter == avoided.letter and start == avoided.start)
    and marks.matches(shape(letter), traces[start..])
}

// The letters that can be read from the marks alone, from left to right.
pub fn settled_letters(traces: [Trace]) -> List<Placed> {
  claim every placed in result { is_unavoidable(placed, traces) }
  claim every placed: Placed { result.has(placed) == is_found(placed, traces) }

  // Whatever was cut here, these are its settled letters, and none is missed.
  claim every cut: [Letter] {
    if could_become(carved(cut), traces) { result == settled_in(laid_out(cut), traces) }
  }

  var settled = List<Placed>()
  for start in 0..traces.size {
    invariant is_in_order(settled)

    // It has just the settled letters that begin to the left of here.
    invariant every placed: Placed {
      settled.has(placed) == (placed.start < start and is_found(placed, traces))
    }

    for at, letter in alphabet {
      invariant every placed: Placed {
        settled.has(placed)
          == (is_found(placed, traces)
            and (placed.start < start
              or (placed.start == start and alphabet[..at].has(placed.letter))))
      }

      prove not alphabet[..at].has(letter)
      under = traces.slice(start, start + shape(letter).size) else continue
      placed = Placed { letter, start }
      if marks.matches(shape(letter), under) and is_settled(placed, traces) { settled.push(placed) }
    }
  }

  prove every cut: [Letter] {
    if could_become(carved(cut), traces) { settled == settled_in(laid_out(cut), traces) }
  } by {
    none_is_missed(settled, cut, traces)
  }

  settled
}

// The whole word, if the marks settle all of it.
pub fn legible_word(traces: [Trace]) -> List<Letter>? {
  // A word is a gap just when a letter of it isn't settled, and it's never read as another word.
  claim every cut: [Letter] {
    if could_become(carved(cut), traces) {
      if every placed in laid_out(cut) { marks_settle(placed, traces) } {
        result is some(word) and word == cut
      } else {
        result is none
      }
    }
  }

  word = settled_letters(traces).map(placed => placed.letter)
  prove every cut: [Letter] {
    if could_become(carved(cut), traces) {
      if every placed in laid_out(cut) { marks_settle(placed, traces) } {
        word == cut
      } else {
        carved(word).size < traces.size
      }
    }
  } by {
    only_all_fill_it(cut, traces)
  }

  if letters.width(word) == traces.size { word } else { none }
}

// The letters of a reading, each with its place.
pub fn place(reading: [Letter]) -> List<Placed> {
  claim if carved(reading).size <= 1 << 56 { result == laid_out(reading) }
  claim result.size == reading.size
  claim every i in 0..reading.size {
    result[i].letter == reading[i] and result[i].start == carved(reading[..i]).size
  }

  var placed = List<Placed>(), start = 0
  for at, letter in reading {
    invariant start == carved(reading[..at]).size
    invariant if start <= 1 << 56 { placed == laid_out(reading[..at]) }

    placed.push(Placed { letter, start })
    start += shape(letter).size
  }

  placed
}
