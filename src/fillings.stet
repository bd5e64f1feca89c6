// How a reading that may have dots can lie on the stone. Letters differ in width, so a dot can
// leave the places of the letters after it open.
part proofs/fillings

import ./letters { Letter, Sign, alphabet, carved, dot, shape }
import ./marks { Misfit, Trace, could_become }
import ./settling { Placed, marks_settle }

// The column at which the letter with this index begins.
pub spec fn start_of(word: [Letter], at: Int) -> Int {
  if 0 <= at <= word.size { carved(word[..at]).size } else { 0 }
}

pub spec fn is_settled_at(word: [Letter], at: Int, traces: [Trace]) -> Bool {
  0 <= at < word.size
    and start_of(word, at) <= 1 << 56
    and marks_settle(Placed { letter: word[at], start: start_of(word, at) }, traces)
}

// The word is the reading, with an unsettled letter in place of each dot.
pub spec fn replaces_dots(word: [Letter], reading: [Sign], traces: [Trace]) -> Bool {
  word.size == reading.size and every at in 0..word.size {
    if reading[at] == dot { not is_settled_at(word, at, traces) } else { word[at] == reading[at] }
  }
}

pub spec fn is_filling(word: [Letter], reading: [Sign], traces: [Trace]) -> Bool {
  could_become(carved(word), traces) and replaces_dots(word, reading, traces)
}

pub spec fn has_filling(reading: [Sign], traces: [Trace]) -> Bool {
  any word: [Letter] { is_filling(word, reading, traces) }
}

// Some filling begins the sign with this index at that column.
pub spec fn can_start_at(reading: [Sign], at: Int, start: Int, traces: [Trace]) -> Bool {
  any word: [Letter] {
    is_filling(word, reading, traces) and start_of(word, at) == start
  }
}

// The sign with this index is a letter, and it's settled in every filling.
pub spec fn is_seen(reading: [Sign], at: Int, traces: [Trace]) -> Bool {
  reading.get(at) != dot and every word: [Letter] {
    if is_filling(word, reading, traces) { is_settled_at(word, at, traces) }
  }
}

pub fn fills(word: [Letter], reading: [Sign], traces: [Trace]) -> Bool {
  claim result == is_filling(word, reading, traces)

  if word.size != reading.size or not marks.fits(word, traces) { return false }
  for at, placed in settling.place(word) {
    agrees = if reading[at] == dot {
      not settling.is_settled(placed, traces)
    } else {
      reading[at] == placed.letter
    }

    if not agrees { return false }
  }

  true
}

pub fn fits(reading: [Sign], traces: [Trace]) -> Bool {
  claim result == has_filling(reading, traces)

  if letters.whole_word(reading) is some(word) { return marks.fits(word, traces) }
  settled = settling.settled_letters(traces)
  proof fillings_span_the_gap(reading, traces, settled)
  ends(reading, 0, traces, settled).has(traces.size)
}

// Returns none if the reading fits. As with a whole reading, a clash in its first letters is
// reported ahead of its length.
pub fn misfit(reading: [Sign], traces: [Trace]) -> Misfit? {
  claim (result is none) == has_filling(reading, traces)

  first_letters = letters.before_dots(reading)
  beginning = marks.misfit(first_letters, traces)
  if not reading.has(dot) { return beginning }
  if fits(reading, traces) { return none }
  if beginning is some(:loses_stroke | :cuts_smooth_stone) { return beginning }

  overrun = letters.least_width(reading) - traces.size
  if overrun > 0 { return :dots_overrun(overrun) }

  // Here a dot may stand for a settled letter too.
  furthest = ends(reading, 0, traces, []).max() else return :no_letters_suit
  if furthest < traces.size {
    :dots_fall_short(traces.size - furthest)
  } else {
    :dot_on_settled_letter
  }
}

// The columns at which the fillings begin the sign with this index.
fn starts_of_sign(reading: [Sign], at: Size, traces: [Trace], settled: [Placed]) -> List<Size> {
  proved require at < reading.size and lists_settled(settled, traces)
  claim every start: Size {
    result.has(start) == can_start_at(reading, at, start, traces)
  } by {
    halves_join(reading, at, start, traces, settled)
  }

  ends(reading[..at], 0, traces, settled)
    .filter(start => ends(reading[at..], start, traces, settled).has(traces.size))
}

// The letters whose places are known: those before the first dot, whether or not they fit, and each
// later one that all of the fillings put in one place.
pub fn placed_letters(reading: [Sign], traces: [Trace]) -> List<Placed> {
  var placed = settling.place(letters.before_dots(reading))
  first_dot = reading.find(dot) else return placed
  settled = settling.settled_letters(traces)
  for at in first_dot..reading.size {
    letter = Letter.of(reading[at]) else continue
    if starts_of_sign(reading, at, traces, settled) is [start] {
      placed.push(Placed { letter, start })
    }
  }

  placed
}

// For each sign, whether it's read from the stone rather than supposed.
pub fn seen_signs(reading: [Sign], traces: [Trace]) -> List<Bool> {
  claim result.size == reading.size
  claim every at in 0..reading.size { result[at] == is_seen(reading, at, traces) }

  settled = settling.settled_letters(traces)
  List.filled_by(reading.size, at => {
    columns = starts_of_sign(reading, at, traces, settled)
    proof seen_in_every_place(reading, at, columns, traces, settled)
    Letter.of(reading[at]) is some(letter)
      and columns.all(start => settled.has(Placed { letter, start }))
  })
}

// The columns at which these signs can end, if they begin at `start` and no dot stands for a barred
// letter. There can be billions of fillings, so this follows just the columns that they reach.
fn ends(signs: [Sign], start: Size, traces: [Trace], barred: [Placed]) -> List<Size> {
  claim are_ends(result, signs, start, traces, barred)

  var reached: List<Size> = [start]
  for at, sign in signs {
    // These are the columns at which the signs so far can end, whichever letters fill them.
    invariant are_ends(reached, signs[..at], start, traces, barred)

    prove every end: Size {
      can_span(signs[..at + 1], start, end, traces, barred)
        == leads_to(reached, sign, end, traces, barred)
    } by {
      one_more_sign(reached, signs[..at + 1], start, end, traces, barred)
    }

    reached = advance(reached, sign, traces, barred)
  }

  reached
}

// The columns that one more sign can reach from these, each listed once.
fn advance(reached: [Size], sign: Sign, traces: [Trace], barred: [Placed]) -> List<Size> {
  claim every end: Size {
    result.has(end) == leads_to(reached, sign, end, traces, barred)
  }

  var next = List<Size>()
  for at, start in reached {
    invariant every end: Size {
      next.has(end) == leads_to(reached[..at], sign, end, traces, barred)
    }

    for tried, letter in alphabet {
      invariant every end: Size {
        next.has(end)
          == (leads_to(reached[..at], sign, end, traces, barred) or any other in alphabet[..tried] {
            may_stand(sign, other, start, traces, barred) and end == start + shape(other).size
          })
      }

      if can_stand_for(sign, Placed { letter, start }, traces, barred) {
        next.push_unique(start + shape(letter).size)
      }
    }
  }

  next
}

fn can_stand_for(sign: Sign, placed: Placed, traces: [Trace], barred: [Placed]) -> Bool {
  claim result == may_stand(sign, placed.letter, placed.start, traces, barred)

  (if sign == dot { not barred.has(placed) } else { sign == placed.letter })
    and traces.slice(placed.start, placed.start + shape(placed.letter).size) is some(under)
    and marks.matches(shape(placed.letter), under)
}
