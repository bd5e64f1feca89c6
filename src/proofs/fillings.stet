part of fillings

spec fn may_stand(
  sign: Sign,
  letter: Letter,
  start: Int,
  traces: [Trace],
  barred: [Placed],
) -> Bool {
  end = start + shape(letter).size
  0 <= start
    and end <= traces.size <= 1 << 56
    and could_become(shape(letter), traces[start..end])
    and if sign == dot { not barred.has(Placed { letter, start }) } else { sign == letter }
}

// The word can stand for the signs, between these two columns.
spec fn spans(
  word: [Letter],
  signs: [Sign],
  start: Int,
  end: Int,
  traces: [Trace],
  barred: [Placed],
) -> Bool {
  claim if result { word.size == signs.size and end == start + carved(word).size }

  letter = word.last() else return signs.size == 0 and start == end
  sign = signs.last() else return false
  middle = end - shape(letter).size
  may_stand(sign, letter, middle, traces, barred)
    and spans(word[..word.size - 1], signs[..signs.size - 1], start, middle, traces, barred)
}

spec fn can_span(signs: [Sign], start: Int, end: Int, traces: [Trace], barred: [Placed]) -> Bool {
  any word: [Letter] { spans(word, signs, start, end, traces, barred) }
}

// The columns are just those at which the signs can end.
spec fn are_ends(
  columns: [Size],
  signs: [Sign],
  start: Int,
  traces: [Trace],
  barred: [Placed],
) -> Bool {
  every end: Size {
    columns.has(end) == can_span(signs, start, end, traces, barred)
  }
}

spec fn leads_to(reached: [Size], sign: Sign, end: Int, traces: [Trace], barred: [Placed]) -> Bool {
  any start in reached {
    any letter: Letter {
      may_stand(sign, letter, start, traces, barred) and end == start + shape(letter).size
    }
  }
}

proof fn one_more_letter(
  signs: [Sign],
  letter: Letter,
  start: Int,
  middle: Int,
  traces: [Trace],
  barred: [Placed],
) {
  require signs.size > 0
  claim if can_span(signs[..signs.size - 1], start, middle, traces, barred)
      and may_stand(signs[signs.size - 1], letter, middle, traces, barred) {
    can_span(signs, start, middle + shape(letter).size, traces, barred)
  }

  prove every word: [Letter] {
    if spans(word, signs[..signs.size - 1], start, middle, traces, barred)
        and may_stand(signs[signs.size - 1], letter, middle, traces, barred) {
      can_span(signs, start, middle + shape(letter).size, traces, barred)
    }
  } by {
    prove spans(word + [letter], signs, start, middle + shape(letter).size, traces, barred)
  }
}

proof fn one_more_sign(
  reached: [Size],
  signs: [Sign],
  start: Int,
  end: Int,
  traces: [Trace],
  barred: [Placed],
) {
  require signs.size > 0, are_ends(reached, signs[..signs.size - 1], start, traces, barred)
  claim can_span(signs, start, end, traces, barred)
    == leads_to(reached, signs[signs.size - 1], end, traces, barred)

  prove every middle in reached {
    every letter: Letter {
      if may_stand(signs[signs.size - 1], letter, middle, traces, barred) {
        can_span(signs, start, middle + shape(letter).size, traces, barred)
      }
    }
  } by {
    one_more_letter(signs, letter, start, middle, traces, barred)
  }
}

// A word spans the signs just when its two halves span theirs.
proof fn halves_span(
  word: [Letter],
  signs: [Sign],
  at: Int,
  end: Int,
  traces: [Trace],
  barred: [Placed],
) {
  require 0 <= at <= word.size, word.size == signs.size
  claim spans(word, signs, 0, end, traces, barred)
    == (spans(word[..at], signs[..at], 0, start_of(word, at), traces, barred)
      and spans(word[at..], signs[at..], start_of(word, at), end, traces, barred))

  if at < word.size {
    last = word.size - 1
    halves_span(word[..last], signs[..last], at, end - shape(word[last]).size, traces, barred)
  }
}

spec fn lists_settled(settled: [Placed], traces: [Trace]) -> Bool {
  every placed: Placed { settled.has(placed) == settling.is_found(placed, traces) }
}

// With the settled letters barred, to span the gap is to be a filling.
proof fn spanning_is_filling(
  word: [Letter],
  signs: [Sign],
  end: Int,
  traces: [Trace],
  settled: [Placed],
) {
  require 0 <= end <= traces.size <= 1 << 56, lists_settled(settled, traces)
  claim spans(word, signs, 0, end, traces, settled)
    == (could_become(carved(word), traces[..end]) and replaces_dots(word, signs, traces))

  if word.size > 0 and signs.size == word.size and shape(word[word.size - 1]).size <= end {
    last = word.size - 1
    middle = end - shape(word[last]).size
    spanning_is_filling(word[..last], signs[..last], middle, traces, settled)
  }
}

proof fn fillings_span_the_gap(reading: [Sign], traces: [Trace], settled: [Placed]) {
  require traces.size <= 1 << 56, lists_settled(settled, traces)
  claim every word: [Letter] {
    is_filling(word, reading, traces) == spans(word, reading, 0, traces.size, traces, settled)
  } by {
    spanning_is_filling(word, reading, traces.size, traces, settled)
  }
}

// Any way of reaching a column can be joined to any way of going on from it.
proof fn halves_join(reading: [Sign], at: Int, start: Int, traces: [Trace], settled: [Placed]) {
  require 0 <= at <= reading.size, traces.size <= 1 << 56, lists_settled(settled, traces)
  claim can_start_at(reading, at, start, traces)
    == (can_span(reading[..at], 0, start, traces, settled)
      and can_span(reading[at..], start, traces.size, traces, settled))

  fillings_span_the_gap(reading, traces, settled)
  prove every word: [Letter] {
    if is_filling(word, reading, traces) and start_of(word, at) == start {
      can_span(reading[..at], 0, start, traces, settled)
        and can_span(reading[at..], start, traces.size, traces, settled)
    }
  } by {
    halves_span(word, reading, at, traces.size, traces, settled)
  }

  prove every left: [Letter] {
    every right: [Letter] {
      if spans(left, reading[..at], 0, start, traces, settled)
          and spans(right, reading[at..], start, traces.size, traces, settled) {
        can_start_at(reading, at, start, traces)
      }
    }
  } by {
    halves_span(left + right, reading, at, traces.size, traces, settled)
  }
}

proof fn each_letter_fits(word: [Letter], at: Int, traces: [Trace]) {
  require 0 <= at < word.size, could_become(carved(word), traces)

  spec end = start_of(word, at) + shape(word[at]).size
  claim end <= traces.size and could_become(shape(word[at]), traces[start_of(word, at)..end])

  if at < word.size - 1 {
    earlier = word[..word.size - 1]
    each_letter_fits(earlier, at, traces[..carved(earlier).size])
  }
}

proof fn seen_in_every_place(
  reading: [Sign],
  at: Int,
  columns: [Size],
  traces: [Trace],
  settled: [Placed],
) {
  require 0 <= at < reading.size, traces.size <= 1 << 56, lists_settled(settled, traces)
  require every start: Size {
    columns.has(start) == can_start_at(reading, at, start, traces)
  }

  claim is_seen(reading, at, traces)
    == (Letter.of(reading[at]) is some(letter)
      and every start in columns { settled.has(Placed { letter, start }) })

  prove every word: [Letter] {
    if is_filling(word, reading, traces) {
      Size.of(start_of(word, at)) is some(start)
        and columns.has(start)
        and is_settled_at(word, at, traces) == settled.has(Placed { letter: word[at], start })
    }
  } by {
    each_letter_fits(word, at, traces)
  }
}

// So for a reading with no dot, to fit and to be seen mean what they do for a word.
pub proof fn whole_reading_fills_itself(word: [Letter], reading: [Sign], traces: [Trace]) {
  require word.size == reading.size, every at in 0..word.size { word[at] == reading[at] }
  claim every other: [Letter] {
    is_filling(other, reading, traces) == (other == word and could_become(carved(word), traces))
  }

  claim has_filling(reading, traces) == could_become(carved(word), traces)
  claim if has_filling(reading, traces) {
    every at in 0..word.size {
      is_seen(reading, at, traces) == is_settled_at(word, at, traces)
    }
  }
}

proof fn placed_at_some_index(word: [Letter], placed: Placed) {
  claim if settling.has_placed(word, placed) {
    any at in 0..word.size {
      word[at] == placed.letter and start_of(word, at) == placed.start
    }
  }

  if word.size > 0 { placed_at_some_index(word[..word.size - 1], placed) }
}

// However a reading is filled, each letter that the marks settle was typed, and is in its place.
pub proof fn no_dot_hides_a_settled_letter(
  word: [Letter],
  reading: [Sign],
  placed: Placed,
  traces: [Trace],
) {
  require is_filling(word, reading, traces)
  claim if marks_settle(placed, traces) {
    any at in 0..reading.size {
      reading[at] == placed.letter and start_of(word, at) == placed.start
    }
  }

  placed_at_some_index(word, placed)
}
