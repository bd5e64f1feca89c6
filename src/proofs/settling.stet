part of settling

// What's said of every reading holds of this one, which a proof may have put together.
proof fn has_what_is_unavoidable(reading: [Letter], placed: Placed, traces: [Trace]) {
  require traces.size <= 1 << 56, could_become(carved(reading), traces)
  claim if is_unavoidable(placed, traces) { has_placed(reading, placed) }
}

// A reading that avoids a letter still does with another letter on its end.
proof fn still_avoided(last: Letter, avoided: Placed, traces: [Trace], start: Int) {
  require 0 <= start <= traces.size <= 1 << 56, could_become(shape(last), traces[start..])
  require not (last == avoided.letter and start == avoided.start)
  claim if is_unavoidable(avoided, traces) { is_unavoidable(avoided, traces[..start]) }

  if is_unavoidable(avoided, traces) {
    prove every reading: [Letter] {
      if could_become(carved(reading), traces[..start]) { has_placed(reading, avoided) }
    } by {
      // The last letter's columns follow the reading's.
      prove carved(reading + [last]) == carved(reading) + shape(last)

      // The longer reading fits all of the traces, so it has the letter, and not as its last.
      has_what_is_unavoidable(reading + [last], avoided, traces)
    }
  }
}

// What `settled_letters` tests of each letter in each place.
pub spec fn is_found(placed: Placed, traces: [Trace]) -> Bool {
  marks_settle(placed, traces)
    and could_become(
      shape(placed.letter),
      traces[placed.start..placed.start + shape(placed.letter).size],
    )
}

// From left to right, with no letter twice in one place.
spec fn is_in_order(word: [Placed]) -> Bool {
  every j in 0..word.size {
    every i in 0..j { word[i].start <= word[j].start and word[i] != word[j] }
  }
}

spec fn is_rising(word: [Placed]) -> Bool {
  every j in 0..word.size {
    every i in 0..j { word[i].start < word[j].start }
  }
}

proof fn layout_is_orderly(reading: [Letter]) {
  require carved(reading).size <= 1 << 56
  claim every placed: Placed { laid_out(reading).has(placed) == has_placed(reading, placed) }
  claim every placed in laid_out(reading) {
    end = placed.start + shape(placed.letter).size
    end <= carved(reading).size and carved(reading)[placed.start..end] == shape(placed.letter)
  }

  claim is_rising(laid_out(reading))

  if reading.size > 0 { layout_is_orderly(reading[..reading.size - 1]) }
}

proof fn settled_ones_rise(word: [Placed], traces: [Trace]) {
  require is_rising(word)
  claim is_rising(settled_in(word, traces))

  if word.size > 0 { settled_ones_rise(word[..word.size - 1], traces) }
}

proof fn same_letters_same_list(a: [Placed], b: [Placed]) {
  require is_rising(a), is_rising(b)
  require every placed in a { b.has(placed) }, every placed in b { a.has(placed) }
  claim a == b

  if a.size > 0 and b.size > 0 { same_letters_same_list(a[..a.size - 1], b[..b.size - 1]) }
}

// A settled letter is in every reading, so those that were found belong to this one.
proof fn none_is_missed(found: [Placed], cut: [Letter], traces: [Trace]) {
  require traces.size <= 1 << 56, could_become(carved(cut), traces), is_in_order(found)
  require every placed: Placed { found.has(placed) == is_found(placed, traces) }
  claim found == settled_in(laid_out(cut), traces)

  layout_is_orderly(cut)
  prove every placed in found { laid_out(cut).has(placed) } by {
    // What was cut is one of the readings that fit.
    has_what_is_unavoidable(cut, placed, traces)
  }

  prove every placed in laid_out(cut) {
    if marks_settle(placed, traces) { is_found(placed, traces) }
  }

  settled_ones_rise(laid_out(cut), traces)
  same_letters_same_list(found, settled_in(laid_out(cut), traces))
}

// Every letter takes up some room, so the settled ones are too narrow unless they're all there.
proof fn only_all_fill_it(cut: [Letter], traces: [Trace]) {
  require carved(cut).size <= 1 << 56
  claim if every placed in laid_out(cut) { marks_settle(placed, traces) } {
    settled_in(laid_out(cut), traces).map(placed => placed.letter) == cut
  } else {
    carved(settled_in(laid_out(cut), traces).map(placed => placed.letter)).size < carved(cut).size
  }

  if cut.size > 0 { only_all_fill_it(cut[..cut.size - 1], traces) }
}
