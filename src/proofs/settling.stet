part of settling

// What's said of every reading holds of this one, which a proof may have put together.
proof fn has_what_is_unavoidable(reading: [Letter], placed: Placed, traces: [Trace]) {
  require traces.size <= 1 << 56, could_become(carved(reading), traces)
  claim if is_unavoidable(placed, traces) { has_placed(reading, placed) }
}

// A reading that avoids a letter still does with another letter on its end.
proof fn still_avoided(last: Letter, avoided: Placed, traces: [Trace], start: Int) {
  require 0 <= start <= traces.size <= 1 << 56, could_become(shape(last), traces[start..])
  require not (last == avoided.letter and start == avoided.start)
  claim if is_unavoidable(avoided, traces) { is_unavoidable(avoided, traces[..start]) }

  if is_unavoidable(avoided, traces) {
    prove every reading: [Letter] {
      if could_become(carved(reading), traces[..start]) { has_placed(reading, avoided) }
    } by {
      prove carved(reading + [last]) == carved(reading) + shape(last)
      has_what_is_unavoidable(reading + [last], avoided, traces)
    }
  }
}
