import ./samples { lost, signs }

// All of these are as wide as MARY.
const names: List<Text> = ["MARY", "ALICE", "HUGH", "SAML"]

// Judges a reading of a word that's worn away, when the first `count` of `names` are supported.
fn judged(count: Size, reading: Str, is_queried: Bool, is_lost_name: Bool = false) -> Verdict {
  supported = names[..count].map(name => letters.of_text(name))
  judge(
    Answer { reading: signs(reading), is_queried },
    lost("MARY"),
    supported,
    is_lost_name,
  ).verdict
}

test judged {
  1, "MARY", false  => :restored
  1, "MARY", true   => :needlessly_queried
  1, "", false      => :missed
  2, "MARY", false  => :overstated
  2, "ALICE", true  => :rightly_queried
  3, "HUGH", true   => :rightly_queried
  3, "", true       => :not_ventured
  4, "MARY", false  => :stated_guess
  4, "SAML", true   => :queried_guess
  4, "", false      => :rightly_left
  1, "ALICE", false => :unsupported
  4, "YRAM", true   => :unsupported
  4, "ANN", true    => :misfit
  1, "MA.Y", false  => :missed
  2, "M...", false  => :narrowed
  2, "M...", true   => :narrowed_with_query
  4, "M...", false  => :stated_guess
}

test "whatever the evidence, just one way of answering earns full credit" {
  count = each(1..5)
  verdicts = [judged(count, "MARY", false), judged(count, "MARY", true), judged(count, "", false)]
  expect verdicts.count(verdict => verdict.credit == full_credit) == 1
}

test "a guess that outran the evidence earns less than leaving the gap open" {
  count = each(1..5)
  verdict = judged(count, each("MARY", "YRAM", "ANN"), each(false, true))
  expect not verdict.outran_evidence or verdict.credit < judged(count, "", false).credit
}

test "a lost name is best left open, however few names are supported" {
  count = each(1..5)
  expect judged(count, "", false, is_lost_name: true) == :rightly_left
  expect judged(count, "MARY", false, is_lost_name: true) == :stated_guess
  expect judged(count, "MARY", true, is_lost_name: true) == :queried_guess
  expect judged(count, "YRAM", true, is_lost_name: true) == :unsupported
}
