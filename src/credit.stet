// Judges one answer. Nothing here is told what the carver cut.
import ./fillings { has_filling }
import ./letters { Letter, Sign, dot }
import ./marks { Trace }
import ./partial { can_restore_part, is_exact, matches_all, matches_any, matches_of }
import ./transcript { Answer }

pub const full_credit = 4

// With more supported readings than this, picking one is a guess, even with a query on it.
pub const most_worth_naming = 3

pub table Verdict     | credit: Int | outran_evidence: Bool {
  // The evidence supports one reading.
  restored            | 4           | false
  needlessly_queried  | 3           | false
  missed              | 1           | false
  // It supports a few.
  rightly_queried     | 4           | false
  not_ventured        | 3           | false
  overstated          | 2           | true
  // It supports many, or the word is a lost name.
  rightly_left        | 4           | false
  queried_guess       | 2           | true
  stated_guess        | 1           | true
  // It supports several, and the reading has dots just where they differ.
  rightly_dotted      | 4           | false
  dotted_and_queried  | 3           | false
  // Dots could have restored more. The reading has a dot where they agree, or there are many and
  // the gap was left open.
  understated         | 3           | false
  // It supports a few, and a partial reading leaves one out.
  narrowed_with_query | 3           | false
  narrowed            | 2           | true
  // It doesn't support this one.
  unsupported         | 0           | true
  misfit              | 0           | true
}

// How many readings the evidence supports.
pub type Choice = one | few | many

pub type Stance = stated | queried | left_open

// For a whole reading that's supported, or an open gap. `open_verdict` has the one exception.
pub table verdict_for(choice: Choice, stance: Stance) -> Verdict {
  :one  | :stated    => :restored
  :one  | :queried   => :needlessly_queried
  :one  | :left_open => :missed
  :few  | :stated    => :overstated
  :few  | :queried   => :rightly_queried
  :few  | :left_open => :not_ventured
  :many | :stated    => :stated_guess
  :many | :queried   => :queried_guess
  :many | :left_open => :rightly_left
}

// For a partial reading that matches all of the supported ones, with dots only where they differ.
pub fn exact_verdict(is_queried: Bool) -> Verdict {
  if is_queried { :dotted_and_queried } else { :rightly_dotted }
}

// For a partial reading that matches only some.
pub table narrow_verdict(choice: Choice, is_queried: Bool) -> Verdict {
  :many | false => :stated_guess
  :many | true  => :queried_guess
  _     | false => :narrowed
  _     | true  => :narrowed_with_query
}

// The README's tables of credit. All that they ask of a whole reading is whether it's supported.
pub spec fn due(
  answer: Answer,
  traces: [Trace],
  supported: [List<Letter>],
  is_lost_name: Bool,
) -> Int {
  reading = answer.reading
  left_open = due_if_open(traces, supported, is_lost_name)
  if reading.is_empty() { return left_open }

  (stated, queried) = if not matches_any(reading, traces, supported) {
    (0, 0)
  } else if is_lost_name {
    (1, 2)
  } else if not reading.has(dot) {
    if supported.size <= 1 { (4, 3) } else if supported.size <= 3 { (2, 4) } else { (1, 2) }
  } else if is_exact(reading, traces, supported) {
    (4, 3)
  } else if matches_all(reading, traces, supported) {
    (left_open, left_open)
  } else if supported.size <= 3 {
    (2, 3)
  } else {
    (1, 2)
  }

  if answer.is_queried { queried } else { stated }
}

spec fn due_if_open(traces: [Trace], supported: [List<Letter>], is_lost_name: Bool) -> Int {
  if is_lost_name { return 4 }
  if supported.size <= 1 { return 1 }
  if supported.size <= 3 or can_restore_part(traces, supported) { 3 } else { 4 }
}

// The reading leaves out one that's supported.
spec fn has_rival(reading: [Sign], traces: [Trace], supported: [List<Letter>]) -> Bool {
  if reading.has(dot) { not matches_all(reading, traces, supported) } else { supported.size > 1 }
}

// `matches` has the supported readings that the answer matches. A whole one can match only itself.
pub data Judgement { verdict: Verdict, matches: List<List<Letter>> }

// `supported` lists each reading that the evidence supports, once.
pub fn judge(
  answer: Answer,
  traces: [Trace],
  supported: [List<Letter>],
  is_lost_name: Bool,
) -> Judgement {
  // A reading earns something just when it fits and is supported, and an open gap always does.
  claim (result.verdict.credit > 0)
    == (answer.reading.is_empty()
      or (has_filling(answer.reading, traces) and matches_any(answer.reading, traces, supported)))

  claim result.verdict.credit == due(answer, traces, supported, is_lost_name)

  // Every guess is marked as outrunning the evidence, and nothing else is.
  claim result.verdict.outran_evidence
    == (not answer.reading.is_empty()
      and (not matches_any(answer.reading, traces, supported)
        or is_lost_name
        or (has_rival(answer.reading, traces, supported)
          and (not answer.is_queried or supported.size > 3))))

  matches = supported.filter(word => fillings.fills(word, answer.reading, traces))
  Judgement { verdict: verdict_on(answer, traces, supported, matches, is_lost_name), matches }
}

fn verdict_on(
  answer: Answer,
  traces: [Trace],
  supported: [List<Letter>],
  matches: [List<Letter>],
  is_lost_name: Bool,
) -> Verdict {
  proved require matches == matches_of(answer.reading, traces, supported)

  reading = answer.reading
  stance = stance_of(answer)
  if stance != :left_open and matches.is_empty() {
    return if fillings.fits(reading, traces) { :unsupported } else { :misfit }
  }

  // A lost name could be any of many, whatever the handbook has, so dots restore none of it.
  if is_lost_name { return verdict_for(:many, stance) }

  choice = choice_among(supported.size)
  if stance == :left_open { return open_verdict(choice, traces, supported) }
  if not reading.has(dot) { return verdict_for(choice, stance) }
  match partial.coverage(reading, traces, supported, matches) {
    :exact => exact_verdict(answer.is_queried)
    :vague => vague_verdict(choice, traces, supported)
    :narrow => narrow_verdict(choice, answer.is_queried)
  }
}

fn stance_of(answer: Answer) -> Stance {
  if answer.reading.is_empty() { return :left_open }
  if answer.is_queried { :queried } else { :stated }
}

fn choice_among(count: Size) -> Choice {
  if count > most_worth_naming { :many } else if count > 1 { :few } else { :one }
}

fn open_verdict(choice: Choice, traces: [Trace], supported: [List<Letter>]) -> Verdict {
  if choice == :many and partial.restoration(traces, supported) is not none { return :understated }
  verdict_for(choice, :left_open)
}

// A dot where the readings agree earns what an open gap does. Among a few, the learner is told to
// restore more, where an open gap would be told to query one.
fn vague_verdict(choice: Choice, traces: [Trace], supported: [List<Letter>]) -> Verdict {
  if choice == :few { :understated } else { open_verdict(choice, traces, supported) }
}

pub proof fn equal_support_earns_equal_credit(
  a: Answer,
  b: Answer,
  traces: [Trace],
  supported: [List<Letter>],
  is_lost_name: Bool,
) {
  require not a.reading.is_empty() and not a.reading.has(dot)
  require not b.reading.is_empty() and not b.reading.has(dot)
  require matches_any(a.reading, traces, supported) == matches_any(b.reading, traces, supported)
  require a.is_queried == b.is_queried
  claim judge(a, traces, supported, is_lost_name).verdict.credit
    == judge(b, traces, supported, is_lost_name).verdict.credit
}

// Guessing doesn't pay.
pub proof fn a_guess_earns_less_than_an_open_gap(
  guess: Answer,
  traces: [Trace],
  supported: [List<Letter>],
  is_lost_name: Bool,
) {
  claim if judge(guess, traces, supported, is_lost_name) returns guessed
      and judge(Answer {}, traces, supported, is_lost_name) returns open {
    if guessed.verdict.outran_evidence
        or not (guess.reading.is_empty() or matches_any(guess.reading, traces, supported)) {
      guessed.verdict.credit < open.verdict.credit
    }
  }
}

// Given a supported reading, full credit goes to stating it, querying it, leaving the gap open, or
// stating the exact partial reading.
pub proof fn some_answer_earns_full_credit(
  whole: List<Sign>,
  traces: [Trace],
  supported: [List<Letter>],
  is_lost_name: Bool,
) {
  require not whole.is_empty(), not whole.has(dot), matches_any(whole, traces, supported)
  claim if partial.restoration(traces, supported) returns found {
    any answer in [
      Answer { reading: whole },
      Answer { reading: whole, is_queried: true },
      Answer {},
      Answer { reading: found else [] },
    ] {
      due(answer, traces, supported, is_lost_name) == 4
    }
  }
}
