// Judges one answer. Nothing here is told what the carver cut.
import ./fillings { has_filling }
import ./letters { Letter }
import ./marks { Trace }
import ./transcript { Answer }

pub const full_credit = 4

// With more supported readings than this, picking one is a guess, even with a query on it.
pub const most_worth_naming = 3

pub table Verdict    | credit: Int | outran_evidence: Bool {
  // The evidence supports one reading.
  restored           | 4           | false
  needlessly_queried | 3           | false
  missed             | 1           | false
  // It supports a few.
  rightly_queried    | 4           | false
  not_ventured       | 3           | false
  overstated         | 2           | true
  // It supports many, or the word is a lost name.
  rightly_left       | 4           | false
  queried_guess      | 2           | true
  stated_guess       | 1           | true
  // It doesn't support this one.
  unsupported        | 0           | true
  misfit             | 0           | true
}

// How many readings the evidence supports. A lost name could be any of many, whatever the handbook
// has.
pub type Choice = one | few | many

pub type Stance = stated | queried | left_open

pub table verdict_for(choice: Choice, stance: Stance) -> Verdict {
  :one  | :stated    => :restored
  :one  | :queried   => :needlessly_queried
  :one  | :left_open => :missed
  :few  | :stated    => :overstated
  :few  | :queried   => :rightly_queried
  :few  | :left_open => :not_ventured
  :many | :stated    => :stated_guess
  :many | :queried   => :queried_guess
  :many | :left_open => :rightly_left
}

// The README's table of credit. All that it asks of a reading is whether it's supported.
pub spec fn due(answer: Answer, supported: [List<Letter>], is_lost_name: Bool) -> Int {
  (stated, queried, left_open) = if is_lost_name {
    (1, 2, 4)
  } else if supported.size <= 1 {
    (4, 3, 1)
  } else if supported.size <= 3 {
    (2, 4, 3)
  } else {
    (1, 2, 4)
  }

  if answer.reading.is_empty() { return left_open }
  if not supported.any(word => word == answer.reading) { return 0 }
  if answer.is_doubtful { queried } else { stated }
}

// `supported` lists each reading that the evidence supports, once.
pub fn judge(
  answer: Answer,
  traces: [Trace],
  supported: [List<Letter>],
  is_lost_name: Bool,
) -> Verdict {
  // A reading earns something just when it fits and is supported, and an open gap always does.
  claim (result.credit > 0)
    == (answer.reading.is_empty()
      or (has_filling(answer.reading, traces) and supported.any(word => word == answer.reading)))

  claim result.credit
    == if answer.reading.is_empty() or has_filling(answer.reading, traces) {
      due(answer, supported, is_lost_name)
    } else {
      0
    }

  // Nobody is told that it was sound to state one reading while another was as good.
  claim if supported.size > 1 and not answer.reading.is_empty() and not answer.is_doubtful {
    result.outran_evidence and result.credit < full_credit
  }

  // Every guess is marked as outrunning the evidence, and nothing else is.
  claim result.outran_evidence
    == (not answer.reading.is_empty()
      and (not has_filling(answer.reading, traces)
        or not supported.any(word => word == answer.reading)
        or is_lost_name
        or supported.size > if answer.is_doubtful { 3 } else { 1 }))

  choice: Choice = if is_lost_name {
    :many
  } else if supported.size <= 1 {
    :one
  } else if supported.size <= most_worth_naming {
    :few
  } else {
    :many
  }

  if answer.reading.is_empty() { return verdict_for(choice, :left_open) }
  if not fillings.fits(answer.reading, traces) { return :misfit }
  if not supported.any(word => word == answer.reading) { return :unsupported }
  verdict_for(choice, if answer.is_doubtful { :queried } else { :stated })
}

pub proof fn equal_support_earns_equal_credit(
  a: Answer,
  b: Answer,
  traces: [Trace],
  supported: [List<Letter>],
  is_lost_name: Bool,
) {
  require not a.reading.is_empty() and has_filling(a.reading, traces)
  require not b.reading.is_empty() and has_filling(b.reading, traces)
  require supported.any(word => word == a.reading) == supported.any(word => word == b.reading)
    and a.is_doubtful == b.is_doubtful
  claim judge(a, traces, supported, is_lost_name).credit
    == judge(b, traces, supported, is_lost_name).credit
}

// Guessing doesn't pay.
pub proof fn a_guess_earns_less_than_an_open_gap(
  guess: Answer,
  traces: [Trace],
  supported: [List<Letter>],
  is_lost_name: Bool,
) {
  claim if judge(guess, traces, supported, is_lost_name) returns verdict
      and judge(Answer {}, traces, supported, is_lost_name) returns open {
    if verdict.outran_evidence
        or not (guess.reading.is_empty() or supported.any(word => word == guess.reading)) {
      verdict.credit < open.credit
    }
  }
}
