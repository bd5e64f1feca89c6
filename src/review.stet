// Sets a finished sheet against the evidence.
import ./credit { Verdict }
import ./evidence { Basis, Evidence, Objection }
import ./handbook { Part }
import ./letters { Letter }
import ./marks { Misfit }
import ./sheet { Gap, Sheet }
import ./stone { Stone }
import ./transcript

// Why a reading earned nothing.
pub type Fault = marks(Misfit) | sense(Objection)

pub data Finding {
  gap: Gap,
  // The word as it's written in the transcript.
  written: Text,
  supported: List<List<Letter>>,
  basis: Basis,
  verdict: Verdict,
  fault: Fault?,
}

pub data Review {
  findings: List<Finding>,
  // Sets of readings that are each supported, but can't all be right. They keep their credit, since
  // the evidence doesn't say which is the wrong one.
  clashes: List<List<List<Letter>>>,
}

pub fn Review.of(notes: Sheet, companions: [Stone]) -> Review {
  found = evidence.weigh(notes.worn, companions)
  findings = notes.gaps.map(gap => examine(gap, notes, found))
  Review {
    findings,
    clashes: Part.all.filter_map(part => clash_in(part, findings, notes.worn, found)),
  }
}

pub fn Review.credit(self) -> Int { @findings.sum(finding => finding.verdict.credit) }

pub fn Review.possible_credit(self) -> Int { @findings.size * credit.full_credit }

// The gap's place among the words of its part.
fn position_of(gap: Gap, worn: Stone) -> Size {
  worn.words[..gap.index].count(word => word.part == gap.word.part)
}

fn examine(gap: Gap, notes: Sheet, found: Evidence) -> Finding {
  position = position_of(gap, notes.worn)
  supported = found.readings(gap.word.part, position)
  verdict = credit.judge(gap.answer, notes.traces(gap), supported)
  fault: Fault? = if notes.misfit(gap) is some(misfit) {
    :marks(misfit)
  } else if verdict is :unsupported {
    :sense(found.objection(gap.word.part, gap.answer.reading))
  } else {
    none
  }

  Finding {
    gap,
    written: transcript.of_word(gap.answer, notes.traces(gap)),
    supported,
    basis: found.basis(gap.word.part, position),
    verdict,
    fault,
  }
}

fn clash_in(part: Part, findings: [Finding], worn: Stone, found: Evidence) -> List<List<Letter>>? {
  readings = findings
    .filter(
      finding => finding.gap.word.part == part and finding.supported.has(finding.gap.answer.reading)
    )
    .map(finding => (position_of(finding.gap, worn), finding.gap.answer.reading))
  if found.allows_together(part, readings) { none } else { readings.map(((_, reading)) => reading) }
}
