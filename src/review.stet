// Sets a finished sheet against the evidence.
import ./clashes { Proposal }
import ./credit { Judgement, Verdict }
import ./evidence { Basis, Evidence }
import ./letters { Letter, Sign, carved }
import ./marks { Misfit, Trace, could_become }
import ./objections { Objection }
import ./partial
import ./sheet { Gap, Sheet }
import ./stone { Stone }
import ./transcript { Answer }

// Why a reading earned nothing.
pub type Fault = marks(Misfit) | sense(Objection)

pub data Finding {
  gap: Gap,
  // The word's place among the words of its part.
  position: Size,
  // The word as it's written in the transcript.
  written: Text,
  supported: List<List<Letter>>,
  // Those of them that the answer matches.
  matches: List<List<Letter>>,
  is_lost_name: Bool,
  basis: Basis,
  verdict: Verdict,
  fault: Fault?,
  // A supported reading that the learner's partial one leaves out, though it matches others.
  excluded: List<Letter>?,
  // The partial reading that would have restored a letter, as it would have been written.
  suggested: Text?,
}

pub data Review {
  findings: List<Finding>,
  // Sets of readings that are each supported, but can't all be right. They keep their credit, since
  // the evidence doesn't say which is the wrong one.
  clashes: List<List<List<Sign>>>,
}

pub fn Review.of(sheet: Sheet, companions: [Stone]) -> Review {
  // Each gap is judged once, against readings that depend on the stones and on no answer.
  claim result.findings.size == sheet.gaps.size
  claim every at, gap in sheet.gaps {
    finding = result.findings[at]
    finding.gap == gap
      and finding.supported == evidence.weigh(sheet.worn, companions)
        .readings(gap.word.part, position_of(gap.index, sheet.worn))
      and finding.is_lost_name == evidence.weigh(sheet.worn, companions).workshop
        .is_lost_name(gap.word.part, sheet.traces(gap))
      and finding.verdict
        == credit.judge(
          gap.answer,
          sheet.traces(gap),
          finding.supported,
          finding.is_lost_name,
        ).verdict
      and finding.written == transcript.of_word(gap.answer, sheet.traces(gap))
  }

  // Equal support earns equal credit, since the credit follows from the support alone.
  claim every finding in result.findings {
    finding.verdict.credit == credit.due(
      finding.gap.answer,
      sheet.traces(finding.gap),
      finding.supported,
      finding.is_lost_name,
    )
  }

  // No reading is called supported that the marks rule out.
  claim every finding in result.findings {
    every reading in finding.supported { could_become(carved(reading), sheet.traces(finding.gap)) }
  }

  found = evidence.weigh(sheet.worn, companions)
  findings = sheet.gaps.map(gap => examine(gap, sheet, found))
  Review { findings, clashes: clashes_among(findings, found) }
}

pub fn Review.credit(self) -> Int { @findings.sum(finding => finding.verdict.credit) }

pub fn Review.possible_credit(self) -> Int { @findings.size * credit.full_credit }

// The place of the word with this index among the words of its part.
fn position_of(index: Size, worn: Stone) -> Size {
  require index < worn.words.size
  claim worn.words_of(worn.words[index].part).get(result) == worn.words[index]

  part = worn.words[index].part
  proof filter_join(worn.words[..index], worn.words[index..], word => word.part == part)
  worn.words[..index].count(word => word.part == part)
}

fn examine(gap: Gap, sheet: Sheet, found: Evidence) -> Finding {
  proved require sheet.gaps.has(gap) and found.fits(sheet.worn)
  claim every reading in result.supported { could_become(carved(reading), sheet.traces(gap)) }
  claim result.verdict.credit
    == credit.due(gap.answer, sheet.traces(gap), result.supported, result.is_lost_name)

  traces = sheet.traces(gap)
  position = position_of(gap.index, sheet.worn)
  supported = found.readings(gap.word.part, position)
  is_lost_name = found.workshop.is_lost_name(gap.word.part, traces)
  Judgement { verdict, matches } = credit.judge(gap.answer, traces, supported, is_lost_name)
  Finding {
    gap,
    position,
    written: transcript.of_word(gap.answer, traces),
    supported,
    matches,
    is_lost_name,
    basis: found.basis(gap.word.part, position),
    verdict,
    fault: fault_behind(verdict, gap, position, sheet, found),
    excluded: excluded_by(gap.answer.reading, supported, matches),
    suggested: if is_lost_name { none } else { suggestion(gap.answer.reading, traces, supported) },
  }
}

fn fault_behind(
  verdict: Verdict,
  gap: Gap,
  position: Size,
  sheet: Sheet,
  found: Evidence,
) -> Fault? {
  match verdict {
    :misfit => :marks(sheet.misfit(gap) else panic("a misfit has no reason"))
    :unsupported =>
      :sense(objections.to_reading(gap.answer.reading, gap.word.part, position, found, sheet.worn))
    else => none
  }
}

fn excluded_by(
  reading: [Sign],
  supported: [List<Letter>],
  matches: [List<Letter>],
) -> List<Letter>? {
  if not reading.has(letters.dot) or matches.is_empty() { return none }
  supported.first_where(word => not matches.has(word))
}

fn suggestion(given: [Sign], traces: [Trace], supported: [List<Letter>]) -> Text? {
  reading = try partial.restoration(traces, supported)
  if reading == given { none } else { transcript.of_word(Answer { reading }, traces) }
}

fn clashes_among(findings: [Finding], found: Evidence) -> List<List<List<Sign>>> {
  proposals = findings.filter(finding => not finding.matches.is_empty()).map(finding => Proposal {
    part: finding.gap.word.part,
    position: finding.position,
    reading: finding.gap.answer.reading,
    matches: finding.matches,
  })

  clashes.among(proposals, found).map(clash => clash.map(proposal => proposal.reading))
}
