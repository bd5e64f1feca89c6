// The transcript and the review, as they're shown and printed.
import extra/tui { Run }
import ./credit { Verdict }
import ./evidence { Basis }
import ./exercise { Exercise }
import ./letters { Sign }
import ./marks { Misfit }
import ./objections { Objection }
import ./prose { Paragraph, blank, heading, plain }
import ./review { Finding, Review }
import ./sheet { Sheet }
import ./styles

const indent = 2
const most_readings_listed = 8

fn transcript_lines(sheet: Sheet) -> List<Paragraph> {
  sheet.transcript().map(line => plain(line, 2 * indent, styles.strong))
}

// The transcript so far, before it's handed in.
pub fn draft(sheet: Sheet) -> List<Paragraph> {
  var page = [blank()] + transcript_lines(sheet) + [
    blank(),
    plain(
      "[AB] is restored, [.] is one unknown letter, (?) is queried, [---] is open.",
      style: styles.muted,
    ),
    blank(),
  ]

  for at, gap in sheet.gaps {
    misfit = sheet.misfit(gap) else continue
    reading = letters.signs_to_text(gap.answer.reading)
    warning = "{reading} doesn't fit gap {at + 1}, and will earn nothing. {explain_misfit(misfit)}"
    page.push(plain(warning, style: styles.bad))
  }

  page
}

pub fn of_review(done: Review, sheet: Sheet, made: Exercise) -> List<Paragraph> {
  title = "Stone {made.number}, {made.wear.name} wear: {done.credit()} of {done.possible_credit()}"
  guesses = done.findings
      .filter(finding => finding.verdict.outran_evidence)
      .flat_map(finding => entry(finding, made))
    + done.clashes.map(readings => plain(clash(readings), indent, styles.bad))
  others = done.findings
    .filter(finding => not finding.verdict.outran_evidence)
    .flat_map(finding => entry(finding, made))
  [blank(), heading(title), blank()]
    + transcript_lines(sheet)
    + section("Guesses that outran the evidence", guesses)
    + section("Answers that kept within it", others)
}

fn section(title: Str, take entries: List<Paragraph>) -> List<Paragraph> {
  [blank(), heading(title)] + if entries.is_empty() { [plain("None.", indent)] } else { entries }
}

fn entry(finding: Finding, made: Exercise) -> List<Paragraph> {
  verdict = finding.verdict
  style = if verdict.outran_evidence {
    styles.bad
  } else if verdict.credit == credit.full_credit {
    styles.good
  } else {
    styles.selected
  }

  score = Run { text: "{verdict.credit}/{credit.full_credit}  ", style }
  word = Run { text: finding.written, style: styles.strong }
  place = Run { text: ", line {finding.gap.word.line + 1}. {remark(verdict)}" }
  [
    Paragraph { runs: [score, word, place], indent },
    plain(grounds(finding, made.original[finding.gap.index]), indent + score.text.size),
  ]
}

pub table remark(verdict: Verdict) -> Str {
  :restored            => "Soundly restored."
  :needlessly_queried  => "Right, and it needed no query."
  :missed              => "This could have been restored."
  :rightly_queried     => "Rightly queried."
  :not_ventured        => "A queried reading was possible."
  :overstated          => "This needed a query."
  :rightly_left        => "Rightly left open."
  :queried_guess       => "Too uncertain, even with a query."
  :stated_guess        => "A guess, stated as a fact."
  :rightly_dotted      => "Restored just as far as the evidence goes."
  :dotted_and_queried  => "Right, and with the dots it needed no query."
  :understated         => "More of this could have been restored."
  :narrowed_with_query => "Fairly queried, but it rules out too much."
  :narrowed            => "It rules out too much to be stated."
  :unsupported         => "It fits, but isn't supported."
  :misfit              => "Your reading didn't fit."
}

fn grounds(finding: Finding, original: Str) -> Text {
  reading = letters.signs_to_text(finding.gap.answer.reading)
  fault = match finding.fault {
    none => ""
    // Without the quotes, the sentence's full stop would look like one more dot.
    some(:marks(misfit)) if reading.has('.') => "You read \"{reading}\". {explain_misfit(misfit)} "
    some(:marks(misfit)) => "You read {reading}. {explain_misfit(misfit)} "
    some(:sense(objection)) => "{explain_objection(objection, reading)} "
  }

  supported = listed(finding.supported.map(word => letters.to_text(word)))
  readings = if finding.supported.size == 1 {
    "only {supported}."
  } else {
    "{supported} equally. The carver cut {original}, but you couldn't have known."
  }

  "{fault}{introduce(finding.basis)}, the marks allow {readings}{advice(finding)}"
}

fn advice(finding: Finding) -> Text {
  var text = ""
  if finding.excluded is some(word) {
    text.add(" Your reading excludes {letters.to_text(word)}, which is as well supported.")
  }

  if finding.suggested is some(written) {
    text.add(" What they have in common is written {written}.")
  }

  if finding.is_lost_name {
    text.add(" No stroke survives, and no list holds every name, so width alone can't give a name.")
  }

  text
}

fn introduce(basis: Basis) -> Text {
  match basis {
    :stock => "From the handbook, in this carver's spelling"
    :shared_phrase(phrase) => "As the workshop's stones all have {phrase}"
    :arithmetic(first, last) => "As the dates must add up to a death from {first} to {last}"
  }
}

pub fn explain_misfit(misfit: Misfit) -> Text {
  match misfit {
    :too_short(count) => "It leaves {columns(count)} of the gap empty."
    :too_long(count) => "It overruns the gap by {columns(count)}."
    :loses_stroke => "It leaves out a stroke that survives."
    :cuts_smooth_stone => "It needs a stroke where the stone is smooth."
    :dots_fall_short(count) =>
      "With letters that suit the marks, it leaves at least {columns(count)} empty."
    :dots_overrun(count) => "It overruns the gap by at least {columns(count)}."
    :dot_on_settled_letter => "It has a dot where the letter can be read."
    :no_letters_suit => "No letters in place of its dots make it fit."
  }
}

fn columns(count: Int) -> Text { count.with_noun("column", "columns") }

fn explain_objection(objection: Objection, reading: Str) -> Text {
  match objection {
    :matches_nothing => "No supported reading can be made from {reading} by filling its dots."
    :not_in_handbook => "The handbook doesn't have {reading} for this place."
    :against_habits => "This carver wouldn't have spelled it {reading}."
    :against_companions => "{reading} goes against the other stones."
    :against_rest_of_line => "No stock phrase with {reading} there fits the whole line."
    :not_a_figure => "No year or age is written as {reading}."
    :against_dates => "{reading} doesn't agree with the other dates."
    :against_working_years => "With {reading} the dates can add up, but the death is too far from those on the other stones."
  }
}

fn clash(readings: [List<Sign>]) -> Text {
  named = listed(readings.map(reading => letters.signs_to_text(reading)))
  "Each of {named} is possible, but they can't all be right together."
}

fn listed(readings: [Text]) -> Text {
  var words = copy readings.first_items(most_readings_listed)
  if readings.size > words.size {
    words.push((readings.size - words.size).with_noun("other", "others"))
  }

  last = words.pop() else panic("there are no readings to list")
  if words.is_empty() { last } else { "{words.join(", ")} and {last}" }
}
