import random
import ./epitaph { Epitaph }
import ./exercise
import ./hand
import ./handbook { Part }
import ./partial
import ./samples {
  age_at, ann, answered, born_at, companions, cut, died_at, erase, filled_in, forename_at, mary,
  surname_at, town_at, without, worn_mary,
}
import ./weather { Wear }

fn reviewed(readings: [Str], worn: Stone = worn_mary()) -> Review {
  Review.of(filled_in(worn, readings), companions())
}

fn verdicts(readings: [Str]) -> List<Verdict> {
  reviewed(readings).findings.map(finding => finding.verdict)
}

test "each gap is judged by its own evidence" {
  expect verdicts(["mary", "york?", "59?"]) == [:restored, :rightly_queried, :rightly_queried]
  expect verdicts(["", "york", "39"]) == [:missed, :overstated, :unsupported]
  expect reviewed(["", "york", "39"]).credit() == 3 and reviewed([]).possible_credit() == 12
}

test "what the carver cut earns no more than its rival" {
  expect verdicts(["mary", "bath?", "58?"]) == verdicts(["mary", "york?", "59?"])
  expect verdicts(["mary", "bath", "58"]) == verdicts(["mary", "york", "59"])
}

test "stones that look the same get the same review, whatever was carved" {
  york = without([town_at])
  bath = without([town_at], Epitaph { ..mary, description: "LATE OF BATH" })
  reading = each("york", "york?", "bath", "hull", "")
  expect reviewed([reading], york) == reviewed([reading], bath)
}

test "a reading that earns nothing is told why" {
  expect reviewed(["mar", "bury", "39"]).findings.map(finding => finding.fault)
    == [:marks(:too_short(4)), :sense(:not_in_handbook), :sense(:against_dates)]
}

test "readings that can't all be right are pointed out" {
  face = without([born_at, age_at])
  expect reviewed(["1740?", "59?"], face).clashes == [[samples.signs("1740"), samples.signs("59")]]
  expect reviewed(["1740?", each("40?", "")], face).clashes.is_empty()
}

fn finding_on(number: Int, wear: Wear, gap: Int, reading: Str) -> Finding {
  answered(number, wear, [(gap, reading)]).review().findings[gap - 1]
}

// The credit when it's stated and when it's queried. A star marks a guess.
fn credit_on(number: Int, wear: Wear, gap: Int, reading: Str) -> Text {
  ["", "?"]
    .map(query => {
      verdict = finding_on(number, wear, gap, reading + query).verdict
      "{verdict.credit}{if verdict.outran_evidence { "*" } else { "" }}"
    })
    .join("/")
}

test credit_on {
  // 1771 or 1772.
  4, :moderate, 5, "177."       => "4/3"
  4, :moderate, 5, "17.."       => "3/3"
  4, :moderate, 5, "1.71"       => "2*/3"
  4, :moderate, 5, "1771"       => "2*/4"
  4, :moderate, 5, "178."       => "0*/0*"
  4, :moderate, 5, "177..."     => "0*/0*"
  // Eight years, from 1728 to 1759.
  1, :moderate, 6, "17.."       => "4/3"
  1, :moderate, 6, "1..."       => "3/3"
  1, :moderate, 6, "172."       => "1*/2*"
  1, :moderate, 6, "1728"       => "1*/2*"
  1, :moderate, 6, ""           => "3/3"
  // 1764 or 1784.
  21, :heavy, 3, "17.4"         => "4/3"
  21, :heavy, 3, "1..4"         => "0*/0*"
  // 57, 58, 77 or 78.
  21, :heavy, 7, ""             => "4/4"
  21, :heavy, 7, ".."           => "4/3"
  21, :heavy, 7, "5."           => "1*/2*"
  // Only ALICE.
  21, :heavy, 1, "A..CE"        => "1/1"
  21, :heavy, 1, "ALI.E"        => "0*/0*"
  // The README's example, which is 77 or 78.
  21, :light, 4, "78"           => "2*/4"
  21, :light, 4, "7."           => "4/3"
  // COOPER or HOOPER.
  44, :heavy, 2, ".OOPER"       => "4/3"
  44, :heavy, 2, "..OPER"       => "3/3"
  // No stroke is left of ANN, or of BAKER, but the other stones all have BAKER.
  130, :moderate, 2, ""         => "4/4"
  130, :moderate, 2, "ANN"      => "1*/2*"
  130, :moderate, 2, "..."      => "1*/2*"
  30, :light, 2, "BAKER"        => "4/3"
  30, :light, 2, ""             => "1/1"
  // JVST or LOVE. Only the handbook's names with I for J fit the forename, but it's lost.
  1262, :heavy, 11, "JVST"      => "2*/4"
  1262, :heavy, 11, "LOVE"      => "2*/4"
  1262, :heavy, 11, ""          => "3/3"
  1262, :heavy, 11, "...."      => "4/3"
  // IOSEPH or JVDITH, and then the lost surname.
  13923, :moderate, 2, "JVDITH" => "2*/4"
  13923, :moderate, 2, "IOSEPH" => "2*/4"
  13923, :moderate, 2, ""       => "3/3"
  13923, :moderate, 2, ".....H" => "4/3"
  13923, :moderate, 3, ""       => "4/4"
  // Both names are lost.
  20462, :heavy, 3, "IOYCE"     => "1*/2*"
  20462, :heavy, 3, "COOK"      => "1*/2*"
  21159, :heavy, 3, "JVDD"      => "1*/2*"
  // The forename has strokes and can only be SAMUEL, so this carver cuts U.
  1930, :heavy, 4, "BVTLER"     => "0*/0*"
  // These fit, and each has a different objection against it.
  7, :light, 3, "MORI"          => "0*/0*"
  2, :moderate, 8, "JUST"       => "0*/0*"
  21, :heavy, 7, "09"           => "0*/0*"
  59, :moderate, 3, "IAMES"     => "0*/0*"
}

// On stone 1262, gap 3 is a lost forename, and gap 11 is JVST or LOVE.
test "a lost name that's left open clashes with nothing" {
  done = answered(1262, :heavy, [(11, "JVST?")]).review()
  expect done.findings[10].verdict.credit == 4 and done.clashes.is_empty()
  expect done.findings[2].verdict.credit == 4
  expect done.findings[2].supported.map(word => letters.to_text(word)) == ["BENI", "IANE"]
}

test "a guess at a lost name can still clash" {
  done = answered(1262, :heavy, [(3, "IANE"), (11, "JVST?")]).review()
  expect done.findings[10].verdict.credit == 4 and done.findings[2].verdict.credit == 1
  expect done.clashes == [[samples.signs("IANE"), samples.signs("JVST")]]
  expect answered(1262, :heavy, [(3, "IANE"), (11, "LOVE?")]).review().clashes.is_empty()
}

test "readings in two separate clashes all keep their credit" {
  done = answered(837, :moderate, [(2, "JANE?"), (3, "IOYCE?"), (6, "1611?"), (8, "50?")]).review()
  expect [2, 3, 6, 8].map(gap => done.findings[gap - 1].verdict.credit) == [4, 4, 2, 4]
}

fn written_on(number: Int, wear: Wear, gap: Int, reading: Str) -> Text {
  finding_on(number, wear, gap, reading).written
}

test written_on {
  4, :moderate, 5, "177."  => "[177.]"
  1, :moderate, 6, "17..?" => "[17..](?)"
  21, :heavy, 3, "17.4"    => "17[.]4"
  21, :heavy, 7, ".."      => "[..]"
  21, :heavy, 1, "A..CE"   => "[A..]CE"
  44, :heavy, 2, ".OOPER"  => "[.O]OPER"
}

test "only a name can be lost, and one stroke saves it" {
  var face = cut(mary)
  first_worn_column = each(0, 1)
  for index in [forename_at, surname_at, town_at] { erase(edit face, index, first_worn_column) }
  is_bare = first_worn_column == 0
  expect reviewed([], face).findings.map(finding => finding.is_lost_name)
    == [is_bare, is_bare, false]
}

test "smooth stone doesn't save a name" {
  var face = cut(mary)
  erase(edit face, forename_at, 0, 19)
  expect reviewed([], face).findings[0].is_lost_name
}

fn any_of<T: Copy>(items: [T], edit rng: random.Rng) -> T { items[rng.below(items.size)] }

// The clashes, and what's found of each gap that isn't in this part.
fn all_but(
  part: Part,
  done: Review,
) -> (List<List<List<Sign>>>, List<(List<List<Letter>>, Verdict, Fault?)>) {
  rest = done.findings.filter(finding => finding.gap.word.part != part)
  (done.clashes, rest.map(finding => (finding.supported, finding.verdict, finding.fault)))
}

test "whichever name was lost, and however, the rest of the review is the same" (seed: u16) {
  set_time_limit(120s)

  var rng = random.new(seed)
  carver = any_of(hand.all, edit rng)
  part: Part = if rng.chance(0.5) { :forename } else { :surname }
  text = Epitaph {
    ..mary,
    forename: any_of(handbook.stock(:forename), edit rng),
    surname: any_of(handbook.stock(:surname), edit rng),
    description: any_of(handbook.stock(:description), edit rng),
    closing: any_of(handbook.stock(:closing), edit rng),
  }

  // The other stones show no habit but old spelling, and this one loses most of its words.
  others = [ann, mary, ann].map(other => cut(other, carver))
  var wording = text.wording(carver), worn = cut(text, carver), losses = List<Size>()
  for index, word in wording {
    if word.part == part or (word.part != :dates and rng.chance(0.8)) { losses.push(index) }
  }

  for index in losses { erase(edit worn, index) }
  choices = Review.of(Sheet.new(worn), others).findings.map(finding => {
    if finding.gap.word.part == part {
      ""
    } else {
      letters.to_text(any_of(finding.supported, edit rng))
    }
  })

  readings = choices.map(reading => reading[..])
  expected = all_but(part, Review.of(filled_in(worn, readings), others))
  lost = wording.find_where(word => word.part == part) else panic("the name is missing")
  for name in handbook.stock(part) {
    wording[lost].text = carver.spell(name)[0]
    var renamed = stone.carve(wording)
    keeps_smooth_stone = rng.chance(0.5)
    for index in losses {
      if index == lost and keeps_smooth_stone {
        samples.erase_strokes(edit renamed, index)
      } else {
        erase(edit renamed, index)
      }
    }

    expect all_but(part, Review.of(filled_in(renamed, readings), others)) == expected
  }
}

test "every stone can be finished for full credit" (number: u32, wear: Wear) {
  made = exercise.invent(number, wear)
  blank = Review.of(Sheet.new(made.worn), made.companions)
  best = blank.findings.map(finding => match finding.supported.size {
    _ if finding.is_lost_name => ""
    1 => made.original[finding.gap.index]
    2..=3 => letters.to_text(finding.supported[1]) + "?"
    else => letters.signs_to_text(
      partial.restoration(made.worn.traces(finding.gap.word), finding.supported) else []
    )
  })

  done = Review.of(filled_in(made.worn, best.map(reading => reading[..])), made.companions)
  expect done.credit() == done.possible_credit() > 0
}

// The numbers that are written like this pattern, in which a ? is any digit.
fn numbers_like(pattern: Str) -> List<Int> {
  var numbers: List<Int> = [0]
  for sign in pattern.bytes {
    digits = List.filled_by(10, digit => digit).filter(digit => sign == '?' or digit == sign - '0')
    numbers = numbers.flat_map(number => digits.map(digit => 10 * number + digit))
  }

  numbers.filter(number => "{number}".size == pattern.size)
}

// The years of death that add up with some year of birth and some age, given a pattern for each.
fn deaths_that_add_up(patterns: [Text]) -> List<Int> {
  births = Set.of(numbers_like(patterns[0]))
  ages = numbers_like(patterns[2])
  numbers_like(patterns[1]).filter(died => {
    ages.any(age => births.has(died - age) or births.has(died - age - 1))
  })
}

test "the reason that's given against a figure is true" {
  set_time_limit(120s)

  // Mary's figures lose digits at random, and one figure's are filled with random ones.
  var rng = random.new(each(0..200)), face = cut(mary), patterns = List<Text>()
  guessed = rng.below(3)
  for figure, digits in ["1721", "1780", "59"] {
    var pattern = ""
    for at, digit in digits.bytes {
      if rng.chance(0.5) or at == digits.size - 1 {
        erase(edit face, born_at + 2 * figure, 4 * at, 4 * at + 4)
        pattern.add(if figure == guessed { "{rng.below(10)}" } else { "?" })
      } else {
        pattern.push_char(Char(digit))
      }
    }

    patterns.push(pattern)
  }

  var readings = ["", "", ""]
  readings[guessed] = patterns[guessed]
  fault = reviewed(readings.map(reading => reading[..]), face).findings[guessed].fault
  deaths = deaths_that_add_up(patterns)
  expected: Fault? = if patterns[guessed].starts_with("0") {
    :sense(:not_a_figure)
  } else if deaths.is_empty() {
    :sense(:against_dates)
  } else if deaths.any(died => 1760 <= died <= 1800) {
    none
  } else {
    :sense(:against_working_years)
  }

  expect fault == expected
}

// Whether some carver could have cut all of these readings. It cuts them into their gaps, and
// weighs the stone afresh.
fn could_be_cut(findings: [Finding], worn: Stone, text: Epitaph, others: [Stone]) -> Bool {
  var wording = text.wording(samples.plain_hand), mended = copy worn
  for finding in findings {
    wording[finding.gap.index].text = letters.signs_to_text(finding.gap.answer.reading)
    mended.spare(finding.gap.word, stone.carve(wording))
  }

  not evidence.weigh(mended, others).carvers.is_empty()
}

test "a clash is named whenever there is one, and with no reading that it doesn't need" {
  set_time_limit(120s)

  text = Epitaph { ..mary, forename: "JANE", description: "A DEAR FRIEND", closing: "GOD IS LOVE" }

  // These stones share no phrase, and have no J, no U and no name with a short form.
  others = [
    cut(mary),
    cut(Epitaph { ..text, forename: "ANN", opening: "HERE LIES", surname: "WEBB" }),
  ]
  var rng = random.new(each(0..60)), worn = cut(text)
  for index, word in copy worn.words {
    if word.part == :forename or rng.chance(0.5) { erase(edit worn, index) }
  }

  choices = Review.of(Sheet.new(worn), others).findings.map(finding => {
    letters.to_text(finding.supported[rng.below(finding.supported.size)])
  })

  done = Review.of(filled_in(worn, choices.map(reading => reading[..])), others)
  for clash in done.clashes {
    named = done.findings.filter(finding => clash.has(finding.gap.answer.reading))
    expect not could_be_cut(named, worn, text, others)
    for left_out in named {
      expect could_be_cut(named.filter(finding => finding != left_out), worn, text, others)
    }
  }

  rest = done.findings.filter(
    finding => not done.clashes.any(clash => clash.has(finding.gap.answer.reading))
  )
  expect could_be_cut(rest, worn, text, others)
}

test "partial figures clash just when no choice of their digits adds up" {
  face = without([born_at, died_at, age_at])
  readings = ["172.", each("178.", "17.0", "1789"), each("3.", "4.", "5.", "7.")]
  done = reviewed(readings, face)
  deaths = deaths_that_add_up(readings.map(reading => reading.replace(".", "?")))
  expect done.findings.all(finding => finding.verdict.credit > 0)
  expect done.clashes.is_empty() == deaths.any(died => 1760 <= died <= 1800)
}
