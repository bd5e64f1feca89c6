import random
import ./plain_fillings { every_filling, random_case, replacements }
import ./samples { holed, lost, signs }

test "a dot is exactly one letter, of any width" {
  expect fits(signs(each("M..Y", "MA.Y", "M...Y", "M.....Y", "MARY")), holed)
  expect not fits(signs(each("M.Y", "M......Y", "MAR.Y", "")), holed)
}

test "a dot can't stand for a settled letter" {
  expect not fits(signs(each(".ARY", "MAR.", "....")), holed)
}

fn starts(reading: [Sign], traces: [Trace]) -> List<List<Size>> {
  settled = settling.settled_letters(traces)
  List.filled_by(reading.size, at => starts_of_sign(reading, at, traces, settled))
}

test "a letter between two dots can have several places" {
  expect starts(signs("M..Y"), holed).map(columns => columns.sorted())
    == [[0], [6], [10, 11, 12], [16]]
  expect starts(signs(".A.Y"), lost("MARY"))[1].sorted() == [5, 6]
}

test "a long row of dots is fitted without listing its fillings" {
  expect fits(signs(".".repeat(18)), lost("MARGARET"))
  expect not fits(signs(".".repeat(19)), lost("MARGARET"))
}

test "a reading fits, and its signs begin, just as its listed fillings say" {
  var rng = random.new(each(0..300))
  (reading, traces) = random_case(edit rng)
  listed = every_filling(reading, traces)
  expect fits(reading, traces) == (listed.size > 0)
  for at, columns in starts(reading, traces) {
    expect columns.sorted() == Set.of(listed.map(word => word[at].start)).keys().sorted()
  }
}

fn misfit_in_mary(reading: Str) -> Misfit? { misfit(signs(reading), holed) }

test misfit_in_mary {
  "M..Y"   => none
  "MAR"    => :too_short(4)
  "L..Y"   => :loses_stroke
  "M."     => :dots_fall_short(8)
  "MARY.." => :dots_overrun(4)
  "M..."   => :dot_on_settled_letter
  "M.RT"   => :no_letters_suit
  ".ART"   => :no_letters_suit
}

test "the reason that's given against a partial reading is true" {
  var rng = random.new(each(0..300))
  (reading, traces) = random_case(edit rng)
  spare = replacements(reading, traces).map(word => traces.size - letters.width(word)).min()
  narrowest: List<Letter> = reading.map(sign => Letter.of(sign) else 'I')
  reason = misfit(reading, traces)
  expect (reason is none) == (every_filling(reading, traces).size > 0)
  expect (reason is none | some(:dot_on_settled_letter)) == (spare == 0)
  match reason {
    none | some(:dot_on_settled_letter) => {}
    some(:dots_fall_short(columns)) => expect spare == columns
    some(:dots_overrun(columns)) => expect letters.width(narrowest) - traces.size == columns > 0
    some(:no_letters_suit) => expect spare is none
    else => for letter in alphabet {
      expect marks.misfit(reading.map(sign => Letter.of(sign) else letter), traces) == reason
    }
  }
}
