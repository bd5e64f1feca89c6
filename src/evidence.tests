import ./epitaph { Epitaph }
import ./exercise
import ./samples { companions, cut, erase, mary }
import ./weather { Wear }

// The indexes of some words on Mary's stone.
const forename = 3
const town = 7
const born = 9
const died = 11
const age = 13
const rest = 14

fn readings_of(face: Stone, part: Part, position: Size, others: [Stone] = companions()) -> Text {
  weigh(face, others).readings(part, position).map(word => letters.to_text(word)).join(" ")
}

fn without(indexes: [Int], text: Epitaph = mary, carver: Hand = samples.plain_hand) -> Stone {
  var face = cut(text, carver)
  for index in indexes { erase(edit face, index) }
  face
}

test "the length of a gap narrows the names, and each surviving stroke narrows them further" {
  expect readings_of(without([forename]), :forename, 0) == "ALICE HUGH MARY SAML"
  var face = cut(mary)
  erase(edit face, forename, 1)
  expect readings_of(face, :forename, 0) == "HUGH MARY"
}

test "a habit changes which names fit" {
  carver = Hand { habits: [:v_for_u] }
  expect readings_of(without([forename], mary, carver), :forename, 0, companions(carver))
    == "ALICE MARY RVTH SAML"
}

test "a habit that no stone shows either way allows both spellings" {
  face = without([forename], Epitaph { ..mary, forename: "ANN" })
  expect readings_of(face, :forename, 0) == "ANN EDW ELIZ"
}

test "a habit that only the worn stone shows still counts" {
  face = cut(Epitaph { ..mary, forename: "THOMAS" }, Hand { habits: [:short_names] })
  expect weigh(face, companions()).workshop.hands == [Hand { habits: [:short_names] }]
}

test "the rest of a phrase narrows its lost word" {
  expect readings_of(without([town]), :description, 2) == "BATH YORK"
}

test "a phrase that all of the other stones share is expected here" {
  expect readings_of(without([rest, rest + 1, rest + 2]), :closing, 2) == "PEACE"
  expect weigh(cut(mary), companions()).objection(:closing, letters.of_text("HOPE"))
    == :against_companions
}

test "two dates give the third to within a year" {
  expect readings_of(without([age]), :dates, 5) == "58 59"
  expect readings_of(without([born]), :dates, 1) == "1720 1721"
  expect readings_of(without([died]), :dates, 3) == "1780 1781"
}

test "with every figure lost, only the workshop's years are left" {
  years = readings_of(without([born, died, age]), :dates, 3).words().list()
  expect years.size == 41 and years[0] == "1760" and years[40] == "1800"
}

test "readings can be supported one by one, and not together" {
  found = weigh(without([born, age]), companions())
  expect found.allows_together(:dates, [(1, letters.of_text("1740")), (5, letters.of_text("40"))])
  expect not found.allows_together(:dates, [
    (1, letters.of_text("1740")),
    (5, letters.of_text("59")),
  ])
}

test "the basis names what narrows a word" {
  found = weigh(cut(mary), companions())
  expect found.basis(:forename, 0) == :stock and found.basis(:dates, 4) == :stock
  expect found.basis(:dates, 5) == :arithmetic(1760, 1800)
  expect found.basis(:closing, 1) == :shared_phrase("REST IN PEACE")
}

test "an objection names what's against a reading" {
  found = weigh(without([forename, town, age]), companions())
  expect found.objection(:forename, letters.of_text("MAUD")) == :not_in_handbook
  expect found.objection(:forename, letters.of_text("RVTH")) == :against_habits
  expect found.objection(:description, letters.of_text("DEAR")) == :against_rest_of_line
  expect found.objection(:dates, letters.of_text("12")) == :against_dates
}

test "what the carver cut is always supported, and all that's supported fits" (
  number: u32,
  wear: Wear,
) {
  made = exercise.invent(number, wear)
  found = weigh(made.worn, made.companions)
  var index = 0
  for part in Part.all {
    for position, word in made.worn.words_of(part) {
      readings = found.readings(part, position)
      expect readings.has(letters.of_text(made.original[index]))
      expect readings.all(reading => marks.misfit(reading, made.worn.traces(word)) is none)
      index += 1
    }
  }
}
