import random
import ./epitaph { Epitaph }
import ./exercise
import ./hand { Habit }
import ./handbook_page
import ./picture
import ./prose
import ./recorder { Handbook }
import ./samples {
  age_at, ann, born_at, closing_at, companions, cut, died_at, erase, forename_at, mary, surname_at,
  town_at, without,
}
import ./weather { Wear }

fn readings_of(face: Stone, part: Part, position: Size, others: [Stone] = companions()) -> Text {
  weigh(face, others).readings(part, position).map(word => letters.to_text(word)).join(" ")
}

test "the length of a gap narrows the names, and each surviving stroke narrows them further" {
  expect readings_of(without([forename_at]), :forename, 0) == "ALICE HUGH MARY SAML"
  var face = cut(mary)
  erase(edit face, forename_at, 1)
  expect readings_of(face, :forename, 0) == "HUGH MARY"
}

test "a habit changes which names fit" {
  carver = Hand { habits: [:v_for_u] }
  expect readings_of(without([forename_at], mary, carver), :forename, 0, companions(carver))
    == "ALICE MARY RVTH SAML"
}

test "a habit that no stone shows either way allows both spellings" {
  face = without([forename_at], Epitaph { ..mary, forename: "ANN" })
  expect readings_of(face, :forename, 0) == "ANN EDW ELIZ"
}

test "a habit that only the worn stone shows still counts" {
  face = cut(Epitaph { ..mary, forename: "THOMAS" }, Hand { habits: [:short_names] })
  expect weigh(face, companions()).hands() == [Hand { habits: [:short_names] }]
}

test "the rest of a phrase narrows its lost word" {
  expect readings_of(without([town_at]), :description, 2) == "BATH YORK"
}

test "a phrase that all of the other stones share is expected here" {
  expect readings_of(without([closing_at, closing_at + 1, closing_at + 2]), :closing, 2) == "PEACE"
}

test "two dates give the third to within a year" {
  expect readings_of(without([age_at]), :dates, 5) == "58 59"
  expect readings_of(without([born_at]), :dates, 1) == "1720 1721"
  expect readings_of(without([died_at]), :dates, 3) == "1780 1781"
}

test "with every figure lost, only the workshop's years are left" {
  years = readings_of(without([born_at, died_at, age_at]), :dates, 3).words().list()
  expect years.size == 41 and years[0] == "1760" and years[40] == "1800"
}

test "the basis names what narrows a word" {
  found = weigh(cut(mary), companions())
  expect found.basis(:forename, 0) == :stock and found.basis(:dates, 4) == :stock
  expect found.basis(:dates, 5) == :arithmetic(1760, 1800)
  expect found.basis(:closing, 1) == :shared_phrase("REST IN PEACE")
}

test "what the carver cut is always supported, and all that's supported fits" (
  number: u32,
  wear: Wear,
) {
  made = exercise.invent(number, wear)
  found = weigh(made.worn, made.companions)
  var index = 0
  for part in Part.all {
    for position, word in made.worn.words_of(part) {
      readings = found.readings(part, position)
      expect readings.has(letters.of_text(made.original[index]))
      expect readings.all(reading => marks.misfit(reading, made.worn.traces(word)) is none)
      index += 1
    }
  }
}

// Mary's stone, with up to 40 random stretches of wear.
fn randomly_worn(seed: u16) -> Stone {
  var rng = random.new(seed), face = cut(mary)
  for _ in 0..rng.below(40) {
    line = rng.below(6)
    left = rng.between(10, 60)
    lowest_band = rng.below(3)
    for column in left..left + rng.below(14) {
      for band in 0..=lowest_band { face.wear(column, 3 * line + band) }
    }
  }

  face
}

fn fits_at(face: Stone, index: Size, word: Str) -> Bool {
  marks.misfit(letters.of_text(word), face.traces(face.words[index])) is none
}

fn as_text(readings: [Text]) -> Text { Set.of(readings).keys().sorted().join(" ") }

test "the supported figures are just those that the handbook's rules allow" (seed: u16) {
  face = randomly_worn(seed)
  births = List.filled_by(400, i => 1500 + i).filter(year => fits_at(face, born_at, "{year}"))
  deaths = List.filled_by(400, i => 1500 + i).filter(year => fits_at(face, died_at, "{year}"))
  ages = List.filled_by(130, i => i).filter(years => fits_at(face, age_at, "{years}"))

  var allowed = List<[Text; 3]>()
  for death in deaths {
    if [1770, 1780, 1790].any(other => (death - other).abs() > 30) { continue }
    for birth in births {
      for years in [death - birth, death - birth - 1] {
        if ages.has(years) { allowed.push(["{birth}", "{death}", "{years}"]) }
      }
    }
  }

  for figure in 0..3 {
    expect readings_of(face, :dates, 2 * figure + 1) == as_text(allowed.map(life => life[figure]))
  }
}

test "the supported words are just those of the stock phrases that fit" (seed: u16) {
  face = randomly_worn(seed)
  allowed = handbook.stock(:description)
    .map(phrase => phrase.words().map(word => Text(word)))
    .filter(words => {
      words.size == 3 and [0, 1, 2].all(at => fits_at(face, town_at - 2 + at, words[at]))
    })

  for at in 0..3 {
    expect readings_of(face, :description, at) == as_text(allowed.map(words => words[at]))
  }
}

// The worn stone is judged as the plain model judges its picture, word for word.
fn expect_as_recorder_finds(worn: Stone, others: [Stone]) {
  book =
    Handbook.read(prose.to_text(handbook_page.opened_at(:opening)).lines().map(line => Text(line)))
  found = weigh(worn, others)
  readings = Part.all.flat_map(part => List.filled_by(worn.words_of(part).size, position => {
    found.readings(part, position).map(word => letters.to_text(word))
  }))

  expect readings == book.supported(
    picture.of_stone(worn).text(),
    others.map(face => picture.of_stone(face).text()),
  )
}

test "every word's supported readings are the plain model's" (
  number: u32,
  wear: Wear,
  losses: u32,
) {
  set_time_limit(120s)
  var made = exercise.invent(number, wear)

  // Ordinary wear seldom hides enough for a habit or a shared phrase to decide anything.
  for index in 0..made.worn.words.size {
    if ((losses >> index) & 1) == 1 { erase(edit made.worn, index) }
  }

  expect_as_recorder_finds(made.worn, made.companions)
}

test "in every hand, the supported readings are the plain model's when only one name is left" {
  carver = each(hand.all)
  kept = each(forename_at, surname_at)
  text = Epitaph { ..mary, forename: "JAMES", surname: "JUDD" }
  lost = List.filled_by(closing_at + 3, index => index).filter(index => index != kept)
  expect_as_recorder_finds(without(lost, text, carver), companions(carver))
}

// Mary's words have no J, no U and no short form. Each of these has some in just one part.
const telling: List<Epitaph> = [
  mary,
  Epitaph { ..mary, opening: "IN HONOUR OF" },
  Epitaph { ..mary, forename: "SAMUEL" },
  Epitaph { ..mary, forename: "JOSEPH" },
  Epitaph { ..mary, surname: "JUDD" },
  Epitaph { ..mary, description: "A JUST SOUL" },
  Epitaph { ..mary, closing: "GOD IS JUST" },
]

test "a habit counts even if just one part of one stone shows it" {
  carver = each(samples.plain_hand, Hand { habits: copy Habit.all })
  var texts = [ann, mary, ann, mary]
  texts[each(0..4)] = each(telling)
  others = texts[..3].map(text => cut(text, carver))

  expect_as_recorder_finds(without([each(forename_at, surname_at)], texts[3], carver), others)
}

test "the supported readings are the plain model's when only smooth stone is left of a name" {
  carver = each(samples.plain_hand, Hand { habits: copy Habit.all })
  text = Epitaph {
    ..mary,
    forename: each("JANE", "LUCY", "WILLIAM"),
    surname: each("HALL", "JUDD"),
  }

  var worn = without([town_at, closing_at, closing_at + 1, closing_at + 2], text, carver)
  erase(edit worn, surname_at)
  samples.erase_strokes(edit worn, forename_at)
  expect_as_recorder_finds(worn, [ann, mary, ann].map(other => cut(other, carver)))
}

test "the dates' own words can be all that shows old spelling" {
  carver = each(samples.plain_hand, Hand { habits: [:old_spelling] })
  var worn = cut(ann, carver)
  for index in 0..worn.words.size { erase(edit worn, index) }
  expect_as_recorder_finds(worn, List.filled(3, cut(ann, carver)))
}
