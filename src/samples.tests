// What the tests share: worn words and stones that are made by hand, and ways to fill in a sheet.
import ./epitaph { Epitaph }
import ./exercise { Exercise, invent }
import ./hand { Hand }
import ./handbook { Life }
import ./letters { Sign }
import ./marks { Trace }
import ./review { Review }
import ./sheet { Sheet }
import ./stone { Stone }
import ./weather { Wear }

// Carves a word and wears it. `wear` has a character for each column: `#` wears all of it, `^`, `-`
// and `_` wear its top, middle or bottom, and `.` spares it. Columns past its end are spared.
pub fn worn(word: Str, wear: Str) -> List<Trace> {
  var traces = letters.carve(letters.of_text(word)).map(column => marks.fresh(column))
  for x, sign in wear.bytes {
    for band, band_sign in "^-_".bytes {
      if sign == '#' or sign == band_sign { traces[x][band] = :worn }
    }
  }

  traces
}

pub fn lost(word: Str) -> List<Trace> {
  worn(word, "#".repeat(letters.width(letters.of_text(word))))
}

// MARY, with nothing left of the AR.
pub const holed = worn("MARY", "......#########")

pub fn signs(reading: Str) -> List<Sign> {
  reading.bytes.map(byte => Sign.of(byte) else panic("{reading} can't be typed"))
}

pub const mary = Epitaph {
  opening: "IN MEMORY OF",
  forename: "MARY",
  surname: "HALL",
  description: "LATE OF YORK",
  life: Life { born: 1721, died: 1780, age: 59 },
  closing: "REST IN PEACE",
}

// The indexes of some words on Mary's stone, and on any other whose phrases are as long.
pub const forename_at = 3
pub const surname_at = 4
pub const town_at = 7
pub const born_at = 9
pub const died_at = 11
pub const age_at = 13
pub const closing_at = 14

// This shares no phrase with Mary's stone, and shows no more than hers does.
pub const ann = Epitaph {
  ..mary,
  opening: "HERE RESTS",
  forename: "ANN",
  surname: "WEBB",
  description: "A DEAR FRIEND",
  closing: "AT PEACE",
}

pub const plain_hand = Hand { habits: [] }

pub fn cut(text: Epitaph, carver: Hand = plain_hand) -> Stone { stone.carve(text.wording(carver)) }

// Three stones that share their closing, and date from 1770 to 1790. They have a J and a U, but no
// name that has a short form.
pub fn companions(carver: Hand = plain_hand) -> List<Stone> {
  john = Epitaph {
    ..mary,
    opening: "HERE LIES",
    forename: "JOHN",
    life: Life { born: 1700, died: 1770, age: 70 },
  }

  ruth = Epitaph {
    ..mary,
    forename: "RUTH",
    surname: "WEBB",
    description: "OF THIS TOWN",
    life: Life { born: 1760, died: 1790, age: 29 },
  }

  [john, Epitaph { ..mary, forename: "ANN" }, ruth].map(text => cut(text, carver))
}

// Wears away the columns from `start` to `end` of the word with that index.
pub fn erase(edit face: Stone, index: Size, start: Int = 0, end: Int? = none) {
  word = face.words[index]
  for column in word.start + start..word.start + (end else word.width()) {
    for band in 0..3 { face.wear(column, word.line * 3 + band) }
  }
}

// Wears away just the strokes of the word with that index, and leaves its smooth stone.
pub fn erase_strokes(edit face: Stone, index: Size) {
  word = face.words[index]
  for x, trace in copy face.traces(word) {
    for band, spot in trace {
      if spot != :sound(:uncut) { face.wear(word.start + x, word.line * 3 + band) }
    }
  }
}

// The stone with nothing left of the words that have these indexes.
pub fn without(indexes: [Int], text: Epitaph = mary, carver: Hand = plain_hand) -> Stone {
  var face = cut(text, carver)
  for index in indexes { erase(edit face, index) }
  face
}

// Mary's stone, without the AR of her name, the town, or her age.
pub fn worn_mary() -> Stone {
  var face = without([town_at, age_at])
  erase(edit face, forename_at, 6, 15)
  face
}

pub fn mary_exercise() -> Exercise {
  original = mary.wording(plain_hand).map(word => word.text)
  Exercise { number: 1, wear: :light, worn: worn_mary(), companions: companions(), original }
}

// Types into the selected gap. A question mark queries the reading.
fn type_reading(edit sheet: Sheet, reading: Str) {
  for key in reading.chars {
    if letters.of_key(key) is some(letter) {
      sheet.type_sign(letter)
    } else if key == '.' {
      sheet.type_sign(letters.dot)
    } else {
      sheet.toggle_query()
    }
  }
}

// Types a reading into each gap in turn.
pub fn filled_in(worn: Stone, readings: [Str]) -> Sheet {
  var sheet = Sheet.new(worn)
  for reading in readings {
    type_reading(edit sheet, reading)
    sheet.move(1)
  }

  sheet
}

// An exercise, and the sheet that was filled in for it.
pub data Answered { exercise: Exercise, sheet: Sheet }

// A numbered stone, with each reading typed into its gap and the other gaps left open. Gaps are
// counted from 1, as on the screen.
pub fn answered(number: Int, wear: Wear, readings: [(Int, Str)]) -> Answered {
  exercise = invent(number, wear)
  var sheet = Sheet.new(exercise.worn)
  for (gap, reading) in readings {
    if not 1 <= gap <= sheet.gaps.size { panic("stone {number} has no gap {gap}") }
    sheet.move(gap - 1 - sheet.selected)
    type_reading(edit sheet, reading)
  }

  Answered { exercise, sheet }
}

pub fn Answered.review(self) -> Review { Review.of(@sheet, @exercise.companions) }
