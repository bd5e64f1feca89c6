import random
import ./exercise
import ./samples { filled_in, worn_mary }
import ./weather { Wear }

// The three rows that have the forename.
fn forename_rows(frame: Frame) -> List<Text> {
  frame.text().lines()[4..7].map(row => row.char_list()[17..40].map(char => "{char}").join(""))
}

test "a stone shows its strokes, its wear and its stops" {
  expect forename_rows(of_stone(worn_mary()))
    == ["  █▄ ▄█ ░░░░░░░░░ █ █  ", "• █ ▀ █ ░░░░░░░░░  █  •", "  ▀   ▀ ░░░░░░░░░  ▀   "]
}

test "a reading is stippled where it's supposed, and solid where it's seen" {
  expect forename_rows(of_sheet(filled_in(worn_mary(), ["mary", "", ""])))
    == ["┃ █▄ ▄█ ⣤⠛⠛⣤·⣿⠛⠛⣤ █ █ ┃", "┃ █ ▀ █ ⣿⠛⠛⣿·⣿⠛⣿·  █  ┃", "┃ ▀   ▀ ⠛··⠛·⠛··⠛  ▀  ┃"]
}

test "a dot isn't chalked, and the letters on either side of it are" {
  expect forename_rows(of_sheet(filled_in(worn_mary(), ["ma.y", "", ""])))
    == ["┃ █▄ ▄█ ⣤⠛⠛⣤·░░░░ █ █ ┃", "┃ █ ▀ █ ⣿⠛⠛⣿·░░░░  █  ┃", "┃ ▀   ▀ ⠛··⠛·░░░░  ▀  ┃"]
  expect forename_rows(of_sheet(filled_in(worn_mary(), ["m.ry", "", ""])))
    == ["┃ █▄ ▄█ ░░░░░⣿⠛⠛⣤ █ █ ┃", "┃ █ ▀ █ ░░░░░⣿⠛⣿·  █  ┃", "┃ ▀   ▀ ░░░░░⠛··⠛  ▀  ┃"]
}

test "a letter after a dot isn't chalked if it has several places, or none" {
  expect forename_rows(of_sheet(filled_in(worn_mary(), [each("m.i.y", "m.rt"), "", ""])))
    == forename_rows(of_sheet(Sheet.new(worn_mary())))
}

test ".OOPER is chalked like COOPER, and the stone under its dot is left as it was" {
  worn = exercise.invent(44, :heavy).worn
  word = Sheet.new(worn).gaps[1].word
  row = 1 + word.line * band_count + each(0..band_count)
  [open, dots, whole] = ["", ".ooper", "cooper"].map(reading => {
    of_sheet(filled_in(worn, ["", reading])).text().lines()[row].char_list()
  }) else panic("there are three readings")

  first_o = 1 + word.start + 5
  expect dots == open[..first_o] + whole[first_o..] and dots != open and dots != whole
}

test "a wrong reading hides no stroke, and stays inside its gap" {
  expect forename_rows(of_sheet(filled_in(worn_mary(), ["wwww", "", ""])))
    == ["┃ █▄ ▄█ ⣿···⣿·⣿·· █ █ ┃", "┃ █×▀×█ ⣿⣤⠛⣤⣿·⣿⣤⠛××█××┃", "┃ ▀   ▀ ⠛···⠛·⠛·· ×▀× ┃"]
}

test "a worn foot still looks worn when it's read as an F" {
  // The F of IN MEMORY OF loses just the cells where an E would have its foot.
  var face = worn_mary()
  word = face.words[2]
  for column in word.end - 3..word.end - 1 { face.wear(column, 2) }
  feet = of_sheet(filled_in(face, ["of"])).text().lines()[3]
  expect feet != of_stone(worn_mary()).text().lines()[3]
}

// What each cell says of the stone, without colour: which stroke survives, or that it's smooth. Any
// other sign says neither.
fn surface_shown(frame: Frame) -> List<Char?> {
  frame.text().char_list().map(cell => match cell {
    '█' | '▀' | '▄' | ' ' => some(cell)
    '×' => some(' ')
    else => none
  })
}

test "no whole reading changes what looks cut, smooth or worn" (number: u32, wear: Wear) {
  worn = exercise.invent(number, wear).worn
  var rng = random.new(number), sheet = Sheet.new(worn)
  for _ in 0..sheet.gaps.size {
    for letter in rng.sample(letters.alphabet, rng.below(10)) { sheet.type_sign(letter) }
    sheet.move(1)
  }

  expect surface_shown(of_sheet(sheet)) == surface_shown(of_sheet(Sheet.new(worn)))
}

test "no partial reading changes what looks cut, smooth or worn" (number: u32, wear: Wear) {
  made = exercise.invent(number, wear)
  var rng = random.new(number), sheet = Sheet.new(made.worn)
  for _ in 0..sheet.gaps.size {
    for sign in samples.signs(made.original[sheet.current().index]) {
      sheet.type_sign(if rng.chance(0.3) { letters.dot } else { sign })
    }

    sheet.move(1)
  }

  expect surface_shown(of_sheet(sheet)) == surface_shown(of_sheet(Sheet.new(made.worn)))
  expect not of_sheet(sheet).text().contains("×")
}
