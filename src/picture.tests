import ./samples { filled_in, worn_mary }

// The three rows that have the forename.
fn forename_rows(frame: Frame) -> List<Text> {
  frame.text().lines()[4..7].map(row => row.char_list()[17..40].map(char => "{char}").join(""))
}

test "a stone shows its strokes, its wear and its stops" {
  expect forename_rows(of_stone(worn_mary()))
    == ["  █▄ ▄█ ░░░░░░░░░ █ █  ", "• █ ▀ █ ░░░░░░░░░  █  •", "  ▀   ▀ ░░░░░░░░░  ▀   "]
}

test "a reading is dotted where it's supposed, and solid where it's seen" {
  expect forename_rows(of_sheet(filled_in(worn_mary(), ["mary", "", ""])))
    == ["┃ █▄ ▄█ ⣤⠛⠛⣤ ⣿⠛⠛⣤ █ █ ┃", "┃ █ ▀ █ ⣿⠛⠛⣿ ⣿⠛⣿   █  ┃", "┃ ▀   ▀ ⠛  ⠛ ⠛  ⠛  ▀  ┃"]
}

test "a wrong reading hides no stroke, and stays inside its gap" {
  expect forename_rows(of_sheet(filled_in(worn_mary(), ["wwww", "", ""])))
    == ["┃ █▄ ▄█ ⣿   ⣿ ⣿   █ █ ┃", "┃ █×▀×█ ⣿⣤⠛⣤⣿ ⣿⣤⠛××█××┃", "┃ ▀   ▀ ⠛   ⠛ ⠛   ×▀× ┃"]
}
