// Worn words, made by hand for the tests.
import ./epitaph { Epitaph }
import ./hand { Hand }
import ./handbook { Life }
import ./letters
import ./marks { Trace }

// Carves a word and wears it. `wear` has a character for each column: `#` wears all of it, `^`, `-`
// and `_` wear its top, middle or bottom, and `.` spares it. Columns past its end are spared.
pub fn worn(word: Str, wear: Str) -> List<Trace> {
  var traces = letters.carve(letters.of_text(word)).map(column => marks.fresh(column))
  for x, sign in wear.bytes {
    for band, band_sign in "^-_".bytes {
      if sign == '#' or sign == band_sign { traces[x][band] = :worn }
    }
  }

  traces
}

pub fn lost(word: Str) -> List<Trace> {
  worn(word, "#".repeat(letters.width(letters.of_text(word))))
}

pub const mary = Epitaph {
  opening: "IN MEMORY OF",
  forename: "MARY",
  surname: "HALL",
  description: "LATE OF YORK",
  life: Life { born: 1721, died: 1780, age: 59 },
  closing: "REST IN PEACE",
}

pub const plain_hand = Hand { habits: [] }
