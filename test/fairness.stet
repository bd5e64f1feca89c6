// Checks that stones are fair, for the scripts that go through more of them than a test can.
import cores
import ../src/exercise
import ../src/letters
import ../src/marks
import ../src/review { Review }
import ../src/sheet { Sheet }
import ../src/weather { Wear }

// What's unfair about this stone, if anything.
fn complaint(number: Int, wear: Wear) -> Text? {
  made = exercise.invent(number, wear)
  for companion in made.companions {
    if companion.words.any(word => companion.read(word) is none) { return "a companion has a gap" }
  }

  for at, word in made.worn.words {
    cut = made.original[at]
    if not marks.fits(letters.of_text(cut), made.worn.traces(word)) { return "{cut} doesn't fit" }
  }

  if made.worn.words.all(word => made.worn.read(word) is not none) { return "it has no gap" }
  for finding in Review.of(Sheet.new(made.worn), made.companions).findings {
    cut = made.original[finding.gap.index]
    if not finding.supported.has(letters.of_text(cut)) { return "{cut} isn't supported" }
  }

  none
}

// Tries the stones from 1 to `last` in every wear, and returns an exit code.
pub fn check_stones(last: Int) -> u8 {
  stones =
    List.filled_by(last, at => at + 1).flat_map(number => Wear.all.map(wear => (number, wear)))
  complaints = cores.map(stones, ((number, wear)) => complaint(number, wear))
  for at, (number, wear) in stones {
    if complaints[at] is some(text) { Console.print("Stone {number}, {wear.name} wear: {text}") }
  }

  if complaints.all(text => text is none) { 0 } else { 1 }
}
