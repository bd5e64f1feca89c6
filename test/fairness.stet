// Checks that stones are fair, for the scripts that go through more of them than a test can.
import cores
import ../src/exercise
import ../src/letters
import ../src/marks
import ../src/review { Finding, Review }
import ../src/sheet { Sheet }
import ../src/weather { Wear }

// What's unfair about this stone, if anything.
fn complaint(number: Int, wear: Wear) -> Text? {
  made = exercise.invent(number, wear)
  for companion in made.companions {
    if companion.words.any(word => companion.read(word) is none) { return "a companion has a gap" }
  }

  for at, word in made.worn.words {
    cut = made.original[at]
    if not marks.fits(letters.of_text(cut), made.worn.traces(word)) { return "{cut} doesn't fit" }
  }

  if made.worn.words.all(word => made.worn.read(word) is not none) { return "it has no gap" }

  var sheet = Sheet.new(made.worn)
  for finding in Review.of(sheet, made.companions).findings {
    cut = made.original[finding.gap.index]
    if not finding.supported.has(letters.of_text(cut)) { return "{cut} isn't supported" }
    answer_well(edit sheet, finding)
    sheet.move(1)
  }

  done = Review.of(sheet, made.companions)
  if done.credit() < done.possible_credit() { "it can't earn full credit" } else { none }
}

// Answers the selected gap as the guide teaches.
fn answer_well(edit sheet: Sheet, finding: Finding) {
  supported = finding.supported
  is_many = supported.size > 3
  if finding.is_lost_name or (is_many and supported.any(word => word.size != supported[0].size)) {
    return
  }

  for at, letter in supported[0] {
    differs = is_many and supported.any(word => word[at] != letter)
    sheet.type_sign(if differs { letters.dot } else { letter })
  }

  if supported.size is 2..=3 { sheet.toggle_query() }
}

// Tries the stones from 1 to `last` in every wear, and returns an exit code.
pub fn check_stones(last: Int) -> u8 {
  stones =
    List.filled_by(last, at => at + 1).flat_map(number => Wear.all.map(wear => (number, wear)))
  complaints = cores.map(stones, ((number, wear)) => complaint(number, wear))
  for at, (number, wear) in stones {
    if complaints[at] is some(text) { Console.print("Stone {number}, {wear.name} wear: {text}") }
  }

  if complaints.all(text => text is none) { 0 } else { 1 }
}
