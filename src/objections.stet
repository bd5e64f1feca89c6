// What stands against a reading that fits the marks but isn't supported.
import ./evidence { Evidence }
import ./hand { Hand }
import ./handbook { Part }
import ./letters { Sign }
import ./marks
import ./stone { Stone }

// No gap for a year is wide enough for five digits.
const greatest_year = 9999

pub type Objection =
  // This is all that's said of a partial reading, whose fillings can each fail in their own way.
  | matches_nothing
  | not_in_handbook
  | against_habits
  | against_companions
  | against_rest_of_line
  | not_a_figure
  | against_dates
  | against_working_years

pub fn to_reading(
  reading: [Sign],
  part: Part,
  position: Size,
  found: Evidence,
  worn: Stone,
) -> Objection {
  if reading.has(letters.dot) { return :matches_nothing }
  word = letters.signs_to_text(reading)
  if handbook.is_figure(part, position) {
    to_figure(word, position, worn)
  } else if not is_stock_word(word, part, hand.all) {
    :not_in_handbook
  } else if not is_stock_word(word, part, found.hands()) {
    :against_habits
  } else if found.workshop.shared.has(part) {
    :against_companions
  } else {
    :against_rest_of_line
  }
}

// If the dates can add up with this figure, only the workshop's years can have ruled it out.
fn to_figure(word: Str, position: Size, worn: Stone) -> Objection {
  figure = word.to_int() else return :not_a_figure
  if word.starts_with("0") { return :not_a_figure }

  spaces = worn.words_of(:dates)
  [births, deaths, ages] = handbook.figure_positions.map(at => {
    Set.of(
      if at == position {
        [figure]
      } else {
        marks.numbers_that_fit(0, greatest_year, worn.traces(spaces[at]))
      }
    )
  }) else panic("the dates don't have three figures")

  adds_up = deaths.any(died => {
    ages.any(age => handbook.possible_lives(died, age).any(life => births.has(life.born)))
  })

  if adds_up { :against_working_years } else { :against_dates }
}

fn is_stock_word(word: Str, part: Part, hands: [Hand]) -> Bool {
  hands.any(carver => handbook.stock(part).any(phrase => carver.spell(phrase).has(word)))
}
