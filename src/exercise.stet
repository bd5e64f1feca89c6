// Invents a workshop, three of its better-preserved stones, and a worn one to restore.
import random { Rng }
import ./epitaph { Epitaph }
import ./hand
import ./handbook { Life, Part, working_years }
import ./stone { Stone }
import ./weather { Wear }

pub const companion_count = 3

const earliest_workshop = 1660
const latest_workshop = 1850
const youngest = 18
const oldest = 95

// `original` has what the carver cut for each of the worn stone's words. It's shown after the
// review, and plays no part in it.
pub data Exercise { worn: Stone, companions: List<Stone>, original: List<Text> }

pub fn invent(number: Int, wear: Wear) -> Exercise {
  var rng = random.new(number)
  carver = hand.all[rng.below(hand.all.size)]
  wordings = invent_epitaphs(edit rng).map(text => text.wording(carver))
  companions =
    wordings[..companion_count].map(words => weather.sheltered(stone.carve(words), edit rng))
  wording = wordings[companion_count]
  Exercise {
    worn: weather.weathered(stone.carve(wording), wear, edit rng),
    companions,
    original: wording.map(word => word.text),
  }
}

// The companions' epitaphs, and then the worn stone's.
fn invent_epitaphs(edit rng: Rng) -> List<Epitaph> {
  first_year = rng.between(earliest_workshop, latest_workshop)
  openings = choose_phrases(:opening, edit rng)
  forenames = rng.sample(handbook.stock(:forename), companion_count + 1)
  surnames = choose_phrases(:surname, edit rng)
  descriptions = choose_phrases(:description, edit rng)
  closings = choose_phrases(:closing, edit rng)
  List.filled_by(companion_count + 1, at => Epitaph {
    opening: openings[at],
    forename: forenames[at],
    surname: surnames[at],
    description: descriptions[at],
    life: invent_life(first_year, edit rng),
    closing: closings[at],
  })
}

// A phrase for each stone. The handbook promises that one which all of the companions share is on
// the worn stone too, so that has to hold even if they share it by chance.
fn choose_phrases(part: Part, edit rng: Rng) -> List<Text> {
  stock = handbook.stock(part)
  chosen = List.filled_by(companion_count + 1, _ => stock[rng.below(stock.size)])
  is_shared = chosen[..companion_count].all(phrase => phrase == chosen[0]) or rng.chance(0.35)
  if is_shared { List.filled(chosen.size, chosen[0]) } else { chosen }
}

fn invent_life(first_year: Int, edit rng: Rng) -> Life {
  died = first_year + rng.between(0, working_years)
  handbook.possible_lives(died, rng.between(youngest, oldest))[rng.below(2)]
}
