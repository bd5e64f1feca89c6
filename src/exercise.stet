// Invents a workshop, three of its better-preserved stones, and a worn one to restore.
import random { Rng }
import ./credit
import ./epitaph { Epitaph }
import ./evidence
import ./hand
import ./handbook { Life, Part, working_years }
import ./stone { Stone }
import ./weather { Wear }
import ./workshop

pub const companion_count = 3

// A random stone has a number that's short enough to pass on.
pub const greatest_random_stone = 9999

const earliest_workshop = 1660
const latest_workshop = 1850
const youngest = 18
const oldest = 95
const weathering_tries = 6

// `original` has what the carver cut for each of the worn stone's words. It's shown after the
// review, and plays no part in it.
pub data Exercise {
  number: Int,
  wear: Wear,
  worn: Stone,
  companions: List<Stone>,
  original: List<Text>,
}

pub fn invent(number: Int, wear: Wear) -> Exercise {
  var rng = random.new(number)
  carver = hand.all[rng.below(hand.all.size)]
  wordings = invent_epitaphs(edit rng).map(text => text.wording(carver))
  companions =
    wordings[..companion_count].map(words => weather.sheltered(stone.carve(words), edit rng))
  wording = wordings[companion_count]
  Exercise {
    number,
    wear,
    worn: wear_instructively(stone.carve(wording), wear, companions, edit rng),
    companions,
    original: wording.map(word => word.text),
  }
}

// Most wear leaves just one reading of each gap, and the lesson is in the gaps that have two or
// three. So this tries a few times for such a gap. It doesn't insist, or the learner could count on
// one.
fn wear_instructively(fresh: Stone, wear: Wear, companions: [Stone], edit rng: Rng) -> Stone {
  claim result.is_worn_from(fresh)

  for _ in 1..weathering_tries {
    worn = weather.weathered(fresh, wear, edit rng)
    if has_close_call(worn, companions) { return worn }
  }

  weather.weathered(fresh, wear, edit rng)
}

// Here every part shows habits, even a lost name, though a review learns none from one. This only
// picks among tries at weathering, and another rule would change the stone that some numbers give.
fn has_close_call(worn: Stone, companions: [Stone]) -> Bool {
  found = evidence.weigh_with_habits_from(Part.all, worn, workshop.study(companions))
  for part in Part.all {
    for position in 0..worn.words_of(part).size {
      if 1 < found.readings(part, position).size <= credit.most_worth_naming { return true }
    }
  }

  false
}

// If the companions all have one phrase, so has the worn stone.
spec fn sharing_holds(phrases: [Text]) -> Bool {
  phrases.size == 4 and if phrases[0] == phrases[1] == phrases[2] { phrases[3] == phrases[0] }
}

// The companions' epitaphs, and then the worn stone's. The review takes the handbook at its word,
// so a stone is fair only if these keep all of its promises.
fn invent_epitaphs(edit rng: Rng) -> List<Epitaph> {
  claim result.size == companion_count + 1
  claim every text in result { text.is_from_stock() and text.life.adds_up() }
  claim every a in result {
    every b in result { a.life.died - b.life.died <= working_years }
  }

  // The review tries no greater age than this.
  claim every text in result { 0 <= text.life.age <= evidence.greatest_age }

  claim every part: Part {
    if part.can_be_shared { sharing_holds(result.map(text => text.phrase(part))) }
  }

  first_year = rng.between(earliest_workshop, latest_workshop)
  openings = choose_phrases(:opening, edit rng)
  forenames = rng.sample(handbook.stock(:forename), companion_count + 1)
  surnames = choose_phrases(:surname, edit rng)
  descriptions = choose_phrases(:description, edit rng)
  closings = choose_phrases(:closing, edit rng)
  List.filled_by(companion_count + 1, at => Epitaph {
    opening: openings[at],
    forename: forenames[at],
    surname: surnames[at],
    description: descriptions[at],
    life: invent_life(first_year, edit rng),
    closing: closings[at],
  })
}

// A phrase for each stone. The handbook promises that one which all of the companions share is on
// the worn stone too, so that has to hold even if they share it by chance.
fn choose_phrases(part: Part, edit rng: Rng) -> List<Text> {
  claim sharing_holds(result) and every phrase in result { handbook.stock(part).has(phrase) }

  stock = handbook.stock(part)
  chosen = List.filled_by(companion_count + 1, _ => stock[rng.below(stock.size)])
  is_shared = chosen[..companion_count].all(phrase => phrase == chosen[0]) or rng.chance(0.35)
  if is_shared { List.filled(chosen.size, chosen[0]) } else { chosen }
}

fn invent_life(first_year: Int, edit rng: Rng) -> Life {
  claim first_year <= result.died <= first_year + working_years
  claim youngest <= result.age <= oldest and result.adds_up()

  died = first_year + rng.between(0, working_years)
  handbook.possible_lives(died, rng.between(youngest, oldest))[rng.below(2)]
}
