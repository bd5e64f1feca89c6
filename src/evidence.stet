// Works out which readings the evidence supports. It's given only what the learner can see.
import ./hand { Hand }
import ./handbook { Part, age_position, death_year_position }
import ./letters { Letter, carved }
import ./marks { could_become }
import ./stone { Stone }
import ./workshop { Workshop }

// The words of one part of the inscription, as they might have been cut.
pub type Account = List<List<Letter>>

// For each part, every account in one hand that fits the marks, the handbook and the workshop.
type Accounts = Map<Part, List<Account>>

// Someone who could have cut the worn stone.
pub data Carver { hand: Hand, accounts: Accounts }

// `workshop` is what the other stones show by themselves. `carvers` has those of its hands that the
// worn stone doesn't rule out.
pub data Evidence { workshop: Workshop, carvers: List<Carver> }

// No gap for an age is wide enough for three digits.
pub const greatest_age = 99

// Each word of the account fits its own space.
pub spec fn fits_spaces(account: [[Letter]], spaces: [stone.Word], worn: Stone) -> Bool {
  account.size == spaces.size
    and every at, space in spaces { could_become(carved(account[at]), worn.traces(space)) }
}

pub spec fn Evidence.fits(self, worn: Stone) -> Bool {
  every carver in @carvers { all_fit(carver.accounts, worn) }
}

spec fn all_fit(accounts: Accounts, worn: Stone) -> Bool {
  every part, of_part in accounts {
    every account in of_part { fits_spaces(account, worn.words_of(part), worn) }
  }
}

// The evidence that a review goes by. A lost name needn't be the handbook's, so it shows no habit.
pub fn weigh(worn: Stone, companions: [Stone]) -> Evidence {
  claim result.fits(worn)

  known = workshop.study(companions)
  showing_habits = Part.all.filter(part => not known.has_lost_name(part, worn))
  weigh_with_habits_from(showing_habits, worn, known)
}

// These parts of the worn stone are taken to be in the handbook's words, so a hand is ruled out if
// it has no account of one of them.
pub fn weigh_with_habits_from(parts: [Part], worn: Stone, take known: Workshop) -> Evidence {
  claim result.fits(worn)

  carvers = known.hands.filter_map(hand => carver_with(hand, parts, worn, known))
  Evidence { workshop: known, carvers }
}

// It's none if the hand is ruled out.
fn carver_with(hand: Hand, showing_habits: [Part], worn: Stone, known: Workshop) -> Carver? {
  claim if result is some(carver) { all_fit(carver.accounts, worn) }

  var accounts: Accounts = Map()
  for part in Part.all {
    of_part = accounts_in_hand(hand, part, worn, known)
    if of_part.is_empty() and showing_habits.has(part) { return none }
    accounts[part] = of_part
  }

  Carver { hand, accounts }
}

pub fn Evidence.hands(self) -> List<Hand> { @carvers.map(carver => carver.hand) }

fn distinct<T: Key + Copy>(items: [T]) -> List<T> { Set.of(items).keys() }

fn accounts_in_hand(hand: Hand, part: Part, worn: Stone, known: Workshop) -> List<Account> {
  claim every account in result { fits_spaces(account, worn.words_of(part), worn) }

  phrases = if part == :dates { likely_dates(worn, known) } else { copy handbook.stock(part) }
  spaces = worn.words_of(part)
  phrases
    .map(phrase => hand.spell(phrase))
    .filter(words => if known.shared.get(part) is some(shared) { words == shared } else { true })
    .map(words => words.map(word => letters.of_text(word)))
    .filter(account => fits_all(account, spaces, worn))
}

fn fits_all(account: Account, spaces: [stone.Word], worn: Stone) -> Bool {
  claim result == fits_spaces(account, spaces, worn)

  if account.size != spaces.size { return false }
  for at, space in spaces {
    if not marks.fits(account[at], worn.traces(space)) { return false }
  }

  true
}

// Every set of dates that adds up, and whose year of death and age fit their marks.
fn likely_dates(worn: Stone, known: Workshop) -> List<Text> {
  spaces = worn.words_of(:dates)
  years = marks.numbers_that_fit(
    known.first_year,
    known.last_year,
    worn.traces(spaces[death_year_position]),
  )
  ages = marks.numbers_that_fit(0, greatest_age, worn.traces(spaces[age_position]))
  years.flat_map(
    died => ages.flat_map(age => handbook.possible_lives(died, age).map(life => life.phrase()))
  )
}

// The supported readings of the word at this position in a part, in alphabetical order.
pub fn Evidence.readings(self, part: Part, position: Size) -> List<List<Letter>> {
  // The credit depends on how many there are, so none may be missed or counted twice.
  claim every reading: List<Letter> {
    result.has(reading) == any carver in @carvers {
      any account in carver.accounts[part] { account[position] == reading }
    }
  }

  claim result.all_distinct(reading => reading)

  distinct(@carvers.flat_map(carver => carver.accounts[part].map(account => account[position])))
    .sorted()
}

// What narrows a word's readings, besides the marks.
pub type Basis = stock | shared_phrase(Text) | arithmetic(first_year: Int, last_year: Int)

pub fn Evidence.basis(self, part: Part, position: Size) -> Basis {
  if handbook.is_figure(part, position) {
    :arithmetic(@workshop.first_year, @workshop.last_year)
  } else if @workshop.shared.get(part) is some(shared) {
    :shared_phrase(shared.join(" "))
  } else {
    :stock
  }
}
