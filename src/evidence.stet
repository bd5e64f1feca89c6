// Works out which readings the evidence supports. It's given only what the learner can see.
import ./hand { Hand }
import ./handbook { Part, age_position, death_year_position }
import ./letters { Letter, carved }
import ./marks { could_become }
import ./stone { Stone }
import ./workshop { Workshop }

// The words of one part of the inscription, as they might have been cut.
pub type Account = List<List<Letter>>

// For each part, every account that one carver could have cut.
type Accounts = Map<Part, List<Account>>

// For each of the workshop's hands, the accounts that fit the marks, the handbook and the workshop
// together. Only a lost name can have none.
pub data Evidence { workshop: Workshop, by_hand: List<Accounts> }

// No gap for an age is wide enough for three digits.
pub const greatest_age = 99

// Each word of the account fits its own space.
pub spec fn fits_spaces(account: [[Letter]], spaces: [stone.Word], worn: Stone) -> Bool {
  account.size == spaces.size
    and every at, space in spaces { could_become(carved(account[at]), worn.traces(space)) }
}

pub spec fn Evidence.fits(self, worn: Stone) -> Bool {
  every accounts in @by_hand { all_fit(accounts, worn) }
}

spec fn all_fit(accounts: Accounts, worn: Stone) -> Bool {
  every part, of_part in accounts {
    every account in of_part { fits_spaces(account, worn.words_of(part), worn) }
  }
}

pub fn weigh(worn: Stone, companions: [Stone]) -> Evidence {
  claim result.fits(worn)

  var known = workshop.study(companions)

  // The worn stone shows habits too: a hand is ruled out if it can't account for some part of it.
  // A lost name needn't be the handbook's, so any hand could have cut it.
  known.hands = known.hands.filter(carver => Part.all.all(part => {
    is_lost(part, worn, known) or not accounts_in_hand(carver, part, worn, known).is_empty()
  }))

  by_hand = known.hands.map(carver => accounts_of(carver, worn, known))
  Evidence { workshop: known, by_hand }
}

fn is_lost(part: Part, worn: Stone, known: Workshop) -> Bool {
  worn.words_of(part).any(word => known.is_lost_name(part, worn.traces(word)))
}

fn accounts_of(carver: Hand, worn: Stone, known: Workshop) -> Accounts {
  claim all_fit(result, worn)

  Map.of(Part.all, part => (part, accounts_in_hand(carver, part, worn, known)))
}

fn distinct<T: Key + Copy>(items: [T]) -> List<T> { Set.of(items).keys() }

fn accounts_in_hand(carver: Hand, part: Part, worn: Stone, known: Workshop) -> List<Account> {
  claim every account in result { fits_spaces(account, worn.words_of(part), worn) }

  phrases = if part == :dates { likely_dates(worn, known) } else { copy handbook.stock(part) }
  spaces = worn.words_of(part)
  phrases
    .map(phrase => carver.spell(phrase))
    .filter(words => if known.shared.get(part) is some(shared) { words == shared } else { true })
    .map(words => words.map(word => letters.of_text(word)))
    .filter(account => fits_all(account, spaces, worn))
}

fn fits_all(account: Account, spaces: [stone.Word], worn: Stone) -> Bool {
  claim result == fits_spaces(account, spaces, worn)

  if account.size != spaces.size { return false }
  for at, space in spaces {
    if not marks.fits(account[at], worn.traces(space)) { return false }
  }

  true
}

// Every set of dates that adds up, and whose year of death and age fit their marks.
fn likely_dates(worn: Stone, known: Workshop) -> List<Text> {
  spaces = worn.words_of(:dates)
  years = marks.numbers_that_fit(
    known.first_year,
    known.last_year,
    worn.traces(spaces[death_year_position]),
  )
  ages = marks.numbers_that_fit(0, greatest_age, worn.traces(spaces[age_position]))
  years.flat_map(
    died => ages.flat_map(age => handbook.possible_lives(died, age).map(life => life.phrase()))
  )
}

// The supported readings of the word at this position in a part, in alphabetical order.
pub fn Evidence.readings(self, part: Part, position: Size) -> List<List<Letter>> {
  // The credit depends on how many there are, so none may be missed or counted twice.
  claim every reading: List<Letter> {
    result.has(reading) == any accounts in @by_hand {
      any account in accounts[part] { account[position] == reading }
    }
  }

  claim result.all_distinct(reading => reading)

  distinct(@by_hand.flat_map(accounts => accounts[part].map(account => account[position]))).sorted()
}

// What narrows a word's readings, besides the marks.
pub type Basis = stock | shared_phrase(Text) | arithmetic(first_year: Int, last_year: Int)

pub fn Evidence.basis(self, part: Part, position: Size) -> Basis {
  if handbook.is_figure(part, position) {
    :arithmetic(@workshop.first_year, @workshop.last_year)
  } else if @workshop.shared.get(part) is some(shared) {
    :shared_phrase(shared.join(" "))
  } else {
    :stock
  }
}
