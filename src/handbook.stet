// What a recorder knows before seeing any stone: the parts of an epitaph, and the stock wording of
// each. Everything here is in plain spelling, and is shown to the learner.

// In the order that they're carved. If a part can be shared, and the workshop's other stones all
// have the same words for it, so has the worn one.
pub table Part | title: Str     | can_be_shared: Bool {
  opening      | "Openings"     | true
  forename     | "Forenames"    | false
  surname      | "Surnames"     | true
  description  | "Descriptions" | true
  dates        | "Dates"        | false
  closing      | "Closings"     | true
}

// The stones of one workshop were all cut within this many years of each other.
pub const working_years = 30

// The stock for the dates has just the words that go between the figures.
pub fn stock(part: Part) -> [Text] {
  match part {
    :opening => openings
    :forename => forenames
    :surname => surnames
    :description => descriptions
    :dates => date_words
    :closing => closings
  }
}

const openings: List<Text> = [
  "BENEATH LIES", "HERE LIES", "HERE RESTS", "HERE SLEEPS", "IN HONOUR OF", "IN MEMORY OF",
  "REMEMBER", "SACRED TO", "THE BODY OF", "THE GRAVE OF", "THE TOMB OF",
]

const forenames: List<Text> = [
  "ALICE", "ANN", "ARTHUR", "BENJAMIN", "EDMUND", "EDWARD", "ELIZABETH", "ELLEN", "EMMA", "GEORGE",
  "HANNAH", "HELEN", "HENRY", "HUGH", "JACOB", "JAMES", "JANE", "JOAN", "JOHN", "JOSEPH", "JUDITH",
  "LUCY", "LUKE", "MARGARET", "MARK", "MARTHA", "MARY", "ROBERT", "RUTH", "SAMUEL", "SARAH",
  "SUSAN", "THOMAS", "WILLIAM",
]

const surnames: List<Text> = [
  "BAKER", "BALL", "BELL", "BUTLER", "CARTER", "COOK", "COOPER", "CUTLER", "FOX", "FULLER", "HALE",
  "HALL", "HILL", "HOOPER", "HUNT", "JONES", "JOYCE", "JUDD", "MASON", "MILLER", "PORTER", "POTTER",
  "TURNER", "WARD", "WEBB", "WOOD",
]

const descriptions: List<Text> = [
  "A DEAR FRIEND", "A JUST SOUL", "A KIND FRIEND", "A KIND PARENT", "A TRUE FRIEND", "LATE OF BATH",
  "LATE OF HULL", "LATE OF LEEDS", "LATE OF YORK", "MUCH BELOVED", "MUCH MOURNED", "OF THIS PARISH",
  "OF THIS PLACE", "OF THIS TOWN",
]

const date_words: List<Text> = ["BORN", "DIED", "AGED"]

const closings: List<Text> = [
  "AT PEACE", "AT REST", "GOD IS JUST", "GOD IS LOVE", "GONE TO GLORY", "GONE TO REST",
  "MEMENTO MORI", "REST IN HOPE", "REST IN PEACE", "SLEEP IN PEACE", "TIME FLIES", "WITH THE JUST",
  "WITH THE LORD",
]

pub data Life { born: Int, died: Int, age: Int }

// Someone who died before that year's birthday is a year younger than the years suggest.
pub spec fn Life.adds_up(self) -> Bool { @age == @died - @born or @age == @died - @born - 1 }

pub fn possible_lives(died: Int, age: Int) -> [Life; 2] {
  claim every life: Life {
    result.has(life) == (life.died == died and life.age == age and life.adds_up())
  }

  [Life { born: died - age, died, age }, Life { born: died - age - 1, died, age }]
}

pub fn Life.phrase(self) -> Text { "BORN {@born} DIED {@died} AGED {@age}" }

// Where the figures come among the words of that phrase.
const birth_year_position = 1
pub const death_year_position = 3
pub const age_position = 5
pub const figure_positions = [birth_year_position, death_year_position, age_position]

pub fn is_figure(part: Part, position: Size) -> Bool {
  part == :dates and figure_positions.has(position)
}
