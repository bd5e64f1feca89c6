// A plain model of a careful recorder, who works out the supported readings from text alone: the
// handbook as it's printed, and the stones as they're drawn. It imports nothing of the program's,
// so that it shares none of its mistakes, and knows no fact that the learner isn't shown.

// Rows of characters: a letter, or the space between two stops.
type Drawing = List<List<Char>>

type Section { phrases: List<List<Text>> = [], can_be_shared: Bool = false }

pub type Handbook {
  // By title, as in "Openings".
  sections: Map<Text, Section> = Map(),
  // What each habit does to whole words, or to a letter.
  word_habits: Map<Text, Map<Text, Text>> = Map(),
  letter_habits: Map<Text, (Text, Text)> = Map(),
  letters: Map<Char, Drawing> = Map(),
  // How far the age can be below the difference of the years, and how far apart deaths can be.
  age_slack: Int = 0,
  years_apart: Int = 1000,
}

// The words of each cell in a row of a table.
fn cells(row: Str) -> List<List<Text>> {
  row.split_text("  ")
    .map(cell => cell.words().map(word => Text(word)))
    .filter(cell => cell.size > 0)
}

pub fn Handbook.read(lines: [Text]) -> Handbook {
  var book = Handbook {}, title = "", habit = "", is_in_stock = false
  for at, line in lines {
    words = line.words().list()
    if not line.starts_with("  ") { is_in_stock = false }
    if line.strip_suffix(", with the width of each word") is some(named) {
      title = named
      book.sections[title] = Section {}
      is_in_stock = true
    } else if is_in_stock {
      for cell in cells(line) {
        book.sections[title].phrases.push(copy cell[..cell.size - 1])
      }
    } else if line.starts_with("If all three of the workshop's stones have the same one") {
      book.sections[title].can_be_shared = true
    } else if line.contains("less the year of birth, or one less") {
      book.age_slack = 1
    } else if words is [.., "no", "more", "than", years, "years", "apart."] {
      book.years_apart = years.to_int() else panic("{years} isn't a number")
    } else if line.ends_with(", and so on") {
      book.letter_habits[words[..3].join(" ")] = (words[2][..1], words[0])
    } else if line.ends_with(":") {
      habit = line
    } else if line.starts_with("    ") and words.has("for") {
      for cell in cells(line) {
        book.word_habits.get_or_insert(habit, Map()).put(cell[3], cell[0])
      }
    } else if words.size > 0 and words.all(word => word.to_int() is not none) {
      book.learn_letters(lines[at - 3..at], words.filter_map(word => word.to_int()))
    }
  }

  book
}

// The specimens have no labels, but a recorder knows the order of the alphabet.
fn Handbook.learn_letters(edit self, rows: [Text], widths: [Int]) {
  names = if widths.size == 10 {
    "0123456789"
  } else if @letters.has('A') {
    "NOPQRSTUVWXYZ"
  } else {
    "ABCDEFGHIJKLM"
  }

  for at, name in names.char_list() {
    left = 2 + widths[..at].sum()
    @letters[name] =
      rows.map(row => copy (row + " ".repeat(80)).char_list()[left..left + widths[at]])
  }
}

fn Handbook.fits(self, word: Str, space: Drawing) -> Bool {
  var left = 0
  for letter in word.chars {
    drawn = @letters[letter]
    if left + drawn[0].size > space[0].size { return false }
    for row in 0..3 {
      for x, cut in drawn[row] {
        if space[row][left + x] != cut and space[row][left + x] != '░' { return false }
      }
    }

    left += drawn[0].size
  }

  left == space[0].size
}

fn Handbook.spell(self, plain: Str, habits: [Text]) -> Text {
  var word: Text = plain
  for habit, forms in @word_habits {
    if habits.has(habit) and forms.has(plain) { word = forms[plain] }
  }

  for habit, (usual, own) in @letter_habits {
    if habits.has(habit) { word = word.replace(usual, own) }
  }

  word
}

// The spaces on a stone, under the handbook's title for each part.
type Face = Map<Text, List<Drawing>>

fn read_face(picture: Str) -> Face {
  rows = picture.lines().filter(row => row.contains("│")).map(row => row.char_list())
  lines = rows.chunks(3).map(line => {
    stops = List.filled_by(line[1].size, x => x).filter(x => line[1][x] is '•' | '┃')
    List.filled_by(stops.size - 1, at => line.map(row => copy row[stops[at] + 2..stops[at + 1]]))
  })

  Map.of_pairs([
    ("Openings", lines[0]),
    ("Forenames", [lines[1][0]]),
    ("Surnames", [lines[1][1]]),
    ("Descriptions", lines[2]),
    ("Dates", lines[3] + lines[4]),
    ("Closings", lines[5]),
  ])
}

// The stock phrases, as a carver with these habits spells them, that fit a part of a stone.
fn Handbook.phrases_on(self, face: Face, title: Str, habits: [Text]) -> List<List<Text>> {
  var phrases = copy @sections[title].phrases, spaces = copy face[title]
  if title == "Dates" {
    phrases = [phrases.flat_map(word => word)]
    spaces = [spaces[0], spaces[2], spaces[4]]
  }

  phrases.map(words => words.map(word => @spell(word, habits))).filter(words => {
    words.size == spaces.size
      and List.filled_by(words.size, at => at).all(at => @fits(words[at], spaces[at]))
  })
}

// What this carver could have cut for a part of the worn stone. It's nothing if they couldn't have
// cut that part of the others.
fn Handbook.accounts(
  self,
  worn: Face,
  others: [Face],
  title: Str,
  habits: [Text],
) -> List<List<Text>> {
  theirs = others.map(face => @phrases_on(face, title, habits))
  if theirs.any(phrases => phrases.is_empty()) { return [] }
  is_shared = @sections[title].can_be_shared and theirs.all(phrases => phrases == theirs[0])
  @phrases_on(worn, title, habits).filter(phrase => not is_shared or theirs[0].has(phrase))
}

fn Handbook.numbers_in(self, space: Drawing) -> List<Int> {
  List.filled_by(2000, number => number).filter(number => @fits("{number}", space))
}

// Each year of birth, year of death and age that can go together on the worn stone.
fn Handbook.lives(self, worn: Face, others: [Face]) -> List<[Int; 3]> {
  known_deaths = others.flat_map(face => @numbers_in(face["Dates"][3]))
  births = @numbers_in(worn["Dates"][1])
  ages = @numbers_in(worn["Dates"][5])
  var lives = List<[Int; 3]>()
  for died in @numbers_in(worn["Dates"][3]) {
    if known_deaths.any(other => (died - other).abs() > @years_apart) { continue }
    for born in births {
      for age in ages {
        if 0 <= died - born - age <= @age_slack { lives.push([born, died, age]) }
      }
    }
  }

  lives
}

// Every set of habits that a carver could have.
fn Handbook.carvers(self) -> List<List<Text>> {
  var carvers: List<List<Text>> = [[]]
  for habit in @word_habits.keys() + @letter_habits.keys() {
    carvers = carvers + carvers.map(habits => habits + [habit])
  }

  carvers
}

fn tidied(readings: [Text]) -> List<Text> { Set.of(readings).keys().sorted() }

// The supported readings of each word on the worn stone, in alphabetical order.
pub fn Handbook.supported(self, worn_picture: Str, other_pictures: [Text]) -> List<List<Text>> {
  worn = read_face(worn_picture)
  others = other_pictures.map(picture => read_face(picture))

  // A lost name shows no habit, though the other stones' names still do.
  lost = @lost_titles(worn, others)
  carvers = @carvers().filter(habits => worn.all((title, _) => {
    if lost.has(title) {
      others.all(face => @phrases_on(face, title, habits).size > 0)
    } else {
      @accounts(worn, others, title, habits).size > 0
    }
  }))

  lives = @lives(worn, others)
  var readings = List<List<Text>>()
  for title, spaces in worn {
    accounts = carvers.flat_map(habits => @accounts(worn, others, title, habits))
    for at in 0..spaces.size {
      readings.push(
        tidied(
          if title != "Dates" {
            accounts.map(words => words[at])
          } else if at % 2 == 0 {
            accounts.map(words => words[at / 2])
          } else {
            lives.map(life => "{life[at / 2]}")
          }
        )
      )
    }
  }

  readings
}

// The indexes of the names that the guide calls lost, among all of the stone's words.
pub fn Handbook.lost_names(self, worn_picture: Str, other_pictures: [Text]) -> List<Int> {
  worn = read_face(worn_picture)
  forename = worn["Openings"].size
  @lost_titles(worn, other_pictures.map(picture => read_face(picture)))
    .map(title => if title == "Forenames" { forename } else { forename + 1 })
}

fn Handbook.lost_titles(self, worn: Face, others: [Face]) -> List<Text> {
  is_surname_shared = @carvers().any(habits => {
    theirs = others.map(face => @phrases_on(face, "Surnames", habits))
    theirs.all(names => names.size > 0 and names == theirs[0])
  })

  var lost = List<Text>()
  if is_bare(worn["Forenames"][0]) { lost.push("Forenames") }
  if is_bare(worn["Surnames"][0]) and not is_surname_shared { lost.push("Surnames") }
  lost
}

fn is_bare(space: Drawing) -> Bool { space.all(row => row.all(cell => cell is ' ' | '░')) }

// The index of the word that's between the bars, among all of the stone's words.
pub fn selected_word(picture: Str) -> Int {
  var earlier = 0
  for line in picture.lines().filter(row => row.contains("│")).chunks(3) {
    (before, rest) = line[1].cut_text("┃")
    if rest is not none { return earlier + before.count("•") }
    earlier += before.count("•") - 1
  }

  panic("no word is selected")
}

// The keys for the answer that the guide's table gives the most credit for. Where that's an open
// gap, it still restores what the readings have in common.
pub fn best_answer(guide: Str, readings: [Text]) -> Text {
  rows = guide.lines().map(line => line.words().filter_map(word => word.to_int()))
  [one, few, many] = rows.filter(numbers => numbers.size >= 3) else panic("there's no table")

  // The middle row begins with its range, as in "2 to 3 readings".
  row = if readings.size == 1 { one } else if readings.size <= few[1] { few } else { many }
  choices: List<Text> = [readings[0], readings[0] + "?", common_part(readings)]
  choices[row.last_items(3).find_max_by(credit => credit) else panic("the row is empty")]
}

// The letters that the readings agree on, with dots for the rest. It's empty if there are none.
fn common_part(readings: [Text]) -> Text {
  if readings.any(reading => reading.size != readings[0].size) { return "" }
  var common = ""
  for at, letter in readings[0].bytes {
    common.push(if readings.all(reading => reading[at] == letter) { letter } else { '.' })
  }

  if common.bytes.all(sign => sign == '.') { "" } else { common }
}
