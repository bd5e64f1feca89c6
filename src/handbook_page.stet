// The handbook's page for one part of an inscription. It has every fact that the review relies on.
import ./hand { Habit }
import ./handbook { Part }
import ./letters
import ./picture
import ./prose { Paragraph, blank, heading, plain }
import ./styles

const indent = 2
const table_width = 72

pub fn of_part(part: Part) -> List<Paragraph> {
  [heading("{part.title}, with the width of each word")]
    + stock_table(part)
    + rules(part)
    + [blank(), heading("A carver keeps to each of these habits always, or never")]
    + Habit.all.filter_map(habit => habit_entry(habit, part))
    + [blank(), heading("The letters, with their widths")]
    + specimens(part)
}

fn width_of(word: Str) -> Int { letters.width(letters.of_text(word)) }

fn with_widths(phrase: Str) -> Text {
  "{phrase} {phrase.words().map(word => "{width_of(word)}").join("+")}"
}

// Names are in order of width, since that's often all that's known of one.
fn stock_table(part: Part) -> List<Paragraph> {
  var stock = copy handbook.stock(part)
  if part is :forename | :surname { stock.sort_by(name => width_of(name)) }
  cells = stock.map(phrase => with_widths(phrase))
  cell_width = (cells.map(cell => cell.size).max() else panic("the stock is empty")) + 2
  cells.chunks(table_width / cell_width).map(row => {
    plain(row.map(cell => cell.pad_end(cell_width)).join(""), indent)
  })
}

fn rules(part: Part) -> List<Paragraph> {
  match part {
    :dates => [
      plain(
        "The age is the year of death less the year of birth, or one less than that if the last birthday was still to come."
      ),
      plain(
        "A workshop's stones have years of death no more than {handbook.working_years} years apart."
      ),
    ]
    :forename => []
    :opening | :surname | :description | :closing => [
      plain("If all three of the workshop's stones have the same one, so has this stone."),
    ]
  }
}

// Returns none if the habit changes no word of this part.
fn habit_entry(habit: Habit, part: Part) -> Paragraph? {
  words = Set.of(handbook.stock(part).flat_map(phrase => phrase.words().list())).keys()
  changed = words.filter(word => habit.apply(word) != word)
  first = try changed.first()
  detail = match habit {
    :old_spelling | :short_names => changed.map(word => with_widths(habit.apply(word))).join(", ")
    :i_for_j | :v_for_u =>
      "{with_widths(first)} becomes {with_widths(habit.apply(first))}, and so on"
  }

  plain("{habit.title}: {detail}", indent)
}

fn specimens(part: Part) -> List<Paragraph> {
  rows = if part == :dates {
    ["0123456789", "ABCDEFGHIJKLM", "NOPQRSTUVWXYZ"]
  } else {
    ["ABCDEFGHIJKLM", "NOPQRSTUVWXYZ", "0123456789"]
  }

  rows.flat_map(row => {
    word = letters.of_text(row)
    widths = word.map(letter => "{letters.width([letter])}".pad_end(letters.width([letter])))
    picture.lettering(word).map(line => plain(line, indent))
      + [plain(widths.join(""), indent, styles.muted)]
  })
}
