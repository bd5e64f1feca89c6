// The handbook as it's shown. It has every fact that the review relies on.
import ./hand { Habit }
import ./handbook { Part }
import ./letters
import ./picture
import ./prose { Paragraph, blank, heading, plain }
import ./styles

const indent = 2
const table_width = 72

// The whole handbook, beginning with this part. The others are needed too, even if they have no
// gap, since it may be only their words that show a habit.
pub fn opened_at(first: Part) -> List<Paragraph> {
  others = Part.all.filter(part => part != first)
  pointer = "The other parts are below, and their words show the same habits."
  section(first)
    + [plain(pointer, indent, styles.muted), blank(), heading("The letters, with their widths")]
    + specimens(first)
    + others.flat_map(part => [blank()] + section(part))
}

fn section(part: Part) -> List<Paragraph> {
  [heading("{part.title}, with the width of each word")]
    + stock_table(part)
    + rules(part)
    + [blank(), heading("A carver keeps to each of these habits always, or never")]
    + Habit.all.flat_map(habit => habit_entry(habit, part))
}

fn width_of(word: Str) -> Int { letters.width(letters.of_text(word)) }

fn with_widths(phrase: Str) -> Text {
  "{phrase} {phrase.words().map(word => "{width_of(word)}").join("+")}"
}

// Names are in order of width, since that's often all that's known of one.
fn stock_table(part: Part) -> List<Paragraph> {
  var stock = copy handbook.stock(part)
  if part is :forename | :surname { stock.sort_by(name => width_of(name)) }
  in_columns(stock.map(phrase => with_widths(phrase)), indent)
}

fn in_columns(cells: [Text], margin: Size) -> List<Paragraph> {
  cell_width = (cells.map(cell => cell.size).max() else panic("a table is empty")) + 2
  cells.chunks(table_width / cell_width).map(row => {
    plain(row.map(cell => cell.pad_end(cell_width)).join(""), margin)
  })
}

fn rules(part: Part) -> List<Paragraph> {
  if part.can_be_shared {
    [plain("If all three of the workshop's stones have the same one, so has this stone.")]
  } else if part == :dates {
    [
      plain(
        "The age is the year of death less the year of birth, or one less than that if the last birthday was still to come."
      ),
      plain(
        "A workshop's stones have years of death no more than {handbook.working_years} years apart."
      ),
      plain("No year or age begins with a 0."),
    ]
  } else {
    []
  }
}

// It's empty if the habit changes no word of this part.
fn habit_entry(habit: Habit, part: Part) -> List<Paragraph> {
  words = Set.of(handbook.stock(part).flat_map(phrase => phrase.words().list())).keys()
  changed = words.filter(word => habit.apply(word) != word)
  first = changed.first() else return []
  match habit {
    :old_spelling | :short_names => {
      forms = changed.map(word => "{with_widths(habit.apply(word))} for {word}")
      [plain("{habit.title}:", indent)] + in_columns(forms, 2 * indent)
    }
    :i_for_j | :v_for_u => {
      example = "{with_widths(first)} becomes {with_widths(habit.apply(first))}"
      [plain("{habit.title}: {example}, and so on", indent)]
    }
  }
}

fn specimens(part: Part) -> List<Paragraph> {
  rows = if part == :dates {
    ["0123456789", "ABCDEFGHIJKLM", "NOPQRSTUVWXYZ"]
  } else {
    ["ABCDEFGHIJKLM", "NOPQRSTUVWXYZ", "0123456789"]
  }

  rows.flat_map(row => {
    word = letters.of_text(row)
    widths = word.map(letter => "{letters.width([letter])}".pad_end(letters.width([letter])))
    picture.lettering(word).map(line => plain(line, indent))
      + [plain(widths.join(""), indent, styles.muted)]
  })
}
