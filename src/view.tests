// A Session runs the view with no terminal. Unless a test names a numbered stone, it's on Mary's,
// whose gaps were cut as MARY, YORK and 59.
import ./exercise
import ./name_index { Entry }
import ./recorder { Handbook }
import ./review
import ./samples
import ./transcript { Answer }
import ./weather { Wear }

const left = "\x1b[D"
const right = "\x1b[C"
const up = "\x1b[A"
const down = "\x1b[B"
const page_down = "\x1b[6~"
const back_tab = "\x1b[Z"
const delete = "\x1b[3~"
const escape = "\x1b"

const smallest = (78, 24)

type Player { state: App, session: ui.Session }

fn Player.new(size: (Int, Int) = (80, 24)) -> Player {
  Player { state: App.new(samples.mary_exercise()), session: ui.Session.new(size) }
}

fn Player.on_stone(number: Int, wear: Wear) -> Player {
  Player { ..Player.new(), state: App.new(exercise.invent(number, wear)) }
}

// Returns the text on the screen after these keys are typed.
fn Player.press(edit self, keys: Str) -> Text {
  @session.send_keys(keys, uses_alt: false)
  edit state = @state
  @session.render((edit provider) => with ui.View = edit provider { show(edit state) }).text()
}

fn screen_after(keys: Str, size: (Int, Int) = (80, 24)) -> Text {
  var player = Player.new(size)
  player.press(keys)
}

test "the whole stone and its prompt fit on an ordinary terminal" {
  rows = screen_after("").lines()
  expect rows[1].contains("╭") and rows[20].contains("┘")
  expect rows[21].contains("Gap 1 of 3, 20 wide") and rows[23].contains("Esc quit")
}

test "the screen says how a reading stands against the marks as it's typed" {
  expect screen_after("ma").contains("It leaves 9 columns of the gap empty.")
  expect screen_after("mary").contains("It fits the marks.")
  expect screen_after("maryy").contains("It overruns the gap by 4 columns.")
  expect screen_after("maryy\x7f").contains("It fits the marks.")
  expect screen_after("mare").contains("It needs a stroke where the stone is smooth.")
  expect screen_after("l").contains("It leaves out a stroke that survives.")
}

test "a full stop types a dot, and the smallest screen has room to say how it stands" {
  to_page = each("", "\t")
  for (keys, said) in [
    ("", "A dot is an unknown letter."),
    ("m.", "With letters that suit the marks, it leaves at least 8 columns empty."),
    ("m..y", "It fits the marks. Press ? if it rules out a reading that would do as well."),
    ("m...", "It has a dot where the letter can be read."),
    ("mary.", "It overruns the gap by at least 2 columns."),
    ("m.rt", "No letters in place of its dots make it fit."),
  ] {
    shown = screen_after(to_page + keys, smallest)
    expect shown.contains(said) and shown.contains("wide: {keys.upper_ascii()}".trim())
    expect shown.contains(". unknown") and shown.contains("Esc quit")
  }
}

test "Enter goes on from a partial reading only if it fits" {
  var player = Player.on_stone(4, :moderate)
  expect player.press(right.repeat(4) + "177...\r").contains("Gap 5 of")
  expect not player.press("{delete}178.\r").contains("Gap 5 of")
}

test "Backspace erases a letter, whichever of its two codes the terminal sends" {
  to_page = each("", "\t")
  expect screen_after(to_page + "mary" + each("\x7f", "\x08")) == screen_after(to_page + "mar")
}

test "Enter goes on only from a reading that fits, or from an open gap" {
  expect screen_after("mary\r").contains("Gap 2 of 3")
  expect screen_after("\r").contains("Gap 2 of 3")
  expect screen_after("mar\r").contains("Gap 1 of 3")
}

test "each gap keeps its reading until it's cleared" {
  expect screen_after("mary?{right}{right}aGé d{left}{left}").contains("wide: MARY (?)")
  expect screen_after("{left}{left}aGé d").contains("wide: AGD")
  expect screen_after("mary?{delete}") == screen_after("")
}

test "Up and Down choose a gap on the Stone page, and come round at the ends" {
  var player = Player.on_stone(21, :heavy)
  expect player.press(up).contains("Gap 10 of 10")
  expect player.press(down).contains("Gap 1 of 10")
}

test "text that the terminal sends as a paste types nothing" {
  var player = Player.on_stone(21, :heavy)
  before = player.press("")
  expect player.press("\x1b[200~MARY\x1b[201~") == before
  expect player.press("MARY").contains("wide: MARY")
}

test "Esc asks before quitting, and the answer isn't typed into the gap" {
  var player = Player.new()
  expect player.press(escape).contains("Stop for today?")
  expect player.press("xn") == screen_after("") and not player.session.has_quit()
  _ = player.press("{escape}y")
  expect player.session.has_quit()
}

test "a window that's too small says so, and takes no readings" {
  var player = Player.new(each((77, 24), (80, 23)))
  expect player.press("ma").contains("A stone needs 78 columns and 24 rows.")
  player.session.resize((80, 24))
  expect player.press("") == screen_after("")
}

test "the handbook opens at the selected gap's part, and takes readings too" {
  expect screen_after("\t").contains("Forenames")
  expect screen_after("\tmary").contains("⣤⠛⠛⣤·⣿⠛⠛⣤")
  expect screen_after("\tmary\r").contains("Descriptions")
  expect screen_after("\tmary{back_tab}") == screen_after("mary")
}

test "the handbook scrolls down to the alphabet" {
  nop = "█▄ █ ▄▀▀▄ █▀▀▄ ▄▀▀▄"
  expect not screen_after("\t").contains(nop) and screen_after("\t" + down.repeat(20)).contains(nop)
}

test "the handbook has the spellings of parts that have no gap" {
  // The gaps are in the forename and the description. Only words of other parts, such as THE and
  // DIED, show that this carver wouldn't have cut KYND.
  var player = Player.on_stone(918, :light)
  var shown = player.press("\t")
  for _ in 0..8 { shown.add(player.press(page_down)) }
  expect shown.contains("YE 8 for THE") and shown.contains("DYED 18 for DIED")
}

test "the workshop's page goes round its three stones, and takes no readings" {
  expect screen_after("\t\t").contains("Stone 1 of 3")
  expect screen_after("\t\t{left}").contains("Stone 3 of 3")
  expect screen_after("\t\t{right}").lines()[..21] != screen_after("\t\t").lines()[..21]
  expect screen_after("\t\tmary{back_tab}{back_tab}") == screen_after("")
}

// Restores the whole stone soundly, which leads to the transcript.
const careful = "mary\ryork?\r58?\r"

test "the last gap leads to the transcript, which gives no verdicts away" {
  draft = screen_after(careful)
  expect draft.contains("M[AR]Y HALL") and draft.contains("AGED [58](?)")
  expect not draft.contains("evidence")
}

test "handing in has to be confirmed, and brings the review" {
  expect screen_after("{careful}\r\r\t").contains("Hand in this transcript?")
  expect screen_after("{careful}\rn") == screen_after(careful)
  expect screen_after("{careful}\ry").contains("Stone 1, light wear: 12 of 12")
}

test "a sheet that's handed in can be looked at, and not changed" {
  looking = screen_after("{careful}\ry\t\t")
  expect looking.contains("Handed in, for 4 of 4. Soundly restored.")
  expect screen_after("{careful}\ry\t\tx?\x7f\x7f{delete}") == looking
}

test "Esc says what quitting would lose, and a capital Y or N does what a small one does" {
  var player = Player.on_stone(21, :heavy)
  stone_shown = player.press("")
  expect player.press(escape).contains("This stone's readings will be lost.")
  expect player.press("N") == stone_shown

  review_shown = player.press("\t\t\t\rY")
  expect review_shown.contains("Stone 21, heavy wear: ")
  expect player.press(escape).contains("Your reviews will be printed.")
  expect player.press("N") == review_shown
  expect player.press("N").contains("No. 22, heavy wear")
}

test "Enter goes on from a reading that doesn't fit only once it's handed in" {
  var player = Player.on_stone(21, :heavy)
  expect player.press("ALI\r").contains("Gap 1 of 10")
  expect player.press("\t\t\t\ry\t\t").contains("Handed in, for 0 of 4. Your reading didn't fit.")
  expect player.press("\r").contains("Gap 2 of 10")
}

test "good work leads on to a stone that's more worn, and the reviews are kept" {
  var player = Player.new()
  expect player.press("{careful}\ryn").contains("No. 2, moderate wear")
  expect player.state.finished.size == 1 and player.state.review is none
  expect screen_after("\r\r\r\ryn").contains("No. 2, light wear")
}

const some_keys: List<Text> = [
  "\r",
  "\r",
  "\r",
  "\t",
  back_tab,
  left,
  right,
  down,
  delete,
  escape,
  "\x7f",
  "?",
  ".",
  "y",
  "n",
  "m",
  "5",
]

test "whatever is pressed, a stone is reviewed once, as it was handed in" (choices: List<u8>) {
  var player = Player.new()
  _ = player.press(each("", careful))
  for choice in choices.first_items(30) {
    _ = player.press(some_keys[choice % some_keys.size])
    state = player.state
    expect state.finished.size == state.exercise.number - if state.review is none { 1 } else { 0 }
    expect state.finished.map(finished => finished.entry.number)
      == List.filled_by(state.finished.size, at => at + 1)
    if state.review is some(done) {
      expect done == review.Review.of(state.sheet, state.exercise.companions)
      expect state.finished.last()?.entry
        == Entry.of(state.sheet, state.exercise.number, state.exercise.wear)
    }
  }
}

test "the guide to whole readings fits on one screen, and Enter leaves it" {
  shown = screen_after(back_tab)
  expect shown.contains("Restore the Worn Inscription") and shown.contains("however sure you are.")
  expect screen_after("{back_tab}\r") == screen_after("")
}

// The words on the screen as one line, without the scroll bar.
fn running_text(shown: Str) -> Text { shown.replace("┃", " ").words().list().join(" ") }

test "on the smallest screen, the guide leads on to dots and lost names" {
  expect screen_after(back_tab, smallest).contains("Press ↓ to read on.")
  rest = running_text(screen_after(back_tab + down.repeat(23), smallest))
  expect rest.contains("A full stop types a dot") and rest.contains("an open gap earns only 3")
  expect rest.contains("only where they differ 4 3")
    and rest.contains("two or three 2 3 only some of more 1 2")
  expect rest.contains("where they agree as an open gap as an open gap")
  expect rest.contains("A forename with no surviving stroke is lost.")
  expect rest.contains("leaving a lost name open earns 4.")
    and rest.contains("1 stated and 2 queried.")
}

test "the guide says that a lost name shows no habit" {
  end = running_text(screen_after(back_tab + down.repeat(40), smallest))
  expect end.contains("A lost name shows no habit, by its width or by its smooth stone")
  expect end.contains("A name with a surviving stroke does show habits.")
}

// The rows of the handbook that are in view, without the margin or the scroll bar.
fn handbook_rows(shown: Str) -> List<Text> {
  shown.lines()[4..21].map(row => Text(row.trim_prefix(" ").trim_suffix("┃").trim_end()))
}

// Scrolls from the top of the handbook to its end.
fn Player.read_handbook(edit self) -> Handbook {
  var in_view = handbook_rows(@press("")), lines = copy in_view
  loop {
    next = handbook_rows(@press(down))
    if next == in_view { return Handbook.read(lines) }
    lines.push(next[next.size - 1])
    in_view = next
  }
}

// Turns through the pages and answers each gap, knowing only what the screen shows. That leads to
// the transcript. Returns the keys that were typed for each word that was a gap.
fn Player.restore_by_sight(edit self) -> Map<Int, Text> {
  worn = @press("")
  _ = @press("\t")
  book = @read_handbook()
  others = [@press("\t"), @press(right), @press(right)]
  guide_text = @press("\t\t")
  supported = book.supported(worn, others)
  lost_names = book.lost_names(worn, others)

  var shown = @press("\r"), typed = Map<Int, Text>()
  while shown.contains(" wide:") {
    word = recorder.selected_word(shown)
    expect not typed.has(word)
    typed[word] = if lost_names.has(word) {
      ""
    } else {
      recorder.best_answer(guide_text, supported[word])
    }

    shown = @press(typed[word] + "\r")
  }

  typed
}

// The rows that a transcript should have. What each word should be is proved of `of_word`.
fn transcript_rows(made: exercise.Exercise, typed: Map<Int, Text>) -> Text {
  var rows = List.filled(6, Text())
  for index, word in made.worn.words {
    keys = typed.get(index) else ""
    answer = Answer {
      reading: samples.signs(keys.trim_suffix("?")),
      is_queried: keys.ends_with("?"),
    }

    rows[word.line].add(" " + transcript.of_word(answer, made.worn.traces(word)))
  }

  rows.map(row => Text(row.trim())).join("\n")
}

fn without_margins(shown: Str) -> Text {
  shown.lines().map(row => row.trim_suffix("┃").trim()).join("\n")
}

fn expect_full_credit_by_sight(number: Int, wear: Wear) {
  var player = Player.on_stone(number, wear)
  typed = player.restore_by_sight()
  draft = player.press("")
  reviewed = player.press("\ry")
  expect reviewed.contains("wear: {4 * typed.size} of {4 * typed.size}")
  for text in [draft, reviewed, player.state.finished[0].report] {
    expect without_margins(text).contains("\n{transcript_rows(player.state.exercise, typed)}\n")
  }
}

test "full credit can be earned from what's on the screen" {
  set_time_limit(120s)
  expect_full_credit_by_sight(each(1..=8), each(Wear.all))
}

test "full credit can be earned from the screen when only parts with no gap show a habit" {
  expect_full_credit_by_sight(918, :light)
}
