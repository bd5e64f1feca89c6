// The state of the interface, and what the learner can do to it.
import ./exercise { Exercise }
import ./name_index { Entry }
import ./prose
import ./report
import ./review { Review }
import ./sheet { Sheet }
import ./weather { Wear }

// In the order that Tab visits them.
pub table Page | title: Str {
  stone        | "Stone"
  handbook     | "Handbook"
  workshop     | "Workshop"
  transcript   | "Transcript"
  guide        | "Guide"
}

// Something that the learner is being asked to confirm.
pub type Question = quit | hand_in

// What's kept of a sheet that was handed in, to be printed when the sitting ends.
pub data Finished { report: Text, entry: Entry }

pub type App {
  pub readonly exercise: Exercise,
  pub readonly sheet: Sheet,
  // It's none until the sheet is handed in.
  pub readonly review: Review? = none,
  // In the order that they were handed in.
  pub readonly finished: List<Finished> = [],
  pub readonly page: Page = :stone,
  // The one that's shown on the workshop's page.
  pub readonly companion: Size = 0,
  pub question: Question? = none,
}
  // A sheet is added just when it's handed in, and none is ever changed or lost.
  claim every method {
    if (old @review) is none and @review is not none {
      @finished.last() is some(added)
        and @finished == old @finished + [added]
        and added.entry == Entry.of(@sheet, @exercise.number, @exercise.wear)
    } else {
      @finished == old @finished
    }
  }

pub fn App.new(take made: Exercise) -> App { App { sheet: Sheet.new(made.worn), exercise: made } }

pub fn App.move_gap(edit self, steps: Int) { @sheet.move(steps) }

// The review gives the answers away, so a sheet can't be changed once it's handed in.
pub fn App.amend(edit self, change: fn(edit Sheet)) {
  if @review is none { change(edit @sheet) }
}

// Goes on to the next gap, or to the transcript after the last, unless this reading doesn't fit.
pub fn App.accept_reading(edit self) {
  if @review is none and @sheet.misfit(@sheet.current()) is not none { return }
  @sheet.move(1)
  if @sheet.selected == 0 { @page = :transcript }
}

pub fn App.open(edit self, page: Page) { @page = page }

pub fn App.turn_page(edit self, steps: Int) {
  @page = Page.all[(Int(@page) + steps).floor_mod(Page.all.size)]
}

pub fn App.turn_companion(edit self, steps: Int) {
  @companion = (@companion + steps).floor_mod(@exercise.companions.size)
}

pub fn App.hand_in(edit self) {
  require @review is none
  claim @review is not none

  done = Review.of(@sheet, @exercise.companions)
  @finished.push(Finished {
    report: prose.to_text(report.of_review(done, @sheet, @exercise)),
    entry: Entry.of(@sheet, @exercise.number, @exercise.wear),
  })

  @review = done
}

pub fn App.next_stone(edit self) {
  done = @review else panic("the sheet hasn't been handed in")
  wear = next_wear(@exercise.wear, done.credit(), done.possible_credit())
  self = App { ..App.new(exercise.invent(@exercise.number + 1, wear)), finished: @finished }
}

// Three quarters of the credit leads on to a stone that's more worn.
fn next_wear(wear: Wear, credit: Int, possible: Int) -> Wear {
  if 4 * credit < 3 * possible { return wear }
  match wear {
    :light => :moderate
    :moderate | :heavy => :heavy
  }
}

test next_wear {
  :light, 8, 12     => :light
  :light, 9, 12     => :moderate
  :moderate, 12, 12 => :heavy
  :heavy, 12, 12    => :heavy
  :heavy, 0, 12     => :heavy
}
