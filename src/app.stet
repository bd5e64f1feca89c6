// The state of the interface, and what the learner can do to it.
import ./exercise { Exercise }
import ./sheet { Sheet }

// In the order that Tab visits them.
pub table Page | title: Str {
  stone        | "Stone"
  handbook     | "Handbook"
  workshop     | "Workshop"
}

pub type App {
  pub readonly exercise: Exercise,
  pub sheet: Sheet,
  pub readonly page: Page = :stone,
  // The one that's shown on the workshop's page.
  pub readonly companion: Size = 0,
  pub is_confirming_quit: Bool = false,
}

pub fn App.new(take made: Exercise) -> App { App { sheet: Sheet.new(made.worn), exercise: made } }

// Goes on to the next gap, unless this one's reading doesn't fit.
pub fn App.accept_reading(edit self) {
  if @sheet.misfit(@sheet.current()) is none { @sheet.move(1) }
}

pub fn App.turn_page(edit self, steps: Int) {
  @page = Page.all[(Int(@page) + steps).floor_mod(Page.all.size)]
}

pub fn App.turn_companion(edit self, steps: Int) {
  @companion = (@companion + steps).floor_mod(@exercise.companions.size)
}
