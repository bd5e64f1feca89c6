// The state of the interface, and what the learner can do to it.
import ./exercise { Exercise }
import ./sheet { Sheet }

pub type App {
  pub readonly exercise: Exercise,
  pub sheet: Sheet,
  pub is_confirming_quit: Bool = false,
}

pub fn App.new(take made: Exercise) -> App { App { sheet: Sheet.new(made.worn), exercise: made } }

// Goes on to the next gap, unless this one's reading doesn't fit.
pub fn App.accept_reading(edit self) {
  if @sheet.misfit(@sheet.current()) is none { @sheet.move(1) }
}
