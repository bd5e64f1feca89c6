// The state of the interface, and what the learner can do to it.
import ./exercise { Exercise }
import ./sheet { Sheet }
import ./weather { Wear }

pub type App {
  pub readonly number: Int,
  pub readonly wear: Wear,
  pub readonly exercise: Exercise,
  pub sheet: Sheet,
  pub is_confirming_quit: Bool = false,
}

pub fn App.new(number: Int, wear: Wear) -> App {
  made = exercise.invent(number, wear)
  App { number, wear, sheet: Sheet.new(made.worn), exercise: made }
}

// Goes on to the next gap, unless this one's reading doesn't fit.
pub fn App.accept_reading(edit self) {
  if @sheet.misfit(@sheet.current()) is none { @sheet.move(1) }
}
