// inscription [--stone NUMBER] [--wear light|moderate|heavy]
import cli
import io
import screen_io { ScreenIo }
import terminal
import extra/term_ui as ui
import ./app { App }
import ./exercise
import ./name_index
import ./view
import ./weather { Wear }

// An exercise in restoring the worn inscriptions of old memorials.
data Options {
  stone: u32?,          // begin with this stone, and not a random one
  wear: Wear = :light,  // how worn the first stone is
}

Options is cli.Cli { stone as "--stone NUMBER", wear as "--wear" }

// How long the program has to finish after a signal such as SIGTERM.
const time_to_stop = 5s

// The mouse is left to the terminal, so that a transcript can be selected and copied.
const screen_options = ui.Options { uses_mouse: false }

// Takes over the terminal, runs the view until it ends, and then puts the terminal back.
fn run_on_screen(edit app: App) -> ui.Ending {
  (ending, received) = terminal.full_screen(time_to_stop, screen => with ScreenIo = screen.io() {
    ui.run(edit app, screen_options, (edit draft, edit provider) => with ui.View = edit provider {
      view.show(edit draft)
    })
  })

  // If a signal stopped the program, it exits by that signal once main has returned.
  if received is some(signal) { Signals.exit_with_signal(signal) }
  ending
}

fn main() -> u8 {
  options = cli.read<Options>("inscription") catch e { return cli.report(e) }
  number = if options.stone is some(chosen) {
    Int(chosen)
  } else {
    1 + Random.below(exercise.greatest_random_stone)
  }

  var app = App.new(exercise.invent(number, options.wear))
  app.open(:guide)
  ending = run_on_screen(edit app) catch e {
    return io.report(1, "inscription: can't use the terminal: {e}")
  }

  // The screen is gone now, so this leaves the results where they can be read and copied.
  for finished in app.finished { Console.print(finished.report) }
  for line in name_index.lines(app.finished.map(finished => finished.entry)) { Console.print(line) }

  match ending {
    :quit => 0
    :interrupted => 130  // as a shell reports Ctrl-C
  }
}
