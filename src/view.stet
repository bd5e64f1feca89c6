// What the screen shows, and what each key does.
import extra/term_ui as ui
import extra/tui { Frame, Run, Style }
import ./app { App }
import ./letters
import ./picture
import ./sheet { Sheet }
import ./styles
import ./wording

// A stone, with one row above it and three below.
const least_rows = picture.height + 4

// This runs again after every key, so the state changes only inside a handler.
pub fn show(edit state: App) {
  ui.with_size((columns, rows) => {
    if columns < picture.width or rows < least_rows {
      ui.text(
        "A stone needs {picture.width} columns and {least_rows} rows. Enlarge the window, or press Esc to quit."
      )
    } else {
      ui.column(
        height: :fill,
        padding: ((columns - picture.width) / 2, 0),
        () => screen(edit state),
      )
    }
  })

  if ui.is_pressed(:escape) { state.is_confirming_quit = true }
  if state.is_confirming_quit { quit_dialog(edit state) }
}

fn screen(edit state: App) {
  ui.label("Stone {state.exercise.number}, {state.exercise.wear.name} wear", style: styles.muted)
  show_picture(picture.of_sheet(state.sheet))
  entry(edit state)
}

fn show_picture(drawn: Frame) {
  ui.canvas(height: :fixed(drawn.rows), (edit frame) => frame.put_frame(0, 0, drawn))
}

// The three rows in which the selected gap's reading is typed.
fn entry(edit state: App) {
  prompt(state.sheet)
  ui.styled_text([standing(state.sheet)], wraps: false)
  ui.label("←→ gap   ? query   Del clear   Enter next   Esc quit", style: styles.muted)

  if ui.is_pressed(:left) or ui.is_pressed(:up) { state.sheet.move(-1) }
  if ui.is_pressed(:right) or ui.is_pressed(:down) { state.sheet.move(1) }
  if ui.is_pressed(:enter) { state.accept_reading() }
  if ui.is_pressed(:backspace) { state.sheet.erase_letter() }
  if ui.is_pressed(:delete) { state.sheet.clear() }
  if ui.is_pressed(:char('?')) { state.sheet.toggle_doubt() }
  ui.on_event(event => {
    :key(:char(key), :plain) = event else return false
    letter = letters.of_key(key) else return false
    state.sheet.type_letter(letter)
    true
  })
}

fn prompt(notes: Sheet) {
  gap = notes.current()
  ui.canvas(height: :fixed(1), (edit frame) => {
    frame.append(
      "Gap {notes.selected + 1} of {notes.gaps.size}, {gap.word.width()} wide: ",
      styles.selected,
    )
    frame.append(letters.to_text(gap.answer.reading), styles.strong)
    frame.cursor = frame.write_position()
    if gap.answer.is_doubtful { frame.append(" (?)", styles.strong) }
  })
}

// This speaks only of the marks. Weighing the rest of the evidence is left to the learner.
fn standing(notes: Sheet) -> Run {
  gap = notes.current()
  if gap.answer.reading.is_empty() {
    return Run { text: "Type the whole word between the bars, or leave it open." }
  }

  match notes.misfit(gap) {
    none => Run {
      text: "It fits the marks. Press ? if another reading would do as well.",
      style: styles.good,
    }
    some(:too_short(columns)) => Run { text: wording.of_misfit(:too_short(columns)) }
    some(misfit) => Run { text: wording.of_misfit(misfit), style: styles.bad }
  }
}

fn quit_dialog(edit state: App) {
  ui.dialog("quit", "Stop for today?", () => {
    ui.text("Readings that you haven't handed in are lost.")
    if ui.is_pressed(:char('y'), help: "quit") { ui.quit() }
    if ui.is_pressed(:char('n'), help: "carry on") or ui.is_pressed(:escape) {
      state.is_confirming_quit = false
    }

    ui.key_help()
  })
}
