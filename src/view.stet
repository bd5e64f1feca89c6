// What the screen shows, and what each key does.
import extra/term_ui as ui
import extra/tui { Frame, Run, Style }
import ./app { App, Page, Question }
import ./credit
import ./guide
import ./handbook_page
import ./letters
import ./picture
import ./prose
import ./report
import ./sheet { Sheet }
import ./styles

// A stone, with one row above it and three below.
const least_rows = picture.height + 4

// This runs again after every key, so the state changes only inside a handler.
pub fn show(edit state: App) {
  ui.with_size((columns, rows) => {
    if columns < picture.width or rows < least_rows {
      ui.text(
        "A stone needs {picture.width} columns and {least_rows} rows. Enlarge the window, or press Esc to quit."
      )
    } else {
      ui.column(
        height: :fill,
        padding: ((columns - picture.width) / 2, 0),
        () => screen(edit state),
      )
    }
  })

  if ui.is_pressed(:escape) { state.question = :quit }
  if state.question is some(question) { ask(edit state, question) }
}

fn screen(edit state: App) {
  page_titles(edit state)
  match state.page {
    :stone => stone_page(edit state)
    :handbook => lookup_page(edit state)
    :workshop => workshop_page(edit state)
    :transcript => transcript_page(edit state)
    :guide => guide_page(edit state)
  }
}

fn page_titles(edit state: App) {
  ui.row(() => {
    for page in Page.all {
      ui.label(" {page.title} ", style: Style { reverse: page == state.page })
    }

    ui.spacer()
    ui.label("No. {state.exercise.number}, {state.exercise.wear.name} wear", style: styles.muted)
  })

  // Tab would otherwise move the focus between widgets.
  ui.intercept_keys(event => {
    :key(:tab, mods) = event else return false
    if state.question is none {
      state.turn_page(if mods.has_shift { -1 } else { 1 })
    }

    true
  })
}

fn stone_page(edit state: App) {
  show_picture(picture.of_sheet(state.sheet))
  entry(edit state)
  key_hints("←→ gap   . unknown   ? query   Del clear   Enter next")
  if ui.is_pressed(:up) { state.move_gap(-1) }
  if ui.is_pressed(:down) { state.move_gap(1) }
}

// The gap stays in view, so that one stock word after another can be tried in it.
fn lookup_page(edit state: App) {
  part = state.sheet.current().word.part
  show_picture(picture.of_selected_line(state.sheet))
  prose.show("handbook {part.name}", handbook_page.opened_at(part))
  entry(edit state)
  key_hints("←→ gap   . unknown   ? query   ↑↓ scroll   Enter next")
}

fn workshop_page(edit state: App) {
  companions = state.exercise.companions
  show_picture(picture.of_stone(companions[state.companion]))
  ui.label(
    "Stone {state.companion + 1} of {companions.size} by the same carver",
    style: styles.selected,
  )
  ui.label("Note the spelling, the year of death, and any wording that they all share.")
  key_hints("←→ other stones")
  if ui.is_pressed(:left) { state.turn_companion(-1) }
  if ui.is_pressed(:right) { state.turn_companion(1) }
}

fn transcript_page(edit state: App) {
  if state.review is some(done) {
    prose.show("review", report.of_review(done, state.sheet, state.exercise))
    key_hints("↑↓ scroll   n next stone")
    if ui.is_pressed(:char('n')) or ui.is_pressed(:char('N')) { state.next_stone() }
  } else {
    prose.show("draft", report.draft(state.sheet))
    key_hints("Enter hand it in for review")
    if ui.is_pressed(:enter) { state.question = :hand_in }
  }
}

fn guide_page(edit state: App) {
  prose.show("guide", guide.page())
  key_hints("↑↓ scroll   Enter go to the stone")
  if ui.is_pressed(:enter) { state.open(:stone) }
}

fn key_hints(for_page: Str) {
  ui.label("{for_page}   Tab page   Esc quit", style: styles.muted)
}

fn show_picture(drawn: Frame) {
  ui.canvas(height: :fixed(drawn.rows), (edit frame) => frame.put_frame(0, 0, drawn))
}

// The two rows in which the selected gap's reading is typed.
fn entry(edit state: App) {
  prompt(state.sheet)
  ui.styled_text([standing(state)], wraps: false)

  if ui.is_pressed(:left) { state.move_gap(-1) }
  if ui.is_pressed(:right) { state.move_gap(1) }
  if ui.is_pressed(:enter) { state.accept_reading() }

  // Some terminals send Backspace as Ctrl-H.
  if ui.is_pressed(:backspace) or ui.is_pressed(:char('h'), mods: :ctrl) {
    state.amend((edit sheet) => sheet.erase_sign())
  }

  if ui.is_pressed(:delete) { state.amend((edit sheet) => sheet.clear()) }
  if ui.is_pressed(:char('?')) { state.amend((edit sheet) => sheet.toggle_query()) }
  if ui.is_pressed(:char('.')) { state.amend((edit sheet) => sheet.type_sign(letters.dot)) }
  ui.on_event(event => {
    :key(:char(key), :plain) = event else return false
    letter = letters.of_key(key) else return false
    state.amend((edit sheet) => sheet.type_sign(letter))
    true
  })
}

fn prompt(sheet: Sheet) {
  gap = sheet.current()
  ui.canvas(height: :fixed(1), (edit frame) => {
    frame.append(
      "Gap {sheet.selected + 1} of {sheet.gaps.size}, {gap.word.width()} wide: ",
      styles.selected,
    )
    frame.append(letters.signs_to_text(gap.answer.reading), styles.strong)
    frame.cursor = frame.write_position()
    if gap.answer.is_queried { frame.append(" (?)", styles.strong) }
  })
}

// Until the sheet is handed in, this speaks only of the marks. Weighing the rest of the evidence is
// left to the learner.
fn standing(state: App) -> Run {
  sheet = state.sheet
  if state.review is some(done) {
    verdict = done.findings[sheet.selected].verdict
    return Run {
      text: "Handed in, for {verdict.credit} of {credit.full_credit}. {report.remark(verdict)}",
    }
  }

  gap = sheet.current()
  if gap.answer.reading.is_empty() {
    return Run {
      text: "Type the word between the bars, or leave it open. A dot is an unknown letter.",
    }
  }

  match sheet.misfit(gap) {
    none if gap.answer.reading.has(letters.dot) => Run {
      text: "It fits the marks. Press ? if it rules out a reading that would do as well.",
      style: styles.good,
    }
    none => Run {
      text: "It fits the marks. Press ? if another reading would do as well.",
      style: styles.good,
    }
    some(misfit) if misfit is :too_short(_) | :dots_fall_short(_) => Run {
      text: report.explain_misfit(misfit),
    }
    some(misfit) => Run { text: report.explain_misfit(misfit), style: styles.bad }
  }
}

fn ask(edit state: App, question: Question) {
  (title, detail) = match question {
    :hand_in => ("Hand in this transcript?", "You can't change it afterwards.")
    :quit if state.review is none => ("Stop for today?", "This stone's readings will be lost.")
    :quit => ("Stop for today?", "Your reviews will be printed.")
  }

  ui.dialog(question.name, title, () => {
    ui.text(detail)
    if ui.is_pressed(:char('y'), help: "yes") or ui.is_pressed(:char('Y')) {
      state.question = none
      match question {
        :hand_in => state.hand_in()
        :quit => ui.quit()
      }
    }

    if ui.is_pressed(:char('n'), help: "no")
        or ui.is_pressed(:char('N'))
        or ui.is_pressed(:escape) {
      state.question = none
    }

    ui.key_help()
  })
}
