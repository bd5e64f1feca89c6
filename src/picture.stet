// Draws a stone. What's seen is solid and what's supposed is stippled, like chalk, so the two can
// be told apart without colour.
import extra/tui { Frame, Style }
import ./fillings
import ./letters { Cut, Letter, Sign, band_count }
import ./marks { Spot }
import ./sheet { Sheet }
import ./stone { Stone, Word }

// With an edge on each side.
pub const width = stone.width + 2
pub const height = stone.line_count * band_count + 2

const slate: tui.Color = :numbered(238)
const rubble: tui.Color = :numbered(235)
const edge_style = Style { color: :numbered(244), background: slate }
const cut_style = Style { color: :numbered(230), background: slate }
const worn_style = Style { color: :numbered(101), background: rubble }
const chalk_style = Style { color: :numbered(117), background: rubble, bold: true }
const clash_style = Style { color: :numbered(203), background: slate, bold: true }
const selection_style = Style { color: :numbered(220), background: slate, bold: true }

table solid(cut: Cut) -> Str {
  :uncut => " "
  :upper => "▀"
  :lower => "▄"
  :full  => "█"
}

// None of these is blank, since that would pass worn stone off as smooth.
table stippled(cut: Cut) -> Str {
  :uncut => "·"
  :upper => "⠛"
  :lower => "⣤"
  :full  => "⣿"
}

fn put_cell(edit frame: Frame, column: Int, line: Int, band: Int, text: Str, style: Style) {
  frame.put(1 + column, 1 + line * band_count + band, text, style)
}

pub fn of_stone(face: Stone) -> Frame {
  var frame = Frame.new((width, height))
  frame.put(0, 0, "╭{"─".repeat(stone.width)}╮", edge_style)
  frame.put(0, height - 1, "└{"─".repeat(stone.width)}┘", edge_style)
  for row in 1..height - 1 {
    frame.put(0, row, "│", edge_style)
    frame.put(width - 1, row, "│", edge_style)
  }

  for line, traces in face.lines {
    for column, trace in traces {
      for band, spot in trace {
        match spot {
          :worn => put_cell(edit frame, column, line, band, "░", worn_style)
          :sound(cut) => put_cell(edit frame, column, line, band, solid(cut), cut_style)
        }
      }
    }
  }

  for word in face.words {
    for column in word.stops() { put_cell(edit frame, column, word.line, 1, "•", cut_style) }
  }

  frame
}

// A word in block letters, as three rows of text.
pub fn lettering(word: [Letter]) -> List<Text> {
  columns = letters.carve(word)
  List.filled_by(band_count, band => columns.map(column => solid(column[band])).join(""))
}

// The worn stone, with the readings chalked on it and a bar on each side of the selected gap.
pub fn of_sheet(sheet: Sheet) -> Frame {
  var frame = of_stone(sheet.worn)
  for gap in sheet.gaps { chalk(edit frame, sheet.worn, gap.word, gap.answer.reading) }
  selected = sheet.current().word
  for column in selected.stops() {
    for band in 0..band_count {
      put_cell(edit frame, column, selected.line, band, "┃", selection_style)
    }
  }

  frame
}

// The same, cut down to the selected gap's line.
pub fn of_selected_line(sheet: Sheet) -> Frame {
  var strip = Frame.new((width, band_count))
  top = 1 + sheet.current().word.line * band_count
  for row, runs in of_sheet(sheet).runs()[top..top + band_count] { strip.put_row(0, row, runs) }
  strip
}

// Chalk goes only on worn cells, and never hides a surviving stroke. Where the reading clashes with
// the stone, a stroke turns red and smooth stone gets a cross.
fn chalk(edit frame: Frame, face: Stone, word: Word, reading: [Sign]) {
  traces = face.traces(word)
  for placed in fillings.placed_letters(reading, traces) {
    columns = letters.shape(placed.letter)
    for x in placed.start..min(placed.start + columns.size, traces.size) {
      for band, cut in columns[x - placed.start] {
        (text, style) = chalked(traces[x][band], cut)
        put_cell(edit frame, word.start + x, word.line, band, text, style)
      }
    }
  }
}

fn chalked(spot: Spot, supposed: Cut) -> (Str, Style) {
  match spot {
    :worn => (stippled(supposed), if supposed == :uncut { worn_style } else { chalk_style })
    :sound(seen) if seen == supposed => (solid(seen), cut_style)
    :sound(:uncut) => ("×", clash_style)
    :sound(seen) => (solid(seen), clash_style)
  }
}
