// A page of text that scrolls.
import extra/term_ui as ui
import extra/tui { Run, Style }
import ./styles

pub data Paragraph { runs: List<Run>, indent: Size = 0 }

pub fn plain(text: Str, indent: Size = 0, style: Style = Style {}) -> Paragraph {
  Paragraph { runs: [Run { text, style }], indent }
}

pub fn heading(text: Str) -> Paragraph { plain(text, style: styles.strong) }

pub fn blank() -> Paragraph { plain(" ") }

// A page starts at its top again whenever `name` changes.
pub fn show(name: Str, page: [Paragraph]) {
  ui.scroll(name, () => {
    for paragraph in page {
      ui.column(padding: (paragraph.indent, 0), () => ui.styled_text(paragraph.runs))
    }
  })
}

const printed_width = 78

// The page with no styles, wrapped for printing.
pub fn to_text(page: [Paragraph]) -> Text {
  var lines = List<Text>()
  for paragraph in page {
    for row in tui.wrap(paragraph.runs, printed_width - paragraph.indent) {
      lines.push(" ".repeat(paragraph.indent) + row.map(run => run.text).join("").trim_end())
    }
  }

  lines.join("\n")
}
