// The styles of the text around the stone.
import extra/tui { Style }

pub const strong = Style { bold: true }
pub const muted = Style { dim: true }
pub const selected = Style { color: :yellow, bold: true }
pub const good = Style { color: :green }
pub const bad = Style { color: :red }
