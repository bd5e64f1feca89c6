// The page that explains the exercise. It's the first thing that the learner sees.
import ./credit { Choice, Stance, Verdict }
import ./prose { Paragraph, blank, heading, plain }

pub fn page() -> List<Paragraph> { whole_readings() + dots() + lost_names() }

// This just fills the smallest screen.
fn whole_readings() -> List<Paragraph> {
  [
    heading("Restore the Worn Inscription"),
    plain("Record an old memorial, and keep what you see apart from what you suppose."),
    blank(),
    plain("█ is a stroke that survives. Blank stone is smooth, and was never cut.", 2),
    plain("░ is worn, and could have held anything. You chalk over it in ⣿ and ·.", 2),
    plain("• stands between words, so you always know how wide a gap is.", 2),
    blank(),
    plain(
      "Type a whole word for each gap. It fits if it keeps every stroke, cuts no smooth stone and fills the gap. It's supported if it also agrees with the Handbook, and with the habits and years that the Workshop's stones show. If no stone shows a habit either way, not even the worn one, both spellings are supported."
    ),
    blank(),
    heading("If the evidence supports   state one   query one with ?   leave it open"),
    credit_row("one reading", :one),
    credit_row("2 to {credit.most_worth_naming} readings", :few),
    credit_row("more than that", :many),
    blank(),
    plain(
      "That's your credit, whichever of them the carver cut. A reading that isn't supported earns nothing. A letter that the marks can't settle always goes in brackets, however sure you are."
    ),
    heading("Dots and lost names have their own credit. Press ↓ to read on."),
  ]
}

fn dots() -> List<Paragraph> {
  [
    blank(),
    heading("Dots"),
    plain(
      "A full stop types a dot, for exactly one unknown letter or digit. So a year that's 1771 or 1772 is written [177.]. A dot can't stand for a letter that can be read. Such a partial reading fits if it can be filled in to fit, and it matches each supported reading that it can be filled in to give."
    ),
    blank(),
    heading("If it matches                             state it        query it"),
    partial_row(
      "all, with dots only where they differ",
      is_queried => "{credit.exact_verdict(is_queried).credit}",
    ),
    partial_row("all, with a dot where they agree", _ => "as an open gap"),
    partial_row(
      "only some of two or three",
      is_queried => "{credit.narrow_verdict(:few, is_queried).credit}",
    ),
    partial_row(
      "only some of more",
      is_queried => "{credit.narrow_verdict(:many, is_queried).credit}",
    ),
    partial_row("none", _ => "{Verdict.unsupported.credit}"),
    blank(),
    plain(
      "With more than three readings, an open gap earns only {Verdict.understated.credit} if a reading in the first row would put a letter in brackets, as [17..] does."
    ),
  ]
}

fn lost_names() -> List<Paragraph> {
  [
    blank(),
    heading("Lost names"),
    plain(
      "No list holds every name. A forename with no surviving stroke is lost. So is such a surname, unless all three other stones share it. However few names fit, leaving a lost name open earns {Verdict.rightly_left.credit}. A supported name, or a partial reading that matches one, earns {Verdict.stated_guess.credit} stated and {Verdict.queried_guess.credit} queried."
    ),
    blank(),
    plain(
      "A lost name shows no habit, by its width or by its smooth stone, so it never rules out a reading of another word. A name with a surviving stroke does show habits."
    ),
  ]
}

fn credit_row(title: Str, choice: Choice) -> Paragraph {
  cells = Stance.all.map(stance => "{credit.verdict_for(choice, stance).credit}".pad_end(16))
  plain(title.pad_end(29) + cells.join("").trim_end(), 2)
}

// `earned` says what the reading earns, given whether it's queried.
fn partial_row(title: Str, earned: fn(Bool) -> Text) -> Paragraph {
  plain(title.pad_end(40) + earned(false).pad_end(16) + earned(true), 2)
}
