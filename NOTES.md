# Notes

## Open questions about the spec
- **Is smooth stone evidence?** The spec says that a reading fits *only if* it keeps every surviving
  stroke and fills the space. I added a third condition: it may not need a cut where the surface is
  unworn and blank. Without that, a perfect F could be an E, and would have to be bracketed.
- **What makes two readings equally supported?** I took it to mean that the marks, the handbook and
  the workshop's other stones allow both, or that they allow neither. No name counts as likelier
  than another.
- **Can one gap hold several words?** No. The stops between words are drilled deep and always
  survive, so each gap is one word of a known width.

## Rules that must always hold
1. My reading is said to fit exactly when it keeps every surviving stroke, cuts no smooth stone and
   fills the gap.
2. A reading that doesn't fit never gets into my transcript, and never earns credit.
3. A letter that the surviving marks can't settle is always in brackets, however sure I am of it.
4. Equally supported readings earn equal credit. Happening on what the carver cut earns no more.
5. A guess that the evidence doesn't support never earns as much as leaving the gap open.
6. Every stone is fair: what the carver cut fits and is supported, the other stones can be read in
   full, and I can earn full credit from what's on the screen.
