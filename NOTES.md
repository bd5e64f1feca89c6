# Notes

## Open questions about the spec
- **Is smooth stone evidence?** The spec says that a reading fits *only if* it keeps every surviving
  stroke and fills the space. I added a third condition: it may not need a cut where the surface is
  unworn and blank. Without that, a perfect F could be an E, and would have to be bracketed.
- **What makes two readings equally supported?** I took it to mean that the marks, the handbook and
  the workshop's other stones allow both, or that they allow neither. No name counts as likelier
  than another.
- **Can one gap hold several words?** No. The stops between words are drilled deep and always
  survive, so each gap is one word of a known width.
- **Should readings that contradict each other lose credit?** They don't: on stone 837, JANE(?)
  IOYCE(?) earns full credit, and the review points out the clash. Taking credit away would mean
  that two equally supported readings of one gap could earn different amounts.
- **Can part of a word be restored?** No. If the evidence gives a year's first three digits and
  allows any last one, full credit goes to leaving the whole gap open. The alternative is a key for
  an unknown letter.
- **Should work be kept?** It isn't. Ctrl-C drops the sheet in hand without asking, closing the
  terminal loses the reviews, and they can't be redirected to a file. The alternative is to save them.

## Rules that must always hold
1. My reading is said to fit exactly when it keeps every surviving stroke, cuts no smooth stone and
   fills the gap.
2. A reading that doesn't fit never gets into my transcript, and never earns credit.
3. A letter that the surviving marks can't settle is always in brackets, however sure I am of it.
4. Equally supported readings earn equal credit. Happening on what the carver cut earns no more.
5. A guess that the evidence doesn't support never earns as much as leaving the gap open.
6. Every stone is fair: what the carver cut fits and is supported, the other stones can be read in
   full, and I can earn full credit from what's on the screen.
7. What I suppose never looks like what I can see. Chalk hides no stroke, and worn stone never looks
   smooth under it, even without colour.

## Other rules
- A word is a gap if the marks leave any letter of it unsettled, however obvious the word is.
- Any string of letters and digits is a rival when settling a letter. So an E that has lost its foot
  is bracketed, since it could be an F. So is a letter with no stroke left, even if only it has room.
- A letter's width, and so a gap's, includes the blank column after it.
- An age is the year of death less the year of birth, or one less.
- A workshop's years of death are at most 30 apart. An opening, surname, description or closing that
  all three other stones share is on the worn one too.
- A carver keeps each habit always or never. The worn stone is evidence of habits too, and a habit
  that no stone shows either way leaves both spellings supported.
- The handbook opens at the selected gap's part. The letters and all of the other parts follow it.
- Each gap is judged by the stone, and not by the learner's other readings. Supported readings that
  can't all be right, because they'd mix phrases, habits or dates, keep their credit. The review
  names just those that clash, and none of them twice.
- While typing, the learner is told only whether a reading fits. Enter won't go on from one that
  doesn't, but the arrows will. If it's handed in, it earns nothing and is transcribed as `[---]`.
- A reading stops taking letters once it's wider than the stone. Text that the terminal sends as a
  paste is ignored.
- A sheet can't be changed once it's handed in. The review then says what the carver cut.
- The next stone has the next number. Three quarters of the credit or more makes it one grade more
  worn. A number and a wear always give the same stones.
- Only sheets that were handed in are printed, after Ctrl-C too. Nothing is kept between runs.
