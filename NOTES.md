# Notes

## Open questions about the spec
None.

## Rules that must always hold
1. My whole reading is said to fit exactly when it keeps every surviving stroke, cuts no smooth stone
   and fills the gap, and a partial one exactly when it has a filling. A reading that doesn't fit never
   gets into my transcript, and never earns credit.
2. A letter that the surviving marks can't settle is always in brackets, however sure I am of it.
   A dot never gets one out of them, and never hides a letter that the marks settle.
3. Equally supported readings earn equal credit. Support is all or nothing, so no name counts as likelier
   than another, and what the carver really cut never affects credit.
4. A guess that outruns the evidence, whole or partial, earns less than leaving the gap open.
5. Every stone is fair: what the carver cut fits and is supported, and the other stones can be read
   in full. Every gap has an answer that earns 4, and I can work it out from the screen.
6. What's supported for one word never depends on the width or the marks of another that's a lost name.
7. What I suppose never looks like what I can see. Chalk hides no stroke, and worn stone never looks
   smooth under it, even without colour.
8. Each sheet that I handed in has exactly one line in the index, and no other sheet has any. A handbook
   name is filed in the same place, however its carver spelt it.

## Other rules

### The evidence
- The stops between words always survive, so a gap is one word of a known width. A letter's width, and
  so a gap's, includes the blank column after it.
- An age is the year of death less the year of birth, or one less.
- A carver keeps each habit always or never. The worn stone is evidence of habits too, and a habit that
  no stone shows either way leaves both spellings supported.
- Supported readings are compared letter by letter from the left, whatever the letters' widths. If
  they differ in their number of letters, no partial reading matches them all.
- Smooth stone isn't a stroke, so a name can be lost though some of its surface is sound. A lost name
  that's typed as all dots is a guess, since it claims a number of letters.

### The screen
- The handbook opens at the selected gap's part. The letters and all of the other parts follow it.
- The letters before a reading's first dot are always chalked. A later one is chalked if all fillings
  put it in one place, so none is if the reading doesn't fit. Nothing is chalked for a dot.
- Until a sheet is handed in, the learner is told only whether a reading fits. Enter won't go on from
  one that doesn't, but the arrows will. Afterwards the sheet can't be changed, and the review says
  what the carver cut.
- A reading stops taking letters once it's wider than the stone, with each dot as narrow as an I. Text
  that the terminal sends as a paste is ignored.
- The next stone has the next number. Three quarters of the credit or more makes it one grade more worn.

### The review
- Supported readings that can't all be right, because they'd mix phrases, habits or dates, keep their
  credit. The review names just those that clash, and none of them twice.
- The review doesn't offer a partial reading that the learner gave, even with a query, or one for a lost
  name. A partial guess at a lost name is still told of a name that it excludes.

### The index
- A name is looked up among both the forenames and the surnames, whether or not the reading is
  supported. So a surname that's read as IAMES is James.
- The letters that are added to a short name are bracketed, unless the marks settle all of the short
  name. So WM is `William`, and W[M] is `W[illiam]`.
- A dot or a digit that begins a name counts as its first letter, so the index has `[.]ary`. A year is
  written as in the transcript. A line is never wrapped.
