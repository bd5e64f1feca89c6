# Notes

## Open questions about the spec
None.

## Rules that must always hold
1. My whole reading is said to fit exactly when it keeps every surviving stroke, cuts no smooth stone
   and fills the gap. A partial one is said to fit exactly when it has a filling.
2. A reading that doesn't fit never gets into my transcript, and never earns credit.
3. A letter that the surviving marks can't settle is always in brackets, however sure I am of it.
   A dot never gets one out of them, and never hides a letter that the marks settle.
4. Equally supported readings earn equal credit. What the carver really cut never affects credit.
5. A guess that outruns the evidence, whole or partial, earns less than leaving the gap open.
6. Every stone is fair: what the carver cut fits and is supported, and the other stones can be read
   in full. Every gap has an answer that earns 4, and I can work it out from the screen.
7. What I suppose never looks like what I can see. Chalk hides no stroke, and worn stone never looks
   smooth under it, even without colour.
8. Each sheet that I handed in has exactly one line in the index, and no other sheet has any.
9. A handbook name is filed in the same place, however its carver spelt it.
10. What's supported for one word never depends on the width or the marks of another that's a lost name.

## Other rules
- A word is a gap if the marks leave any letter of it unsettled, however obvious the word is. The stops
  between words always survive, so a gap is one word of a known width.
- Support is all or nothing. No name counts as likelier than another.
- Any string of letters and digits is a rival when settling a letter. So an E that has lost its foot
  is bracketed, since it could be an F. So is a letter with no stroke left, even if only it has room.
- A letter's width, and so a gap's, includes the blank column after it.
- An age is the year of death less the year of birth, or one less.
- A workshop's years of death are at most 30 apart. An opening, surname, description or closing that
  all three other stones share is on the worn one too.
- A carver keeps each habit always or never. The worn stone is evidence of habits too, apart from its
  lost names, and a habit that no stone shows either way leaves both spellings supported.
- The handbook opens at the selected gap's part. The letters and all of the other parts follow it.
- Each gap is judged by the stone, and not by the learner's other readings. Supported readings that
  can't all be right, because they'd mix phrases, habits or dates, keep their credit. The review
  names just those that clash, and none of them twice.
- Supported readings are compared letter by letter from the left, whatever the letters' widths. If
  they differ in their number of letters, no partial reading matches them all.
- A reading restores a letter if a letter that's typed in it goes in brackets. So `17[.]4` restores
  none, and the review doesn't offer it. Nor does it offer a reading that the learner gave with a query.
- Smooth stone isn't a stroke, so a name can be lost though some of its surface is sound. Guesses at
  lost names take part in clashes, and a partial one is told of a name that it excludes.
- A lost name that's typed as all dots is a guess, since it claims a number of letters.
- The letters before a reading's first dot are always chalked. A later one is chalked if all fillings
  put it in one place, so none is if the reading doesn't fit. Nothing is chalked for a dot.
- While typing, the learner is told only whether a reading fits. Enter won't go on from one that
  doesn't, but the arrows will. If it's handed in, it earns nothing and is transcribed as `[---]`.
- A reading stops taking letters once it's wider than the stone, with each dot as narrow as an I. Text
  that the terminal sends as a paste is ignored.
- A sheet can't be changed once it's handed in. The review then says what the carver cut.
- The next stone has the next number. Three quarters of the credit or more makes it one grade more
  worn. A number and a wear always give the same stones.
- Only sheets that were handed in are printed, after Ctrl-C too. Nothing is kept between runs.
- The index looks a name up among both the forenames and the surnames, in every hand, whether or not
  the reading is supported. So a surname that's read as IAMES is James.
- The letters that the index adds to a short name are bracketed, unless the marks settle all of the
  short name. So WM is `William`, and W[M] is `W[illiam]`.
- A dot or a digit that begins a name counts as its first letter, so the index has `[.]ary`. A year is
  written as in the transcript. A line of the index is never wrapped.
