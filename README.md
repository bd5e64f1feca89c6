# Restore the Worn Inscription

A reading exercise for people who record old memorials. The program carves an invented epitaph in
block letters and wears it away. You type the missing words, helped by a handbook of stock phrases,
the dates, and three better-preserved stones by the same carver. It gives you a transcript with the
restored letters in brackets, and a review of the guesses that outran the evidence.

    ┃ █▄ ▄█ ░░░░░░░░░ █ █ ┃        ┃ █▄ ▄█ ⣤⠛⠛⣤ ⣿⠛⠛⣤ █ █ ┃
    ┃ █ ▀ █ ░░░░░░░░░  █  ┃   →    ┃ █ ▀ █ ⣿⠛⠛⣿ ⣿⠛⣿   █  ┃   →    M[AR]Y
    ┃ ▀   ▀ ░░░░░░░░░  ▀  ┃        ┃ ▀   ▀ ⠛  ⠛ ⠛  ⠛  ▀  ┃

## Running it

    stet build
    tmp/main                            # a random stone
    tmp/main --stone 21 --wear moderate # the same stone every time, as for a class

The wear is `light`, `moderate` or `heavy`. It needs a UTF-8 terminal of at least 78 by 24, and
works without colour. It reads and writes no files. Your reviews are printed when you quit.

| Key | What it does |
|-|-|
| letters, digits, Backspace | Type the whole word for the gap between the bars |
| `?` | Query the reading, or take the query back |
| Delete | Clear the gap, which leaves it open |
| ← → | Choose a gap, or another of the workshop's stones |
| ↑ ↓ | Scroll a page of text |
| Enter | Go on to the next gap. On the transcript, hand it in |
| Tab, Shift-Tab | Turn to the Stone, Handbook, Workshop, Transcript or Guide |
| `n` | After a review, take the next stone |
| Esc | Quit |

## Credit

A reading *fits* if it keeps every surviving stroke, cuts no smooth stone and fills its gap. It's
*supported* if it also agrees with the handbook, the dates and the workshop's other stones. One that
isn't supported earns nothing. Otherwise a gap earns up to 4, whichever reading the carver cut:

| The evidence supports | You state one | You query one | You leave it open |
|-|-|-|-|
| one reading | 4 | 3 | 1 |
| two or three | 2 | 4 | 3 |
| more | 1 | 2 | 4 |

## What's proved

- A reading is found to fit exactly when its letters fill the gap and match every unworn cell.
- A letter of a word's transcript is marked as seen only if every string of letters and digits that
  fits has that letter in that place. No letter is restored from a reading that doesn't fit.
- Given a gap's list of supported readings, two readings that fit, are both on it or both off it,
  and are both queried or both not, earn the same credit. A reading earns something just when it
  fits and is on the list, and an open gap always does. Stating one of several is always marked as
  outrunning the evidence.

## What's only tested

- Finding the supported readings, which is compared with a plain model for dates and phrases.
- Writing the brackets into the text, and that a letter which the marks do settle isn't bracketed.
- That each stone is fair: it has a gap, what was carved fits and is supported, the other stones
  are legible, and full credit can be earned.
- The shapes of the letters, the screen, the keys and the wording of the review.

Indexes and arithmetic that aren't proved are checked at run time.
