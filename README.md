# Restore the Worn Inscription

This program is a reading exercise for people who record old memorials. It teaches you to keep what you
can see apart from what you suppose. It carves an invented epitaph in block letters and wears it away.
You type the missing words, helped by a handbook of stock phrases, the dates, and three better-preserved
stones by the same carver. It gives you a transcript with the restored letters in brackets, and a review
of the guesses that outran the evidence.

## Running it

Run `stet build`, and then start `tmp/main` in a UTF-8 terminal of at least 78 columns and 24 rows. It
works without colour.

It begins on a random stone in light wear. You can choose the stone with `--stone NUMBER`, and the wear
with `--wear light`, `moderate` or `heavy`. A number and a wear always give the same stones, so a class
can all work on the same one.

When you quit, it prints the review of each sheet that you handed in, and an index of the names. It
reads and writes no files, and won't start if its output is redirected, so copy what you want to keep
from the terminal.

### An example

    stet build
    tmp/main --stone 21 --wear light

1. The program opens on its guide. Press Enter to go to the stone, which has four gaps.
2. Type `lies` and press Enter.
3. Type `alice` and press Enter. As you type, your letters are chalked over the worn patch:

       ┃ ▄▀▀▄ █   █ ░░░░░░░░░┃       ┃ ▄▀▀▄ █   █ ⣤⠛⠛⠛·⣿⠛⠛·┃
       ┃ █▀▀█ █   ░░░░░░░░░░░┃   →   ┃ █▀▀█ █   ⣿·⣿····⣿⠛··┃
       ┃ ▀  ▀ ▀▀▀ ▀░░░░░░░░░░┃       ┃ ▀  ▀ ▀▀▀ ▀··⠛⠛⠛·⠛⠛⠛·┃

4. Type `aged` and press Enter.
5. Type `78` and press Enter. That was the last gap, so you now see your transcript.
6. Press Enter and then `y` to hand it in, and read the review.
7. Press Esc and then `y` to quit.

The program then prints this:

    Stone 21, light wear: 14 of 16

        BENEATH LI[E]S
        AL[ICE] CARTER
        MUCH MOURNED
        BORN 1764
        DIED 1842 AG[ED] [78]
        REST IN PEACE

    Guesses that outran the evidence
      2/4  [78], line 5. This needed a query.
           As the dates must add up to a death from 1803 to 1845, the marks allow
           77 and 78 equally. The carver cut 77, but you couldn't have known. What
           they have in common is written [7.].

    Answers that kept within it
      4/4  LI[E]S, line 1. Soundly restored.
           From the handbook, in this carver's spelling, the marks allow only
           LIES.
      4/4  AL[ICE], line 2. Soundly restored.
           From the handbook, in this carver's spelling, the marks allow only
           ALICE.
      4/4  AG[ED], line 5. Soundly restored.
           From the handbook, in this carver's spelling, the marks allow only
           AGED.

    Index
    Carter, Al[ice], died 1842 (stone 21, light)

The age could as well have been 77, so stating 78 outran the evidence. Typing `78?` or `7.` would have
earned 4.

### The keys

| Key | What it does |
|-|-|
| Letters and digits | They type the word for the gap between the bars, on the Stone or Handbook page. |
| `.` | It types a dot, for one unknown letter or digit. |
| `?` | It queries the reading, or takes the query back. |
| Backspace | It erases the last letter, digit or dot. |
| Delete | It clears the gap, which leaves it open. |
| ← → | They choose a gap. On the Workshop page, they choose another of its stones. |
| ↑ ↓ | On the Stone page, they choose a gap. On a page of text, such as the Handbook, they scroll. |
| Enter | It goes on to the next gap. On the Transcript page, it hands the sheet in. |
| Tab and Shift-Tab | They turn to the Stone, Handbook, Workshop, Transcript or Guide page. |
| `n` | On a review, it brings the next stone. |
| Esc | It quits. |

Handing in and quitting both ask first, and you answer with `y` or `n`.

## Credit

A reading *fits* if it keeps every surviving stroke, cuts no smooth stone and fills its gap. It's
*supported* if it also agrees with the handbook, the dates and the workshop's other stones. One that
isn't supported earns nothing. Otherwise a gap earns up to 4, whichever reading the carver cut:

| The evidence supports | You state one | You query one | You leave it open |
|-|-|-|-|
| one reading | 4 | 3 | 1 |
| two or three | 2* | 4 | 3 |
| more | 1* | 2* | 4, or 3 if dots could restore a letter |

A star marks a guess that outran the evidence.

### Dots

A dot stands for exactly one unknown letter or digit, so a year that's 1771 or 1772 is written
`[177.]`. A reading with a dot is *partial*. A *filling* replaces its dots to give a whole reading
that fits, with no dot standing for a letter that can be read. A partial reading fits if it has a
filling, and *matches* the supported readings that are among its fillings.

| It matches | Stated | Queried |
|-|-|-|
| all, with dots only where they differ | 4 | 3 |
| all, with a dot where they agree | as an open gap | as an open gap |
| only some of two or three | 2* | 3 |
| only some of more | 1* | 2* |
| none | 0* | 0* |

Dots could restore a letter if a reading in the first row would put one in brackets. `[17..]` does,
and `17[..]` doesn't. The review shows such a reading, if you gave something else.

### Lost names

No list holds every name, so width alone can't give one. A forename with no surviving stroke is
*lost*. So is such a surname, unless all three other stones share it. However few of the handbook's
names fit, leaving a lost name open earns 4. A supported name, or a partial reading that matches one,
is a guess, and earns 1 stated and 2 queried.

A lost name shows no habit, by its width or by its smooth stone. It never rules out a reading of
another word, even of the other lost name. It never makes other readings clash, though a guess that you
type for it can. A name with a surviving stroke does show habits.

## The index

After the reviews comes an index, with a line for each sheet that you handed in. It's printed after
Ctrl-C too. If you handed nothing in, there's none.

    Index
    Carter, unknown, died 1842 (stone 21, light)
    Jones, unknown, died 1709 (stone 22, light)

- Any carver's spelling of a handbook name is given in its ordinary spelling, in full. So IAS is
  James, and IVDD is Judd. Any other reading, such as one with dots, keeps its spelling. Only a name's
  first letter is a capital.
- A name or year that you left open is `unknown`. So is one whose reading didn't fit.
- What you restored keeps its brackets and its query, as in `Hall, M[ar]y(?), died [177.]`.
- The lines are sorted by surname and then by forename, ignoring brackets and queries. Digits come
  before letters, dots after letters, and `unknown` after every name. Ties stay in the order that you
  handed them in.

## What's proved

`stet prove` checks the proofs, and `stet test --scripts` runs the tests.

These rules hold for every stone and everything that you can type. The proofs take as given the shapes
of the letters, which marks belong to each word, and that what was carved fits its marks. They don't
cover showing or printing the results, and they don't rule out stopping with an error.

- **Gaps.** A letter is *settled* exactly when a stroke of it survives and every string of letters and
  digits that fits has it in that place. A word is a gap exactly when it has a letter that isn't
  settled. Any other word is read as it was cut.
- **Fitting.** A whole reading is found to fit exactly when its letters fill the gap and match all of
  the unworn stone. A partial one is found to fit exactly when it has a filling, so no dot hides a
  settled letter.
- **Brackets in the transcript.** A reading that fits is written in full, with `(?)` if it's queried.
  A letter is outside the brackets exactly when it's settled, however any dots are filled. An open gap,
  or a reading that doesn't fit, is written as its settled letters, with `[---]` for each run of the
  others.
- **Supported readings.** Your answers never change which readings are supported. None is counted
  twice, and each one fits. That they're the right ones is only tested, and so is whether the other
  stones share a surname. The next two rules rely on both.
- **Credit.** Each gap earns exactly what the rules under "Credit" give. So equally supported readings
  earn the same, a reading that doesn't fit earns nothing, and a guess earns less than an open gap. If
  any reading is supported, some answer earns 4.
- **Guesses.** A reading is called a guess exactly when it matches no supported reading, is given for a
  lost name, or leaves out a supported reading. A query excuses the last of those, if no more than three
  are supported.
- **The index** has exactly one line for each sheet that you handed in, and none for any other. Lines
  that tie stay in the order that you handed them in. A name or year is never taken from a reading that
  doesn't fit. The rest is only tested: that a line has your names and year of death and the right
  stone, their spelling, brackets and queries, and the alphabetical order.
- **Invented epitaphs** keep the handbook's promises. The wording is from its stock, the dates add up,
  and the deaths are at most 30 years apart. An opening, surname, description or closing that the three
  other stones share is on the worn one too. Spelling and carving them is only tested.
- **Wear** only hides. It never alters the stone that it leaves, so what fitted the fresh stone still
  fits.

## What's only tested

- **The supported readings** are compared with those of a plain model that has only the handbook's text
  and the stones' pictures. That covers names, phrases, dates, habits and shared phrases, on generated
  stones and on made-up ones with all 16 combinations of habits.
- **A lost name shows no habit.** On made-up stones it's swapped for each of the handbook's names,
  and the other gaps' supported readings, credit and clashes have to stay the same.
- **Each stone is fair.** It has a gap, what was carved fits and is supported, the other
  stones are legible, and answering as the guide teaches earns full credit.
  The gate checks stones 1 to 300 in each wear, and some generated numbers.
  `slow/every_stone.stet` checks 1 to 9999, which are all that a random start can give. Every stock
  phrase is carved in every carver's spelling.
- **The screen shows enough.** On 25 stones, that model turns the pages, scrolls the handbook,
  types its answers and earns full credit.
- **The review's reasons are true.** The reason against a figure is compared with plain sums. Readings that
  are said to clash are cut into the stone, to see that they do and that the others don't. Clashes
  between partial figures are compared with plain sums, and the reason that a partial reading doesn't
  fit with a list of all that its dots could be.
- **The index's lines are right, and are printed in order.** Every handbook name is found from
  every carver's spelling of it, and keeps any one letter's brackets. Lines are compared with the
  transcripts of generated sheets. The order is compared with a list that's sorted by hand, and checked
  on a sitting of 200 stones.
- The tests also cover which partial reading the review shows, and which supported one it says that
  yours excludes.
- They check which letters are chalked, and that chalking never changes what looks cut, smooth or worn.
- They check joining the words into the transcript's lines, adding up the credit, and showing and
  printing both. One test plays the example above, and compares what's printed with this page.
- They cover the shapes of the letters, the keys, the rest of the screen and the wording of the review.

## What's checked at run time

The program checks that a stone has a gap, that its lines fit its width, and that the other stones are
legible. It also checks any list position or arithmetic that isn't proved. If one of those fails at the
start, the program stops. After that, it shows an error, and the key that led to it has no effect.
