# Reviews

## 2027-01-08, of commit 7173841

One bug, which is rare. None was found in the index.

### Bug: the width of a lost name rules out a reading of another word

- **Input.** Run `tmp/main --stone 1262 --wear heavy`. In gap 11, the last word of GOD IS [---], type
  `JVST?`, and hand the sheet in.
- **Right answer.** JVST and LOVE are equally supported, so either earns 4 queried and 2 stated. Both
  fit, both make a stock closing, and this carver cuts V for U. No stone shows whether they cut I for J:
  the other three have no word with a J, and nothing that survives on this one has. The guide says that
  both spellings are then supported. The forename can't decide it, since it's lost, and "no list holds
  every name, so width alone can't give one". BENI and IANE are the handbook's names of that width, but
  ENID fits too.
- **What it did.** `[JVST](?)` earns 0, as a guess that outran the evidence, with "This carver wouldn't
  have spelled it JVST". `[LOVE]` earns 4 as "Soundly restored", and `[LOVE](?)` earns 3. The same review
  says of the forename that width alone can't give a name.
- **How far it goes.** It's the only such gap on stones 1 to 9999, in the three wears, leaving aside the
  readings of lost names themselves. The ticket that brought in lost names also said that each stone's
  supported readings stay as they were. So the owner may prefer to keep them, and have the guide say
  that a lost name's width still shows a habit.

### For the owner to decide

These are as README.md or NOTES.md describes them, but could cost a user something.

- **A search of the index misses restored names.** On stone 72, light, `JOYCE?` is listed as
  `J[oyc]e(?), William`. It sorts as Joyce, but a search of the text for Joyce doesn't find it. This is
  the first open question in NOTES.md.
- **A slip in typing files a stone under `unknown`.** On that stone, `JOYC` gives `unknown, William`.
  The transcript does warn before it's handed in. This is the second open question.
- **The best answer can be filed where nobody would look.** On stone 44, heavy, `.OOPER` earns 4, and is
  listed as `[.o]oper`, after Z, and under neither Cooper nor Hooper. The ticket asks for that order.
- **The index can be kept only by copying it from the terminal.** With `> file` or `| cat`, the program
  won't start.

### What was tried

- The supported readings of every gap on stones 1 to 9999, in each wear, against a separate model. They
  all agree. The bug showed when that model was told to learn no habit from a lost name.
- One sitting of 600 heavy stones in the built program, with readings that were supported, unsupported,
  dotted, queried, misfitting or left open. Each total added up. The index had the names, years and order
  that a separate model made from the printed transcripts. Its brackets were only checked by eye.
- Ending by Esc, by Ctrl-C (in both dialogs, and twice over), and by SIGINT, SIGTERM and SIGHUP. The review
  and the index were printed each time.
- Handing in twice, typing after handing in, other keys in a dialog, the guide and the handbook at 78 by
  24, the greatest stone number, and bad options.
- 12,000 random keys, with pastes, other alphabets, and resizing down to 1 by 1. Nothing panicked, and
  each review had one line in the index.

## 2027-01-08, second review, of commit 3990084

No new bug was found. The one above is still there, and reaches names too.

### Bug, as above: the width of a lost name rules out a reading of the other name

- **Input.** Run `tmp/main --stone 13923 --wear moderate`. In gap 2, the forename, type `JVDITH?`, and
  hand the sheet in.
- **Right answer.** JVDITH and IOSEPH are equally supported, so either earns 4 queried and 2 stated. Both
  fit. The other three stones have no word with a J or a U, and no such letter survives on this one. The
  surname can't decide it, since it's lost.
- **What it did.** `[JVDIT]H(?)` earns 0, with "This carver wouldn't have spelled it JVDITH". `[IOSEP]H`
  earns 4, and with a query it earns 3, as "Right, and it needed no query".
- **When both names are lost,** a guess at one can earn 0 instead of 1, with the same reason. Try `IOYCE` in
  gap 3 of stone 20462, heavy, or `JVDD` in gap 3 of stone 21159, heavy.
- **How far it goes.** With stone 1262, those are all four such gaps on stones 0 to 29999, in the three
  wears. A random start is never above 9999, so the new ones need `--stone` or a very long sitting.

### What was tried

- 12,000 sheets in the built program at 78 by 24, one for each of stones 0 to 3999 in each wear. Their
  91,545 gaps had readings that were supported, unsupported, dotted, queried, misfitting or left open. A
  separate model agreed with all of these:
  - each transcript, each gap's credit, and whether it was called a guess;
  - the readings that the review lists, what they have in common, the one that a partial reading excludes,
    the reasons against a word, and whether there's a clash (423 sheets had one);
  - each line of the index, with its brackets and queries, which the first review checked only by eye
    (2,497 names were both restored and respelt);
  - every cell of every gap on the screen, with the readings chalked.
- Stones 0 to 29999 in each wear, in that model. What was carved is always supported, and "No stock phrase
  with … there fits the whole line" is never said of a word that has such a phrase in another spelling.
- Every letter and digit on the handbook's page, where none is taken for scrolling. Scrolling, and then
  changing the gap or the stone. Answering `n` to the question about quitting, over a review.
- Ctrl-Z and `fg`, a held Enter, Ctrl-C straight after `y`, closing the terminal, no standard input, control
  keys, broken UTF-8, 16 colours and none, a window of 1000 by 500, and one that shrinks under a dialog.
  No sheet that was handed in was lost while there was a terminal to print it on.
