import ./epitaph { Epitaph }
import ./samples { Answered, answered, born_at, erase, filled_in, mary_exercise, surname_at }
import ./weather { Wear }

fn printed(done: Answered) -> Text {
  prose.to_text(of_review(done.review(), done.sheet, done.exercise))
}

fn reported(readings: [Str], made: Exercise = mary_exercise()) -> Text {
  printed(Answered { exercise: made, sheet: filled_in(made.worn, readings) })
}

fn unwrapped(text: Str) -> Text { text.words().list().join(" ") }

// The review as one line, when just one gap is answered.
fn reported_gap(number: Int, wear: Wear, gap: Int, reading: Str) -> Text {
  unwrapped(printed(answered(number, wear, [(gap, reading)])))
}

test "a review has the transcript, and then the guesses that outran the evidence" {
  expect reported(["mary", "york", "39?"]) == """

    Stone 1, light wear: 6 of 12

        IN MEMORY OF
        M[AR]Y HALL
        LATE OF [YORK]
        BORN 1721
        DIED 1780 AGED [39](?)
        REST IN PEACE

    Guesses that outran the evidence
      2/4  [YORK], line 3. This needed a query.
           From the handbook, in this carver's spelling, the marks allow BATH and
           YORK equally. The carver cut YORK, but you couldn't have known.
      0/4  [39](?), line 5. It fits, but isn't supported.
           39 doesn't agree with the other dates. As the dates must add up to a
           death from 1760 to 1800, the marks allow 58 and 59 equally. The carver
           cut 59, but you couldn't have known. What they have in common is
           written [5.].

    Answers that kept within it
      4/4  M[AR]Y, line 2. Soundly restored.
           From the handbook, in this carver's spelling, the marks allow only
           MARY.
    """
}

test "careful work has no guesses to review" {
  expect reported(["mary", "bath?", "58?"]).contains("outran the evidence\n  None.")
}

test "a reading that doesn't fit is named in the draft and in the review" {
  sheet = filled_in(samples.worn_mary(), ["mar"])
  expect prose.to_text(draft(sheet)).contains("MAR doesn't fit gap 1, and will earn nothing.")
  expect reported(["mar"]).contains("You read MAR. It leaves 4 columns of the gap empty.")
}

test "a long list of readings is cut short, and readings that clash are named" {
  var made = mary_exercise()
  erase(edit made.worn, born_at)
  text = reported(["", "", "1740?", "59?"], made)
  expect unwrapped(text).contains("allow 10, 11, 12, 13, 14, 15, 16, 17 and 82 others equally")
  expect text.contains("Each of 1740 and 59 is possible, but they can't all be right together.")
}

test "a year that adds up isn't said to disagree with the stone's other dates" {
  // The stone has BORNE 1780 and AGED 58, but the workshop's years begin in 1839.
  text = reported_gap(4332, :light, 2, "1838")
  expect text.contains("0/4 1[838], line 5.")
  expect text.contains("With 1838 the dates can add up, but the death is too far from those")
  expect not text.contains("1838 doesn't agree with the other dates.")
}

test "two names that need opposite habits are pointed out" {
  // No stone shows whether this carver cuts I for J, but it's always or never.
  text = printed(answered(837, :light, [(3, "jane?"), (4, "ioyce?")]))
  expect text.contains("Each of JANE and IOYCE is possible, but")
}

test "a sound restoration isn't named in a clash" {
  readings = ["alice", "mourned", "1764?", "died", "1842", "aged", "57?"]
  expect reported(readings, exercise.invent(21, :heavy)).contains("Each of 1764 and 57 is possible")
}

test "the review of a lost name lists the handbook's names, and says that they aren't enough" {
  text = reported_gap(130, :moderate, 2, each("", "ann"))
  expect text.contains("the marks allow only ANN. No stroke survives")
  expect text.contains("width alone can't give a name.")
}

test "the review lists the spellings that only a lost name would be against" {
  expect reported_gap(1262, :heavy, 11, "").contains("the marks allow JVST and LOVE equally.")
  expect reported_gap(13923, :moderate, 2, "").contains("allow IOSEPH and JVDITH equally.")
  expect reported_gap(20462, :heavy, 3, "").contains("allow COOK, IOYCE and WEBB equally.")
  expect reported_gap(21159, :heavy, 3, "").contains("COOK, HVNT, IOYCE, JVDD and WEBB equally.")
}

test "a name with a surviving stroke still rules out a spelling" {
  text = reported_gap(1930, :heavy, 4, "bvtler?")
  expect text.contains("This carver wouldn't have spelled it BVTLER.")
  expect text.contains("allow CARTER, PORTER and TURNER equally.")
}

test "the review shows the partial reading that would have restored a letter" {
  expect reported_gap(1, :moderate, 6, each("", "1...", "172.", "1728?", "1"))
    .contains("What they have in common is written [17..].")
  expect reported_gap(44, :heavy, 2, "cooper?").contains("is written [.O]OPER.")
}

test "the review offers no partial reading that was given, or that restores no letter" {
  expect not reported_gap(1, :moderate, 6, each("17..", "17..?")).contains("is written [17..]")
  expect not reported_gap(21, :heavy, 3, "").contains("is written")
}

test "the review offers no partial reading for a lost name" {
  var made = mary_exercise()
  made.worn = samples.cut(Epitaph { ..samples.mary, surname: "COOPER" })
  erase(edit made.worn, surname_at, 0, 25)
  expect reported([], made).contains("[.OOPE]R")
  erase(edit made.worn, surname_at)
  expect reported([], made).contains("HOOPER") and not reported([], made).contains(".OOPE")
}

test "a partial reading that matches only some is told of one that it excludes" {
  expect reported_gap(4, :moderate, 5, "1.71").contains("Your reading excludes 1772,")
  expect not reported_gap(4, :moderate, 5, each("177.", "17..", "178.", "1771"))
    .contains("excludes")
}

test "a partial reading that earns nothing is told why" {
  expect reported_gap(4, :moderate, 5, "178.")
    .contains("It fits, but isn't supported. No supported reading can be made from 178. by")
  expect reported_gap(21, :heavy, 3, "1..4").contains(
    `0/4 17[---]4, line 4. Your reading didn't fit. You read "1..4". It has a dot where the letter can be read.`
  )
}

test "a partial reading clashes if none of its matches could be right" {
  expect printed(answered(21, :heavy, [(3, "1764"), (7, "5.")]))
    .contains("Each of 1764 and 5. is possible")
  expect not printed(answered(21, :heavy, [(3, "1764"), (7, "7.")])).contains("Each of")
}

test "a word that goes against a shared phrase is told what the other stones have" {
  expect reported_gap(7, :light, 3, "MORI").contains(
    "MORI goes against the other stones. As the workshop's stones all have REST IN PEACE, the marks allow only REST."
  )
}

test "a stock word is told if the rest of its line rules it out" {
  expect reported_gap(2, :moderate, 8, "JUST").contains(
    "0/4 [JUS]T, line 6. It fits, but isn't supported. No stock phrase with JUST there fits the whole line."
  )
}

test "a figure that begins with 0 is told that no year or age does" {
  expect reported_gap(21, :heavy, 7, "09").contains("No year or age is written as 09.")
}

test "a forename that's read as a surname is told that it isn't in the handbook there" {
  expect reported_gap(59, :moderate, 3, "IAMES")
    .contains("The handbook doesn't have IAMES for this place.")
}

test "separate clashes are named one after the other" {
  text = printed(answered(837, :moderate, [(2, "JANE?"), (3, "IOYCE?"), (6, "1611?"), (8, "50?")]))
  expect text.contains("Stone 837, moderate wear: 18 of 32")
  expect text.lines().filter(line => line.contains("Each of")) == [
    "  Each of 1611 and 50 is possible, but they can't all be right together.",
    "  Each of JANE and IOYCE is possible, but they can't all be right together.",
  ]
}
