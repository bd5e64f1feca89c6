import ./exercise
import ./hand
import ./letters { Sign }
import ./samples { died_at, erase, forename_at, surname_at, without }

fn line_if_left_open(number: Int) -> Text {
  Entry.of(Sheet.new(exercise.invent(number, :light).worn), number, :light).line()
}

test line_if_left_open {
  21  => "Carter, unknown, died 1842 (stone 21, light)"
  22  => "Jones, unknown, died 1709 (stone 22, light)"
  124 => "Judd, unknown, died 1828 (stone 124, light)"
  3   => "Judd, unknown, died 1809 (stone 3, light)"
  67  => "Hill, unknown, died 1845 (stone 67, light)"
  72  => "unknown, William, died 1727 (stone 72, light)"
  75  => "unknown, James, died unknown (stone 75, light)"
  73  => "unknown, unknown, died 1669 (stone 73, light)"
}

test "a surname that's read as a handbook forename is given its ordinary spelling" {
  sheet = samples.answered(59, :moderate, [(3, "IAMES")]).sheet
  expect Entry.of(sheet, 59, :moderate).line() == "[James], unknown, died 1740 (stone 59, moderate)"
}

// Mary Hall's stone has just its year of death and the ends of its names worn away.
fn line_for(forename: Str, surname: Str, year: Str) -> Text {
  var face = without([died_at])
  erase(edit face, forename_at, 6)
  erase(edit face, surname_at, 5)
  Entry.of(samples.filled_in(face, [forename, surname, year]), 1, :heavy)
    .line()
    .trim_suffix(" (stone 1, heavy)")
}

test line_for {
  "MARY", "HALL", "1780"    => "H[all], M[ary], died [1780]"
  "MARY?", "HALE?", "1781?" => "H[ale](?), M[ary](?), died [1781](?)"
  "MA..", "H.LL", "17.."    => "H[.ll], M[a..], died [17..]"
  // These fit, though they aren't supported.
  "MORE", "HA11", "17LL"    => "H[a11], M[ore], died [17LL]"
  // These don't fit.
  "MARTHA", "BALL", "178"   => "unknown, unknown, died unknown"
  "", "?", ""               => "unknown, unknown, died unknown"
}

// Indexes a name that's written as in a transcript.
fn as_indexed(transcribed: Str) -> Text { capitalized(in_full(read_back(transcribed))) }

fn read_back(transcribed: Str) -> Recorded {
  var name = Recorded { signs: [], seen: [], is_queried: transcribed.ends_with("(?)") }
  var is_seen = true
  for byte in transcribed.upper_ascii().bytes {
    if Sign.of(byte) is some(sign) {
      name.signs.push(sign)
      name.seen.push(is_seen)
    } else {
      is_seen = byte == ']'
    }
  }

  name
}

test as_indexed {
  "WM"      => "William"
  "W[M]"    => "W[illiam]"
  "[W]M(?)" => "[Willia]m(?)"
  "I[A]S"   => "J[ame]s"
  "[B]ENI"  => "[B]enj[amin]"
  "M[A]RGT" => "M[a]rg[are]t"
  "I[V]DD"  => "J[u]dd"
  "[I]VDD"  => "[J]udd"
  // These aren't spellings of any name in the handbook.
  "I[.]DD"  => "I[.]dd"
  "[IVAN]"  => "[Ivan]"
  "[.]ARY"  => "[.]ary"
  "[8]ELL"  => "[8]ell"
}

test "spelling a name in full never takes a letter out of brackets, or puts a settled one in" {
  for name in names.all {
    for cut in Set.of(hand.all.flat_map(carver => carver.spell(name))) {
      expect as_indexed(cut) == name[..1] + name[1..].lower_ascii()
      for at in 0..cut.size {
        full = read_back(as_indexed("{cut[..at]}[{cut[at..at + 1]}]{cut[at + 1..]}"))
        var outside = ""
        for place, sign in full.signs {
          if full.seen[place] { outside.push(sign) }
        }

        expect letters.signs_to_text(full.signs) == name
        expect without_j_or_u(outside) == without_j_or_u(cut[..at] + cut[at + 1..])
      }
    }
  }
}

fn without_j_or_u(word: Str) -> Text { word.replace("J", "I").replace("U", "V") }

// Names as they're transcribed, sorted by hand. Those in one row tie, and the empty one is unknown.
const filing_order: List<List<Text>> = [
  ["[0]ALL"],
  ["[8]ELL"],
  ["ANN"],
  ["ANN[1]"],
  ["ANN[E]"],
  ["ANN[.]"],
  ["BELL", "[BELL]", "B[E]LL(?)"],
  ["B[Z]LL"],
  ["B[.]LL"],
  ["HILL"],
  ["I[.]DD"],
  ["JAMES", "IAS", "J[A]S"],
  ["JUDD", "IVDD", "[J]VDD"],
  ["[UNKNOWN]"],
  ["WM", "WILLIAM"],
  ["W[L]"],
  ["[.]ELL"],
  ["[...]"],
  ["[....]"],
  [""],
]

// Whether the second of two stones is listed first. Each has a surname and a forename.
fn are_swapped(people: [(Recorded?, Recorded?); 2]) -> Bool {
  entries = List.filled_by(2, number => {
    (surname, forename) = people[number]
    Entry { surname, forename, died: none, number, wear: :light }
  })

  in_order(entries)[0].number == 1
}

test "every pair of names is filed in order, by surname and then by forename" {
  var ranked = List<(Int, Recorded?)>()
  for rank, row in filing_order {
    for name in row {
      ranked.push((rank, if name == "" { none } else { in_full(read_back(name)) }))
    }
  }

  for (first_rank, first) in ranked {
    for (second_rank, second) in ranked {
      expect are_swapped([(first, second), (second, first)]) == (second_rank < first_rank)
      expect are_swapped([(first, first), (first, second)]) == (second_rank < first_rank)
    }
  }
}

type Attempt = left_open | as_cut | queried | dotted | too_long

test "a line of the index says what the transcript does, whatever was typed" (
  number: u32,
  wear: Wear,
  attempts: [Attempt; 4],
) {
  made = exercise.invent(number, wear)
  readings: List<Text> = Sheet.new(made.worn).gaps.map(gap => {
    cut = made.original[gap.index]
    match attempts[gap.index % attempts.size] {
      :left_open => ""
      :as_cut => cut
      :queried => cut + "?"
      :dotted => cut[..cut.size - 1] + "."
      :too_long => cut + "I"
    }
  })

  sheet = samples.filled_in(made.worn, readings.map(reading => reading[..]))
  transcribed = sheet.transcript()
  [forename, surname] = transcribed[1].words().list() else panic("there aren't two names")
  [_, year, _, _] = transcribed[4].words().list() else panic("the year of death isn't there")
  shown = [surname, forename].map(name => if name.has('-') { "unknown" } else { as_indexed(name) })
  died = if year.has('-') { "unknown" } else { year }
  expect Entry.of(sheet, number, wear).line()
    == "{shown.join(", ")}, died {died} (stone {number}, {wear.name})"
}
