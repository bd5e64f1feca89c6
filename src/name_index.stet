// The index that's printed after the reviews. It's made from the sheets alone, so it knows no more
// of a stone than the transcript does, and it keeps the transcript's brackets and queries.
import ./handbook
import ./letters
import ./names
import ./sheet { Sheet }
import ./transcript { Recorded }
import ./weather { Wear }

// A name or year is none if it's unknown.
pub data Entry { surname: Recorded?, forename: Recorded?, died: Recorded?, number: Int, wear: Wear }

pub fn Entry.of(sheet: Sheet, number: Int, wear: Wear) -> Entry {
  Entry {
    surname: sheet.recorded(sheet.worn.words_of(:surname)[0]).map(name => in_full(name)),
    forename: sheet.recorded(sheet.worn.words_of(:forename)[0]).map(name => in_full(name)),
    died: sheet.recorded(sheet.worn.words_of(:dates)[handbook.death_year_position]),
    number,
    wear,
  }
}

// Gives a handbook name its ordinary spelling. The letters that a short form leaves out follow from
// the whole of it, so they're supposed if any of it is.
fn in_full(name: Recorded) -> Recorded {
  cut = letters.signs_to_text(name.signs)
  full = names.ordinary(cut) else return name
  is_legible = not name.seen.has(false)
  var spelled = Recorded { signs: [], seen: [], is_queried: name.is_queried }, next = 0
  for letter in letters.of_text(full) {
    was_cut = next < cut.size and names.can_be_cut_as("{Char(letter)}", cut[next..next + 1])
    spelled.signs.push(letter)
    spelled.seen.push(if was_cut { name.seen[next] } else { is_legible })
    if was_cut { next += 1 }
  }

  spelled
}

// What's printed after the reviews, given the entries in the order that they were handed in.
pub fn lines(entries: [Entry]) -> List<Text> {
  claim result.size == if entries.is_empty() { 0 } else { 2 + entries.size }
  claim every at, entry in in_order(entries) { result[2 + at] == entry.line() }

  if entries.is_empty() { return [] }
  ["", "Index"] + in_order(entries).map(entry => entry.line())
}

fn in_order(entries: [Entry]) -> List<Entry> {
  claim is_permutation(result, entries)
  claim result.sorted((a, b) => a.key() < b.key())
  claim keeps_ties(result, entries, (a, b) => a.key() < b.key())

  entries.sorted_by(entry => entry.key())
}

// Brackets and queries play no part in the order.
fn Entry.key(self) -> (List<u8>, List<u8>) { (name_key(@surname), name_key(@forename)) }

// ASCII already has the digits before the letters.
const dot_rank: u8 = 'Z' + 1
const unknown_rank: u8 = dot_rank + 1

fn name_key(name: Recorded?) -> List<u8> {
  known = name else return [unknown_rank]
  known.signs.map(sign => if sign == letters.dot { dot_rank } else { sign })
}

const unknown = "unknown"

fn Entry.line(self) -> Text {
  surname = @surname.map(name => capitalized(name)) else unknown
  forename = @forename.map(name => capitalized(name)) else unknown
  died = @died.map(year => year.text()) else unknown
  "{surname}, {forename}, died {died} (stone {@number}, {@wear.name})"
}

// The name's text, in lower case after its first sign.
fn capitalized(name: Recorded) -> Text {
  text = name.text()
  first = text.find(name.signs[0]) else panic("{text} lacks its first sign")
  text[..first + 1] + text[first + 1..].lower_ascii()
}
