// The index that's printed after the reviews. It's made from the sheets alone, so it knows no more
// of a stone than the transcript does, and it keeps the transcript's brackets and queries.
import ./fillings { has_filling, is_seen }
import ./handbook
import ./letters { Sign }
import ./names
import ./settling
import ./sheet { Sheet }
import ./stone { Word }
import ./transcript { Answer }
import ./weather { Wear }

// A name or a year. `seen` says which signs are read from the stone rather than supposed.
pub data Term { signs: List<Sign>, seen: List<Bool>, is_doubtful: Bool = false }

// A term is none if it's unknown.
pub data Entry { surname: Term?, forename: Term?, died: Term?, number: Int, wear: Wear }

pub fn Entry.of(notes: Sheet, number: Int, wear: Wear) -> Entry {
  Entry {
    surname: recorded(notes, notes.worn.words_of(:surname)[0]).map(name => in_full(name)),
    forename: recorded(notes, notes.worn.words_of(:forename)[0]).map(name => in_full(name)),
    died: recorded(notes, notes.worn.words_of(:dates)[handbook.death_year_position]),
    number,
    wear,
  }
}

// It's none if the transcript leaves the word open, as it does for a reading that doesn't fit.
fn recorded(notes: Sheet, word: Word) -> Term? {
  // No stone is filed under a reading that its marks rule out, and no supposed letter is seen.
  claim if result is some(term) and settling.legible_word(notes.worn.traces(word)) is none {
    has_filling(term.signs, notes.worn.traces(word))
      and term.seen.size == term.signs.size
      and every at, seen in term.seen { seen == is_seen(term.signs, at, notes.worn.traces(word)) }
  }

  traces = notes.worn.traces(word)
  if settling.legible_word(traces) is some(legible) {
    return Term {
      signs: legible.map(letter => Sign(letter)),
      seen: List.filled(legible.size, true),
    }
  }

  gap = notes.gaps.first_where(gap => gap.word == word) else panic("a worn word has no gap")
  Answer { reading, is_doubtful } = gap.answer
  if not fillings.fits(reading, traces) { return none }
  Term { signs: reading, seen: fillings.seen_signs(reading, traces), is_doubtful }
}

// Gives a handbook name its ordinary spelling. The letters that a short form leaves out follow from
// the whole of it, so they're supposed if any of it is.
fn in_full(name: Term) -> Term {
  cut = letters.signs_to_text(name.signs)
  full = names.ordinary(cut) else return name
  is_legible = not name.seen.has(false)
  var term = Term { signs: [], seen: [], is_doubtful: name.is_doubtful }, next = 0
  for letter in letters.of_text(full) {
    was_cut = next < cut.size and names.can_be_cut_as("{Char(letter)}", cut[next..next + 1])
    term.signs.push(letter)
    term.seen.push(if was_cut { name.seen[next] } else { is_legible })
    if was_cut { next += 1 }
  }

  term
}

// What's printed after the reviews, given the entries in the order that they were handed in.
pub fn lines(entries: [Entry]) -> List<Text> {
  claim result.size == if entries.is_empty() { 0 } else { 2 + entries.size }
  claim every at, entry in in_order(entries) { result[2 + at] == entry.line() }

  if entries.is_empty() { return [] }
  ["", "Index"] + in_order(entries).map(entry => entry.line())
}

fn in_order(entries: [Entry]) -> List<Entry> {
  claim is_permutation(result, entries)
  claim result.sorted((a, b) => a.key() < b.key())
  claim keeps_ties(result, entries, (a, b) => a.key() < b.key())

  entries.sorted_by(entry => entry.key())
}

// Brackets and queries play no part in the order.
fn Entry.key(self) -> (List<u8>, List<u8>) { (name_key(@surname), name_key(@forename)) }

// ASCII already has the digits before the letters.
const dot_rank: u8 = 'Z' + 1
const unknown_rank: u8 = dot_rank + 1

fn name_key(name: Term?) -> List<u8> {
  known = name else return [unknown_rank]
  known.signs.map(sign => if sign == letters.dot { dot_rank } else { sign })
}

fn Entry.line(self) -> Text {
  surname = capitalized(written(@surname))
  forename = capitalized(written(@forename))
  "{surname}, {forename}, died {written(@died)} (stone {@number}, {@wear.name})"
}

fn written(term: Term?) -> Text {
  known = term else return "unknown"
  text = transcript.bracketed(known.signs, known.seen)
  if known.is_doubtful { text + "(?)" } else { text }
}

// Lowers every letter but the first, which may come after a bracket.
fn capitalized(name: Str) -> Text {
  kept = if name.starts_with("[") { 2 } else { 1 }
  name[..kept] + name[kept..].lower_ascii()
}
