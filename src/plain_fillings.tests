// A plain model of partial readings, which lists every filling. It's too slow for long words.
import random { Rng }
import ./letters { Letter, Sign, alphabet }
import ./marks { Trace }
import ./samples
import ./settling { Placed }

// Each way of replacing the dots that goes against no mark and stays inside the gap.
pub fn replacements(reading: [Sign], traces: [Trace]) -> List<List<Letter>> {
  var words: List<List<Letter>> = [[]]
  for sign in reading {
    choices = alphabet.filter(letter => sign == '.' or sign == letter)
    words = words
      .flat_map(word => choices.map(letter => word + [letter]))
      .filter(word => marks.misfit(word, traces) is none | some(:too_short(_)))
  }

  words
}

pub fn every_filling(reading: [Sign], traces: [Trace]) -> List<List<Placed>> {
  settled = settling.settled_letters(traces)
  replacements(reading, traces)
    .filter(word => marks.fits(word, traces))
    .map(word => settling.place(word))
    .filter(word => settled.all(placed => word.find(placed) is some(at) and reading[at] != '.'))
}

// A worn word, and a reading of it with one or two dots. Some have a sign added, dropped or
// changed. Few letters are used, so that they often repeat.
pub fn random_case(edit rng: Rng) -> (List<Sign>, List<Trace>) {
  pool = rng.sample(alphabet, 2) + letters.of_text("I")
  word = letters.to_text(List.filled_by(rng.between(2, 5), _ => pool[rng.below(pool.size)]))
  var traces = samples.worn(word, ""), reading = samples.signs(word)
  for _ in 0..rng.below(5) {
    left = rng.below(traces.size)
    for x in max(left - 5, 0)..min(left + 5, traces.size) { traces[x] = [:worn, :worn, :worn] }
  }

  for _ in 0..rng.below(20) { traces[rng.below(traces.size)][rng.below(3)] = :worn }
  at = rng.below(reading.size)
  match rng.below(6) {
    0 => reading.insert(at, pool[rng.below(pool.size)])
    1 => _ = reading.remove(at)
    2 => reading[at] = pool[rng.below(pool.size)]
    else => {}
  }

  for _ in 0..2 { reading[rng.below(reading.size)] = '.' }
  (reading, traces)
}
