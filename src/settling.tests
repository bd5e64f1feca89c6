import random
import ./hand
import ./handbook { Part }
import ./samples { lost, worn }

// The word, with a dash for each letter that isn't settled.
fn settled_part(word: Str, traces: [Trace]) -> Text {
  var text = ""
  for placed in place(letters.of_text(word)) {
    text.push(if is_settled(placed, traces) { placed.letter } else { '-' })
  }

  text
}

test "every letter of an unworn word is settled" (word: List<Letter>) {
  text = letters.to_text(word.first_items(12))
  expect settled_part(text, worn(text, "")) == text
}

test "an E without its foot could be an F, and an A without its top an H" {
  expect settled_part("EAST", worn("EAST", "....^^^^")) == "E-ST"
  expect settled_part("EAST", worn("EAST", ".__")) == "-AST"
}

test "a damaged letter is settled if nothing else could have left its strokes" {
  expect settled_part("EAST", worn("EAST", ".........^^^^")) == "EAST"
}

test "a letter with no strokes left isn't settled, even if only it has room" {
  expect settled_part("I", lost("I")) == "-"
  expect settled_part("HIS", worn("HIS", ".....##")) == "H-S"
}

test "a whole I beside a worn patch could be the stem of another letter" {
  expect settled_part("IN", worn("IN", ".######")) == "--"
}

// Lists every reading of the columns from `start` on, by trying each letter in turn.
fn every_reading(traces: [Trace], start: Size) -> List<List<Placed>> {
  if start == traces.size { return [[]] }
  var readings = List<List<Placed>>()
  for letter in alphabet {
    under = traces.slice(start, start + shape(letter).size) else continue
    if marks.misfit([letter], under) is not none { continue }
    for rest in every_reading(traces, start + under.size) {
      readings.push(rest + [Placed { letter, start }])
    }
  }

  readings
}

test "a letter is settled just when it has a stroke and all readings agree" (seed: u16) {
  var rng = random.new(seed)
  word = rng.sample(alphabet, 3)
  var traces = worn(letters.to_text(word), "")
  for _ in 0..rng.below(45) { traces[rng.below(traces.size)][rng.below(3)] = :worn }
  readings = every_reading(traces, 0)
  for reading in readings.first_items(5) {
    for placed in reading {
      under = traces[placed.start..placed.start + shape(placed.letter).size]
      is_marked = under.any(trace => trace.any(spot => spot is :sound(:upper | :lower | :full)))
      expect is_settled(placed, traces) == (is_marked and readings.all(other => other.has(placed)))
    }
  }
}

test "a word is legible only if all of its letters are settled" {
  expect legible_word(worn("EAST", ".........^^^^")) == letters.of_text("EAST")
  expect legible_word(worn("EAST", ".__")) is none
  expect legible_word(lost("I")) is none
}

test "every stock word is legible in every hand, until it's worn" {
  phrases = Part.all.flat_map(part => copy handbook.stock(part))
  for word in Set.of(
    hand.all.flat_map(carver => phrases.flat_map(phrase => carver.spell(phrase)))
  ) {
    expect legible_word(worn(word, "")) == letters.of_text(word)
  }
}
