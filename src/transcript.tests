import random
import ./plain_fillings { every_filling, random_case }
import ./samples { holed, lost, signs, worn }

fn written(reading: Str, traces: [Trace], is_queried: Bool = false) -> Text {
  of_word(Answer { reading: signs(reading), is_queried }, traces)
}

test "restored letters are bracketed, and neighbours share their brackets" {
  expect written("MARY", holed) == "M[AR]Y"
  expect written("MARY", lost("MARY")) == "[MARY]"
  expect written("MARY", worn("MARY", "#####...........###")) == "[M]AR[Y]"
  expect written("MARY", worn("MARY", "")) == "MARY"
}

test "a letter with strokes left is bracketed if another letter could have left them" {
  expect written("EAST", worn("EAST", ".__")) == "[E]AST"
  expect written("FAST", worn("EAST", ".__")) == "[F]AST"
}

test "a gap that's left open keeps the letters that can be seen" {
  expect written("", holed) == "M[---]Y"
  expect written("", lost("MARY")) == "[---]"
  expect written("", worn("MARY", "")) == "MARY"
}

test "a reading that doesn't fit is left out" {
  expect written("LUCY", holed) == "M[---]Y"
  expect written("MAR", holed, is_queried: true) == "M[---]Y"
}

test "a query is recorded, and doesn't move the brackets" {
  expect written("MARY", holed, is_queried: true) == "M[AR]Y(?)"
}

test "the brackets in the text enclose just the letters that aren't settled" (seed: u16) {
  var rng = random.new(seed)
  word = rng.sample(letters.alphabet, 6)
  var traces = worn(letters.to_text(word), "")
  for _ in 0..rng.below(120) { traces[rng.below(traces.size)][rng.below(3)] = :worn }

  var read_back = List<(u8, Bool)>(), is_bracketed = false
  for byte in written(letters.to_text(word), traces).bytes {
    if byte is '[' | ']' {
      expect is_bracketed == (byte == ']')
      is_bracketed = not is_bracketed
    } else {
      read_back.push((byte, is_bracketed))
    }
  }

  expect not is_bracketed and read_back.size == word.size
  for i, placed in settling.place(word) {
    expect read_back[i] == (placed.letter, not settling.is_settled(placed, traces))
  }
}

test "dots share their brackets with restored letters" {
  expect written("MA.Y", holed) == "M[A.]Y"
  expect written("M..Y", holed, is_queried: true) == "M[..]Y(?)"
}

test "a dot on a settled letter doesn't hide it" { expect written("MAR.", holed) == "M[---]Y" }

test "a typed letter is bracketed if only some fillings put it on a settled one" {
  traces = worn("OTOTO", "#########.....#########")
  expect written("..O..", traces) == "[..]O[..]"

  // Either of these could be the O that's seen.
  expect written("..OO..", traces) == "[..OO..]"
}

test "just the letters that are settled in every listed filling are outside the brackets" {
  var rng = random.new(each(0..300))
  (reading, traces) = random_case(edit rng)
  listed = every_filling(reading, traces)
  signs_apart = List.filled_by(reading.size, at => {
    places = Set.of(listed.map(word => word[at]))
    sign = "{Char(reading[at])}"
    if places.all(placed => settling.is_settled(placed, traces)) { sign } else { "[{sign}]" }
  })

  expect of_word(Answer { reading }, traces)
    == if listed.is_empty() { written("", traces) } else { signs_apart.join("").replace("][", "") }
}
