import random
import ./samples { lost, worn }

fn written(reading: Str, traces: [Trace], is_doubtful: Bool = false) -> Text {
  of_word(Answer { reading: letters.of_text(reading), is_doubtful }, traces)
}

const holed = worn("MARY", "......#########")

test "restored letters are bracketed, and neighbours share their brackets" {
  expect written("MARY", holed) == "M[AR]Y"
  expect written("MARY", lost("MARY")) == "[MARY]"
  expect written("MARY", worn("MARY", "#####...........###")) == "[M]AR[Y]"
  expect written("MARY", worn("MARY", "")) == "MARY"
}

test "a letter with strokes left is bracketed if another letter could have left them" {
  expect written("EAST", worn("EAST", ".__")) == "[E]AST"
  expect written("FAST", worn("EAST", ".__")) == "[F]AST"
}

test "a gap that's left open keeps the letters that can be seen" {
  expect written("", holed) == "M[---]Y"
  expect written("", lost("MARY")) == "[---]"
  expect written("", worn("MARY", "")) == "MARY"
}

test "a reading that doesn't fit is left out" {
  expect written("LUCY", holed) == "M[---]Y"
  expect written("MAR", holed, is_doubtful: true) == "M[---]Y"
}

test "doubt is recorded, and doesn't move the brackets" {
  expect written("MARY", holed, is_doubtful: true) == "M[AR]Y(?)"
}

test "the brackets in the text enclose just the letters that aren't settled" (seed: u16) {
  var rng = random.new(seed)
  word = rng.sample(letters.alphabet, 6)
  var traces = worn(letters.to_text(word), "")
  for _ in 0..rng.below(120) { traces[rng.below(traces.size)][rng.below(3)] = :worn }

  var read_back = List<(u8, Bool)>(), is_bracketed = false
  for byte in written(letters.to_text(word), traces).bytes {
    if byte is '[' | ']' {
      expect is_bracketed == (byte == ']')
      is_bracketed = not is_bracketed
    } else {
      read_back.push((byte, is_bracketed))
    }
  }

  expect not is_bracketed and read_back.size == word.size
  for i, placed in settling.place(word) {
    expect read_back[i] == (placed.letter, not settling.is_settled(placed, traces))
  }
}
