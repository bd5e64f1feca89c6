import random
import ./samples { lost, worn }

fn misfit_of(reading: Str, traces: [Trace]) -> Misfit? { misfit(letters.of_text(reading), traces) }

test "a reading has to keep every surviving stroke" {
  expect misfit_of("FAST", worn("EAST", "")) == :loses_stroke
  expect misfit_of("FAST", worn("EAST", "._")) == :loses_stroke
  expect misfit_of("FAST", worn("EAST", ".__")) is none
}

test "a reading can't cut stone that's still smooth" {
  expect misfit_of("EAST", worn("FAST", "")) == :cuts_smooth_stone
  expect misfit_of("EAST", worn("FAST", ".__")) is none
}

test "a reading has to fill the gap exactly" {
  expect misfit_of("ANN", lost("MARY")) == :too_short(5)
  expect misfit_of("SARAH", lost("MARY")) == :too_long(5)
  expect misfit_of("", lost("MARY")) == :too_short(20)
  expect misfit_of("MAR", worn("MARY", "")) == :too_short(4)
  expect misfit_of("MARYI", worn("MARY", "")) == :too_long(2)
}

test "a reading fits by its width, and not by its number of letters" {
  expect misfit_of("ALICE", lost("MARY")) is none
}

test "no wear can stop the carver's own word from fitting" (word: List<Letter>, seed: u16) {
  var rng = random.new(seed), traces = worn(letters.to_text(word), "")
  for edit trace in traces { trace[rng.below(band_count)] = :worn }
  expect fits(word, traces)
}
