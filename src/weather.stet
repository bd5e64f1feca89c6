// Wears a stone. Wear is placed without looking at the letters, so its outline gives no hint of
// what was under it.
import random { Rng }
import ./letters { band_count }
import ./stone { Stone, Word }

// How many words lose a patch, and how many flakes of a stroke's size come off the whole face.
pub table Wear | patches: Int | flakes: Int {
  light        | 2            | 18
  moderate     | 4            | 30
  heavy        | 6            | 55
}

const flakes_on_sheltered = 30

// The heart of a patch is this many columns to each side of its middle, or more. That always takes
// in a whole letter, so that every weathered stone has a gap.
const least_patch_radius = 6
const greatest_patch_radius = 13

pub fn weathered(fresh: Stone, wear: Wear, edit rng: Rng) -> Stone {
  claim result.is_worn_from(fresh)

  var face = copy fresh
  for word in patched_words(fresh, wear, edit rng) { lose_patch(edit face, word, edit rng) }
  for _ in 0..wear.flakes { lose_flake(edit face, edit rng) }
  face
}

// One patch always falls on a name. None is aimed at BORN, DIED or AGED, which are on every stone
// and would be dull to restore.
fn patched_words(fresh: Stone, wear: Wear, edit rng: Rng) -> List<Word> {
  name = fresh.words_of(if rng.chance(0.6) { :forename } else { :surname })[0]
  labels = fresh.words_of(:dates).chunks(2).map(label_and_figure => label_and_figure[0])
  others = fresh.words.filter(word => word != name and not labels.has(word))
  rng.sample(others, wear.patches - 1) + [name]
}

// A stone that has flaked a little, and on which the marks still settle every letter.
pub fn sheltered(fresh: Stone, edit rng: Rng) -> Stone {
  claim result.is_worn_from(fresh)

  var face = copy fresh
  for _ in 0..flakes_on_sheltered { lose_flake(edit face, edit rng) }
  for word in fresh.words {
    if face.read(word) is none { face.spare(word, fresh) }
  }

  face
}

// Wears a piece that's the size of a stem or of a bar.
fn lose_flake(edit face: Stone, edit rng: Rng) {
  claim face.is_worn_from(old face)

  left = rng.below(stone.width)
  top = rng.below(stone.line_count) * band_count
  if rng.chance(0.4) {
    for band in 0..band_count { face.wear(left, top + band) }
  } else {
    row = top + rng.below(band_count)
    for column in left..left + rng.between(2, 4) { face.wear(column, row) }
  }
}

// Wears a ragged oval over a word. It often nicks the lines above and below.
fn lose_patch(edit face: Stone, word: Word, edit rng: Rng) {
  claim face.is_worn_from(old face)

  middle = rng.between(word.start, word.end - 1)
  middle_row = word.line * band_count + 1
  radius = rng.between(least_patch_radius, greatest_patch_radius)
  for offset in -2..=2 {
    reach = if offset.abs() == 2 { radius - rng.between(5, 12) } else { radius }
    ragged = 3 - offset.abs()
    for column in middle - reach - rng.below(ragged)..=middle + reach + rng.below(ragged) {
      face.wear(column, middle_row + offset)
    }
  }
}
