// How a partial reading stands against the supported ones. It matches those that are its fillings.
import ./fillings { is_filling, is_seen }
import ./letters { Letter, Sign, dot }
import ./marks { Trace }

pub spec fn matches_any(reading: [Sign], traces: [Trace], supported: [List<Letter>]) -> Bool {
  any word in supported { is_filling(word, reading, traces) }
}

pub spec fn matches_all(reading: [Sign], traces: [Trace], supported: [List<Letter>]) -> Bool {
  every word in supported { is_filling(word, reading, traces) }
}

pub spec fn matches_of(
  reading: [Sign],
  traces: [Trace],
  supported: [List<Letter>],
) -> [List<Letter>] {
  supported.filter(word => is_filling(word, reading, traces))
}

// It matches them all, with dots only where they differ.
pub spec fn is_exact(reading: [Sign], traces: [Trace], supported: [List<Letter>]) -> Bool {
  reading.has(dot) and matches_all(reading, traces, supported) and every at in 0..reading.size {
    if reading[at] == dot {
      any word in supported { word.get(at) != supported[0].get(at) }
    }
  }
}

// One of its letters goes in brackets.
pub spec fn restores_letter(reading: [Sign], traces: [Trace]) -> Bool {
  any at in 0..reading.size { reading[at] != dot and not is_seen(reading, at, traces) }
}

pub spec fn can_restore_part(traces: [Trace], supported: [List<Letter>]) -> Bool {
  any reading: [Sign] {
    is_exact(reading, traces, supported) and restores_letter(reading, traces)
  }
}

// The one exact reading, if there is one.
pub fn exact(traces: [Trace], supported: [List<Letter>]) -> List<Sign>? {
  claim every reading: [Sign] {
    is_exact(reading, traces, supported) == (result is some(found) and found == reading)
  }

  first = try supported.first()
  common: List<Sign> = List.filled_by(first.size, at => {
    if supported.all(word => word.get(at) == first[at]) { Sign(first[at]) } else { dot }
  })

  if not common.has(dot) { return none }
  if supported.all(word => fillings.fills(word, common, traces)) { common } else { none }
}

// The exact reading, if it restores a letter.
pub fn restoration(traces: [Trace], supported: [List<Letter>]) -> List<Sign>? {
  claim (result is not none) == can_restore_part(traces, supported)
  claim if result is some(found) {
    is_exact(found, traces, supported) and restores_letter(found, traces)
  }

  reading = try exact(traces, supported)
  seen = fillings.seen_signs(reading, traces)
  for at in 0..reading.size {
    if reading[at] != dot and not seen[at] { return reading }
  }

  none
}

pub type Coverage =
  | exact
  | vague   // It matches them all, but has a dot where they agree.
  | narrow  // It leaves one out.

pub fn coverage(
  reading: [Sign],
  traces: [Trace],
  supported: [List<Letter>],
  matches: [List<Letter>],
) -> Coverage {
  proved require matches == matches_of(reading, traces, supported)
  claim (result == :exact) == is_exact(reading, traces, supported)
  claim (result == :narrow) == not matches_all(reading, traces, supported)

  if matches.size < supported.size { return :narrow }
  if exact(traces, supported) is some(found) and found == reading { :exact } else { :vague }
}
