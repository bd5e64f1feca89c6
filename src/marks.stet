// What survives of a word, and what that alone can tell a reader.
import ./letters { Column, Cut, Letter, band_count, carved }

// One cell of the stone's face. A sound cell shows what was cut there, which may be nothing. A worn
// one could have held anything.
pub type Spot = worn | sound(Cut)

// What survives of one column.
pub type Trace = [Spot; 3]

// Why a reading doesn't fit. The lengths are in columns.
pub type Misfit =
  | too_short(Int)
  | too_long(Int)
  | loses_stroke
  | cuts_smooth_stone
  // The rest are for partial readings. A dot has no one width, so each length is the least
  // possible.
  | dots_fall_short(Int)
  | dots_overrun(Int)
  | dot_on_settled_letter
  | no_letters_suit

// Whether wear could have turned `cut` into this spot.
pub fn Spot.allows(self, cut: Cut) -> Bool {
  match self {
    :worn => true
    :sound(seen) => seen == cut
  }
}

// Whether this spot has a stroke that `cut` leaves out.
fn Spot.loses_stroke(self, cut: Cut) -> Bool {
  self is :sound(seen)
    and ((seen.has_upper and not cut.has_upper) or (seen.has_lower and not cut.has_lower))
}

pub fn has_stroke(trace: Trace) -> Bool { trace.any(spot => spot is :sound(cut) and cut != :uncut) }

// The columns take up all of the space, and differ from the stone only where it's worn.
pub spec fn could_become(columns: [Column], traces: [Trace]) -> Bool {
  columns.size == traces.size and every x in 0..traces.size {
    every band in 0..band_count {
      traces[x][band] is :worn or traces[x][band] == :sound(columns[x][band])
    }
  }
}

// Returns none if the reading fits. A clash with the marks is reported ahead of the length, so that
// a word that's half typed shows whether it has begun well.
pub fn misfit(reading: [Letter], traces: [Trace]) -> Misfit? {
  claim (result is none) == could_become(carved(reading), traces)

  columns = letters.carve(reading)
  for x in 0..min(columns.size, traces.size) {
    for band in 0..band_count {
      spot = traces[x][band]
      if spot.loses_stroke(columns[x][band]) { return :loses_stroke }
      if not spot.allows(columns[x][band]) { return :cuts_smooth_stone }
    }
  }

  if columns.size < traces.size { return :too_short(traces.size - columns.size) }
  if columns.size > traces.size { return :too_long(columns.size - traces.size) }
  none
}

pub fn fits(reading: [Letter], traces: [Trace]) -> Bool {
  claim result == could_become(carved(reading), traces)

  matches(letters.carve(reading), traces)
}

pub fn matches(columns: [Column], traces: [Trace]) -> Bool {
  claim result == could_become(columns, traces)

  if columns.size != traces.size { return false }
  for x, trace in traces {
    for band in 0..band_count {
      if not trace[band].allows(columns[x][band]) { return false }
    }
  }

  true
}

pub fn numbers_that_fit(least: Int, greatest: Int, traces: [Trace]) -> List<Int> {
  List
    .filled_by(greatest - least + 1, i => least + i)
    .filter(number => fits(letters.of_text("{number}"), traces))
}

// The traces of a column that hasn't worn at all.
pub fn fresh(column: Column) -> Trace { [:sound(column[0]), :sound(column[1]), :sound(column[2])] }
