// Writes a word down as a recorder would, as in M[AR]Y, or M[---]Y if it isn't restored. The marks
// decide where the brackets go, and the reader has no say in that.
import ./letters { Letter, carved, shape }
import ./marks { Trace, could_become }
import ./settling { Placed, is_unavoidable }

// A letter that's `seen` is written without brackets.
type Piece = seen(Placed) | restored(Letter) | lost

fn restored_pieces(reading: [Letter], traces: [Trace]) -> List<Piece> {
  claim result.size == reading.size
  claim every i in 0..reading.size {
    match result[i] {
      :seen(placed) => placed.letter == reading[i]
        and placed.start == carved(reading[..i]).size
        and is_unavoidable(placed, traces)
      :restored(letter) => letter == reading[i]
      :lost => false
    }
  }

  var pieces = List<Piece>()
  for placed in settling.place(reading) {
    is_seen = settling.is_settled(placed, traces)
    pieces.push(if is_seen { :seen(placed) } else { :restored(placed.letter) })
  }

  pieces
}

fn unrestored_pieces(traces: [Trace]) -> List<Piece> {
  claim every piece in result {
    piece is :lost or (piece is :seen(placed) and is_unavoidable(placed, traces))
  }

  var pieces = List<Piece>(), end = 0
  for placed in settling.settled_letters(traces) {
    if placed.start > end { pieces.push(:lost) }
    pieces.push(:seen(placed))
    end = placed.start + shape(placed.letter).size
  }

  if end < traces.size { pieces.push(:lost) }
  pieces
}

fn pieces_of(reading: [Letter], traces: [Trace]) -> List<Piece> {
  // A letter is left out of brackets only if every reading that fits has it in that place.
  claim every piece in result {
    if piece is :seen(placed) { is_unavoidable(placed, traces) }
  }

  // Nothing is restored from a reading that doesn't fit.
  claim could_become(carved(reading), traces) or every piece in result { piece is not :restored(_) }

  if marks.fits(reading, traces) {
    restored_pieces(reading, traces)
  } else {
    unrestored_pieces(traces)
  }
}

fn write(pieces: [Piece]) -> Text {
  var text = ""
  for piece in pieces {
    text.add(match piece {
      :seen(placed) => "{Char(placed.letter)}"
      :restored(letter) => "[{Char(letter)}]"
      :lost => "[---]"
    })
  }

  text.replace("][", "")
}

// What the learner has typed for one word. With no letters, the gap is left open.
pub data Answer { reading: List<Letter> = [], is_doubtful: Bool = false }

pub fn of_word(answer: Answer, traces: [Trace]) -> Text {
  text = write(pieces_of(answer.reading, traces))
  if answer.is_doubtful and marks.fits(answer.reading, traces) { text + "(?)" } else { text }
}
