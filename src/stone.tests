import ./epitaph { Epitaph }
import ./hand
import ./samples { forename_at, mary, plain_hand, surname_at }

const fresh = carve(mary.wording(plain_hand))

fn lines_read(stone: Stone) -> List<Text> {
  List.filled_by(line_count, line => {
    stone.words.filter(word => word.line == line).map(word => stone.read(word) else "?").join(" ")
  })
}

test "a fresh stone reads back line by line" {
  expect lines_read(fresh) == [
    "IN MEMORY OF", "MARY HALL", "LATE OF YORK", "BORN 1721", "DIED 1780 AGED 59", "REST IN PEACE",
  ]
}

test "a line is centred, and neighbours share a stop" {
  expect fresh.words[forename_at] == Word { part: :forename, line: 1, start: 18, end: 38 }
  expect fresh.words[forename_at].stops() == [16, 38]
    and fresh.words[surname_at].stops() == [38, 58]
}

test "wear can make a word illegible, and can be taken back" {
  var stone = copy fresh
  for column in 18..24 {
    for row in 3..6 { stone.wear(column, row) }
  }

  expect lines_read(stone)[1] == "? HALL"
  stone.spare(stone.words[forename_at], fresh)
  expect stone.lines == fresh.lines
}

test "wear beyond the edge does nothing" {
  var stone = copy fresh
  stone.wear(each(-1, width), 0)
  stone.wear(0, each(-1, 18))
  expect stone.lines == fresh.lines
}

fn widest(part: Part, carver: hand.Hand) -> Text {
  handbook.stock(part).max_by(phrase => {
    carver.spell(phrase).sum(word => stop_width + letters.width(letters.of_text(word)))
  }) else panic("the stock is empty")
}

test "the longest wording fits the stone in every hand" {
  for carver in hand.all {
    longest = Epitaph {
      opening: widest(:opening, carver),
      forename: widest(:forename, carver),
      surname: widest(:surname, carver),
      description: widest(:description, carver),
      life: mary.life,
      closing: widest(:closing, carver),
    }

    expect carve(longest.wording(carver)).words.all(word => word.stops().all(x => 0 <= x < width))
  }
}

// Mary's stone, with each stock phrase in turn.
fn with_every_phrase() -> List<Epitaph> {
  handbook.stock(:opening).map(opening => Epitaph { ..mary, opening })
    + handbook.stock(:forename).map(forename => Epitaph { ..mary, forename })
    + handbook.stock(:surname).map(surname => Epitaph { ..mary, surname })
    + handbook.stock(:description).map(description => Epitaph { ..mary, description })
    + handbook.stock(:closing).map(closing => Epitaph { ..mary, closing })
}

test "every stock phrase is cut as it's spelled, in every hand" {
  carver = each(hand.all)
  for text in with_every_phrase() {
    wording = text.wording(carver)
    face = carve(wording)
    expect face.words.map(word => word.part) == wording.map(word => word.part)
    for at, word in face.words {
      expect face.traces(word) == samples.worn(wording[at].text, "")
    }
  }
}
