import ./samples { filled_in, worn_mary }

test "a new sheet has an open gap for each word that can't be read" {
  fresh = Sheet.new(worn_mary())
  expect fresh.gaps.map(gap => gap.index) == [3, 7, 13]
  expect fresh.transcript() == [
    "IN MEMORY OF",
    "M[---]Y HALL",
    "LATE OF [---]",
    "BORN 1721",
    "DIED 1780 AGED [---]",
    "REST IN PEACE",
  ]
}

test "readings that fit go into the transcript, and others don't" {
  filled = filled_in(worn_mary(), ["mary", "bath?", "101"])
  expect filled.transcript()[1..5]
    == ["M[AR]Y HALL", "LATE OF [BATH](?)", "BORN 1721", "DIED 1780 AGED [---]"]

  expect filled.gaps.map(gap => filled.misfit(gap)) == [none, none, :too_long(4)]
}

test "the selection comes round at both ends" {
  var filled = Sheet.new(worn_mary())
  filled.move(-1)
  expect filled.selected == 2
  filled.move(1)
  expect filled.selected == 0
}

test "erasing the last letter erases the query too" {
  var filled = filled_in(worn_mary(), ["ma?"])
  filled.move(-1)
  filled.erase_letter()
  expect filled.current().answer == Answer { reading: ['M'], is_doubtful: true }
  filled.erase_letter()
  filled.erase_letter()
  expect filled.current().answer == Answer {}
}

test "a held key stops once the reading is wider than the stone" {
  filled = filled_in(worn_mary(), ["m".repeat(1000)])
  expect filled.gaps[0].answer.reading.size == 13
}
