import ./samples { age_at, filled_in, forename_at, town_at, worn_mary }

test "a new sheet has an open gap for each word that can't be read" {
  fresh = Sheet.new(worn_mary())
  expect fresh.gaps.map(gap => gap.index) == [forename_at, town_at, age_at]
  expect fresh.transcript() == [
    "IN MEMORY OF",
    "M[---]Y HALL",
    "LATE OF [---]",
    "BORN 1721",
    "DIED 1780 AGED [---]",
    "REST IN PEACE",
  ]
}

test "readings that fit go into the transcript, and others don't" {
  sheet = filled_in(worn_mary(), ["mary", "bath?", "101"])
  expect sheet.transcript()[1..5]
    == ["M[AR]Y HALL", "LATE OF [BATH](?)", "BORN 1721", "DIED 1780 AGED [---]"]

  expect sheet.gaps.map(gap => sheet.misfit(gap)) == [none, none, :too_long(4)]
}

test "the selection comes round at both ends" {
  var sheet = Sheet.new(worn_mary())
  sheet.move(-1)
  expect sheet.selected == 2
  sheet.move(1)
  expect sheet.selected == 0
}

test "erasing the last sign erases the query too" {
  var sheet = filled_in(worn_mary(), ["ma?"])
  sheet.move(-1)
  sheet.erase_sign()
  expect sheet.current().answer == Answer { reading: ['M'], is_queried: true }
  sheet.erase_sign()
  sheet.erase_sign()
  expect sheet.current().answer == Answer {}
}

test "a held key stops once the reading is wider than the stone" {
  sheet = filled_in(worn_mary(), ["m".repeat(1000)])
  expect sheet.gaps[0].answer.reading.size == 13
}
