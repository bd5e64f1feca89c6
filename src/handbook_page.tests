fn page(part: Part) -> Text { prose.to_text(section(part)) }

test "every stock phrase is listed, with the width of each word" {
  for part in Part.all {
    expect handbook.stock(part).all(phrase => page(part).contains("{phrase} "))
  }

  expect page(:opening).contains("IN MEMORY OF 7+30+9") and page(:forename).contains("MARY 20")
}

test "every old spelling and short name is listed" {
  habit = each(Habit.old_spelling, :short_names)
  for part in Part.all {
    text = page(part)
    for phrase in handbook.stock(part) {
      expect phrase.words().all(word => text.contains(habit.apply(word)))
    }
  }
}

test "a changed word is given with the plain one" {
  expect page(:opening).contains("YE 8 for THE") and page(:forename).contains("WM 12 for WILLIAM")
}

test "wherever the handbook opens, it has every part" {
  first = each(Part.all)
  whole = prose.to_text(opened_at(first))
  expect whole.starts_with(page(first)) and Part.all.all(part => whole.count(page(part)) == 1)
}

test "a page has just the habits that bear on its part" {
  expect page(:surname).contains("I for J: JONES 23 becomes IONES 21")
  expect not page(:surname).contains("short names") and not page(:dates).contains("V for U")
}

test "the page for dates has the rules for working them out" {
  expect page(:dates).contains("one less") and page(:dates).contains("30 years")
}
