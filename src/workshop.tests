import ./samples { companions }

test "a habit is known if a stone shows it, and is left open if none could" {
  expect study(companions()).hands == [Hand { habits: [] }, Hand { habits: [:short_names] }]
  expect study(companions(Hand { habits: [:old_spelling, :v_for_u] })).hands == [
    Hand { habits: [:old_spelling, :v_for_u] },
    Hand { habits: [:old_spelling, :short_names, :v_for_u] },
  ]
}

test "the true hand is never ruled out" {
  for carver in hand.all { expect study(companions(carver)).hands.has(carver) }
}

test "a phrase counts as shared only if every stone has it" {
  shared = study(companions()).shared
  expect shared.keys() == [:closing] and shared[:closing] == ["REST", "IN", "PEACE"]
}

test "a forename isn't shared, since the handbook doesn't say that it can be" {
  expect study(List.filled(3, samples.cut(samples.mary))).shared.keys()
    == [:opening, :surname, :description, :closing]
}

test "another stone is within thirty years of every known one" {
  known = study(companions())
  expect (known.first_year, known.last_year) == (1760, 1800)
}
