import ./handbook { Part }

fn spelled(habits: [Habit], phrase: Str) -> Text { Hand { habits }.spell(phrase).join(" ") }

test "each habit changes only its own words" {
  phrase = "THOMAS JUDD DIED"
  expect spelled([], phrase) == phrase
  expect spelled([:old_spelling], phrase) == "THOMAS JUDD DYED"
  expect spelled([:short_names], phrase) == "THOS JUDD DIED"
  expect spelled([:i_for_j], phrase) == "THOMAS IUDD DIED"
  expect spelled([:v_for_u], phrase) == "THOMAS JVDD DIED"
}

test "habits combine" {
  expect spelled([:v_for_u, :old_spelling], "A JUST SOUL") == "A JVST SOVLE"
  expect spelled([:i_for_j, :short_names], "JAMES") == "IAS"
}

test "there's one hand for each combination of habits" {
  expect all.size == 16 and all.all(hand => all.count(other => other == hand) == 1)
}

test "no hand makes two stock phrases the same" {
  for hand in all {
    for part in Part.all {
      stock = handbook.stock(part)
      expect Set.of(stock.map(phrase => hand.spell(phrase))).size == stock.size
    }
  }
}
