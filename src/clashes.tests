import ./samples { age_at, born_at, companions, without }

fn figure_at(position: Size, digits: Str) -> Proposal {
  Proposal {
    part: :dates,
    position,
    reading: samples.signs(digits),
    matches: [letters.of_text(digits)],
  }
}

test "readings can be supported one by one, and not together" {
  found = evidence.weigh(without([born_at, age_at]), companions())
  expect can_all_be_right([figure_at(1, "1740"), figure_at(5, "40")], found)
  expect not can_all_be_right([figure_at(1, "1740"), figure_at(5, "59")], found)
}
