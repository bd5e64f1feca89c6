import ./samples { age_at, companions, forename_at, town_at, without }

// Mary's stone has lost her forename, the town and her age.
fn objection_to(reading: Str, part: Part, position: Size) -> Objection {
  face = without([forename_at, town_at, age_at])
  to_reading(samples.signs(reading), part, position, evidence.weigh(face, companions()), face)
}

test objection_to {
  "MAUD", :forename, 0    => :not_in_handbook
  "RVTH", :forename, 0    => :against_habits
  "DEAR", :description, 2 => :against_rest_of_line
  "12", :dates, 5         => :against_dates
  "5E", :dates, 5         => :not_a_figure
  "09", :dates, 5         => :not_a_figure
  "1.", :dates, 5         => :matches_nothing
}

test "a word of another closing goes against the one that the other stones share" {
  face = samples.cut(samples.mary)
  expect to_reading(samples.signs("HOPE"), :closing, 2, evidence.weigh(face, companions()), face)
    == :against_companions
}
