import random
import ./plain_fillings { every_filling, random_case }
import ./samples { lost, signs, worn }

const holed = worn("MARY", "......#########")

test "a dot is exactly one letter, of any width" {
  expect fits(signs(each("M..Y", "MA.Y", "M...Y", "M.....Y", "MARY")), holed)
  expect not fits(signs(each("M.Y", "M......Y", "MAR.Y", "")), holed)
}

test "a dot can't stand for a settled letter" {
  expect not fits(signs(each(".ARY", "MAR.", "....")), holed)
}

test "a letter between two dots can have several places" {
  expect starts(signs("M..Y"), holed).map(columns => columns.sorted())
    == [[0], [6], [10, 11, 12], [16]]
  expect starts(signs(".A.Y"), lost("MARY"))[1].sorted() == [5, 6]
}

test "a long row of dots is fitted without listing its fillings" {
  expect fits(signs(".".repeat(18)), lost("MARGARET"))
  expect not fits(signs(".".repeat(19)), lost("MARGARET"))
}

test "a reading fits, and its signs begin, just as its listed fillings say" {
  var rng = random.new(each(0..300))
  (reading, traces) = random_case(edit rng)
  listed = every_filling(reading, traces)
  expect fits(reading, traces) == (listed.size > 0)
  for at, columns in starts(reading, traces) {
    expect columns.sorted() == Set.of(listed.map(word => word[at].start)).keys().sorted()
  }
}
