test "every letter is five even rows of pixels" {
  for letter in alphabet {
    rows = drawing(letter).words().list()
    expect rows.size == 5 and rows.all(row => row.size == shape(letter).size - 1)
  }
}

test "no two letters look alike" {
  for a in alphabet {
    for b in alphabet { expect a == b or shape(a) != shape(b) }
  }
}

test "only a letter's last column is blank, so a fresh word divides into letters in one way" {
  for letter in alphabet { expect shape(letter).find(blank) == shape(letter).size - 1 }
}

test "a word is its letters side by side" {
  stem: Column = [:full, :full, :upper]
  bar: Column = [:upper, :uncut, :uncut]
  expect carve(of_text("IT")) == [stem, blank, bar, stem, bar, blank]
  expect width(of_text("IT")) == 6 and width(of_text("MARY")) == 20
}

test "a word survives being turned into text" (word: List<Letter>) {
  expect of_text(to_text(word)) == word
}

test of_key {
  'a' => 'A'
  'Z' => 'Z'
  '7' => '7'
  ' ' => none
  'é' => none
  'Ł' => none
}

test "a dot takes at least the room of the narrowest letter" {
  expect least_width([dot]) == alphabet.map(letter => width([letter])).min()
  expect least_width(['M', dot, 'Y']) == 12
}

test "only a reading with no dot is a whole word" {
  expect whole_word(['M', 'Y']) == of_text("MY")
  expect whole_word(['M', dot, 'Y']) is none
}
