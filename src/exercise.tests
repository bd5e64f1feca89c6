import ./letters
import ./marks
import ./sheet { Sheet }

test "a number always gives the same stones, and the next number gives others" {
  first = invent(7, :light)
  expect first.worn.lines == invent(7, :light).worn.lines
  expect first.original != invent(8, :light).original
}

test "what the carver cut always fits, and something is always lost" (number: u32, wear: Wear) {
  Exercise { worn, original, .. } = invent(number, wear)
  expect worn.words.size == original.size
  for at, word in worn.words {
    expect marks.fits(letters.of_text(original[at]), worn.traces(word))
  }

  expect worn.words.any(word => worn.read(word) is none)
}

test "the companions can be read in full" (number: u32) {
  companions = invent(number, :heavy).companions
  expect companions.size == 3
  for companion in companions {
    expect companion.words.all(word => companion.read(word) is not none)
  }
}

fn gaps_in_ten_stones(wear: Wear) -> Int {
  List
    .filled_by(10, number => invent(number, wear).worn)
    .sum(worn => { worn.words.count(word => worn.read(word) is none) })
}

test "heavier wear leaves more gaps" {
  expect gaps_in_ten_stones(:light) < gaps_in_ten_stones(:moderate) < gaps_in_ten_stones(:heavy)
}

test "most stones have a gap with two or three readings, but not all" {
  made = List.filled_by(40, number => invent(number, :light))
  expect 28 <= made.count(each_one => has_close_call(each_one.worn, each_one.companions)) < 40
}

fn death_on(number: Int, wear: Wear) -> Text {
  Sheet.new(invent(number, wear).worn).transcript()[4]
}

// Which try at weathering is kept for these stones turns on whether a lost name is the handbook's.
test death_on {
  22458, :light    => "DYED [---] [---]ED 92"
  48713, :moderate => "DI[---] 170[---] AGED 18"
  97349, :heavy    => "DYED 177[---] AG[---] [---]"
}
