// Undoes a carver's habits, to give a name as a family historian would look for it.
import ./hand
import ./handbook { stock }

pub const all: List<Text> = stock(:forename) + stock(:surname)

// Whether some carver would cut the plain word, or letter, in that way.
pub fn can_be_cut_as(plain: Str, cut: Str) -> Bool {
  hand.all.any(carver => carver.spell(plain) is [word] and word == cut)
}

// The handbook's name, in full, if this is any carver's spelling of one.
pub fn ordinary(cut: Str) -> Text? { all.first_where(name => can_be_cut_as(name, cut)) }
