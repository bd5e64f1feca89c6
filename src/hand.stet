// A carver's hand: the habits that make their spelling differ from the handbook's.

pub table Habit | title: Str {
  old_spelling  | "old spellings"
  short_names   | "short names"
  i_for_j       | "I for J"
  v_for_u       | "V for U"
}

// What the habit makes of one word.
pub fn Habit.apply(self, word: Str) -> Text {
  match self {
    :old_spelling => old_form(word) else word
    :short_names => short_form(word) else word
    :i_for_j => word.replace("J", "I")
    :v_for_u => word.replace("U", "V")
  }
}

table old_form(word: Str) -> Str? {
  "BODY"   => "BODIE"
  "BORN"   => "BORNE"
  "DIED"   => "DYED"
  "FLIES"  => "FLYES"
  "GLORY"  => "GLORIE"
  "KIND"   => "KYND"
  "LIES"   => "LYES"
  "MEMORY" => "MEMORIE"
  "SOUL"   => "SOULE"
  "THE"    => "YE"
  "TIME"   => "TYME"
  "TOWN"   => "TOWNE"
  else     => none
}

table short_form(word: Str) -> Str? {
  "BENJAMIN"  => "BENJ"
  "EDWARD"    => "EDW"
  "ELIZABETH" => "ELIZ"
  "GEORGE"    => "GEO"
  "JAMES"     => "JAS"
  "JOSEPH"    => "JOS"
  "MARGARET"  => "MARGT"
  "ROBERT"    => "ROBT"
  "SAMUEL"    => "SAML"
  "THOMAS"    => "THOS"
  "WILLIAM"   => "WM"
  else        => none
}

// A carver keeps to each habit always or never.
pub data Hand { habits: List<Habit> }

// Every combination of habits.
pub const all: List<Hand> = List.filled_by(1 << Habit.all.size, bits => Hand {
  habits: Habit.all.filter(habit => ((bits >> Int(habit)) & 1) == 1),
})

// The words of a phrase as this carver cuts them.
pub fn Hand.spell(self, phrase: Str) -> List<Text> {
  phrase.words().map(plain => {
    var word: Text = plain

    // Whole words are changed before single letters are, so that SOUL can become SOVLE.
    for habit in Habit.all {
      if @habits.has(habit) { word = habit.apply(word) }
    }

    word
  })
}
