// What can be learned about a workshop by reading its better-preserved stones.
import ./hand { Hand }
import ./handbook { Part }
import ./marks
import ./stone { Stone }

pub data Workshop {
  // The hands that could have cut all of the stones. There are several if they don't show a habit
  // either way, as when none has a word with a J.
  hands: List<Hand>,
  // The words of each part that's the same on all of them.
  shared: Map<Part, List<Text>>,
  // The years in which the workshop could have cut another stone.
  first_year: Int,
  last_year: Int,
}

// No list holds every name, so one with no stroke left is lost, unless the other stones give it.
pub fn Workshop.is_lost_name(self, part: Part, traces: [marks.Trace]) -> Bool {
  claim result
    == ((part == :forename or (part == :surname and not @shared.has(:surname)))
      and every trace in traces {
        every spot in trace { spot is :worn | :sound(:uncut) }
      })

  if traces.any(trace => marks.has_stroke(trace)) { return false }
  part == :forename or (part == :surname and not @shared.has(part))
}

pub fn Workshop.has_lost_name(self, part: Part, worn: Stone) -> Bool {
  worn.words_of(part).any(word => @is_lost_name(part, worn.traces(word)))
}

fn read_part(companion: Stone, part: Part) -> List<Text> {
  companion.words_of(part).map(word => companion.read(word) else panic("a companion is illegible"))
}

pub fn study(companions: [Stone]) -> Workshop {
  require companions.size > 0

  var hands = copy hand.all, shared = Map<Part, List<Text>>()
  for part in Part.all {
    phrases = companions.map(companion => read_part(companion, part))
    hands.retain(carver => phrases.all(words => could_cut(carver, part, words)))
    if part.can_be_shared and phrases.all(words => words == phrases[0]) {
      shared[part] = phrases[0]
    }
  }

  deaths = companions.map(companion => death_year(companion)).sorted()
  Workshop {
    hands,
    shared,
    first_year: deaths[deaths.size - 1] - handbook.working_years,
    last_year: deaths[0] + handbook.working_years,
  }
}

fn could_cut(carver: Hand, part: Part, words: [Text]) -> Bool {
  spellings = handbook.stock(part).map(phrase => carver.spell(phrase))
  if part == :dates {
    spellings.all(spelled => words.has(spelled[0]))
  } else {
    spellings.any(spelled => spelled == words)
  }
}

fn death_year(companion: Stone) -> Int {
  year = read_part(companion, :dates)[handbook.death_year_position]
  year.to_int() else panic("a year isn't a number")
}
