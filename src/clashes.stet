// Finds readings that are each supported, but can't all be right together.
import ./evidence { Evidence }
import ./handbook { Part }
import ./letters { Letter, Sign }

// A reading of the word at this position in a part, and the supported readings that it matches.
pub data Proposal { part: Part, position: Size, reading: List<Sign>, matches: List<List<Letter>> }

// Whether one carver could have cut a match of each of these, on one stone. A part with none of
// them is against no hand, even if it's a lost name that has no account.
fn can_all_be_right(proposals: [Proposal], found: Evidence) -> Bool {
  found.by_hand.any(accounts => Part.all.all(part => {
    in_part = proposals.filter(proposal => proposal.part == part)
    in_part.is_empty()
      or accounts[part].any(
        account => in_part.all(word => word.matches.has(account[word.position]))
      )
  }))
}

// Separate sets of these that can't all be right. Each set could be, without any one of its own.
pub fn among(take proposals: List<Proposal>, found: Evidence) -> List<List<Proposal>> {
  require can_all_be_right([], found)

  var separate = List<List<Proposal>>()
  while not can_all_be_right(proposals, found) {
    var clash = copy proposals
    for spared in proposals {
      without = clash.filter(proposal => proposal != spared)
      if not can_all_be_right(without, found) { clash = without }
    }

    proposals.retain(proposal => not clash.has(proposal))
    separate.push(clash)
  }

  separate
}
