// Finds readings that are each supported, but can't all be right together.
import ./evidence { Account, Evidence }
import ./handbook { Part }
import ./letters { Letter, Sign }

// A reading of the word at this position in a part, and the supported readings that it matches.
pub data Proposal { part: Part, position: Size, reading: List<Sign>, matches: List<List<Letter>> }

// Whether one carver could have cut a match of each of these, on one stone.
fn can_all_be_right(proposals: [Proposal], found: Evidence) -> Bool {
  by_part = proposals.group_by(proposal => proposal.part)
  found.carvers.any(carver => by_part.all((part, in_part) => {
    carver.accounts[part].any(account => agrees(account, in_part))
  }))
}

fn agrees(account: Account, proposals: [Proposal]) -> Bool {
  proposals.all(proposal => proposal.matches.has(account[proposal.position]))
}

// Separate sets of these that can't all be right. Each set could be, without any one of its own.
pub fn among(take proposals: List<Proposal>, found: Evidence) -> List<List<Proposal>> {
  require can_all_be_right([], found)

  var separate = List<List<Proposal>>()
  while not can_all_be_right(proposals, found) {
    var clash = copy proposals
    for spared in proposals {
      without = clash.filter(proposal => proposal != spared)
      if not can_all_be_right(without, found) { clash = without }
    }

    proposals.retain(proposal => not clash.has(proposal))
    separate.push(clash)
  }

  separate
}
