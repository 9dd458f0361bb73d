// The phrases that a search has found so far. Of two that pick out the same group, only the first
// is kept, unless the second leads fewer neighbors away.
import ./groups { Group }
import ./phrases { Phrase }

pub type Phrasebook {
  pub readonly by_length: List<List<Phrase>> = [],
  least_reach: Map<Group, Size> = Map(),
}

pub fn Phrasebook.new() -> Phrasebook {
  claim result.by_length.is_empty()

  Phrasebook {}
}

// Adds the phrases that are one word longer than any so far.
pub fn Phrasebook.add_length(edit self, take offered: List<Phrase>) {
  spec length = old @by_length.size
  claim @by_length.size == length + 1 and @by_length[..length] == old @by_length
  claim every phrase in @by_length[length] { (old offered).has(phrase) }

  var kept = List<Phrase>()
  for phrase in take offered {
    if @least_reach.get(phrase.group) is some(least) and least <= phrase.reach { continue }
    @least_reach[phrase.group] = phrase.reach
    kept.push(phrase)
  }

  @by_length.push(kept)
}
