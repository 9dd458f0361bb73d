// The phrases that a search has found so far. Of two that pick out the same group, only the first
// is kept, unless the second leads fewer neighbors away.
import ./groups { Group }
import ./phrases { Phrase }

pub type Phrasebook {
  pub readonly by_length: List<List<Phrase>> = [],
  least_reach: Map<Group, Size> = Map(),
}
  claim every group, least in @least_reach { has_phrase(@by_length, group, @by_length.size, least) }

// Whether one of these phrases picks out the group, and leads no farther than `max_reach`.
pub spec fn picks_out(listed: [Phrase], group: Group, max_reach: Int) -> Bool {
  any phrase in listed { phrase.group == group and phrase.reach <= max_reach }
}

pub spec fn has_phrase(
  by_length: [List<Phrase>],
  group: Group,
  max_words: Int,
  max_reach: Int,
) -> Bool {
  any length, listed in by_length { length <= max_words and picks_out(listed, group, max_reach) }
}

pub fn Phrasebook.new() -> Phrasebook {
  claim result.by_length.is_empty()

  Phrasebook {}
}

// Adds the phrases that are one word longer than any so far.
pub fn Phrasebook.add_length(edit self, take offered: List<Phrase>) {
  spec length = old @by_length.size
  claim @by_length.size == length + 1 and @by_length[..length] == old @by_length
  claim every phrase in @by_length[length] { (old offered).has(phrase) }

  // A phrase is only dropped for one that's as good.
  claim every phrase in old offered { has_phrase(@by_length, phrase.group, length, phrase.reach) }

  var kept = List<Phrase>()
  for done, phrase in take offered {
    invariant every each in kept { (old offered).has(each) }
    invariant every group, least in @least_reach {
      has_phrase(@by_length, group, length, least) or picks_out(kept, group, least)
    }

    invariant every each in (old offered)[..done] {
      @least_reach.get(each.group) is some(least) and least <= each.reach
    }

    if @least_reach.get(phrase.group) is some(least) and least <= phrase.reach { continue }
    @least_reach[phrase.group] = phrase.reach
    kept.push(phrase)
  }

  @by_length.push(kept)
}
