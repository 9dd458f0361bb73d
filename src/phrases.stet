// Builds longer descriptions from shorter ones, keeping track of who fits each.
import ./costume { Trait, traits }
import ./crowd { Reveler }
import ./groups {
  Group, group_of, group_where, in_both, in_either, is_in, max_group_size, same_members, without,
}
import ./meaning { clause_reach, fits, fits_clause, fits_denial, fits_later_clauses, reach, stands }
import ./words { Link, Word }

part proofs/phrases

// `group` is those who fit the words, and `reach` is how many neighbors away the words lead.
pub data Phrase { said: List<Word>, group: Group, reach: Size }

// Those who fit the words as far as the first "and".
pub spec fn clause_group(everyone: [Reveler], said: [Word]) -> Group {
  opaque

  claim every at in 0..max_group_size {
    has_bit(result, at) == (at < everyone.size and fits_clause(everyone, everyone[at], said))
  }

  group_of(everyone.map(person => fits_clause(everyone, person, said)))
}

pub spec fn fitting_group(everyone: [Reveler], said: [Word]) -> Group {
  opaque

  claim every at in 0..max_group_size {
    has_bit(result, at) == (at < everyone.size and fits(everyone, everyone[at], said))
  }

  group_of(everyone.map(person => fits(everyone, person, said)))
}

pub spec fn is_accurate(everyone: [Reveler], phrase: Phrase) -> Bool {
  phrase.group == fitting_group(everyone, phrase.said) and phrase.reach == reach(phrase.said)
}

// A clause has no "and".
pub spec fn is_clause(everyone: [Reveler], phrase: Phrase) -> Bool {
  not phrase.said.has(Word.also)
    and phrase.group == clause_group(everyone, phrase.said)
    and phrase.reach == clause_reach(phrase.said)
}

pub spec fn is_listed(listed: [Phrase], said: [Word]) -> Bool {
  any phrase in listed { phrase.said == said }
}

// The words that put `word` in front of `rest`, with or without a "not".
pub spec fn led_by(is_denied: Bool, word: Word, rest: [Word]) -> [Word] {
  claim word is :also or clause_reach(result) == clause_reach(rest) + Int(word is :link(_))

  if is_denied { [Word.deny, word] + rest } else { [word] + rest }
}

// Whether `listed` has every clause that puts a look or a link in front of `rest`, and doesn't lead
// too far.
pub spec fn has_extensions(
  listed: [Phrase],
  is_denied: Bool,
  rest: [Word],
  max_reach: Int,
) -> Bool {
  (every worn: Trait { is_listed(listed, led_by(is_denied, :trait(worn), rest)) })
    and (clause_reach(rest) >= max_reach
      or every link: Link { is_listed(listed, led_by(is_denied, :link(link), rest)) })
}

pub spec fn is_join(both: Phrase, first: Phrase, last: Phrase) -> Bool {
  both.said == first.said + [Word.also] + last.said
    and both.group == in_both(first.group, last.group)
    and both.reach == max(first.reach, last.reach)
}

// Returns the phrase that has no words, which everyone fits.
pub fn Phrase.empty(everyone: [Reveler]) -> Phrase {
  require everyone.size <= max_group_size
  claim is_clause(everyone, result) and result.said.is_empty()

  group = group_where(everyone, _ => true)
  proof same_members(group, clause_group(everyone, []))
  Phrase { said: [], group, reach: 0 }
}

// Returns this description, "and" and a clause.
pub fn Phrase.joined(self, last: Phrase) -> Phrase {
  claim is_join(result, self, last)

  Phrase {
    said: @said + [Word.also] + last.said,
    group: in_both(@group, last.group),
    reach: max(@reach, last.reach),
  }
}

// What each word means in one crowd. A link has a group for each reveler, which is those who stand
// that way to them.
pub type Lexicon {
  pub readonly everyone: [Reveler],
  all: Group,
  wearers: List<(Trait, Group)>,
  neighbors: List<(Link, List<Group>)>,
}
  claim @everyone.size <= max_group_size and @all == clause_group(@everyone, [])
  claim every worn: Trait {
    any (listed, _) in @wearers { listed == worn }
  }
  claim every link: Link {
    any (listed, _) in @neighbors { listed == link }
  }
  claim every (worn, group) in @wearers { are_wearers(@everyone, worn, group) }
  claim every (link, placed) in @neighbors { are_neighbors(@everyone, link, placed) }

pub fn Lexicon.new(everyone: [Reveler]) -> Lexicon {
  require everyone.size <= max_group_size
  claim result.everyone == everyone

  Lexicon {
    everyone,
    all: Phrase.empty(everyone).group,
    wearers: traits.map(worn => (worn, wearers_of(everyone, worn))),
    neighbors: Link.all.map(link => (link, neighbors_of(everyone, link))),
  }
}

fn wearers_of(everyone: [Reveler], worn: Trait) -> Group {
  require everyone.size <= max_group_size
  claim are_wearers(everyone, worn, result)

  group_where(everyone, person => person.costume.has(worn))
}

fn neighbors_of(everyone: [Reveler], link: Link) -> List<Group> {
  require everyone.size <= max_group_size
  claim are_neighbors(everyone, link, result)

  everyone.map(other => group_where(everyone, person => person.is_placed(link, other)))
}

// Returns the clauses that put a look or a link in front of `rest`, after a "not" if `is_denied`.
pub fn Lexicon.extensions(self, is_denied: Bool, rest: Phrase, max_reach: Size) -> List<Phrase> {
  proved require is_clause(@everyone, rest) and rest.reach <= max_reach
  claim every phrase in result {
    is_clause(@everyone, phrase)
      and phrase.said.size == rest.said.size + 1 + Int(is_denied)
      and phrase.reach <= max_reach
  }

  claim has_extensions(result, is_denied, rest.said, max_reach)

  var longer = List<Phrase>()
  for done, (worn, wearers) in @wearers {
    invariant every each in longer { is_clause(@everyone, each) and each.reach <= max_reach }
    invariant every (each, _) in @wearers[..done] {
      is_listed(longer, led_by(is_denied, :trait(each), rest.said))
    }

    phrase = Phrase {
      said: put_in_front(is_denied, :trait(worn), rest.said),
      group: in_both(@others_if(is_denied, wearers), rest.group),
      reach: rest.reach,
    }

    proof same_members(phrase.group, clause_group(@everyone, phrase.said))
    prove is_clause(@everyone, phrase)
    longer.push(phrase)
  }

  if rest.reach >= max_reach { return longer }
  for done, (link, placed) in @neighbors {
    invariant every each in longer { is_clause(@everyone, each) and each.reach <= max_reach }
    invariant every (each, _) in @neighbors[..done] {
      is_listed(longer, led_by(is_denied, :link(each), rest.said))
    }

    phrase = Phrase {
      said: put_in_front(is_denied, :link(link), rest.said),
      group: @others_if(is_denied, placed_by_any(placed, rest.group)),
      reach: rest.reach + 1,
    }

    proof link_group(@everyone, link, placed, rest.said, placed_by_any(placed, rest.group))
    proof same_members(phrase.group, clause_group(@everyone, phrase.said))
    prove is_clause(@everyone, phrase)
    longer.push(phrase)
  }

  longer
}

fn Lexicon.others_if(self, is_denied: Bool, group: Group) -> Group {
  if is_denied { without(@all, group) } else { group }
}

fn put_in_front(is_denied: Bool, word: Word, rest: [Word]) -> List<Word> {
  claim result == led_by(is_denied, word, rest)

  var said = List<Word>()
  said.reserve(rest.size + 2)
  if is_denied { said.push(:deny) }
  said.push(word)
  said.extend(rest)
  said
}

// Returns those who stand by some member of `others`.
fn placed_by_any(placed: [Group], others: Group) -> Group {
  require placed.size <= max_group_size
  claim is_union(placed, others, result)

  var group: Group = 0
  for done, near in placed {
    if is_in(others, done) { group = in_either(group, near) }
  }

  group
}
