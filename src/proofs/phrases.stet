// Why each phrase's group is exactly those who fit it.
part of phrases

spec fn are_wearers(everyone: [Reveler], worn: Trait, group: Group) -> Bool {
  every at in 0..max_group_size {
    has_bit(group, at) == (at < everyone.size and meaning.shows(everyone[at], worn))
  }
}

spec fn are_neighbors(everyone: [Reveler], link: Link, placed: [Group]) -> Bool {
  placed.size == everyone.size and every other, group in placed {
    every at in 0..max_group_size {
      has_bit(group, at) == (at < everyone.size and stands(everyone[at], link, everyone[other]))
    }
  }
}

// Whether `union` has the members of the groups whose positions are in `chosen`.
spec fn is_union(parts: [Group], chosen: Group, union: Group) -> Bool {
  every at in 0..max_group_size {
    has_bit(union, at)
      == any index, group in parts { has_bit(chosen, index) and has_bit(group, at) }
  }
}

proof fn link_group(everyone: [Reveler], link: Link, placed: [Group], rest: [Word], group: Group) {
  require everyone.size <= max_group_size, are_neighbors(everyone, link, placed)
  require is_union(placed, clause_group(everyone, rest), group)
  claim group == clause_group(everyone, [Word.link(link)] + rest)

  same_members(group, clause_group(everyone, [Word.link(link)] + rest))
}

// A clause is a whole description too.
pub proof fn clause_is_accurate(everyone: [Reveler], clause: Phrase) {
  require is_clause(everyone, clause)
  claim is_accurate(everyone, clause)

  lone_clause(everyone, clause.said)
}

pub proof fn lone_clause(everyone: [Reveler], said: [Word]) {
  require not said.has(Word.also)
  claim every person in everyone { fits_later_clauses(everyone, person, said) }
  claim reach(said) == clause_reach(said)

  if said.size > 0 { lone_clause(everyone, said[1..]) }
}

// To fit two descriptions with "and" between them is to fit both.
pub proof fn and_means_both(everyone: [Reveler], first: [Word], last: [Word]) {
  spec both = first + [Word.also] + last
  claim every person in everyone {
    fits_clause(everyone, person, both) == fits_clause(everyone, person, first)
      and fits_denial(everyone, person, both) == fits_denial(everyone, person, first)
  }

  claim every person in everyone {
    fits_later_clauses(everyone, person, both)
      == (fits_later_clauses(everyone, person, first) and fits(everyone, person, last))
  }

  claim clause_reach(both) == clause_reach(first)
  claim reach(both) == max(reach(first), reach(last))

  if first.size > 0 { and_means_both(everyone, first[1..], last) }
}

pub proof fn joined_is_accurate(everyone: [Reveler], first: Phrase, last: Phrase, both: Phrase) {
  require is_accurate(everyone, first), is_accurate(everyone, last)
  require is_join(both, first, last)
  claim is_accurate(everyone, both)

  and_means_both(everyone, first.said, last.said)
  same_members(both.group, fitting_group(everyone, both.said))
}
