// Why the search misses nothing. Who fits a longer phrase depends only on who fits its parts. So a
// phrase can be replaced by its *stand-in*, which is one in the book that picks out the same group,
// has no more words and leads no farther. By induction on length, every phrase has a stand-in.
part of search

spec fn are_clauses(everyone: [Reveler], listed: [Phrase], length: Int, max_reach: Int) -> Bool {
  every phrase in listed {
    is_clause(everyone, phrase) and phrase.said.size == length and phrase.reach <= max_reach
  }
}

spec fn are_descriptions(
  everyone: [Reveler],
  listed: [Phrase],
  length: Int,
  max_reach: Int,
) -> Bool {
  every phrase in listed {
    is_accurate(everyone, phrase) and phrase.said.size == length and phrase.reach <= max_reach
  }
}

spec fn lists_clauses(everyone: [Reveler], book: Phrasebook, max_reach: Int) -> Bool {
  every length, listed in book.by_length { are_clauses(everyone, listed, length, max_reach) }
}

spec fn lists_descriptions(everyone: [Reveler], book: Phrasebook, max_reach: Int) -> Bool {
  every length, listed in book.by_length { are_descriptions(everyone, listed, length, max_reach) }
}

spec fn are_joins(listed: [Phrase], firsts: [Phrase], lasts: [Phrase]) -> Bool {
  every both in listed {
    any first in firsts {
      any last in lasts { is_join(both, first, last) }
    }
  }
}

spec fn has_joins(listed: [Phrase], firsts: [Phrase], lasts: [Phrase], friend: Int) -> Bool {
  every last in lasts {
    if has_bit(last.group, friend) {
      every first in firsts {
        any both in listed { is_join(both, first, last) }
      }
    }
  }
}

proof fn joins_are_descriptions(
  everyone: [Reveler],
  firsts: [Phrase],
  lasts: [Phrase],
  joins: [Phrase],
  first_length: Int,
  length: Int,
  max_reach: Int,
) {
  require are_descriptions(everyone, firsts, first_length, max_reach)
  require are_clauses(everyone, lasts, length - 1 - first_length, max_reach)
  require are_joins(joins, firsts, lasts)
  claim are_descriptions(everyone, joins, length, max_reach)

  prove every both in joins {
    every first in firsts {
      every last in lasts {
        if is_join(both, first, last) { is_accurate(everyone, both) }
      }
    }
  } by {
    phrases.clause_is_accurate(everyone, last)
    phrases.joined_is_accurate(everyone, first, last, both)
  }
}

// Whether each clause that's short enough to be in the book has one there that's as good.
spec fn covers_clauses(everyone: [Reveler], book: Phrasebook, max_reach: Int) -> Bool {
  every said: List<Word> {
    if said.size < book.by_length.size
        and not said.has(Word.also)
        and clause_reach(said) <= max_reach {
      has_phrase(book.by_length, clause_group(everyone, said), said.size, clause_reach(said))
    }
  }
}

// The same, for each description that the friend fits.
spec fn covers_descriptions(
  everyone: [Reveler],
  friend: Int,
  book: Phrasebook,
  max_reach: Int,
) -> Bool {
  every said: List<Word> {
    if said.size < book.by_length.size
        and has_bit(fitting_group(everyone, said), friend)
        and reach(said) <= max_reach {
      has_phrase(book.by_length, fitting_group(everyone, said), said.size, max_reach)
    }
  }
}

// Whether `after` is `before` with one more length, which does all that the offered phrases do.
spec fn has_added(before: Phrasebook, offered: [Phrase], after: Phrasebook) -> Bool {
  length = before.by_length.size
  after.by_length.size == length + 1
    and after.by_length[..length] == before.by_length
    and every phrase in offered {
      has_phrase(after.by_length, phrase.group, length, phrase.reach)
    }
}

// The phrase that `has_phrase` says there is, after its length.
spec fn stand_in(book: Phrasebook, group: Group, max_words: Int, max_reach: Int) -> (Int, Phrase) {
  opaque

  require has_phrase(book.by_length, group, max_words, max_reach)
  claim 0 <= result.0 <= max_words and result.0 < book.by_length.size
  claim book.by_length[result.0].has(result.1)
  claim result.1.group == group and result.1.reach <= max_reach

  length = book.by_length.find_where(listed => picks_out(listed, group, max_reach)) else 0
  listed = book.by_length[length]
  (
    length,
    listed[listed.find_where(phrase => phrase.group == group and phrase.reach <= max_reach) else 0],
  )
}

// Whether the book is complete so far, and `offered` has each way to extend one of its clauses to
// the next length.
spec fn is_clause_offer(
  everyone: [Reveler],
  book: Phrasebook,
  offered: [Phrase],
  max_reach: Int,
) -> Bool {
  length = book.by_length.size
  everyone.size <= max_group_size
    and lists_clauses(everyone, book, max_reach)
    and covers_clauses(everyone, book, max_reach)
    and are_clauses(everyone, offered, length, max_reach)
    and (length > 0 or offered.size > 0)
    and (length < 1 or every rest in book.by_length[length - 1] {
      has_extensions(offered, false, rest.said, max_reach)
    })
    and (length < 2 or every rest in book.by_length[length - 2] {
      has_extensions(offered, true, rest.said, max_reach)
    })
}

proof fn next_clauses_cover(
  everyone: [Reveler],
  before: Phrasebook,
  offered: [Phrase],
  after: Phrasebook,
  max_reach: Int,
) {
  require is_clause_offer(everyone, before, offered, max_reach), has_added(before, offered, after)
  claim covers_clauses(everyone, after, max_reach)

  prove every said: List<Word> {
    if said.size == before.by_length.size
        and not said.has(Word.also)
        and clause_reach(said) <= max_reach {
      is_met(before, offered, clause_group(everyone, said), clause_reach(said))
    }
  } by {
    next_clause_is_met(everyone, before, offered, said, max_reach)
  }
}

proof fn next_clause_is_met(
  everyone: [Reveler],
  book: Phrasebook,
  offered: [Phrase],
  said: [Word],
  max_reach: Int,
) {
  require is_clause_offer(everyone, book, offered, max_reach)
  require said.size == book.by_length.size, not said.has(Word.also), clause_reach(said) <= max_reach
  claim is_met(book, offered, clause_group(everyone, said), clause_reach(said))

  if said.size == 0 {
    // The empty clause is the first that's offered.
    prove offered[0].said == said
  } else if said[0] is not :deny {
    extension_is_met(everyone, book, offered, false, said[0], said[1..], max_reach)
  } else if said.size > 1 and said[1] is not :deny {
    extension_is_met(everyone, book, offered, true, said[1], said[2..], max_reach)
  } else {
    // A "not" at the end, or two in a row, can be left out, and what's left was covered before.
    rest = said[min(2, said.size)..]
    groups.same_members(clause_group(everyone, said), clause_group(everyone, rest))
  }
}

// Put the same words in front of the book's stand-in for the rest. That's been offered, or is
// shorter and so was covered before.
proof fn extension_is_met(
  everyone: [Reveler],
  book: Phrasebook,
  offered: [Phrase],
  is_denied: Bool,
  word: Word,
  rest: [Word],
  max_reach: Int,
) {
  spec said = led_by(is_denied, word, rest)

  require is_clause_offer(everyone, book, offered, max_reach), word is :trait(_) | :link(_)
  require said.size == book.by_length.size, not rest.has(Word.also), clause_reach(said) <= max_reach

  claim is_met(book, offered, clause_group(everyone, said), clause_reach(said))

  (length, found) = stand_in(book, clause_group(everyone, rest), rest.size, clause_reach(rest))
  other = led_by(is_denied, word, found.said)
  prove is_clause(everyone, found) and found.said.size == length
  same_rest(everyone, is_denied, word, rest, found.said)
  if length == rest.size {
    match word {
      :trait(worn) => prove other == led_by(is_denied, :trait(worn), found.said)
      :link(link) => prove other == led_by(is_denied, :link(link), found.said)
      :also | :deny => {}
    }

    prove phrases.is_listed(offered, other)
  }
}

// Clauses that begin alike up to a look or a link, and whose other words pick out the same group,
// do so too.
proof fn same_rest(everyone: [Reveler], is_denied: Bool, word: Word, rest: [Word], other: [Word]) {
  require everyone.size <= max_group_size, word is :trait(_) | :link(_)
  require clause_group(everyone, rest) == clause_group(everyone, other)
  claim clause_group(everyone, led_by(is_denied, word, rest))
    == clause_group(everyone, led_by(is_denied, word, other))

  prove every person in everyone {
    fits_clause(everyone, person, rest) == fits_clause(everyone, person, other)
  }

  groups.same_members(
    clause_group(everyone, led_by(is_denied, word, rest)),
    clause_group(everyone, led_by(is_denied, word, other)),
  )
}

// Whether the books are complete so far, and `offered` has each clause and each join of the next
// length that the friend fits.
spec fn is_next_offer(
  everyone: [Reveler],
  friend: Int,
  clauses: Phrasebook,
  book: Phrasebook,
  offered: [Phrase],
  max_reach: Int,
) -> Bool {
  length = book.by_length.size
  0 <= friend < everyone.size <= max_group_size
    and clauses.by_length.size == length + 1
    and lists_clauses(everyone, clauses, max_reach)
    and covers_clauses(everyone, clauses, max_reach)
    and lists_descriptions(everyone, book, max_reach)
    and covers_descriptions(everyone, friend, book, max_reach)
    and are_descriptions(everyone, offered, length, max_reach)
    and (every clause in clauses.by_length[length] {
      if has_bit(clause.group, friend) { offered.has(clause) }
    })
    and every first_length in 1..length - 1 {
      has_joins(
        offered,
        book.by_length[first_length],
        clauses.by_length[length - 1 - first_length],
        friend,
      )
    }
}

proof fn next_descriptions_cover(
  everyone: [Reveler],
  friend: Int,
  clauses: Phrasebook,
  before: Phrasebook,
  offered: [Phrase],
  after: Phrasebook,
  max_reach: Int,
) {
  spec length = before.by_length.size

  require is_next_offer(everyone, friend, clauses, before, offered, max_reach)
  require has_added(before, offered, after)

  claim covers_descriptions(everyone, friend, after, max_reach)

  prove every said: List<Word> {
    if said.size == length
        and has_bit(fitting_group(everyone, said), friend)
        and reach(said) <= max_reach {
      is_met(before, offered, fitting_group(everyone, said), max_reach)
    }
  } by {
    if said.find_last_where(word => word is :also) is some(at) {
      join_is_met(everyone, friend, clauses, before, offered, said[..at], said[at + 1..], max_reach)
    } else {
      clause_is_met(everyone, friend, clauses, before, offered, said, max_reach)
    }
  }
}

// Whether a phrase that picks out the group is in the book already, or is being offered to it.
spec fn is_met(book: Phrasebook, offered: [Phrase], group: Group, max_reach: Int) -> Bool {
  has_phrase(book.by_length, group, book.by_length.size, max_reach)
    or picks_out(offered, group, max_reach)
}

// A clause's stand-in has been offered, or is shorter and so was covered before.
proof fn clause_is_met(
  everyone: [Reveler],
  friend: Int,
  clauses: Phrasebook,
  book: Phrasebook,
  offered: [Phrase],
  said: [Word],
  max_reach: Int,
) {
  require is_next_offer(everyone, friend, clauses, book, offered, max_reach)
  require said.size == book.by_length.size, not said.has(Word.also)
  require has_bit(fitting_group(everyone, said), friend), reach(said) <= max_reach
  claim is_met(book, offered, fitting_group(everyone, said), max_reach)

  phrases.lone_clause(everyone, said)
  groups.same_members(fitting_group(everyone, said), clause_group(everyone, said))
  (length, clause) = stand_in(clauses, clause_group(everyone, said), said.size, clause_reach(said))
  prove is_clause(everyone, clause) and clause.said.size == length
  phrases.clause_is_accurate(everyone, clause)
  if length == said.size { prove offered.has(clause) }
}

// Join the stand-ins for the words on each side of the last "and". That has been offered, or else
// something shorter will do, which was covered before.
proof fn join_is_met(
  everyone: [Reveler],
  friend: Int,
  clauses: Phrasebook,
  book: Phrasebook,
  offered: [Phrase],
  head: [Word],
  tail: [Word],
  max_reach: Int,
) {
  spec said = head + [Word.also] + tail
  spec group = fitting_group(everyone, said)

  require is_next_offer(everyone, friend, clauses, book, offered, max_reach)
  require said.size == book.by_length.size, not tail.has(Word.also)
  require has_bit(group, friend), reach(said) <= max_reach

  claim is_met(book, offered, group, max_reach)

  phrases.and_means_both(everyone, head, tail)
  phrases.lone_clause(everyone, tail)
  (first_length, first) = stand_in(book, fitting_group(everyone, head), head.size, max_reach)
  (last_length, last) =
    stand_in(clauses, clause_group(everyone, tail), tail.size, clause_reach(tail))
  prove is_accurate(everyone, first) and first.said.size == first_length
  prove is_clause(everyone, last) and last.said.size == last_length
  phrases.clause_is_accurate(everyone, last)
  prove group == groups.in_both(first.group, last.group) by {
    groups.same_members(group, groups.in_both(first.group, last.group))
  }

  other = first.said + [Word.also] + last.said
  if first_length == 0 {
    // Everyone fits the first part, so the last says it all.
    empty_adds_nothing(everyone, first, last)
  } else if last_length == 0 {
    empty_adds_nothing(everyone, last, first)
  } else if other.size < said.size {
    // The join is shorter, so the book covers it already.
    phrases.and_means_both(everyone, first.said, last.said)
    prove group == fitting_group(everyone, other) by {
      groups.same_members(group, fitting_group(everyone, other))
    }
  } else {
    prove any both in offered { is_join(both, first, last) }
  }
}

proof fn empty_adds_nothing(everyone: [Reveler], empty: Phrase, other: Phrase) {
  require is_accurate(everyone, empty), is_accurate(everyone, other), empty.said.size == 0
  claim groups.in_both(empty.group, other.group) == other.group
  claim groups.in_both(other.group, empty.group) == other.group

  prove every person in everyone { fits(everyone, person, empty.said) }
}
