// What the search knows about its phrasebooks.
part of search

spec fn are_clauses(everyone: [Reveler], listed: [Phrase], length: Int, max_reach: Int) -> Bool {
  every phrase in listed {
    is_clause(everyone, phrase) and phrase.said.size == length and phrase.reach <= max_reach
  }
}

spec fn are_descriptions(
  everyone: [Reveler],
  listed: [Phrase],
  length: Int,
  max_reach: Int,
) -> Bool {
  every phrase in listed {
    is_accurate(everyone, phrase) and phrase.said.size == length and phrase.reach <= max_reach
  }
}

spec fn lists_clauses(everyone: [Reveler], book: Phrasebook, max_reach: Int) -> Bool {
  every length, listed in book.by_length { are_clauses(everyone, listed, length, max_reach) }
}

spec fn lists_descriptions(everyone: [Reveler], book: Phrasebook, max_reach: Int) -> Bool {
  every length, listed in book.by_length { are_descriptions(everyone, listed, length, max_reach) }
}
