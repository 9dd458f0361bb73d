// Finds the briefest description of a reveler.
//
// The search is breadth first, over the groups of revelers that words can pick out.
import ./crowd { Reveler, max_columns, max_rows }
import ./groups { is_in, max_group_size, only }
import ./meaning { reach, singles_out }
import ./phrasebook { Phrasebook }
import ./phrases { Lexicon, Phrase, is_accurate, is_clause }
import ./words { Word }

part proofs/search

// Returns none if the friend can't be singled out in `max_words` that lead no more than `max_reach`
// neighbors away.
pub fn briefest(
  everyone: [Reveler],
  friend: Size,
  max_words: Size,
  max_reach: Size,
) -> List<Word>? {
  require friend < everyone.size <= max_rows * max_columns
  claim if result is some(found) {
    singles_out(everyone, friend, found) and found.size <= max_words and reach(found) <= max_reach
  }

  lexicon = Lexicon.new(everyone)
  var clauses = Phrasebook.new(), descriptions = Phrasebook.new()
  for length in 0..=max_words {
    invariant clauses.by_length.size == length and descriptions.by_length.size == length
    invariant lists_clauses(everyone, clauses, max_reach)
    invariant lists_descriptions(everyone, descriptions, max_reach)

    add_clauses(edit clauses, lexicon, max_reach)
    add_descriptions(edit descriptions, clauses, everyone, friend, max_reach)
    for phrase in descriptions.by_length[length] {
      if phrase.group == only(friend) { return phrase.said }
    }
  }

  none
}

// Adds the clauses that are one word longer than any so far.
fn add_clauses(edit clauses: Phrasebook, lexicon: Lexicon, max_reach: Size) {
  proved require lists_clauses(lexicon.everyone, clauses, max_reach)
  claim clauses.by_length.size == old clauses.by_length.size + 1
  claim lists_clauses(lexicon.everyone, clauses, max_reach)

  shorter =
    clauses.by_length.last() else return clauses.add_length([Phrase.empty(lexicon.everyone)])
  var longer = List<Phrase>()
  for rest in shorter {
    invariant are_clauses(lexicon.everyone, longer, clauses.by_length.size, max_reach)

    longer.append(lexicon.extensions(rest, max_reach))
  }

  clauses.add_length(longer)
}

// Adds the descriptions that the friend fits, and that are one word longer than any so far. Each is
// one clause, or else a shorter description, "and" and a clause.
fn add_descriptions(
  edit descriptions: Phrasebook,
  clauses: Phrasebook,
  everyone: [Reveler],
  friend: Size,
  max_reach: Size,
) {
  require friend < max_group_size, clauses.by_length.size == descriptions.by_length.size + 1
  proved require lists_clauses(everyone, clauses, max_reach)
  proved require lists_descriptions(everyone, descriptions, max_reach)
  claim descriptions.by_length.size == clauses.by_length.size
  claim lists_descriptions(everyone, descriptions, max_reach)

  length = descriptions.by_length.size
  var found = List<Phrase>()
  for first_length in 1..length - 1 {
    invariant are_descriptions(everyone, found, length, max_reach)

    for last in clauses.by_length[length - 1 - first_length] {
      invariant are_descriptions(everyone, found, length, max_reach)

      if not is_in(last.group, friend) { continue }
      proof phrases.clause_is_accurate(everyone, last)
      for first in descriptions.by_length[first_length] {
        invariant are_descriptions(everyone, found, length, max_reach)

        both = first.joined(last)
        proof phrases.joined_is_accurate(everyone, first, last, both)
        found.push(both)
      }
    }
  }

  // These come last, because "and" is easier to read than a chain that leads back to the friend.
  for clause in clauses.by_length[length] {
    invariant are_descriptions(everyone, found, length, max_reach)

    proof phrases.clause_is_accurate(everyone, clause)
    if is_in(clause.group, friend) { found.push(clause) }
  }

  descriptions.add_length(found)
}
