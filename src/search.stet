// Finds the briefest description of a reveler.
//
// The search is breadth first, over the groups of revelers that words can pick out.
import ./crowd { Reveler, max_columns, max_rows }
import ./groups { Group, is_in, max_group_size, only }
import ./meaning { clause_reach, fits, fits_clause, reach, singles_out }
import ./phrasebook { Phrasebook, has_phrase, picks_out }
import ./phrases {
  Lexicon, Phrase, clause_group, fitting_group, is_accurate, is_clause, is_join, has_extensions,
  led_by,
}
import ./words { Word }

part proofs/search

// Returns none if the friend can't be singled out in `max_words` that lead no more than `max_reach`
// neighbors away.
pub fn briefest(
  everyone: [Reveler],
  friend: Size,
  max_words: Size,
  max_reach: Size,
) -> List<Word>? {
  require friend < everyone.size <= max_rows * max_columns
  claim if result is some(found) {
    singles_out(everyone, friend, found) and found.size <= max_words and reach(found) <= max_reach
  }

  // No description within the limits is missed, or is briefer than the one that's found.
  claim every said: List<Word> {
    if singles_out(everyone, friend, said) and said.size <= max_words and reach(said) <= max_reach {
      result is some(found) and found.size <= said.size
    }
  }

  lexicon = Lexicon.new(everyone)
  var clauses = Phrasebook.new(), descriptions = Phrasebook.new()
  for length in 0..=max_words {
    invariant clauses.by_length.size == length and descriptions.by_length.size == length

    // The books hold only true phrases.
    invariant lists_clauses(everyone, clauses, max_reach)
      and lists_descriptions(everyone, descriptions, max_reach)

    // They stand in for every phrase of fewer words than this.
    invariant covers_clauses(everyone, clauses, max_reach)
      and covers_descriptions(everyone, friend, descriptions, max_reach)

    // None of those singles out the friend.
    invariant every said: List<Word> {
      if singles_out(everyone, friend, said) and reach(said) <= max_reach { said.size >= length }
    }

    invariant not has_phrase(descriptions.by_length, only(friend), length, max_reach)

    add_clauses(edit clauses, lexicon, max_reach)
    add_descriptions(edit descriptions, clauses, everyone, friend, max_reach)
    for phrase in descriptions.by_length[length] {
      if phrase.group == only(friend) { return phrase.said }
    }

    prove not has_phrase(descriptions.by_length, only(friend), length + 1, max_reach)
    prove every said: List<Word> {
      if singles_out(everyone, friend, said) and reach(said) <= max_reach { said.size > length }
    } by {
      groups.same_members(fitting_group(everyone, said), only(friend))
    }
  }

  none
}

// Adds the clauses that are one word longer than any so far.
fn add_clauses(edit clauses: Phrasebook, lexicon: Lexicon, max_reach: Size) {
  proved require lists_clauses(lexicon.everyone, clauses, max_reach)
  proved require covers_clauses(lexicon.everyone, clauses, max_reach)
  claim clauses.by_length.size == old clauses.by_length.size + 1
  claim lists_clauses(lexicon.everyone, clauses, max_reach)
  claim covers_clauses(lexicon.everyone, clauses, max_reach)

  length = clauses.by_length.size
  var offered: List<Phrase> = match clauses.by_length.last() {
    none => [Phrase.empty(lexicon.everyone)]
    some(shorter) => extend_all(lexicon, shorter, max_reach, is_denied: false)
  }

  // A "not" comes with the word that it denies. One that denies nothing is never worth its price.
  if length >= 2 {
    offered.append(extend_all(lexicon, clauses.by_length[length - 2], max_reach, is_denied: true))
  }

  spec all_offered = offered
  clauses.add_length(offered)
  proof next_clauses_cover(lexicon.everyone, old clauses, all_offered, clauses, max_reach)
}

fn extend_all(
  lexicon: Lexicon,
  shorter: [Phrase],
  max_reach: Size,
  is_denied: Bool,
) -> List<Phrase> {
  proved require every rest in shorter {
    is_clause(lexicon.everyone, rest) and rest.reach <= max_reach
  }

  claim every phrase in result {
    is_clause(lexicon.everyone, phrase)
      and phrase.reach <= max_reach
      and any rest in shorter { phrase.said.size == rest.said.size + 1 + Int(is_denied) }
  }

  claim every rest in shorter { has_extensions(result, is_denied, rest.said, max_reach) }

  var longer = List<Phrase>()
  for rest in shorter {
    longer.append(lexicon.extensions(is_denied, rest, max_reach))
  }

  longer
}

// Adds the descriptions that the friend fits, and that are one word longer than any so far. Each is
// one clause, or else a shorter description, "and" and a clause.
fn add_descriptions(
  edit descriptions: Phrasebook,
  clauses: Phrasebook,
  everyone: [Reveler],
  friend: Size,
  max_reach: Size,
) {
  require friend < everyone.size <= max_group_size,
    clauses.by_length.size == descriptions.by_length.size + 1
  proved require lists_clauses(everyone, clauses, max_reach)
  proved require covers_clauses(everyone, clauses, max_reach)
  proved require lists_descriptions(everyone, descriptions, max_reach)
  proved require covers_descriptions(everyone, friend, descriptions, max_reach)
  claim descriptions.by_length.size == clauses.by_length.size
  claim descriptions.by_length[..old descriptions.by_length.size] == old descriptions.by_length
  claim lists_descriptions(everyone, descriptions, max_reach)
  claim covers_descriptions(everyone, friend, descriptions, max_reach)

  length = descriptions.by_length.size
  var offered = List<Phrase>()
  for first_length in 1..length - 1 {
    invariant are_descriptions(everyone, offered, length, max_reach)
    invariant every done in 1..first_length {
      has_joins(offered, descriptions.by_length[done], clauses.by_length[length - 1 - done], friend)
    }

    firsts = descriptions.by_length[first_length]
    lasts = clauses.by_length[length - 1 - first_length]
    joins = join_all(firsts, lasts, friend)
    proof joins_are_descriptions(everyone, firsts, lasts, joins, first_length, length, max_reach)
    offered.append(joins)
  }

  // These come last, because "and" is easier to read than a chain that leads back to the friend.
  whole = clauses.by_length[length].filter(clause => is_in(clause.group, friend))
  prove every clause in whole { is_accurate(everyone, clause) } by {
    phrases.clause_is_accurate(everyone, clause)
  }

  offered.append(whole)

  spec all_offered = offered
  descriptions.add_length(offered)
  proof next_descriptions_cover(
    everyone,
    friend,
    clauses,
    old descriptions,
    all_offered,
    descriptions,
    max_reach,
  )
}

// Joins each of `firsts` to each of `lasts` that the friend fits.
fn join_all(firsts: [Phrase], lasts: [Phrase], friend: Size) -> List<Phrase> {
  require friend < max_group_size
  claim are_joins(result, firsts, lasts) and has_joins(result, firsts, lasts, friend)

  var joins = List<Phrase>()
  for done, last in lasts {
    if not is_in(last.group, friend) { continue }
    for at, first in firsts {
      invariant are_joins(joins, firsts, lasts) and has_joins(joins, firsts, lasts[..done], friend)
      invariant every each in firsts[..at] {
        any both in joins { is_join(both, each, last) }
      }

      joins.push(first.joined(last))
    }
  }

  joins
}
