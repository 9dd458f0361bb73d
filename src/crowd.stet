// The revelers, and which of them wave at a description.
import ./costume { Costume }
import ./meaning { fits, fits_clause, fits_denial, fits_later_clauses, singles_out, stands }
import ./phrases
import ./words { Link, Word }

// The largest crowd fills an 80 by 24 terminal.
pub const max_rows = 4
pub const max_columns = 8

pub type Row = Int where 0 <= it < max_rows
pub type Column = Int where 0 <= it < max_columns

pub data Reveler { row: Row, column: Column, costume: Costume }

pub fn Reveler.is_placed(self, link: Link, other: Reveler) -> Bool {
  claim result == stands(self, link, other)

  offset = (other.row - @row, other.column - @column)
  match link {
    :beside => offset == (0, -1) or offset == (0, 1)
    :left => offset == (0, 1)
    :right => offset == (0, -1)
    :above => offset == (1, 0)
    :below => offset == (-1, 0)
  }
}

// Returns whether each reveler waves.
pub fn wavers(everyone: [Reveler], said: [Word]) -> List<Bool> {
  claim result.size == everyone.size
  claim every at, person in everyone { result[at] == fits(everyone, person, said) }

  // A link depends on who fits the words after it, so this reads from the last word to the first.
  var clause = List.filled(everyone.size, true), later = List.filled(everyone.size, true)
  var denial = List.filled(everyone.size, true)  // who would fit the clause after a "not"
  for done, word in reverse said {
    invariant clause.size == everyone.size
      and denial.size == everyone.size
      and later.size == everyone.size
    invariant every at, person in everyone {
      clause[at] == fits_clause(everyone, person, said[done..])
    }

    invariant every at, person in everyone {
      denial[at] == fits_denial(everyone, person, said[done..])
    }

    invariant every at, person in everyone {
      later[at] == fits_later_clauses(everyone, person, said[done..])
    }

    match word {
      :trait(wanted) => {
        denial = in_both(clause, everyone.map(person => not person.costume.has(wanted)))
        clause = in_both(clause, everyone.map(person => person.costume.has(wanted)))
      }
      :link(link) => {
        clause = everyone.map(person => has_neighbor(everyone, person, link, clause))
        denial = clause.map(has_one => not has_one)
      }
      :also => {
        later = in_both(later, clause)
        clause = List.filled(everyone.size, true)
        denial = List.filled(everyone.size, true)
      }
      :deny => swap(edit clause, edit denial)
    }
  }

  in_both(clause, later)
}

// "not" before a single look, or before a link with no "and" after it, swaps who waves.
pub proof fn denial_makes_the_others_wave(
  everyone: [Reveler],
  said: List<Word>,
  denied: List<Word>,
) {
  require said is [:trait(_)] | [:link(_), ..], not said.has(Word.also)
  require denied == [Word.deny] + said
  claim every at in 0..everyone.size { wavers(everyone, denied)[at] != wavers(everyone, said)[at] }

  phrases.lone_clause(everyone, said)
}

fn in_both(first: [Bool], second: [Bool]) -> List<Bool> {
  require first.size == second.size

  List.filled_by(first.size, at => first[at] and second[at])
}

fn has_neighbor(everyone: [Reveler], person: Reveler, link: Link, among: [Bool]) -> Bool {
  require among.size == everyone.size
  claim result == any at, other in everyone { among[at] and stands(person, link, other) }

  for at, other in everyone {
    if among[at] and person.is_placed(link, other) { return true }
  }

  false
}

pub fn only_friend_waves(everyone: [Reveler], friend: Size, said: [Word]) -> Bool {
  claim result == singles_out(everyone, friend, said)

  friend < everyone.size
    and wavers(everyone, said) == List.filled_by(everyone.size, at => at == friend)
}
