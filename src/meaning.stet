// What a description means. The claims are stated in these terms, so keep them apart from the code
// that they judge.
import ./costume { Trait }
import ./crowd { Reveler }
import ./words { Link, Word }

pub spec fn shows(person: Reveler, wanted: Trait) -> Bool {
  wanted == :height(person.costume.height)
    or wanted == :hat(person.costume.hat)
    or wanted == :mask(person.costume.mask)
    or wanted == :role(person.costume.role)
}

// Row 0 is at the top of the screen.
pub spec fn stands(person: Reveler, link: Link, other: Reveler) -> Bool {
  match link {
    :beside => person.row == other.row and (person.column - other.column).abs() == 1
    :above => person.column == other.column and person.row + 1 == other.row
    :below => person.column == other.column and person.row == other.row + 1
  }
}

// Whether the person fits the words as far as the first "and".
pub spec fn fits_clause(everyone: [Reveler], person: Reveler, said: [Word]) -> Bool {
  first = said.first() else return true
  match first {
    :trait(wanted) => shows(person, wanted) and fits_clause(everyone, person, said[1..])
    :link(link) => any other in everyone {
      stands(person, link, other) and fits_clause(everyone, other, said[1..])
    }
    :also => true
  }
}

// Whether the person fits the clause after each "and".
pub spec fn fits_later_clauses(everyone: [Reveler], person: Reveler, said: [Word]) -> Bool {
  first = said.first() else return true
  (first is not :also or fits_clause(everyone, person, said[1..]))
    and fits_later_clauses(everyone, person, said[1..])
}

pub spec fn fits(everyone: [Reveler], person: Reveler, said: [Word]) -> Bool {
  fits_clause(everyone, person, said) and fits_later_clauses(everyone, person, said)
}

// Whether the friend fits, and nobody else does.
pub spec fn singles_out(everyone: [Reveler], friend: Int, said: [Word]) -> Bool {
  0 <= friend < everyone.size
    and every at, person in everyone { fits(everyone, person, said) == (at == friend) }
}

// How many neighbors away the words lead before the first "and".
pub spec fn clause_reach(said: [Word]) -> Int {
  claim result >= 0

  first = said.first() else return 0
  match first {
    :trait(_) => clause_reach(said[1..])
    :link(_) => 1 + clause_reach(said[1..])
    :also => 0
  }
}

// How many neighbors away any of the words lead. It's 2 for a neighbor's neighbor.
pub spec fn reach(said: [Word]) -> Int {
  claim result >= clause_reach(said)

  if said.size == 0 { 0 } else { max(clause_reach(said), reach(said[1..])) }
}
