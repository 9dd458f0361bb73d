// A double is someone who can't be told from the friend without looking at their neighbors, or at
// their neighbors' neighbors. Doubles are what make a crowd hard.
import ./crowd { Reveler }
import ./meaning {
  clause_reach, fits, fits_clause, fits_denial, fits_later_clauses, reach, singles_out, stands,
}
import ./words { Link, Word }

// Whether `double` wears what `friend` does, and so on through `depth` rings of neighbors. Neither
// may have a neighbor that the other lacks, since "not" could say so.
pub spec fn is_double(everyone: [Reveler], friend: Reveler, double: Reveler, depth: Int) -> Bool {
  friend.costume == double.costume
    and (depth <= 0 or every link in Link.all {
      every near in everyone {
        (not stands(friend, link, near) or any other in everyone {
          stands(double, link, other) and is_double(everyone, near, other, depth - 1)
        })
          and (not stands(double, link, near) or any other in everyone {
            stands(friend, link, other) and is_double(everyone, near, other, depth - 1)
          })
      }
    })
}

// Whether someone else is the friend's double through `depth` rings of neighbors.
pub spec fn is_doubled(everyone: [Reveler], friend: Int, depth: Int) -> Bool {
  0 <= friend < everyone.size and any at, other in everyone {
    at != friend and is_double(everyone, everyone[friend], other, depth)
  }
}

// Whether every description that singles out the friend leads at least this many neighbors away.
pub spec fn takes_reach(everyone: [Reveler], friend: Int, needed: Int) -> Bool {
  every said: List<Word> {
    not singles_out(everyone, friend, said) or reach(said) >= needed
  }
}

fn passes_for(everyone: [Reveler], friend: Reveler, double: Reveler, depth: Size) -> Bool {
  claim result == is_double(everyone, friend, double, depth)

  if friend.costume != double.costume { return false }
  if depth == 0 { return true }
  for link in Link.all {
    for near in everyone {
      if friend.is_placed(link, near) and not has_match(everyone, double, link, near, depth - 1) {
        return false
      }

      if double.is_placed(link, near) and not has_match(everyone, friend, link, near, depth - 1) {
        return false
      }
    }
  }

  true
}

// Whether `person` has a neighbor who passes for `near`.
fn has_match(everyone: [Reveler], person: Reveler, link: Link, near: Reveler, depth: Size) -> Bool {
  claim result == any other in everyone {
    stands(person, link, other) and is_double(everyone, near, other, depth)
  }

  for other in everyone {
    if person.is_placed(link, other) and passes_for(everyone, near, other, depth) { return true }
  }

  false
}

// Whether someone else passes for the friend through `depth` rings of neighbors.
pub fn has_double(everyone: [Reveler], friend: Size, depth: Size) -> Bool {
  require friend < everyone.size
  claim result == is_doubled(everyone, friend, depth)
  claim if result { takes_reach(everyone, friend, depth + 1) }

  for at, other in everyone {
    if at != friend and passes_for(everyone, everyone[friend], other, depth) {
      prove every said: List<Word> {
        not singles_out(everyone, friend, said) or reach(said) > depth
      } by {
        double_fits(everyone, everyone[friend], other, depth, said)
      }

      return true
    }
  }

  false
}

// Whether both fit the clause or neither does, with a "not" in front of it or without.
spec fn fit_alike(everyone: [Reveler], first: Reveler, second: Reveler, said: [Word]) -> Bool {
  fits_clause(everyone, first, said) == fits_clause(everyone, second, said)
    and fits_denial(everyone, first, said) == fits_denial(everyone, second, said)
}

proof fn double_fits_clause(
  everyone: [Reveler],
  friend: Reveler,
  double: Reveler,
  depth: Int,
  said: [Word],
) {
  claim if is_double(everyone, friend, double, depth) and clause_reach(said) <= depth {
    fit_alike(everyone, friend, double, said)
  }

  if said.size > 0 {
    double_fits_clause(everyone, friend, double, depth, said[1..])
    prove every near in everyone {
      every other in everyone {
        if is_double(everyone, near, other, depth - 1) and clause_reach(said[1..]) < depth {
          fit_alike(everyone, near, other, said[1..])
        }
      }
    } by {
      double_fits_clause(everyone, near, other, depth - 1, said[1..])
    }
  }
}

proof fn double_fits(
  everyone: [Reveler],
  friend: Reveler,
  double: Reveler,
  depth: Int,
  said: [Word],
) {
  require is_double(everyone, friend, double, depth)
  claim if reach(said) <= depth and fits_clause(everyone, friend, said) {
    fits_clause(everyone, double, said)
  }

  claim if reach(said) <= depth and fits_later_clauses(everyone, friend, said) {
    fits_later_clauses(everyone, double, said)
  }

  double_fits_clause(everyone, friend, double, depth, said)
  if said.size > 0 { double_fits(everyone, friend, double, depth, said[1..]) }
}
