// Finds the briefest description of a reveler.
//
// The search is breadth first, over the groups of revelers that words can pick out. Of two
// descriptions that pick out the same group, only the first that's found is made longer, unless
// the second leads fewer neighbors away.
import ./costume { Trait, traits }
import ./crowd { Reveler, max_columns, max_rows }
import ./words { Link, Word }

// A set of revelers, with a bit for each position in the crowd's list.
type Group = u64

// `reach` is how many neighbors away the words lead.
type Phrase { said: List<Word>, group: Group, reach: Size }

// Phrases listed by how many words they have, and the least reach of any that picks out each group.
type Phrasebook { by_length: List<List<Phrase>>, least_reach: Map<Group, Size> }

fn Phrasebook.new(everyone: Group) -> Phrasebook {
  var book = Phrasebook { by_length: [], least_reach: Map() }
  book.add_length([Phrase { said: [], group: everyone, reach: 0 }])
  book
}

// Adds the phrases that are one word longer than any so far.
fn Phrasebook.add_length(edit self, take phrases: List<Phrase>) {
  var kept = List<Phrase>()
  for phrase in take phrases {
    if @least_reach.get(phrase.group) is some(least) and least <= phrase.reach { continue }
    @least_reach[phrase.group] = phrase.reach
    kept.push(phrase)
  }

  @by_length.push(kept)
}

// What each word means in one crowd. A link has a group for each reveler, which is those who stand
// that way to them.
type Lexicon { wearers: List<(Trait, Group)>, neighbors: List<(Link, List<Group>)> }

fn Lexicon.new(everyone: [Reveler]) -> Lexicon {
  Lexicon {
    wearers: traits.map(worn => (worn, group_where(everyone, person => person.costume.has(worn)))),
    neighbors: Link.all.map(
      link => (
        link,
        everyone.map(other => group_where(everyone, person => person.is_placed(link, other))),
      )
    ),
  }
}

// Returns the clauses that put one more word in front of `rest`.
fn Lexicon.extensions(self, rest: Phrase, max_reach: Size) -> List<Phrase> {
  var longer = List<Phrase>()
  for (worn, wearers) in @wearers {
    longer.push(Phrase {
      said: [Word.trait(worn)] + rest.said,
      group: wearers & rest.group,
      reach: rest.reach,
    })
  }

  if rest.reach >= max_reach { return longer }
  for (link, neighbors) in @neighbors {
    var group: Group = 0
    for at, placed in neighbors {
      if is_in(rest.group, at) { group |= placed }
    }

    longer.push(Phrase { said: [Word.link(link)] + rest.said, group, reach: rest.reach + 1 })
  }

  longer
}

fn only(at: Size) -> Group { u64(1) << at }

fn is_in(group: Group, at: Size) -> Bool { (group & only(at)) != 0 }

fn group_where(everyone: [Reveler], is_member: fn(Reveler) -> Bool) -> Group {
  var group: Group = 0
  for at, person in everyone {
    if is_member(person) { group |= only(at) }
  }

  group
}

// Returns the descriptions of this length that the friend fits. Each is one clause, or else a
// shorter description, "and" and a clause.
fn join_clauses(
  shorter: Phrasebook,
  clauses: Phrasebook,
  friend: Size,
  length: Size,
) -> List<Phrase> {
  var found = List<Phrase>()
  for first_length in 1..length - 1 {
    for last in clauses.by_length[length - 1 - first_length] {
      if not is_in(last.group, friend) { continue }
      for first in shorter.by_length[first_length] {
        found.push(Phrase {
          said: first.said + [Word.also] + last.said,
          group: first.group & last.group,
          reach: max(first.reach, last.reach),
        })
      }
    }
  }

  // These come last, because "and" is easier to read than a chain that leads back to the friend.
  found + clauses.by_length[length].filter(clause => is_in(clause.group, friend))
}

// Returns none if the friend can't be singled out in `max_words` that lead no more than `max_reach`
// neighbors away.
pub fn briefest(
  everyone: [Reveler],
  friend: Size,
  max_words: Size,
  max_reach: Size,
) -> List<Word>? {
  require friend < everyone.size <= max_rows * max_columns

  lexicon = Lexicon.new(everyone)
  whole_crowd = group_where(everyone, _ => true)
  var clauses = Phrasebook.new(whole_crowd), descriptions = Phrasebook.new(whole_crowd)
  for length in 0..=max_words {
    if length > 0 {
      clauses.add_length(
        clauses.by_length[length - 1].flat_map(rest => lexicon.extensions(rest, max_reach))
      )
      descriptions.add_length(join_clauses(descriptions, clauses, friend, length))
    }

    for phrase in descriptions.by_length[length] {
      if phrase.group == only(friend) { return phrase.said }
    }
  }

  none
}
