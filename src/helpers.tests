import ./costume { Costume }
import ./crowd { Reveler }
import ./words { Word }

// Builds a crowd from rows such as "red piper, , gold". Anything that isn't said is as in a short,
// plumed, blue juggler.
pub fn crowd_of(rows: [Str]) -> List<Reveler> {
  var everyone = List<Reveler>()
  for row, line in rows {
    for column, looks in line.split(',').list() {
      everyone.push(Reveler { row, column, costume: costume_of(looks) })
    }
  }

  everyone
}

pub fn costume_of(looks: Str) -> Costume {
  var dressed = Costume { height: :short, hat: :plumed, mask: :blue, role: :juggler }
  for word in words.hear(looks) {
    :trait(worn) = word else panic("a costume has only traits")
    dressed.put_on(worn)
  }

  dressed
}

pub fn spell_out(said: [Word]) -> Text { said.map(word => Text(word.spelling())).join(" ") }

// Puts all the words of a screen on one line, with one space between them.
pub fn squeezed(screen: Str) -> Text { screen.words().list().join(" ") }

// How many neighbors away the words lead, which is the most links in any one clause.
pub fn reach_of(said: [Word]) -> Int {
  clauses = said.split_where(word => word is :also)
  clauses.map(clause => clause.count(word => word is :link(_))).max() else 0
}

// Says the friend's looks, and for each link, those of each neighbor there or that there's none.
pub fn all_within_a_step(everyone: [Reveler], friend: Size) -> List<Word> {
  var said = all_traits(everyone[friend])
  for link in words.Link.all {
    neighbors = everyone.filter(other => everyone[friend].is_placed(link, other))
    if neighbors.is_empty() { said += [Word.also, Word.deny, Word.link(link)] }
    for near in neighbors { said += [Word.also, Word.link(link)] + all_traits(near) }
  }

  said
}

fn all_traits(person: Reveler) -> List<Word> {
  costume.traits.filter(worn => person.costume.has(worn)).map(worn => Word.trait(worn))
}
