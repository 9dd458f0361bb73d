// Puts a description into plain English, which shows whom each word is about. It adds only unknown
// words, so it can be typed back in at the same cost.
import ./costume { Trait }
import ./words { Word }

// Returns what follows "Your friend is".
pub fn tell(said: [Word]) -> Text {
  said.split_where(word => word is :also).map(clause => tell_clause(clause)).join(", and is ")
}

fn tell_clause(clause: [Word]) -> Text {
  var told = "", traits = List<Trait>(), is_neighbor = false
  for word in clause {
    match word {
      :trait(worn) => traits.push(worn)
      :link(link) => {
        if is_neighbor {
          told.add("{person(traits)} who is ")
        } else if not traits.is_empty() {
          told.add("{person(traits)} ")
        }

        told.add("{link.name} ")
        traits.clear()
        is_neighbor = true
      }
      :also => panic("a clause ends before an and")
    }
  }

  told + person(traits)
}

table english_order(worn: Trait) -> Int {
  :height(_) => 0
  :hat(_)    => 1
  :mask(_)   => 2
  :role(_)   => 3
}

fn person(traits: [Trait]) -> Text {
  if traits.is_empty() { return "someone" }

  spelled =
    traits.sorted_by(worn => english_order(worn)).map(worn => Text(worn.spelling())).join(" ")
  if traits.any(worn => worn is :role(_)) { "a {spelled}" } else { "a {spelled} mask" }
}
