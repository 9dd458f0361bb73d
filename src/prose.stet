// Puts a description into plain English, which shows whom each word is about and what each "not"
// denies. It keeps every word and adds only unknown ones, so it can be typed back in at the same
// cost.
import ./costume { Trait }
import ./words { Link, Word }

// Returns what follows "Your friend is".
pub fn tell(said: [Word]) -> Text {
  said.split_where(word => word is :also).map(clause => tell_clause(clause)).join(", and is ")
}

// The same with fewer unknown words, for when there's little room.
pub fn tell_tersely(said: [Word]) -> Text {
  tell(said)
    .replace(" who is", "")
    .replace(", and is", ", and")
    .replace("someone", "one")
    .replace(" denies nothing", "")
}

// What has been said of one person. A denial is a look with its nots, such as "not a drummer".
type Person { pronoun: Text = "someone", traits: List<Trait> = [], denials: List<Text> = [] }

fn tell_clause(clause: [Word]) -> Text {
  var told = "", nots = "", person = Person {}, is_neighbor = false
  for word in clause {
    match word {
      :deny => nots.add("not ")
      :trait(worn) if nots.is_empty() => person.traits.push(worn)
      :trait(worn) => {
        person.denials.push("{nots}{if worn is :role(_) { "a " } else { "" }}{worn.spelling()}")
        nots.clear()
      }
      :link(link) => {
        told.add("{person.before_link(is_neighbor)}{nots}{preposition(link)} ")
        person = Person { pronoun: if nots == "not " { "anyone" } else { "someone" } }
        nots.clear()
        is_neighbor = true
      }
      :also => panic("a clause ends before an and")
    }
  }

  told.add(person.at_end())
  if not nots.is_empty() { told.add(" (a spare \"{nots.trim()}\" denies nothing)") }
  told
}

table preposition(link: Link) -> Str {
  :beside => "beside"
  :left   => "left of"
  :right  => "right of"
  :above  => "above"
  :below  => "below"
}

// Denials go in brackets here, or they'd seem to deny the link too.
fn Person.before_link(self, is_neighbor: Bool) -> Text {
  if not @denials.is_empty() { return "{@noun()} ({@denials.join(", ")}) who is " }
  if is_neighbor { return "{@noun()} who is " }
  if @traits.is_empty() { "" } else { "{@noun()} " }
}

fn Person.at_end(self) -> Text {
  if @denials.is_empty() { @noun() } else { "{@noun()} who is {@denials.join(", ")}" }
}

table english_order(worn: Trait) -> Int {
  :height(_) => 0
  :hat(_)    => 1
  :mask(_)   => 2
  :role(_)   => 3
}

fn Person.noun(self) -> Text {
  if @traits.is_empty() { return @pronoun }

  spelled =
    @traits.sorted_by(worn => english_order(worn)).map(worn => Text(worn.spelling())).join(" ")
  if @traits.any(worn => worn is :role(_)) { "a {spelled}" } else { "a {spelled} mask" }
}
