// Puts a description into plain English, which shows whom each word is about and what each "not"
// denies. It keeps every word and adds only unknown ones, so it can be typed back in at the same
// cost.
import ./costume { Trait }
import ./words { Link, Word }

// The phrases that can be shortened. `spare_note` explains a "not" that has nothing to deny.
table Wording | and_is: Str | who_is: Str | someone: Str | spare_note: Str {
  full        | ", and is " | " who is "  | "someone"    | " denies nothing"
  terse       | ", and "    | " "         | "one"        | ""
}

// Returns what follows "Your friend is".
pub fn tell(said: [Word]) -> Text { tell_in(:full, said) }

// The same with fewer unknown words, for when there's little room.
pub fn tell_tersely(said: [Word]) -> Text { tell_in(:terse, said) }

fn tell_in(wording: Wording, said: [Word]) -> Text {
  clauses = said.split_where(word => word is :also)
  clauses.map(clause => tell_clause(wording, clause)).join(wording.and_is)
}

// What has been said of one person. `is_anyone` is for a neighbor whose link has a single "not", as
// in "not above anyone". A denial is a look with its nots, such as "not a drummer".
type Person { is_anyone: Bool = false, traits: List<Trait> = [], denials: List<Text> = [] }

fn tell_clause(wording: Wording, clause: [Word]) -> Text {
  var told = "", nots = 0, person = Person {}, is_neighbor = false
  for word in clause {
    match word {
      :deny => nots += 1
      :trait(worn) if nots == 0 => person.traits.push(worn)
      :trait(worn) => {
        article = if worn is :role(_) { "a " } else { "" }
        person.denials.push("{"not ".repeat(nots)}{article}{worn.spelling()}")
        nots = 0
      }
      :link(link) => {
        told.add(
          "{person.before_link(wording, is_neighbor)}{"not ".repeat(nots)}{preposition(link)} "
        )
        person = Person { is_anyone: nots == 1 }
        nots = 0
        is_neighbor = true
      }
      :also => panic("a clause ends before an and")
    }
  }

  told.add(person.at_end(wording))
  if nots > 0 {
    told.add(" (a spare \"{"not ".repeat(nots).trim()}\"{wording.spare_note})")
  }

  told
}

table preposition(link: Link) -> Str {
  :beside => "beside"
  :left   => "left of"
  :right  => "right of"
  :above  => "above"
  :below  => "below"
}

// Denials go in brackets here, or they'd seem to deny the link too.
fn Person.before_link(self, wording: Wording, is_neighbor: Bool) -> Text {
  if not @denials.is_empty() {
    return "{@noun(wording)} ({@denials.join(", ")}){wording.who_is}"
  }

  if is_neighbor { return "{@noun(wording)}{wording.who_is}" }
  if @traits.is_empty() { "" } else { "{@noun(wording)} " }
}

fn Person.at_end(self, wording: Wording) -> Text {
  if @denials.is_empty() { return @noun(wording) }
  "{@noun(wording)}{wording.who_is}{@denials.join(", ")}"
}

table english_order(worn: Trait) -> Int {
  :height(_) => 0
  :hat(_)    => 1
  :mask(_)   => 2
  :role(_)   => 3
}

fn Person.noun(self, wording: Wording) -> Text {
  if @traits.is_empty() {
    return if @is_anyone { "anyone" } else { wording.someone }
  }

  spelled =
    @traits.sorted_by(worn => english_order(worn)).map(worn => Text(worn.spelling())).join(" ")
  if @traits.any(worn => worn is :role(_)) { "a {spelled}" } else { "a {spelled} mask" }
}
