// What a description means. The claims are stated in these terms, so keep them apart from the code
// that they judge.
import unicode
import ./costume { Trait }
import ./crowd { Reveler }
import ./words { Link, Word }

// The code points of these letters, in lower case.
pub spec fn lowercase(letters: [Char]) -> [Int] { letters.map(letter => Int(letter.lower_ascii())) }

pub spec fn spells(letters: [Char], word: Word) -> Bool {
  lowercase(letters) == utf8_chars(word.spelling())
}

// What a run of letters is heard as, which is the word that it spells, or nothing.
pub spec fn heard_as(letters: [Char]) -> [Word] {
  word = words.vocabulary.first_where(each => spells(letters, each)) else return []
  [word]
}

// Whether this ends a word. An accent doesn't, since it's part of the character before it.
pub spec fn is_gap(char: Char) -> Bool {
  not unicode.is_letter(char)
    and unicode.category(char) is not :nonspacing_mark | :spacing_mark | :enclosing_mark
}

// What's left of a line without its invisible characters.
pub spec fn visible(line: [Char]) -> [Char] {
  line.filter(char => not unicode.is_default_ignorable(char))
}

// The known words in a typed line, in order.
pub spec fn words_in(line: [Char]) -> [Word] { words_in_visible(visible(line)) }

// The same, for a line that has no invisible characters. A word runs from a letter to the next gap.
pub spec fn words_in_visible(line: [Char]) -> [Word] {
  decreases line.size

  first = line.first() else return []
  if not unicode.is_letter(first) { return words_in_visible(line[1..]) }
  gap = line.find_where(char => is_gap(char)) else return heard_as(line)
  heard_as(line[..gap]) + words_in_visible(line[gap + 1..])
}

pub spec fn shows(person: Reveler, wanted: Trait) -> Bool {
  wanted == :height(person.costume.height)
    or wanted == :hat(person.costume.hat)
    or wanted == :mask(person.costume.mask)
    or wanted == :role(person.costume.role)
}

// Row 0 is at the top of the screen, and column 0 is at its left.
pub spec fn stands(person: Reveler, link: Link, other: Reveler) -> Bool {
  match link {
    :beside => person.row == other.row and (person.column - other.column).abs() == 1
    :left => person.row == other.row and person.column + 1 == other.column
    :right => person.row == other.row and person.column == other.column + 1
    :above => person.column == other.column and person.row + 1 == other.row
    :below => person.column == other.column and person.row == other.row + 1
  }
}

// Whether the person fits the words as far as the first "and".
pub spec fn fits_clause(everyone: [Reveler], person: Reveler, said: [Word]) -> Bool {
  decreases said.size

  first = said.first() else return true
  match first {
    :trait(wanted) => shows(person, wanted) and fits_clause(everyone, person, said[1..])
    :link(link) => any other in everyone {
      stands(person, link, other) and fits_clause(everyone, other, said[1..])
    }
    :also => true
    :deny => fits_denial(everyone, person, said[1..])
  }
}

// The same, for the words that follow a "not". It denies one look, or else that there's any such
// neighbor as the rest of the clause describes.
pub spec fn fits_denial(everyone: [Reveler], person: Reveler, said: [Word]) -> Bool {
  decreases said.size

  first = said.first() else return true
  match first {
    :trait(denied) => not shows(person, denied) and fits_clause(everyone, person, said[1..])
    :link(link) => not any other in everyone {
      stands(person, link, other) and fits_clause(everyone, other, said[1..])
    }
    :also => true
    :deny => fits_clause(everyone, person, said[1..])
  }
}

// Whether the person fits the clause after each "and".
pub spec fn fits_later_clauses(everyone: [Reveler], person: Reveler, said: [Word]) -> Bool {
  first = said.first() else return true
  (first is not :also or fits_clause(everyone, person, said[1..]))
    and fits_later_clauses(everyone, person, said[1..])
}

pub spec fn fits(everyone: [Reveler], person: Reveler, said: [Word]) -> Bool {
  fits_clause(everyone, person, said) and fits_later_clauses(everyone, person, said)
}

// Whether the friend fits, and nobody else does.
pub spec fn singles_out(everyone: [Reveler], friend: Int, said: [Word]) -> Bool {
  0 <= friend < everyone.size
    and every at, person in everyone { fits(everyone, person, said) == (at == friend) }
}

// How many neighbors away the words lead before the first "and".
pub spec fn clause_reach(said: [Word]) -> Int {
  claim 0 <= result <= said.size

  first = said.first() else return 0
  match first {
    :trait(_) | :deny => clause_reach(said[1..])
    :link(_) => 1 + clause_reach(said[1..])
    :also => 0
  }
}

// How many neighbors away any of the words lead. It's 2 for a neighbor's neighbor.
pub spec fn reach(said: [Word]) -> Int {
  claim clause_reach(said) <= result <= said.size

  // Only a description of looks alone leads nowhere.
  claim (result == 0) == every word in said { word is not :link(_) }

  if said.size == 0 { 0 } else { max(clause_reach(said), reach(said[1..])) }
}

// Whether every description that singles out the friend has at least this many words.
pub spec fn takes_words(everyone: [Reveler], friend: Int, needed: Int) -> Bool {
  every said: List<Word> {
    not singles_out(everyone, friend, said) or said.size >= needed
  }
}

// Whether some description within these limits singles out the friend.
pub spec fn can_single_out(
  everyone: [Reveler],
  friend: Int,
  max_words: Int,
  max_reach: Int,
) -> Bool {
  any said: List<Word> {
    singles_out(everyone, friend, said) and said.size <= max_words and reach(said) <= max_reach
  }
}
