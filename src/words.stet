// The messenger's vocabulary, and what the messenger hears in a typed line.
import unicode
import ./costume { Trait, traits }

// Where someone stands in relation to a neighbor.
pub type Link = beside | above | below

pub type Word =
  | trait(Trait)
  | link(Link)  // The words after this are about the neighbor.
  | also        // This is "and". The words after it are about the friend again.

pub const vocabulary: List<Word> =
  traits.map(each => Word.trait(each)) + Link.all.map(link => Word.link(link)) + [Word.also]

pub fn Word.spelling(self) -> Str {
  match self {
    :trait(named) => named.spelling()
    :link(link) => link.name
    :also => "and"
  }
}

pub fn look_up(spelling: Str) -> Word? {
  claim if result is some(word) { word.spelling() == spelling }
  claim (result is none) == every word in vocabulary { word.spelling() != spelling }

  vocabulary.first_where(word => word.spelling() == spelling)
}

// Splits a line into runs of letters, in lower case.
pub fn spellings(line: Str) -> List<Text> {
  var spaced = ""
  for char in line.chars {
    spaced.push_char(if unicode.is_letter(char) { char.lower_ascii() } else { ' ' })
  }

  spaced.words().map(word => Text(word))
}

// Only these words are paid for, and only these decide who waves.
pub fn known(typed: [Text]) -> List<Word> { typed.filter_map(spelling => look_up(spelling)) }

pub fn hear(line: Str) -> List<Word> { known(spellings(line)) }

// An unknown word changes nothing, wherever it's put.
pub proof fn unknown_words_are_free(before: [Text], unknown: Text, after: [Text], typed: [Text]) {
  require every word in vocabulary { word.spelling() != unknown }
  require typed == before + [unknown] + after

  claim known(typed) == known(before) + known(after)
}
