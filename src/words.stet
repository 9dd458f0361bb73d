// The messenger's vocabulary, and what the messenger hears in a typed line.
import unicode
import ./costume { Trait, traits }
import ./meaning { heard_as, is_gap, lowercase, spells, visible, words_in, words_in_visible }

part proofs/words

// Where someone stands in relation to a neighbor.
pub type Link = beside | left | right | above | below

pub type Word =
  | trait(Trait)
  | link(Link)  // The words after this are about the neighbor.
  | also        // This is "and". The words after it are about the friend again.
  | deny        // This is "not".

pub const vocabulary: List<Word> = traits.map(each => Word.trait(each))
  + Link.all.map(link => Word.link(link))
  + [Word.also, Word.deny]

pub fn Word.spelling(self) -> Str {
  match self {
    :trait(named) => named.spelling()
    :link(link) => link.name
    :also => "and"
    :deny => "not"
  }
}

fn look_up(spelling: Str) -> Word? {
  claim every word: Word { (result == word) == (word.spelling() == spelling) }

  vocabulary.first_where(word => word.spelling() == spelling)
}

// Returns the word that these letters spell, in either case.
fn recognize(letters: [Char]) -> Word? {
  claim every word: Word { (result == word) == spells(letters, word) }
  claim heard_as(letters) == match result {
    some(word) => [word]
    none => []
  }

  var spelling = ""
  for done, letter in letters {
    invariant utf8_chars(spelling) == lowercase(letters[..done])

    proof utf8_push(spelling, Int(letter.lower_ascii()))
    spelling.push_char(letter.lower_ascii())
  }

  prove every word: Word { (word.spelling() == spelling) == spells(letters, word) } by {
    utf8_back(word.spelling(), spelling)
  }

  look_up(spelling)
}

fn is_letter_or_accent(char: Char) -> Bool {
  unicode.is_letter(char)
    or unicode.category(char) is :nonspacing_mark | :spacing_mark | :enclosing_mark
}

// Only these words are paid for, and only these decide who waves.
pub fn hear(line: Str) -> List<Word> {
  claim result == words_in(line.char_list())

  // Invisible characters go first, since some of them count as letters or accents.
  chars = line.char_list().filter(char => not unicode.is_default_ignorable(char))
  var said = List<Word>(), start = 0
  while start < chars.size {
    invariant said + words_in_visible(chars[min(start, chars.size)..]) == words_in_visible(chars)

    // Only a letter begins a word, so an accent on a symbol is passed over with that symbol.
    rest = chars[start..]
    length = if unicode.is_letter(rest[0]) {
      rest.find_where(char => not is_letter_or_accent(char)) else rest.size
    } else {
      0
    }

    proof first_word(chars, start, length)
    if recognize(rest[..length]) is some(word) { said.push(word) }
    start += length + 1
  }

  said
}

// Between them, the next five rules decide what's heard in any line, without `words_in`.

// No word is dropped, added or moved when two lines are put together, with a gap between them.
pub proof fn words_are_heard_in_order(before: Str, gap: Char, after: Str, line: Str) {
  require is_gap(gap), not unicode.is_default_ignorable(gap)
  require line.char_list() == before.char_list() + [gap] + after.char_list()
  claim hear(line) == hear(before) + hear(after)

  gap_splits(visible(before.char_list()), gap, visible(after.char_list()))
}

pub proof fn known_words_are_heard(typed: Str, word: Word) {
  require spells(typed.char_list(), word)
  claim hear(typed) == [word]

  spelled_with_letters(typed.char_list(), word)
  prove visible(typed.char_list()) == typed.char_list()
  prove typed.char_list().find_where(char => is_gap(char)) is none
  prove heard_as(typed.char_list()) == [word]
  prove words_in_visible(typed.char_list()) == [word]
}

// This holds whatever accents its letters have.
pub proof fn unknown_words_are_free(typed: Str) {
  require every char in typed.char_list() {
    not is_gap(char) and not unicode.is_default_ignorable(char)
  }

  require typed.char_list().first() is some(first) and unicode.is_letter(first)
  require every word: Word { not spells(typed.char_list(), word) }
  claim hear(typed).is_empty()
}

// What comes before the first letter is never heard, be it a space, a symbol or a symbol's accent.
pub proof fn only_letters_begin_words(first: Char, rest: Str, line: Str) {
  require not unicode.is_letter(first)
  require line.char_list() == [first] + rest.char_list()
  claim hear(line) == hear(rest)
}

// An invisible character can be put anywhere in a line, and the same words are heard.
pub proof fn invisible_characters_are_skipped(line: Str, unseen: Char, at: Size, altered: Str) {
  spec chars = line.char_list()

  require unicode.is_default_ignorable(unseen), at <= chars.size
  require altered.char_list() == chars[..at] + [unseen] + chars[at..]

  claim hear(altered) == hear(line)
}
