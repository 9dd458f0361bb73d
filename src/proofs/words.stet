// Steps in the proofs of what the messenger hears.
part of words

proof fn gap_splits(before: [Char], gap: Char, after: [Char]) {
  require not unicode.is_letter(gap)
  decreases before.size

  spec line = before + [gap] + after
  claim words_in(line) == words_in(before) + words_in(after)

  if before.find_where(char => not unicode.is_letter(char)) is some(at) {
    gap_splits(before[at + 1..], gap, after)
    prove line.find_where(char => not unicode.is_letter(char)) == at
    prove line[..at] == before[..at] and line[at + 1..] == before[at + 1..] + [gap] + after
  } else {
    prove line.find_where(char => not unicode.is_letter(char)) == before.size
    prove line[..before.size] == before and line[before.size + 1..] == after
  }
}

proof fn first_word(line: [Char], start: Int, length: Int) {
  require 0 <= start < line.size

  spec rest = line[start..]

  require length == (rest.find_where(char => not unicode.is_letter(char)) else rest.size)

  claim words_in(rest)
    == heard_as(rest[..length]) + words_in(line[min(start + length + 1, line.size)..])

  if length < rest.size {
    prove rest[length + 1..] == line[start + length + 1..]
  } else {
    prove rest[..length] == rest and words_in(line[line.size..]) == []
  }
}

proof fn spelled_with_letters(letters: [Char], word: Word) {
  require spells(letters, word)
  claim every char in letters { unicode.is_letter(char) }

  prove every byte in word.spelling().bytes { 'a' <= byte <= 'z' }

  ascii_chars(word.spelling())
  prove every at, char in letters { Int(char.lower_ascii()) == word.spelling()[at] }
  prove every char in letters { char is 'a'..='z' | 'A'..='Z' }
}

proof fn ascii_chars(text: [u8]) {
  require every byte in text { byte < 128 }
  claim utf8_chars(text) == text.map(byte => Int(byte))

  if text.size > 0 { ascii_chars(text[1..]) }
}
