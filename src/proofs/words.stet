// Steps in the proofs of what the messenger hears.
part of words

proof fn gap_splits(before: [Char], gap: Char, after: [Char]) {
  require not unicode.is_letter(gap)
  decreases before.size

  spec line = before + [gap] + after
  claim words_in(line) == words_in(before) + words_in(after)

  if before.find_where(char => not unicode.is_letter(char)) is some(at) {
    gap_splits(before[at + 1..], gap, after)
    prove line.find_where(char => not unicode.is_letter(char)) == at
  }
}

proof fn first_word(line: [Char], start: Int, length: Int) {
  require 0 <= start < line.size

  spec rest = line[start..]

  require length == (rest.find_where(char => not unicode.is_letter(char)) else rest.size)

  claim words_in(rest)
    == heard_as(rest[..length]) + words_in(line[min(start + length + 1, line.size)..])

  if length == rest.size {
    prove rest[..length] == rest and words_in(line[line.size..]) == []
  }
}

proof fn spelled_with_letters(letters: [Char], word: Word) {
  require spells(letters, word)
  claim every char in letters { unicode.is_letter(char) }

  ascii_chars(word.spelling())
}

proof fn ascii_chars(text: [u8]) {
  require every byte in text { byte < 128 }
  claim utf8_chars(text) == text.map(byte => Int(byte))

  if text.size > 0 { ascii_chars(text[1..]) }
}
