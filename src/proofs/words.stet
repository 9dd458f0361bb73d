// Steps in the proofs of what the messenger hears.
part of words

proof fn gap_splits(before: [Char], gap: Char, after: [Char]) {
  require is_gap(gap)
  decreases before.size

  spec line = before + [gap] + after
  claim words_in_visible(line) == words_in_visible(before) + words_in_visible(after)

  if before.first() is some(first) and not unicode.is_letter(first) {
    gap_splits(before[1..], gap, after)
  } else if before.find_where(char => is_gap(char)) is some(at) {
    gap_splits(before[at + 1..], gap, after)
    prove line.find_where(char => is_gap(char)) == at
  }
}

proof fn first_word(line: [Char], start: Int, length: Int) {
  require 0 <= start < line.size

  spec rest = line[start..]

  require length
    == if unicode.is_letter(rest[0]) {
      rest.find_where(char => is_gap(char)) else rest.size
    } else {
      0
    }

  claim words_in_visible(rest)
    == heard_as(rest[..length]) + words_in_visible(line[min(start + length + 1, line.size)..])
}

proof fn spelled_with_letters(letters: [Char], word: Word) {
  require spells(letters, word)
  claim every char in letters {
    unicode.is_letter(char) and not unicode.is_default_ignorable(char)
  }

  ascii_chars(word.spelling())
}

proof fn ascii_chars(text: [u8]) {
  require every byte in text { byte < 128 }
  claim utf8_chars(text) == text.map(byte => Int(byte))

  if text.size > 0 { ascii_chars(text[1..]) }
}
