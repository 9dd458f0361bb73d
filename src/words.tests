import ./helpers { spell_out }

fn heard(line: Str) -> Text { spell_out(hear(line)) }

test "the spec's example is four words" {
  expect hear("tall red mask beside a drummer")
    == [:trait(:height(:tall)), :trait(:mask(:red)), :link(:beside), :trait(:role(:drummer))]
}

test "the vocabulary is the README's" {
  expect spell_out(vocabulary)
    == "tall short crowned horned plumed red blue green gold drummer juggler piper beside left right above below and not"
}

test "every word is heard as itself" (word: Word) { expect hear(word.spelling()) == [word] }

test "capitals and punctuation don't matter" {
  expect heard("  TALL,Red-masked\t“piper”\u{a0}AND...gold!") == "tall red piper and gold"
}

test "a word inside a longer one isn't heard" {
  expect heard("bored redé tallest stand re d") == ""
}

test "an accent that's typed after its letter doesn't split the word" {
  expect heard("me\u{301}tall blue\u{301}") == ""
}

// Every character that's drawn as part of the one before it, in any script. That leaves out the
// invisible marks, such as variation selectors.
fn accents() -> List<Char> {
  ranges = unicode.category_ranges("M") else panic("M is a category")
  var all = List<Char>()
  for range in ranges.chunks(2) {
    for code in range[0]..=range[1] { all.push(Char.of(u32(code)) else panic("it's a character")) }
  }

  all.filter(accent => not unicode.is_default_ignorable(accent))
}

test "a word with any accent on any of its letters is unknown, and so is one that it's joined to" {
  spelled = each(vocabulary).spelling()
  for accent in accents() {
    for at in 1..=spelled.size { expect heard("{spelled[..at]}{accent}{spelled[at..]}") == "" }
    expect heard("e{accent}{spelled}") == ""
  }
}

test "an accent on a symbol doesn't hide the word after it" {
  for accent in accents() { expect heard("{accent}tall ♥{accent}red") == "tall red" }
}

test "every invisible character is skipped, even one that counts as a letter or an accent" {
  var count = 0
  for code in 0..0x110000 {
    unseen = Char.of(u32(code)) else continue
    if not unicode.is_default_ignorable(unseen) { continue }
    count += 1
    expect heard("{unseen}ta{unseen}{unseen}ll{unseen} {unseen} red{unseen}") == "tall red"
    expect heard("blue{unseen}bell tall{unseen}red blue{unseen}\u{301}") == ""
  }

  expect count > 4000
}

test "a variation selector and a Hangul filler are invisible, and so are skipped" {
  expect heard("blue\u{fe0f} \u{3164}tall") == "blue tall"
}

test "it doesn't matter whether a character comes whole or in pieces" {
  for code in 0..0x30000 {
    char = Char.of(u32(code)) else continue
    pieces = unicode.nfd("{char}")
    if pieces != "{char}" { expect heard("tall{pieces}red") == heard("tall{char}red") }
  }
}

test "a digit ends a word, and a plural is unknown" {
  expect heard("red2gold 4tall drummers crown") == "red gold tall"
}

test "only not itself denies" { expect heard("or no isn't knot cannot Not") == "not" }

test "a repeated word is heard each time" { expect heard("red red") == "red red" }

test "unknown words change nothing" (said: List<(Word, Text)>) {
  // No word has a z in it.
  line = said
    .map(
      ((word, noise)) => "{word.spelling()} z{noise.char_list().map(char => "{char}z").join("")} "
    )
    .join("")
  expect hear(line) == said.map(((word, _)) => word)
}
