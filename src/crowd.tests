import ./exhaustive
import ./helpers { crowd_of, reach_of }
import ./prose

const parade = crowd_of([
  "tall red,   drummer,     red,         gold",
  "green,      tall red,    horned,      gold drummer",
  "tall piper, crowned red, red drummer, tall red",
])

// Returns a picture of the parade, with W for each reveler who waves.
fn waves(line: Str) -> Text {
  marks = wavers(parade, words.hear(line)).map(is_waving => Text(if is_waving { "W" } else { "." }))
  marks.chunks(4).map(row => row.join("")).join(" ")
}

test "everyone fits an empty description" { expect waves("my friend") == "WWWW WWWW WWWW" }

test "a reveler needs every trait" {
  expect waves("red") == "W.W. .W.. .WWW"
  expect waves("tall red") == "W... .W.. ...W"
  expect waves("crowned") == ".... .... .W.."
  expect waves("red gold") == ".... .... ...."
}

test "the spec's example" {
  expect waves("tall red mask beside a drummer") == "W... .... ...W"
}

test "above and below are as on the screen" {
  expect waves("above green") == "W... .... ...."
  expect waves("below green") == ".... .... W..."
}

test "left and right are as on the screen, and don't wrap around" {
  expect waves("left of a drummer") == "W... ..W. .W.."
  expect waves("right of a drummer") == "..W. .... ...W"
  expect waves("left") == "WWW. WWW. WWW."
  expect waves("right") == ".WWW .WWW .WWW"
}

test "beside doesn't wrap around, or reach diagonally" {
  expect waves("beside green") == ".... .W.. ...."
}

test "a link with nothing after it asks for any neighbor" {
  expect waves("above") == "WWWW WWWW ...."
  expect waves("below below") == ".... .... WWWW"
  expect waves("below below below") == ".... .... ...."
}

test "a second link is about the neighbor, unless it follows and" {
  expect waves("red beside drummer above red") == "W.W. .... ...."
  expect waves("red beside drummer and above green") == "W... .... ...."
  expect waves("red beside drummer above green") == ".... .... ...."
}

test "a chain of neighbors may lead back to where it began" {
  expect waves("green beside red beside green") == ".... W... ...."
}

test "not denies one look, or a neighbor and all that's said of them" {
  expect waves("not tall red") == "..W. .... .WW."
  expect waves("red not above tall") == "W.W. .W.. .WWW"
  expect waves("not above red") == "W.WW W... WWWW"
  expect waves("not above red drummer") == "WWWW WW.W WWWW"
  expect waves("not above red and drummer") == ".... .... ..W."
  expect waves("left of someone not left") == "..W. ..W. ..W."
}

test "the friend is singled out only by waving alone" {
  expect only_friend_waves(parade, 4, words.hear("green"))
  expect not only_friend_waves(parade, 5, words.hear("green"))
  expect not only_friend_waves(parade, 3, words.hear("gold"))
  expect not only_friend_waves(parade, 3, words.hear("red gold"))
}

test "another word never makes anyone new wave, unless it's about a neighbor who is denied" (
  said: List<Word>,
  next: Word,
) {
  clause = said.split_where(word => word is :also).last() else []
  for at in 1..clause.size {
    if clause[at - 1] is :deny and clause[at] is :link(_) { return }
  }

  before = wavers(parade, said)
  for at, is_waving in wavers(parade, said + [next]) { expect before[at] or not is_waving }
}

test "the tests that try every description agree about who waves" (said: List<Word>) {
  // Hardly anyone fits a long description, so this tries its endings too.
  for length in 0..=said.size {
    ending = said.last_items(length)
    expect exhaustive.who_fits(parade, ending) == wavers(parade, ending)
  }
}

// Its places are called A to D, and E to H.
const two_rows = crowd_of([
  "tall crowned red drummer, tall crowned blue piper, tall crowned red juggler, tall crowned green drummer",
  "tall crowned gold piper, tall crowned red piper, tall crowned blue drummer, tall crowned green juggler",
])

// Returns the count of words, how many steps they lead, and the places of those who wave.
fn in_two_rows(said: [Word]) -> (Int, Int, Text) {
  var places = ""
  for at, is_waving in wavers(two_rows, said) {
    if is_waving { places.push("ABCDEFGH"[at]) }
  }

  (said.size, reach_of(said), places)
}

test "the owner's examples of sides and denials, as typed and as the messenger tells them" {
  (line, count, steps, places) = each(
    ("left of a drummer", 2, 1, "CF"),
    ("right of a drummer", 2, 1, "BH"),
    ("beside a drummer", 2, 1, "BCFH"),
    ("left", 1, 1, "ABCEFG"),
    ("not left", 2, 1, "DH"),
    ("NOT Red mask", 2, 0, "BDEGH"),
    ("not a red drummer", 3, 0, "DG"),
    ("not red, not a drummer", 4, 0, "BEH"),
    ("not beside a drummer", 3, 1, "ADEG"),
    ("beside someone who is not a drummer", 3, 1, "ABCDEFG"),
    ("not beside a red drummer", 4, 1, "ACDEFGH"),
    ("not above someone", 2, 1, "EFGH"),
    ("not beside a piper above someone", 4, 2, "BDEFGH"),
    ("not beside a piper and above someone", 5, 1, "BD"),
    ("not left of someone not red", 4, 1, "BDEH"),
    ("not not red", 3, 0, "ACF"),
    ("red not", 2, 0, "ACF"),
    ("isn't red", 1, 0, "ACF"),
    ("knot red", 1, 0, "ACF"),
    ("red not and a piper", 4, 0, "F"),
    ("not", 1, 0, "ABCDEFGH"),
  )
  said = words.hear(line)
  expect in_two_rows(said) == (count, steps, Text(places))
  expect in_two_rows(words.hear(prose.tell(said))) == in_two_rows(said)
}
