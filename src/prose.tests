import random
import ./crowd
import ./dealer
import ./helpers { crowd_of, reach_of }

fn retold(line: Str) -> Text { tell(words.hear(line)) }

test "the spec's example" {
  expect retold("red tall beside drummer") == "a tall red mask beside a drummer"
}

test "it's clear whom each link is about" {
  expect retold("beside gold above piper") == "beside a gold mask who is above a piper"
  expect retold("beside gold and above piper") == "beside a gold mask, and is above a piper"
}

test "a person who isn't described is someone" {
  expect retold("") == "someone"
  expect retold("red below below") == "a red mask below someone who is below someone"
  expect retold("and") == "someone, and is someone"
}

test "a side is left or right of someone" {
  expect retold("red left drummer") == "a red mask left of a drummer"
  expect retold("right") == "right of someone"
}

test "it's clear what each not denies" {
  (line, told) = each(
    ("not beside drummer", "not beside a drummer"),
    ("beside not drummer", "beside someone who is not a drummer"),
    ("not red drummer", "a drummer who is not red"),
    ("red not drummer", "a red mask who is not a drummer"),
    ("not red not drummer", "someone who is not red, not a drummer"),
    ("not red beside drummer", "someone (not red) who is beside a drummer"),
    ("red not above", "a red mask not above anyone"),
    ("not left not red", "not left of anyone who is not red"),
    ("left piper not below gold", "left of a piper who is not below a gold mask"),
    ("not beside piper above", "not beside a piper who is above someone"),
    ("not beside piper and above", "not beside a piper, and is above someone"),
  )
  expect retold(line) == told
}

test "a not that changes nothing is still told, since it's paid for" {
  expect retold("not not red") == "someone who is not not red"
  expect retold("not not left") == "not not left of someone"
  expect retold("red not and piper") == `a red mask (a spare "not" denies nothing), and is a piper`
}

test "the terse wording shortens each phrase that it can, and keeps every known word" {
  (line, told) = each(
    ("beside gold above piper", "beside a gold mask above a piper"),
    ("not red beside not drummer", "one (not red) beside one not a drummer"),
    ("not left and not not left", "not left of anyone, and not not left of one"),
    ("red not not", `a red mask (a spare "not not")`),
  )
  expect tell_tersely(words.hear(line)) == told
}

test "the terse wording is heard just as the full one is" (said: List<Word>) {
  expect words.hear(tell_tersely(said)) == words.hear(tell(said))
}

test "every description of up to four words is typed back in as the same one" {
  everyone = crowd_of(["red, red piper, piper, red", "piper, , red piper, "])
  kinds = words.hear("red piper left beside and not")
  var descriptions: List<List<Word>> = [[]]
  for _ in 0..4 {
    descriptions = descriptions.flat_map(said => kinds.map(word => said + [word]))
    for said in descriptions {
      again = words.hear(tell(said))
      expect again.size == said.size
        and crowd.wavers(everyone, again) == crowd.wavers(everyone, said)
    }
  }
}

test "what's told can be typed back in, for the same cost, reach and wavers" (said: List<Word>) {
  var rng = random.new(1)
  everyone = dealer.deal(:opera, edit rng).everyone
  again = words.hear(tell(said))
  expect again.size == said.size and reach_of(again) == reach_of(said)
  expect crowd.wavers(everyone, again) == crowd.wavers(everyone, said)
}
