import random
import ./crowd
import ./helpers { reach_of }
import ./puzzle { Puzzle }

fn retold(line: Str) -> Text { tell(words.hear(line)) }

test "the spec's example" {
  expect retold("red tall beside drummer") == "a tall red mask beside a drummer"
}

test "it's clear whom each link is about" {
  expect retold("beside gold above piper") == "beside a gold mask who is above a piper"
  expect retold("beside gold and above piper") == "beside a gold mask, and is above a piper"
}

test "a person who isn't described is someone" {
  expect retold("") == "someone"
  expect retold("red below below") == "a red mask below someone who is below someone"
  expect retold("and") == "someone, and is someone"
}

test "typing it back in costs the same, leads as far, and the same people wave" (said: List<Word>) {
  var rng = random.new(1)
  everyone = Puzzle.deal(:opera, edit rng).everyone
  again = words.hear(tell(said))
  expect again.size == said.size and reach_of(again) == reach_of(said)
  expect crowd.wavers(everyone, again) == crowd.wavers(everyone, said)
}
