import random
import ./exhaustive { fewest_words }
import ./helpers { crowd_of, reach_of, spell_out }

fn briefest_in(rows: [Str], friend: Size, max_reach: Size = 8) -> Text {
  said = briefest(crowd_of(rows), friend, 8, max_reach) else return "(none)"
  spell_out(said)
}

test "someone who's alone needs no words" { expect briefest_in(["red"], 0) == "" }

test "a costume can be enough" {
  expect briefest_in(["red, gold, gold"], 0) == "red"
  expect briefest_in(["tall red, tall gold, gold, red, red, tall gold"], 0) == "red tall"
}

test "a lookalike takes a neighbor" {
  expect briefest_in(["red, gold, gold, red, green"], 3) == "beside green"
}

test "mirror images are told apart by a side" {
  expect briefest_in(["red, gold, red"], 0) == "left gold"
  expect briefest_in(["red, gold, red"], 2) == "right gold"
}

test "two neighbors are joined by and" {
  expect briefest_in(["red, red, red"], 1) == "right and left"
}

test "not is used where it's briefer" {
  expect briefest_in(["red, red, red, red, red"], 0) == "not right"
  expect briefest_in(["red, red, red, red, red"], 1) == "beside not right"
}

test "nothing longer than the limit is returned" {
  everyone = crowd_of(["red, gold, gold, red, green"])
  expect briefest(everyone, 3, 1, 1) is none and briefest(everyone, 3, 2, 1) is not none
}

test "nothing that leads farther than the limit is returned" {
  rows = ["gold, red, red, red, red, red, green"]
  expect briefest_in(rows, 0, max_reach: 0) == "gold"
  expect briefest_in(rows, 2, max_reach: 2) == "right beside gold"
  expect briefest_in(rows, 2, max_reach: 1) == "(none)"
}

test "what the search finds is as brief as trying every description" {
  var rng = random.new(each(0..6))
  looks = ["red", "blue", "tall red", "red", "blue"]
  rows =
    List.filled_by(4, _ => List.filled_by(4, _ => Text(looks[rng.below(looks.size)])).join(","))
  everyone = crowd_of(rows.map(row => row[..]))
  max_reach = each(0, 1, 2, 6)
  fewest = fewest_words(everyone, 6, max_reach)

  for friend, expected in fewest {
    found = briefest(everyone, friend, 6, max_reach)
    expect found?.size == expected
    if found is some(said) {
      expect crowd.only_friend_waves(everyone, friend, said) and reach_of(said) <= max_reach
    }
  }
}
