import ./helpers { spell_out }
import ./prose

fn Game.answer(edit self, extra: Str) {
  @describe("{prose.tell(@current.puzzle.answer)} {extra}")
  @send()
}

test "every carnival can be played to a perfect score" (seed: u32) {
  var game = Game.new(seed)
  for level in Level.all {
    if level != :quay { game.next_crowd() }
    expect game.current.puzzle.level == level and not game.is_over()
    game.answer("")
  }

  expect game.is_over() and game.score() == 1000 and perfect_score == 1000
}

test "each crowd is counted once, as soon as it ends" {
  var game = Game.new(1)
  game.answer("and")
  expect game.score() == 80
  game.next_crowd()
  expect game.score() == 80
  game.give_up()
  game.next_crowd()
  game.answer("")
  expect game.outcomes() == [:found(2, 80), :gave_up, :found(3, 100)] and game.score() == 180
}

test "only a star tips the next crowd, and tips don't pile up" {
  var game = Game.new(1), tips = List<Bool>()
  for extra in ["", "", "", "and", "and", ""] {
    tips.push(game.current.has_tip)
    game.answer(extra)
    game.next_crowd()
  }

  expect tips == [false, true, true, true, false, false]
  expect game.outcomes().map(outcome => outcome.points()) == [100, 100, 100, 90, 80, 100]
}

// Players are told to ask for a carnival by its number, so a change to dealing shouldn't go unseen.
test "carnival 7 has the same crowds each time" {
  var game = Game.new(7), seen = List<Text>()
  for level in Level.all {
    if level != :quay { game.next_crowd() }
    dealt = game.current.puzzle
    seen.push("{dealt.friend}: {spell_out(dealt.answer)}")
    game.give_up()
  }

  expect seen == [
    "7: blue",
    "13: green crowned",
    "22: drummer blue horned",
    "15: juggler left short",
    "23: short below crowned",
    "17: drummer blue right horned",
    "18: below plumed left plumed",
    "9: above drummer right drummer plumed",
    "22: red right short beside tall",
    "16: below below and above not right",
  ]
}
