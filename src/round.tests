import ./helpers { crowd_of }

// The friend is the tall red mask on the left. That takes two words, and the budget is four.
fn round_after(line: Str, has_tip: Bool = false) -> Round {
  everyone = crowd_of(["tall red, tall gold, red, tall green"])
  var round = Round.new(Puzzle.of(:market, everyone, 0) else panic("it suits the level"), has_tip)
  round.describe(line)
  round.send()
  round
}

test "the briefest description earns 100, and each word more costs 20" {
  expect round_after("tall red").outcome == :found(2, 100)
  expect round_after("tall red juggler").outcome == :found(3, 80)
  expect round_after("tall red beside gold").outcome == :found(4, 60)
}

test "a tip adds 10 to a win, but never takes it over 100 or earns it a star" {
  (line, points) = each(("tall red", 100), ("tall red juggler", 90), ("tall red beside gold", 70))
  ended = round_after(line, has_tip: true).outcome else panic("it wins")
  expect ended.points() == points and ended.is_briefest(:market) == (line == "tall red")
}

test "points are on offer only for a count of words that could win" {
  offers =
    List.filled_by(6, count => round_after("red ".repeat(count), has_tip: true).points_on_offer())
  expect offers == [none, none, 100, 90, 70, none]
}

test "unknown words cost neither points nor budget" {
  expect round_after("oh, it's the tall one in a red mask, you know").outcome == :found(2, 100)
}

test "the messenger says what's wrong, and the round goes on" {
  (line, expected) = each(
    ("", Objection.others_fit(3)),
    ("tall", Objection.others_fit(2)),
    ("gold", Objection.friend_doesnt_fit),
    ("piper", Objection.nobody_fits),
    ("tall red juggler beside gold", Objection.over_budget),
  )
  round = round_after(line)
  expect round.objection() == expected and round.outcome is none
}

test "people wave even at a description that's over budget" {
  expect round_after("red red red red red").waving == [true, false, true, false]
}

test "a try that fails costs nothing" {
  var round = round_after("tall green")
  round.describe("tall red")
  round.send()
  expect round.outcome == :found(2, 100)
}

test "giving up shows the answer, which can't then be sent" {
  var round = round_after("gold")
  round.give_up()
  expect round.said == round.puzzle.answer and round.waving == [true, false, false, false]
  round.send()
  expect round.outcome == :gave_up
}

test "a round that's won stays as it was" {
  var round = round_after("tall red")
  round.describe("gold")
  round.give_up()
  expect round == round_after("tall red")
}
