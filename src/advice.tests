// Plays by the advice and the answers that the screen shows, which have to earn what they promise.
import ./helpers { all_within_a_step, reach_of, squeezed }
import ./onlooker { answer_on, look_at }
import ./players { Player }
import ./prose
import ./search
import ./words

test "following the advice on the screen earns 100 in every crowd of carnival 22" {
  var player = Player.at_welcome(22)
  advice = [
    "Describe the reveler with",
    "Say who your friend is beside, left of, right of, above or below.",
    "Describe a neighbor's neighbor",
  ]
  for reach in [0, 0, 0, 1, 1, 1, 2, 2, 2, 2] {
    screen = squeezed(player.press("\r"))
    dealt = player.puzzle()
    budget = dealt.level.budget
    expect screen.contains(advice[reach])
    expect screen.contains("Words 0 of {budget} · Briefest {dealt.answer.size} ")

    said =
      search.briefest(dealt.everyone, dealt.friend, budget, reach) else panic("it can't be won")
    won = player.press("{prose.tell(said)}\r")
    expect won.contains("Found in {said.size} word") and won.contains("for 100 points")
  }
}

test "leading farther than the advice still wins, and earns by its words" (carnival: u32) {
  answer = answer_on(Player.at_crowd(carnival, 1).give_up())
  screen = Player.at_crowd(carnival, 1).press("{answer} beside\r")
  expect screen.contains("Found in 2 words, for 80 points!")
}

test "a shown answer leads as far as the advice, and earns the star when it's typed in" {
  (carnival, number, briefest, reach) = each((7, 3, 3, 0), (7, 6, 4, 1), (3, 10, 6, 2))
  var player = Player.at_crowd(u32(carnival), number)
  expect player.press("").contains("Briefest {briefest} ")

  answer = answer_on(Player.at_crowd(u32(carnival), number).give_up())
  expect reach_of(words.hear(answer)) == reach

  screen = player.press("{answer}\r")
  expect screen.contains("Found in {briefest} words, for 100 points!") and screen.contains("★")
}

test "the answer in carnival 1's third crowd is about looks alone, however the crowd ends" {
  screen = Player.at_crowd(1, 3).give_up()
  answer = answer_on(screen)
  said = words.hear(answer)
  expect said.size == 3 and reach_of(said) == 0
  expect look_at(screen).waving == look_at(screen).has_hearts
  expect answer_on(Player.at_crowd(1, 3).press("{answer} and\r")) == answer
}

test "the lowest and the highest carnival show the same answers each time" {
  (carnival, number, answer) = each(
    (0, 1, "a plumed mask"),
    (0, 10, "left of someone, and is right of a red mask who is right of a blue mask"),
    (4294967295, 1, "a piper"),
    (4294967295, 10, "above a plumed mask, and is below someone who is below a blue mask"),
  )
  expect answer_on(Player.at_crowd(u32(carnival), number).give_up()) == answer
}

test "in carnivals 1 to 40, the answers that are shown follow the advice and score 1000" {
  carnival = u32(each(1..=40))
  var learner = Player.at_crowd(carnival, 1), player = Player.at_crowd(carnival, 1)
  var counts = List<Int>(), reaches = List<Int>()
  for number in 1..=10 {
    if number >= 7 {
      dealt = player.puzzle()
      seen = look_at(player.press(prose.tell(all_within_a_step(dealt.everyone, dealt.friend))))
      expect seen.waving[dealt.friend] and seen.waving != seen.has_hearts
      _ = player.press("\x15")
    }

    answer = answer_on(learner.give_up())
    _ = learner.press("\r")
    counts.push(words.hear(answer).size)
    reaches.push(reach_of(words.hear(answer)))
    expect player.press("{answer}\r").contains("★")
    _ = player.press("\r")
  }

  expect counts == [1, 2, 3, 3, 3, 4, 4, 5, 5, 6] and reaches == [0, 0, 0, 1, 1, 1, 2, 2, 2, 2]
  expect player.press("").contains("You scored 1000 of 1000")
}
