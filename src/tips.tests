// Follows a tip on the screen, from the star that earns it to the scores.
import ./players { Player, expect_shown, tip_notice }

fn expect_no_tip(screen: Str, parts: [Str]) {
  expect not screen.lower_ascii().contains("tip")
  expect_shown(screen, parts)
}

test "a star earns a tip, which goes in the next purse and not the score" {
  var player = Player()
  expect_no_tip(player.press(""), ["Purse 120"])
  expect_shown(player.press("blue\r"), ["for 100 points", "★", tip_notice, "Score 100"])
  expect_shown(player.press("\r"), [
    "Tip 10 Carnival 7 Score 100",
    "of 4 · Briefest 2 · Purse 150 - 0×20 = 150",
  ])
}

test "a win without a star earns no tip" {
  var player = Player()
  expect_no_tip(player.press("tall blue\r"), ["for 80 points"])
  expect_no_tip(player.press("\r"), ["Purse 140"])
  expect_no_tip(player.press("tall crowned green\r"), ["for 80 points"])
}

test "a second star in a row is offered 100 and not 110, earns that, and tips just 10" {
  var player = Player.with_tip()
  expect_shown(player.press("crowned green"), ["Purse 150 - 2×20 = 110, pays 100 escape help"])
  expect_shown(player.press("\r"), ["for 100 points", "★", tip_notice, "Score 200"])
  expect_shown(player.press("\r"), ["Tip 10 Carnival 7 Score 200", "Purse 170"])
}

test "a tip outlasts a refusal and the help, but not its crowd" {
  var player = Player.with_tip()
  expect_shown(player.press("red\r"), ["won't go", "Tip 10"])
  expect_shown(player.press("\x1b"), ["back to the crowd"])
  expect_shown(player.press("\x1b"), ["Tip 10", "Purse 150"])
  expect_shown(player.press("\x15tall crowned green"), ["Purse 150 - 3×20 = 90"])

  won = player.press("\r")
  expect_no_tip(won, ["for 90 points", "Score 190"])
  expect not won.contains("★")
  expect_no_tip(player.press("\r"), ["Purse 160"])
  expect_no_tip(player.press("tall horned blue drummer\r"), ["for 80 points", "Score 270"])
}

test "giving up loses the tip" {
  var player = Player.with_tip()
  expect_no_tip(player.give_up(), ["Score 100"])
  expect_no_tip(player.press("\r"), ["Score 100", "Purse 160"])
}

test "a tip doesn't stretch the budget" {
  var player = Player.at_crowd(7, 3)
  expect_shown(player.press("horned blue drummer\r"), ["for 100 points", "★"])
  expect_shown(player.press("\r"), ["Purse 170"])

  line = "tall crowned gold juggler left of someone short"
  expect_shown(player.press("tall {line}\r"), ["Words 7 of 6", "won't go. That's more words than"])
  expect_shown(player.press("\x15{line}\r"), ["for 50 points", "Score 150"])
}

test "the scores count a tip with the crowd whose purse it went into" {
  var player = Player.at_crowd(7, 9)
  won = player.press("red right of someone short beside someone tall\r")
  expect_shown(won, ["for 100 points", "★"])
  expect_shown(player.press("\r"), ["Purse 230"])
  expect_shown(player.press("short below below and above not right\r"), ["for 90 points"])
  expect_shown(player.press("\r"), [
    "The Hall of Mirrors 5 5 ★ 100 Midnight 7 6 90 You scored 190 ",
  ])
}

test "a star in the tenth crowd earns no tip, and a new carnival starts without one" {
  var player = Player.at_crowd(7, 10)
  expect_no_tip(player.press("below below and above not right\r"), ["for 100 points", "★"])
  _ = player.press("\r")
  Random.below.answer_next(22)
  expect_no_tip(player.press("n"), ["Crowd 1 of 10", "Purse 120"])
}
