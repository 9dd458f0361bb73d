import ./helpers { squeezed }
import ./onlooker { heading_on }
import ./players { Player, expect_shown }
import ./prose

test "the scores list every crowd, and n starts a new carnival" {
  var player = Player()
  _ = player.press("tall blue\r\r")
  _ = player.answer()
  for _ in 2..Level.all.size {
    _ = player.press("\r")
    _ = player.give_up()
  }

  screen = squeezed(player.press("\r"))
  expect screen.contains("The Quay 2 1 80 The Fish Market 2 2 ★ 100 The Lantern Bridge gave up 3 0")
  expect screen.contains("Midnight gave up 6 0 You scored 180 of 1000.")
  expect screen.contains("carnival 7.") and not screen.contains("…")

  Random.below.answer_next(22)
  fresh = player.press("n")
  expect fresh.contains("Crowd 1 of 10") and fresh.contains("Score 0")
  expect player.state.game == App.new(22).game
}

// Wins this many crowds, with `padding` after the last one's answer, and gives up on the rest.
fn Player.at_scores(wins: Int, padding: Str = "") -> Player {
  var player = Player()
  for number in 1..=10 {
    if number <= wins {
      extra = if number == wins { padding } else { "" }
      _ = player.press("{prose.tell(player.puzzle().answer)}{extra}\r")
    } else {
      _ = player.give_up()
    }

    _ = player.press("\r")
  }

  player
}

test "the farewell changes at 1000, 800 and 400 points" {
  (wins, padding, score, parting) = each(
    (10, "", 1000, "Not a word wasted. The messenger bows to you."),
    (8, "", 800, "The messenger will ask for you again next year."),
    (8, " and", 790, "The messenger is a little out of breath."),
    (4, "", 400, "The messenger is a little out of breath."),
    (4, " and", 390, "Your friend had a lovely evening without you."),
  )
  expect_shown(Player.at_scores(wins, padding).press(""), ["You scored {score} of 1000.", parting])
}

test "Esc, Enter, g, Tab and Space change nothing at the scores" {
  var player = Player.at_scores(4)
  scores = player.press("")
  for key in ["\x1b", "\r", "g", "\t", " "] {
    expect player.press(key) == scores and not player.session.has_quit()
  }
}

test "after n, the headings and the scores give the new number, however long it is" {
  var player = Player.at_crowd(7, 10)
  _ = player.give_up()
  Random.below.answer_next(4294967295)
  var screen = player.press("\rn")
  for at, level in Level.all {
    tip = if at > 0 { " Tip 10" } else { "" }
    expect heading_on(screen)
      == "{level.title} Crowd {at + 1} of 10{tip} Carnival 4294967295 Score {at * 100}"
    won = player.answer()
    expect heading_on(won).ends_with("of 10 Carnival 4294967295 Score {at * 100 + 100}")
    expect not screen.contains("…") and not won.contains("…")
    screen = player.press("\r")
  }

  expect screen.contains("To meet these crowds again, ask for carnival 4294967295.")
}
