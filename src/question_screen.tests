import ./levels { Level }
import ./moves { Move, make_move }
import ./players { Player, expect_shown, on_no, on_yes }

test "a question starts on No each time, and only Tab and then Enter answers Yes" {
  var player = Player()
  open = player.press("")
  _ = player.press("\x1b")
  expect_shown(player.press("g\t"), [on_yes])
  expect player.press("\x1b") == open

  _ = player.press("\x1b")
  expect_shown(player.press("g"), [on_no])
  expect player.press("\t\t\r") == open

  _ = player.press("\x1b")
  expect_shown(player.press("g\t\r"), ["goes home", "your friend is: a blue mask.", "Score 0"])
}

test "a question names its keys, and other keys and pastes do nothing there" {
  (key, wording) = each(("g", "Give up this crowd?"), ("q", "Quit this carnival?"))
  var player = Player()
  _ = player.press("tall\x1b")
  asked = player.press(key + each("", "\t"))
  expect_shown(asked, [wording, "tab switch", "enter take the [ chosen ] answer", "escape no"])

  for other in [
    "y", "n", "g", "q", " ", "\x7f", "\x15", "\x1b[A", "\x1b[B", "\x1b[C", "\x1b[D", "\x1b[Z",
    "\x1b[6~", "\x1b\t", "\x1b\r", "\x1b[200~y\t\r\x1b[201~",
  ] {
    expect player.press(other) == asked and not player.session.has_quit()
  }

  expect player.state.game.current.line == "tall"
}

test "q and g are only letters in a description, and q quits from the help" {
  var player = Player()
  expect player.press("qg").contains("Your friend is: qg") and not player.session.has_quit()
  _ = player.press("\x1b")
  _ = player.press("q\t\r")
  expect player.session.has_quit()
}

test "quitting asks first even when the last crowd has ended" {
  var player = Player.at_crowd(7, 10)
  ended = player.give_up()
  _ = player.press("\x1b")
  expect_shown(player.press("q"), ["Quit this carnival?", on_no])
  expect player.press("\r") == ended and not player.session.has_quit()
}

test "a stray Esc before 'green' doesn't give up the crowd" {
  var player = Player()
  _ = player.press("tall \x1b")
  expect_shown(player.press("green"), ["Give up this crowd?", on_no])
  expect_shown(player.press("\r"), ["Crowd 1 of 10", "Your friend is: tall"])
  expect player.state.game.current.line == "tall "
  expect_shown(player.press("blue\r"), ["for 80 points"])
}

test "a stray Esc before 'quite' doesn't end the carnival" {
  var player = Player.with_tip()
  _ = player.press("tall \x1b")
  screen = player.press("quite gaudy\r")
  expect not player.session.has_quit() and player.state.game.current.line == "tall "
  expect_shown(screen, ["Crowd 2 of 10", "Tip 10", "Score 100", "Your friend is: tall"])
}

// What someone might do who thinks that they're still writing a description.
type Slip = Move
  where it is :say(_)
    | :letters(_)
    | :paste(_)
    | :letter_g
    | :letter_q
    | :escape
    | :enter
    | :type_answer

fn Player.crowds_given_up(self) -> Int { @state.game.outcomes().count(ended => ended is :gave_up) }

fn expect_nothing_lost(level: Level, run: [Slip]) {
  var player = Player.at_crowd(7, Int(level) + 1)
  given_up = player.crowds_given_up()
  for slip in run {
    if make_move(edit player, slip).contains("The masks come off") { return }
    expect not player.session.has_quit() and player.crowds_given_up() == given_up
  }
}

test "until the scores, no run of typed text, pastes, Esc and Enter gives up or quits" (
  level: Level,
  run: List<Slip>,
) {
  expect_nothing_lost(level, run.first_items(40))
}

// Generated runs seldom get far into the help.
test "no short run of slips after an Esc gives up or quits, in a crowd that's open or won" {
  starts: List<List<Slip>> = [[:escape], [:type_answer, :enter, :escape]]
  slips: List<Slip> = [:letter_g, :letter_q, :escape, :enter, :letters("y "), :paste("g")]
  expect_nothing_lost(:quay, each(starts) + [each(slips), each(slips), each(slips), Move.enter])
}
