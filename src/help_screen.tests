import ./players { Player }

test "the welcome explains the game, and no crowd can be given up there" {
  var player = Player.at_welcome()
  screen = player.press("g")
  expect screen.contains("everyone who fits it waves") and not screen.contains("…")
  expect player.press("\r").contains("Words 0 of 4")
}

test "the welcome and the help explain not, the sides and the tip, and name all their keys" {
  var player = Player.at_welcome()
  welcome = player.press("")
  _ = player.press("\r")
  help = player.press("\x1b")
  for screen in [welcome, help] {
    for example in ["left of a drummer", "not a red drummer", "not right of anyone"] {
      expect screen.contains(example)
    }

    expect screen.contains("free and ignored.") and not screen.contains("…")
    expect screen.contains(
      "A star earns a tip of 10 for the next purse, but no crowd pays over 100."
    )
  }

  expect ["enter start", "q quit"].all(key => welcome.contains(key))
  expect ["escape back to the crowd", "g give up this crowd", "q quit"].all(
    key => help.contains(key)
  )
}
