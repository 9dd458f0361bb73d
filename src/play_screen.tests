import ./helpers { squeezed }
import ./onlooker { heading_on, heard_on, look_at }
import ./players { Player, expect_shown, sight_of }

test "the heading gives the carnival's number, before and after the crowd ends" {
  expect heading_on(Player().press("")) == "The Quay Crowd 1 of 10 Carnival 7 Score 0"
  expect heading_on(Player().give_up()) == "The Quay Crowd 1 of 10 Carnival 7 Score 0"
  expect heading_on(Player().answer()) == "The Quay Crowd 1 of 10 Carnival 7 Score 100"
}

test "the crowd waves as the description is typed and erased" {
  var player = Player()
  expect look_at(player.press("")).count_waving() == 10
  expect look_at(player.press("tal")).count_waving() == 10

  screen = player.press("l")
  expect look_at(screen).count_waving() == 6 and screen.contains("along with 5 others")
  expect look_at(player.press("\x7f")).count_waving() == 10
}

test "the README's first crowd plays as it's shown" {
  var player = Player()
  rows = player.press("tall").lines()[5..14].map(row => Text(row.cut_text("│").0[13..].trim_end()))
  expect rows == [
    `  WWW             WWW     (_)     _/~`,
    `\(^.^)/   (_)   \(^.^)/ |(^.^)| \(>.<)/`,
    `  o°o    (>.<)    [X]     o°o     o°o`,
    `  / \    /[X]\    / \     / \     / \`,
    "",
    `          _/~   ♥ WWW ♥`,
    `  (_)   \(>.<)/ |(o.o)|   _/~     _/~`,
    ` (^.^)    [X]     o°o    (*.*)   (>.<)`,
    ` /[X]\    / \   ♥ / \ ♥  /o°o\   /[X]\`,
  ]

  expect_shown(player.press("\x15a blue mask\r"), [
    "Found in 1 word, for 100 points!",
    "★ It can't be said any more briefly.",
  ])
}

test "the arms keep moving" {
  var player = Player()
  before = player.press("blue")
  player.session.advance(400ms)
  after = player.press("")
  expect before != after and look_at(after).count_waving() == 1
}

test "the tenth crowd shows all 32 revelers and all nineteen words on the smallest screen" {
  var player = Player.at_crowd(7, 10)
  screen = player.press("")
  expect look_at(screen) == sight_of(player.puzzle(), [])
  expect look_at(screen).everyone.size == 32 and not screen.contains("…")

  listed = screen.lines().flat_map(line => words.hear(line.cut_text("│").1 else ""))
  expect listed == words.vocabulary and listed.size == 19
}

test "in every crowd, each word raises the right arms, and every costume can be read off the screen" {
  var player = Player()
  player.session.resize(each((80, 24), (131, 40)))
  for _ in Level.all {
    dealt = player.puzzle()
    for word in words.vocabulary {
      player.session.advance(400ms)
      expect look_at(player.press("\x15{word.spelling()}")) == sight_of(dealt, [word])
    }

    expect look_at(player.give_up()) == sight_of(dealt, dealt.answer)
    _ = player.press("\r")
  }
}

test "'no' and 'mask' are free, and 'and' goes back to the friend" (carnival: u32, level: Level) {
  var player = Player.at_crowd(carnival, Int(level) + 1)
  var screen = player.press("no red mask")
  everyone = look_at(screen).everyone
  expect screen.contains("Words 1 of")
  expect look_at(screen).waving == everyone.map(person => person.costume.mask is :red)

  drummers = everyone.filter(person => person.costume.role is :drummer)
  screen = player.press("\x15beside a drummer and a piper")
  expect screen.contains("Words 4 of")
  expect look_at(screen).waving == everyone.map(
    person => person.costume.role is :piper
      and drummers.any(near => near.row == person.row and (near.column - person.column).abs() == 1)
  )
}

test "the empty line suggests a description that leads as far as the advice" {
  (number, suggestion) = each(
    (1, "tall red mask"),
    (3, "tall red mask"),
    (4, "tall red mask beside a drummer"),
    (6, "tall red mask beside a drummer"),
    (7, "red beside a drummer above a piper"),
    (10, "red beside a drummer above a piper"),
  )
  rows = Player.at_crowd(7, number).press("").lines()
  expect rows[19].trim() == "Your friend is: type something like: {suggestion}"
}

test "Ctrl-U clears the line only up to the cursor" {
  var player = Player()
  rows = player.press("tall blue" + "\x1b[D".repeat(4) + "\x15").lines()
  expect rows[19].trim() == "Your friend is: blue"
  expect_shown(player.press("\r"), ["for 100 points", "★"])
}

test "the screen shows what was heard, and what it costs" {
  var player = Player()
  screen = player.press("the TALL quiet one in blue")
  expect screen.contains("The messenger hears: a tall blue mask")
  expect screen.contains("Words 2 of 4 · Briefest 1 · Purse 120 - 2×20 = 80")
}

test "a no-break space and a hyphen come between words" {
  expect_shown(Player().paste(each("tall\u{a0}blue", "tall-blue")), ["Words 2 of"])
}

test "an invisible character doesn't split a word" {
  screen = Player().paste(each("blue\u{200b}bell", "me\u{ad}tall", "tall\u{200b}blue"))
  expect screen.contains("Words 0 of") and look_at(screen).count_waving() == 10
}

test "an invisible character doesn't hide a word" {
  expect heard_on(Player().paste("drum\u{ad}mer")) == heard_on(Player().paste("drummer"))

  var player = Player()
  expect_shown(player.paste("bl\u{2060}ue"), ["Words 1 of"])
  expect_shown(player.press("\r"), ["for 100 points", "★"])
}

test "a long chain is told more tersely, so that it isn't cut off" {
  expect heard_on(Player().press("right ".repeat(7))) == "right of one ".repeat(7).trim()
}

test "spare nots are told more tersely too, over two rows" {
  expect heard_on(Player().press("red not and ".repeat(3)))
    == `a red mask (a spare "not"), and a red mask (a spare "not"), and a red mask (a spare "not"), and one`
}

test "far over the budget, what's heard is cut off, and there's no purse" {
  screen = Player().press("red not and ".repeat(3) + "\x15" + "right ".repeat(20))
  expect heard_on(screen).ends_with("…")
  expect squeezed(screen.lines()[23]) == "Words 20 of 4 · Briefest 1 escape help"
}

fn expect_heard_in_full(line: Str) {
  heard = heard_on(Player().press(line))
  expect words.hear(heard) == words.hear(prose.tell(words.hear(line))) and not heard.contains("…")
}

test "all that was heard is shown, up to the largest budget" (said: [words.Word; 9]) {
  for count in 1..=9 { expect_heard_in_full(prose.tell(said[..count])) }
}

test "all that was heard is shown for nine of the words that take the most English" {
  wordy = ["right", "crowned", "not", "and"]
  expect_heard_in_full("{each(wordy)} {each(wordy)} ".repeat(4) + each(wordy))
}

test "the purse shows the true sum, and what's paid where that's less" {
  (line, used, sum) = each(
    ("tall", 1, "150 - 1×20 = 130"),
    ("tall green", 2, "150 - 2×20 = 110, pays 100"),
    ("tall crowned green", 3, "150 - 3×20 = 90"),
  )
  screen = Player.with_tip().press(line)
  expect_shown(screen, ["Words {used} of 4 · Briefest 2 · Purse {sum} escape help"])
}

fn number_in(text: Str) -> Int { text.trim().to_int() else panic("{text} isn't a number") }

// Reads a row such as "… Purse 150 - 2×20 = 110, pays 100  escape help", and does its sum.
fn expect_true_sum(row: Str) {
  (_, some(from_purse)) = row.cut_text("Purse ") else panic("there's no purse in {row}")
  [purse, "-", cost, "=", left, ..] =
    from_purse.words().list() else panic("there's no sum in {row}")
  (used, some(price)) = cost.cut_text("×") else panic("there's no price in {row}")
  sum = number_in(purse) - number_in(used) * number_in(price)
  expect number_in(left.trim_suffix(",")) == sum
}

test "every purse that can be shown adds up, and fits on its row with the way to the help" {
  number = each(1..=10)
  var player = Player.at_crowd(7, number)
  if number > 1 and each(false, true) {
    player = Player.at_crowd(7, number - 1)
    _ = player.answer()
    expect_shown(player.press("\r"), ["Tip 10"])
  }

  level = Level.all[number - 1]
  for used in 0..=level.budget {
    row = player.press(if used == 0 { "" } else { "red " }).lines()[23]
    expect_true_sum(row)
    expect_shown(row, [
      "Words {used} of {level.budget} · Briefest {level.briefest} ·",
      " escape help",
    ])
    expect not row.contains("…")
  }
}

test "a description that's refused can be mended" {
  var player = Player()
  expect player.press("red\r").contains("The messenger won't go. Your friend isn't waving.")
  expect not player.press("\x15blue").contains("won't go")
  expect player.press("\r").contains("Found in 1 word, for 100 points!")
}

test "a description that's over budget is refused" {
  var player = Player()
  screen = player.press("blue blue blue blue blue\r")
  expect screen.contains("more words than the budget") and screen.contains("Score 0")
}

test "a refusal isn't carried into the next crowd" {
  var player = Player()
  _ = player.press("\r")
  _ = player.give_up()
  expect not player.press("\r").contains("won't go")
}

test "a longer description is shown the briefest, and Enter starts the next crowd afresh" {
  var player = Player()
  expect player.press("tall blue\r").contains("In 1 word, your friend is: a blue mask.")

  screen = player.press("\r")
  expect screen.contains("Crowd 2 of 10") and screen.contains("Score 80")
  expect player.state.game.current.line == "" and look_at(screen).count_waving() == 18
}

test "giving up shows the answer, with the friend waving alone" {
  var player = Player()
  _ = player.press("red\x1b")
  screen = player.press("g\t\r")
  expect screen.contains("your friend is: a blue mask.") and screen.contains("Score 0")
  expect look_at(screen).count_waving() == 1
  expect not player.press("\x1b").contains("give up")
}

test "the next crowd's line has nothing to undo or put back" {
  var player = Player()
  _ = player.press("tall\x15blue\r\r\x1f\x19")
  expect player.state.game.current.line == "" and player.state.game.earlier.size == 1
}
