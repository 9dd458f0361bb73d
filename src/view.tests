// A Session runs the view with no terminal.
import ./crowd
import ./onlooker { Sight, look_at }
import ./prose
import ./puzzle { Level, Puzzle }
import ./words

type Player { state: App, session: ui.Session }

// In this carnival's first crowd, the friend is the only blue mask, and one of six who are tall.
fn Player.at_welcome() -> Player {
  Player { state: App.new(7), session: ui.Session.new((80, 24)) }
}

fn Player.new() -> Player {
  var player = Player.at_welcome()
  _ = player.press("\r")
  player
}

// Returns the text on the screen after these keys are typed.
fn Player.press(edit self, keys: Str) -> Text {
  @session.send_keys(keys)
  frame = @session.render((edit provider) => with ui.View = edit provider { show(edit @state) })
  frame.text()
}

fn Player.answer(edit self) -> Text {
  @press("\x15{prose.tell(@state.game.current.puzzle.answer)}\r")
}

fn raised_arms(screen: Str) -> Int { screen.count(")/") + screen.count(")|") }

test "the crowd waves as the description is typed and erased" {
  var player = Player()
  expect raised_arms(player.press("")) == 10
  expect raised_arms(player.press("tal")) == 10

  screen = player.press("l")
  expect raised_arms(screen) == 6 and screen.contains("along with 5 others")
  expect raised_arms(player.press("\x7f")) == 10
}

test "the arms keep moving" {
  var player = Player()
  before = player.press("blue")
  player.session.advance(400ms)
  after = player.press("")
  expect before != after and raised_arms(after) == 1
}

test "the screen shows what was heard, and what it costs" {
  var player = Player()
  screen = player.press("the TALL quiet one in blue")
  expect screen.contains("The messenger hears: a tall blue mask")
  expect screen.contains("Words 2 of 4 · Briefest 1 · Purse 120 - 2×20 = 80")
}

test "a description that's refused can be mended" {
  var player = Player()
  expect player.press("red\r").contains("The messenger won't go. Your friend isn't waving.")
  expect not player.press("\x15blue").contains("won't go")
  expect player.press("\r").contains("Found in 1 word, for 100 points!")
}

test "a description that's over budget is refused" {
  var player = Player()
  screen = player.press("blue blue blue blue blue\r")
  expect screen.contains("more words than the budget") and screen.contains("Score 0")
}

test "a longer description is shown the briefest, and Enter starts the next crowd afresh" {
  var player = Player()
  expect player.press("tall blue\r").contains("In 1 word, your friend is: a blue mask.")

  screen = player.press("\r")
  expect screen.contains("Crowd 2 of 10") and screen.contains("Score 80")
  expect player.state.game.current.line == "" and raised_arms(screen) == 18
}

test "every crowd fits on the smallest screen, and can be won" {
  var player = Player()
  for level in Level.all {
    screen = player.press("")
    expect screen.contains(level.title) and not screen.contains("…")
    expect raised_arms(screen) == level.rows * level.columns
    expect player.answer().contains("★")
    _ = player.press("\r")
  }

  expect player.press("").contains("You scored 1000 of 1000")
}

test "a terminal that's too small says so, and keeps the description" {
  var player = Player()
  _ = player.press("tall")
  player.session.resize(each((79, 24), (80, 23)))
  expect player.press("").contains("needs a terminal of 80 by 24")
  player.session.resize((200, 60))
  expect player.press(" blue").contains("Your friend is: tall blue")
}

test "the welcome explains the game, and no crowd can be given up there" {
  var player = Player.at_welcome()
  screen = player.press("g")
  expect screen.contains("everyone who fits it waves") and not screen.contains("…")
  expect player.press("\r").contains("Words 0 of 4")
}

test "the menu keeps the description" {
  var player = Player()
  expect player.press("tall\x1b").contains("give up this crowd")
  expect player.press("\x1b").contains("Your friend is: tall")
  expect player.press(" blue").contains("Your friend is: tall blue")
}

test "giving up shows the answer, with the friend waving alone" {
  var player = Player()
  _ = player.press("red\x1b")
  screen = player.press("g")
  expect screen.contains("your friend is: a blue mask.") and screen.contains("Score 0")
  expect raised_arms(screen) == 1
  expect not player.press("\x1b").contains("give up")
}

test "q and g are only letters in a description, and q quits from the menu" {
  var player = Player()
  expect player.press("qg").contains("Your friend is: qg") and not player.session.has_quit()
  _ = player.press("\x1b")
  _ = player.press("q")
  expect player.session.has_quit()
}

test "shrinking a large terminal draws the same screen as starting small" {
  var player = Player.at_welcome()
  small = player.press(each("", "\r"))
  player.session.resize(each((80, 39), (200, 24), (200, 60)))
  _ = player.press("")
  player.session.resize((80, 24))
  expect player.press("") == small
}

fn Player.give_up(edit self) -> Text {
  _ = @press("\x1b")
  @press("g")
}

test "a refusal isn't carried into the next crowd" {
  var player = Player()
  _ = player.press("\r")
  _ = player.give_up()
  expect not player.press("\r").contains("won't go")
}

test "the scores list every crowd, and n starts a new carnival" {
  var player = Player()
  _ = player.press("tall blue\r\r")
  _ = player.answer()
  for _ in 2..Level.all.size {
    _ = player.press("\r")
    _ = player.give_up()
  }

  screen = player.press("\r").words().list().join(" ")
  expect screen.contains("The Quay 2 1 80 The Fish Market 2 2 ★ 100 The Lantern Bridge gave up 3 0")
  expect screen.contains("Midnight gave up 6 0 You scored 180 of 1000.")
  expect screen.contains("carnival 7.") and not screen.contains("…")

  fresh = player.press("n")
  expect fresh.contains("Crowd 1 of 10") and fresh.contains("Score 0")
}

// What a player should see of this crowd after these words.
fn sight_of(dealt: Puzzle, said: [words.Word]) -> Sight {
  Sight {
    everyone: dealt.everyone,
    has_hearts: List.filled_by(dealt.everyone.size, at => at == dealt.friend),
    waving: crowd.wavers(dealt.everyone, said),
  }
}

test "in every crowd, each word raises the right arms, and every costume can be read off the screen" {
  var player = Player()
  player.session.resize(each((80, 24), (131, 40)))
  for _ in Level.all {
    dealt = player.state.game.current.puzzle
    for word in words.vocabulary {
      player.session.advance(400ms)
      expect look_at(player.press("\x15{word.spelling()}")) == sight_of(dealt, [word])
    }

    expect look_at(player.give_up()) == sight_of(dealt, dealt.answer)
    _ = player.press("\r")
  }
}

type Move =
  | say(words.Word)
  | type_text(Text)
  | erase
  | enter
  | escape
  | give_up
  | answer
  | resize(u8, u8)

test "whatever is pressed, the wavers on the screen are those who fit the line" (
  moves: List<Move>,
) {
  var player = Player()
  for move in moves.first_items(40) {
    screen = match move {
      :say(word) => player.press(" {word.spelling()} ")
      :type_text(text) => player.press(text)
      :erase => player.press("\x7f")
      :enter => player.press("\r")
      :escape => player.press("\x1b")
      :give_up => player.give_up()
      :answer => player.answer()
      :resize(columns, rows) => {
        player.session.resize((columns, rows))
        player.press("")
      }
    }

    played = player.state.game.current
    if screen.contains("Your friend is: ") and played.outcome is none {
      fitting = crowd.wavers(played.puzzle.everyone, words.hear(played.line))
      (above_line, _) = screen.cut_text("Your friend is: ")
      expect raised_arms(above_line) == fitting.count(fits => fits)
      expect look_at(screen) == sight_of(played.puzzle, words.hear(played.line))
    }

    expect 0 <= player.state.game.score() <= 1000
  }
}
