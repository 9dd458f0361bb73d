// What holds across the screens: their size, the keys that quit, and the line that waits under
// them.
import random
import ./helpers { squeezed }
import ./moves { Move, make_move }
import ./onlooker { look_at }
import ./players { Player, expect_shown, on_yes, sight_of }
import ./words

test "a large terminal has the game in its middle" {
  rows = Player().resize((120, 40)).lines()
  expect rows[5].contains("The Quay") and rows[33].contains("Purse 120")
  expect rows[6].starts_with(" ".repeat(20) + "‾▼")
}

test "a terminal that's too small shows only a notice, and keeps the description" {
  var player = Player()
  _ = player.press("tall")
  (columns, rows) = each((79, 24), (80, 23))
  expect squeezed(player.resize((columns, rows)))
    == "The crowd needs a terminal of 80 by 24, and this one is {columns} by {rows}. Make it larger, or press Ctrl-C to quit."
  player.session.resize((200, 60))
  expect player.press(" blue").contains("Your friend is: tall blue")
}

test "shrinking a large terminal draws the same screen as starting small" {
  var player = Player.at_welcome()
  small = player.press(each("", "\r"))
  _ = player.resize(each((80, 39), (200, 24), (200, 60)))
  expect player.resize((80, 24)) == small
}

test "q quits at once on the opening screen and at the scores" {
  var player = Player.at_welcome()
  if each(false, true) {
    player = Player.at_crowd(7, 10)
    _ = player.give_up()
    expect_shown(player.press("\r"), ["The masks come off"])
  }

  _ = player.press("q")
  expect player.session.has_quit()
}

test "Ctrl-C quits at once in a crowd, in the help and at a question" {
  var player = Player()
  keys: List<List<Text>> = [[], ["\x1b"], ["\x1b", "g"], ["\x1b", "q"]]
  for key in each(keys) { _ = player.press(key) }
  _ = player.press("\x03")
  expect player.session.has_quit()
}

test "the help, a No and the notice of a small terminal all leave the cursor where it was" {
  var player = Player()
  _ = player.press("tall green\x01")
  match each("help", "no", "shrink") {
    "help" => for keys in ["\x1b", "\x1b"] { _ = player.press(keys) }
    "no" => for keys in ["\x1b", "g\r"] { _ = player.press(keys) }
    else => for size in [(40, 10), (80, 24)] { _ = player.resize(size) }
  }

  expect_shown(player.press("not "), ["Your friend is: not tall green", "Words 3 of"])
}

table Edit   | keys: Str {
  word       | "tall "
  ramble     | "and the one in the green mask who is just to the left of a drummer, "
  home       | "\x01"
  end        | "\x05"
  left       | "\x1b[D"
  word_left  | "\x1bb"
  word_right | "\x1bf"
  erase      | "\x7f"
  cut_word   | "\x17"
  cut_rest   | "\x0b"
  put_back   | "\x19"
  undo       | "\x1f"
  enter      | "\r"
}

// A way to leave the crowd and come back without answering Yes.
type Detour = help | no | escape_from_yes | shrink(columns: u8, rows: u8) | shrink_at_yes

// Keys that would change the line, the cursor or the answer, if they got through.
const stray_keys = "x \x7f\x15\x01\x1b[D\x1b[200~red\x1b[201~"

fn Player.shrink_and_restore(edit self, size: (Int, Int)) {
  @session.resize(size)
  _ = @press("{stray_keys}\t\r\x1b")
  _ = @resize((80, 24))
}

fn Player.take_detour(edit self, detour: Detour) {
  if detour is :shrink(columns, rows) {
    return @shrink_and_restore(if rows < 24 { (columns, rows) } else { (columns % 80, rows) })
  }

  _ = @press("\x1b")
  _ = @press(match detour {
    :no => "g{stray_keys}\r"
    :escape_from_yes => "q\t{stray_keys}\x1b"
    :shrink_at_yes => "q\t"
    else => "{stray_keys}\t\x1b"
  })

  if detour is :shrink_at_yes {
    @shrink_and_restore((40, 10))
    expect_shown(@press(""), [on_yes])
    _ = @press("\x1b")
  }
}

// Two players make the same edits in a crowd with a tip, and one takes a detour after each.
fn expect_detours_change_nothing(steps: [(Edit, Detour)]) {
  var steady = Player.with_tip(), wanderer = Player.with_tip()
  for (change, detour) in steps {
    expected = steady.frame_after(change.keys)
    _ = wanderer.press(change.keys)
    wanderer.take_detour(detour)
    frame = wanderer.frame_after("")
    expect frame.cursor == expected.cursor and frame.runs() == expected.runs()
    expect wanderer.state == steady.state and not wanderer.session.has_quit()
  }
}

test "leaving the crowd and coming back without a Yes changes nothing" (
  steps: List<(Edit, Detour)>,
) {
  expect_detours_change_nothing(steps.first_items(20))
}

// Generated steps seldom make a line that scrolls.
test "leaving the crowd and coming back changes nothing in a line that scrolls" {
  detour = each(Detour.help, :no, :escape_from_yes, :shrink(40, 10), :shrink(1, 1), :shrink_at_yes)
  var rng = random.new(7)
  edits = [Edit.ramble, :ramble] + List.filled_by(60, _ => Edit.all[rng.below(Edit.all.size)])
  expect_detours_change_nothing(edits.map(change => (change, detour)))
}

test "a long line is scrolled as it was when a large terminal is put back" {
  size = each((100, 30), (200, 60))
  var player = Player()
  player.session.resize(size)
  before = player.frame_after(Edit.ramble.keys.repeat(2) + Edit.word_left.keys.repeat(3))
  _ = player.resize(each((79, 30), (70, 20), (100, 23), (0, 0)))
  player.session.resize(size)
  after = player.frame_after("")
  expect after.cursor == before.cursor and after.text() == before.text()
}

test "neither the crowd nor its cursor shows through what covers it" {
  var player = Player()
  _ = player.press("zebra\x1b")
  player.session.resize(each((80, 24), (200, 60), (79, 24), (80, 10)))
  frame = player.frame_after(each("", "g"))
  expect frame.cursor is none
  for hidden in ["zebra", "Quay", "│", "─"] { expect not frame.text().contains(hidden) }
}

// Any keys and any size, with enough whole answers and giving up to get through the crowds.
type Meddling = Move
  where it is :say(_)
    | :any_keys(_)
    | :erase
    | :enter
    | :escape
    | :give_up
    | :send_answer
    | :resize(..)

test "whatever is pressed, the wavers on the screen are those who fit the line" (
  moves: List<Meddling>,
) {
  var player = Player()
  for move in moves.first_items(40) {
    screen = make_move(edit player, move)
    played = player.state.game.current
    if screen.contains("Your friend is: ") and played.outcome is none {
      expect look_at(screen) == sight_of(played.puzzle, words.hear(played.line))
    }

    expect 0 <= player.state.game.score() <= 1000
  }
}
