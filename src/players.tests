// Plays the game through its view, with no terminal, for the tests of the screens.
//
// Keys are written as a terminal sends them: "\r" is Enter, "\x1b" is Esc, "\x7f" is Backspace, and
// "\x15" is Ctrl-U, which clears the line. An Esc has to end its `press`, or it's read as Alt.
import extra/term_ui as ui
import extra/tui
import ./app { App }
import ./crowd
import ./helpers { squeezed }
import ./onlooker { Sight }
import ./prose
import ./puzzle { Puzzle }
import ./view
import ./words { Word }

pub const tip_notice = "The messenger tips you 10 for the next crowd."
pub const on_no = "[ No ] Yes"
pub const on_yes = "No [ Yes ]"

pub data Player { state: App, session: ui.Session }

pub fn Player.at_welcome(carnival: u32 = 7) -> Player {
  Player { state: App.new(carnival), session: ui.Session.new((80, 24)) }
}

// Gives up on each crowd before this one, which is counted from 1.
pub fn Player.at_crowd(carnival: u32, number: Int) -> Player {
  var player = Player.at_welcome(carnival)
  _ = player.press("\r")
  for _ in 1..number {
    _ = player.give_up()
    _ = player.press("\r")
  }

  player
}

// In carnival 7's first crowd, the friend is the only blue mask, and one of six who are tall.
pub fn Player.new() -> Player { Player.at_crowd(7, 1) }

// Earns the star in the first crowd, and goes on to the second, where "crowned green" is briefest.
pub fn Player.with_tip() -> Player {
  var player = Player()
  _ = player.press("blue\r\r")
  player
}

pub fn Player.puzzle(self) -> Puzzle { @state.game.current.puzzle }

pub fn Player.frame_after(edit self, keys: Str) -> tui.Frame {
  @session.send_keys(keys)
  @session.render((edit provider) => with ui.View = edit provider { view.show(edit @state) })
}

// This and the methods below return the text that's then on the screen.
pub fn Player.press(edit self, keys: Str) -> Text { @frame_after(keys).text() }

pub fn Player.paste(edit self, text: Str) -> Text { @press("\x1b[200~{text}\x1b[201~") }

pub fn Player.resize(edit self, size: (Int, Int)) -> Text {
  @session.resize(size)
  @press("")
}

pub fn Player.answer(edit self) -> Text { @press("\x15{prose.tell(@puzzle().answer)}\r") }

pub fn Player.give_up(edit self) -> Text {
  _ = @press("\x1b")
  @press("g\t\r")
}

// Expects each of these on the screen, however it's spaced and wrapped there.
pub fn expect_shown(screen: Str, parts: [Str]) {
  shown = squeezed(screen)
  for part in parts { expect shown.contains(part) }
}

// What a player should see of this crowd after these words.
pub fn sight_of(dealt: Puzzle, said: [Word]) -> Sight {
  Sight {
    everyone: dealt.everyone,
    has_hearts: List.filled_by(dealt.everyone.size, at => at == dealt.friend),
    waving: crowd.wavers(dealt.everyone, said),
  }
}
