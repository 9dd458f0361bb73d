// The state of the interface, and what the player can do to it.
import ./game { Game }

pub type Screen = welcome | playing | menu | scores

pub data App {
  game: Game,
  screen: Screen = :welcome,
  // The messenger has just refused the description, which hasn't been edited since.
  was_refused: Bool = false,
  // This flips as time passes, and moves the waving arms.
  is_offbeat: Bool = false,
}

pub fn App.new(seed: u32) -> App { App { game: Game.new(seed) } }

pub fn App.describe(edit self, line: Str) {
  if line == @game.current.line { return }
  @game.describe(line)
  @was_refused = false
}

pub fn App.send(edit self) {
  @game.send()
  @was_refused = @game.current.outcome is none
}

pub fn App.give_up(edit self) {
  @game.give_up()
  @was_refused = false
  @screen = :playing
}

// Leaves a crowd that has ended.
pub fn App.move_on(edit self) {
  if @game.is_over() { @screen = :scores } else { @game.next_crowd() }
}

pub fn App.start_again(edit self, seed: u32) {
  self = App { game: Game.new(seed), screen: :playing }
}
