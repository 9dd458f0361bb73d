// The state of the interface, and what the player can do to it. The screens can change the game
// only through these methods.
import ./game { Game, is_at_start, is_next_crowd, is_same_crowd, total }
import ./round { fair_points, is_described, is_given_up, is_sent, is_winning }

pub type Screen = welcome | playing | help | question(Question, Choice) | scores

pub table Question | wording: Str {
  give_up          | "Give up this crowd?"
  quit             | "Quit this carnival?"
}

pub table Choice | wording: Str {
  no             | "No"
  yes            | "Yes"
}

pub type App {
  pub readonly game: Game,
  pub readonly screen: Screen = :welcome,
  // The messenger has just refused the description, which hasn't been edited since.
  pub readonly was_refused: Bool = false,
  // This flips as time passes, and moves the waving arms.
  pub is_offbeat: Bool = false,
}
  // The scores aren't shown until every crowd has ended.
  claim @screen is not :scores or @game.is_over()
  // A description that would win is never shown as refused.
  claim if @was_refused {
    @game.current.outcome is none and not is_winning(@game.current)
  }

pub fn App.new(seed: u32) -> App {
  claim is_at_start(result.game) and result.game.seed == seed and result.screen is :welcome

  App { game: Game.new(seed) }
}

pub fn App.show_crowd(edit self) {
  claim @game == old @game and @screen is :playing

  @screen = :playing
}

pub fn App.show_help(edit self) {
  claim @game == old @game and @screen is :help

  @screen = :help
}

pub fn App.ask(edit self, question: Question) {
  claim @game == old @game and @screen == :question(question, :no)

  @screen = :question(question, :no)
}

pub fn App.switch_choice(edit self) {
  claim @game == old @game
  claim if old @screen is :question(asked, before) {
    @screen is :question(still_asked, after) and still_asked == asked and after != before
  } else {
    @screen == old @screen
  }

  :question(question, chosen) = @screen else return
  @screen = :question(question, if chosen is :no { :yes } else { :no })
}

pub fn App.describe(edit self, line: Str) {
  claim is_same_crowd(old @game, @game) and is_described(old @game.current, line, @game.current)

  // Trying is free.
  claim total(@game) == total(old @game) and @screen == old @screen

  if line == @game.current.line { return }
  @game.describe(line)
  @was_refused = false
}

pub fn App.send(edit self) {
  spec played = old @game.current
  claim is_same_crowd(old @game, @game) and is_sent(played, @game.current)
  claim @was_refused == (played.outcome is none and not is_winning(played))
    and @screen == old @screen

  // A win is paid just once, and anything else is free.
  claim total(@game) - total(old @game)
    == if played.outcome is none and is_winning(played) {
      fair_points(played.puzzle.level, played.has_tip, played.said.size)
    } else {
      0
    }

  @game.send()
  @was_refused = @game.current.outcome is none
}

pub fn App.give_up(edit self) {
  proved require @screen is :question(:give_up, :yes)
  claim is_same_crowd(old @game, @game) and is_given_up(old @game.current, @game.current)
  claim total(@game) == total(old @game) and @screen is :playing

  @game.give_up()
  @was_refused = false
  @screen = :playing
}

// Leaves a crowd that has ended. One that's still being played can't be skipped.
pub fn App.move_on(edit self) {
  claim if old @game.current.outcome is none {
    self == old self
  } else if (old @game).is_over() {
    @game == old @game and @screen is :scores
  } else {
    is_next_crowd(old @game, @game) and @screen == old @screen
  }

  claim total(@game) == total(old @game)

  if @game.current.outcome is none { return }
  if @game.is_over() { @screen = :scores } else { @game.next_crowd() }
}

pub fn App.start_again(edit self, seed: u32) {
  claim is_at_start(@game) and @game.seed == seed and total(@game) == 0 and @screen is :playing

  self = App { game: Game.new(seed), screen: :playing }
}
