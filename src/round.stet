// One crowd being played: what's been typed, who's waving, and how it ended.
import ./crowd
import ./meaning { fits, singles_out }
import ./puzzle { Level, Puzzle }
import ./words { Word }

pub const word_price = 20
pub const best_points = 100

// Words are paid for out of a purse, which the briefest description leaves `best_points` in.
pub fn purse(level: Level) -> Int { best_points + word_price * level.briefest }

pub type Outcome = found(word_count: Size, points: Int) | gave_up

pub fn Outcome.points(self) -> Int {
  match self {
    :found(_, points) => points
    :gave_up => 0
  }
}

pub fn Outcome.is_briefest(self) -> Bool { @points() == best_points }

// Why the messenger won't take a description.
pub type Objection = over_budget | nobody_fits | friend_doesnt_fit | others_fit(Size)

pub type Round {
  pub readonly puzzle: Puzzle,
  pub readonly line: Text,
  pub readonly said: List<Word>,
  pub readonly waving: List<Bool>,
  pub readonly outcome: Outcome?,
}
  // The people who wave are exactly those who fit the description.
  claim @waving.size == @puzzle.everyone.size
  claim every at, person in @puzzle.everyone {
    @waving[at] == fits(@puzzle.everyone, person, @said)
  }
  // A win takes a description of the friend alone, within the budget, and each word is paid for.
  claim if @outcome is some(:found(word_count, points)) {
    singles_out(@puzzle.everyone, @puzzle.friend, @said)
      and word_count == @said.size <= @puzzle.level.budget
      and points == purse(@puzzle.level) - word_price * word_count
  }
  // Finding the friend is always better than giving up.
  claim if @outcome is some(:found(_, points)) { points > 0 }

pub fn Round.new(take dealt: Puzzle) -> Round {
  claim result.outcome is none and result.said.is_empty()

  waving = crowd.wavers(dealt.everyone, [])
  Round { puzzle: dealt, line: "", said: [], waving, outcome: none }
}

// Replaces the description, unless the round is over.
pub fn Round.describe(edit self, line: Str) {
  claim @outcome == old @outcome and @puzzle == old @puzzle
  claim if @outcome is none { @line == line and @said == words.hear(line) }

  if @outcome is not none { return }
  @line = line
  @said = words.hear(line)
  @waving = crowd.wavers(@puzzle.everyone, @said)
}

pub fn Round.objection(self) -> Objection? {
  claim (result is none)
    == (singles_out(@puzzle.everyone, @puzzle.friend, @said) and @said.size <= @puzzle.level.budget)

  if @said.size > @puzzle.level.budget { return :over_budget }
  if crowd.only_friend_waves(@puzzle.everyone, @puzzle.friend, @said) { return none }

  count = @waving.count(is_waving => is_waving)
  if count == 0 { return :nobody_fits }
  if @waving[@puzzle.friend] { :others_fit(count - 1) } else { :friend_doesnt_fit }
}

// What's left in the purse if this description finds the friend.
pub fn Round.points_on_offer(self) -> Int { purse(@puzzle.level) - word_price * @said.size }

// Ends the round if the messenger takes the description. Otherwise nothing changes.
pub fn Round.send(edit self) {
  claim if old @outcome is none {
    (@outcome is some(:found(..)))
      == (singles_out(@puzzle.everyone, @puzzle.friend, @said)
        and @said.size <= @puzzle.level.budget)
  }

  claim @said == old @said and @puzzle == old @puzzle
  claim if old @outcome is not none or @outcome is not some(:found(..)) { @outcome == old @outcome }

  if @outcome is none and @objection() is none { @outcome = :found(@said.size, @points_on_offer()) }
}

// Ends the round for no points, and shows the answer at work.
pub fn Round.give_up(edit self) {
  claim if old @outcome is not none { @outcome == old @outcome }

  if @outcome is not none { return }
  @said = @puzzle.answer
  @waving = crowd.wavers(@puzzle.everyone, @said)
  @outcome = :gave_up
}
