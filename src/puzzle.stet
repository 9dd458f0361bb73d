// A crowd with a friend to find, and the check that it's exactly as hard as its level asks.
import ./crowd { Reveler, max_columns, max_rows }
import ./doubles { has_double, is_doubled, takes_reach }
import ./levels { Level }
import ./meaning { can_single_out, reach, singles_out, takes_words }
import ./search
import ./words { Word }

pub type Puzzle {
  pub readonly level: Level,
  pub readonly everyone: List<Reveler>,
  pub readonly friend: Size,
  pub readonly answer: List<Word>,
}
  // Some description within the budget singles out the friend.
  claim singles_out(@everyone, @friend, @answer) and @answer.size <= @level.budget
  // The answer is as brief as the level says, and there's none briefer.
  claim @answer.size == @level.briefest and takes_words(@everyone, @friend, @level.briefest)
  // The advice is good. It's necessary to lead as many neighbors away as the level says, and the
  // answer leads no farther.
  claim takes_reach(@everyone, @friend, @level.reach)
  claim reach(@answer) <= @level.reach
  // If the advice speaks of a double, there is one.
  claim @level.reach == 0 or is_doubled(@everyone, @friend, @level.reach - 1)

// Returns none if this crowd is too easy or too hard for the level.
pub fn Puzzle.of(level: Level, take everyone: List<Reveler>, friend: Size) -> Puzzle? {
  require friend < everyone.size <= max_rows * max_columns
  claim if result is some(made) {
    made.level == level and made.everyone == old everyone and made.friend == friend
  }

  // No crowd that suits the level is refused.
  claim if (level.reach == 0 or is_doubled(old everyone, friend, level.reach - 1))
      and takes_words(old everyone, friend, level.briefest)
      and can_single_out(old everyone, friend, level.briefest, level.reach) {
    result is not none
  }

  // Without a double this close, the friend might be found without leading as far as the advice.
  if level.reach > 0 and not has_double(everyone, friend, level.reach - 1) { return none }

  // With a double one ring farther, no description that follows the advice can win. The search
  // below would refuse that crowd too, so this test is only here to deal faster.
  if has_double(everyone, friend, level.reach) { return none }

  // The answer follows the level's advice.
  answer = try search.briefest(everyone, friend, level.briefest, level.reach)
  if answer.size != level.briefest { return none }

  // Nothing may be briefer, however far it leads, which is at most a neighbor for each word.
  fewer = level.briefest - 1
  if search.briefest(everyone, friend, fewer, max_reach: fewer) is not none { return none }

  Puzzle { level, everyone, friend, answer }
}
