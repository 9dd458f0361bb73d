// A carnival: each level's crowd in turn, and the score.
import random
import ./puzzle { Level, Puzzle }
import ./round { Outcome, Round }

pub const perfect_score = Level.all.size * round.best_points

pub type Game { pub readonly seed: u32, pub readonly earlier: List<Outcome>, pub current: Round }

pub fn random_seed() -> u32 { u32(Random.below(1 << 32)) }

pub fn Game.new(seed: u32) -> Game {
  Game { seed, earlier: [], current: start_round(seed, Level.all[0]) }
}

fn start_round(seed: u32, level: Level) -> Round {
  var rng = random.stream(seed, Int(level))
  Round.new(Puzzle.deal(level, edit rng))
}

// How each crowd has ended so far, in the order of the levels.
pub fn Game.outcomes(self) -> List<Outcome> {
  if @current.outcome is some(outcome) { @earlier + [outcome] } else { @earlier }
}

pub fn Game.score(self) -> Int { @outcomes().sum(outcome => outcome.points()) }

pub fn Game.is_over(self) -> Bool { @outcomes().size == Level.all.size }

pub fn Game.next_crowd(edit self) {
  require @current.outcome is not none and not @is_over()
  claim @outcomes() == (old self).outcomes()

  @earlier = @outcomes()
  @current = start_round(@seed, Level.all[@earlier.size])
}
