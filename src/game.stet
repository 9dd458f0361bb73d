// A carnival: each level's crowd in turn, and the score.
import random
import ./dealer { fills_the_steps }
import ./levels { Level }
import ./round { Outcome, Round, is_described, is_fair, is_fresh, is_given_up, is_sent }

pub const perfect_score = Level.all.size * round.best_points

pub type Game {
  pub readonly seed: u32,
  pub readonly earlier: List<Outcome>,
  pub readonly current: Round,
}
  // Each level before this one has just one outcome, which is in its place and fair for that level.
  claim @earlier.size == Int(@current.puzzle.level)
  claim every at, outcome in @earlier {
    is_fair(Level.all[at], follows_a_star(@earlier, at), outcome)
  }
  // A crowd has a tip exactly when the one just before it earned a star.
  claim @current.has_tip == follows_a_star(@earlier, @earlier.size)
  claim fills_the_steps(@current.puzzle.everyone, @current.puzzle.level)

spec fn follows_a_star(outcomes: [Outcome], at: Int) -> Bool {
  outcomes.get(at - 1) is some(:found(word_count, _)) and word_count == Level.all[at - 1].briefest
}

pub spec fn is_at_start(carnival: Game) -> Bool {
  carnival.earlier.is_empty() and is_fresh(carnival.current) and not carnival.current.has_tip
}

// Whether nothing but the current round has changed.
pub spec fn is_same_crowd(before: Game, after: Game) -> Bool {
  after.seed == before.seed and after.earlier == before.earlier
}

// Whether a crowd that had ended has been put on record, and the next level's has begun.
pub spec fn is_next_crowd(before: Game, after: Game) -> Bool {
  outcome = before.current.outcome else return false
  after.seed == before.seed
    and after.earlier == before.earlier + [outcome]
    and Int(after.current.puzzle.level) == Int(before.current.puzzle.level) + 1
    and is_fresh(after.current)
}

pub spec fn earned(outcome: Outcome?) -> Int {
  if outcome is some(:found(_, points)) { points } else { 0 }
}

pub spec fn total(carnival: Game) -> Int {
  carnival.earlier.sum(outcome => earned(outcome)) + earned(carnival.current.outcome)
}

pub fn random_seed() -> u32 { u32(Random.below(1 << 32)) }

pub fn Game.new(seed: u32) -> Game {
  claim is_at_start(result) and result.seed == seed

  Game { seed, earlier: [], current: start_round(seed, Level.all[0], has_tip: false) }
}

fn start_round(seed: u32, level: Level, has_tip: Bool) -> Round {
  var rng = random.stream(seed, Int(level))
  Round.new(dealer.deal(level, edit rng), has_tip)
}

pub fn Game.describe(edit self, line: Str) {
  claim is_same_crowd(old self, self) and is_described(old @current, line, @current)

  @current.describe(line)
}

pub fn Game.send(edit self) {
  claim is_same_crowd(old self, self) and is_sent(old @current, @current)

  @current.send()
}

pub fn Game.give_up(edit self) {
  claim is_same_crowd(old self, self) and is_given_up(old @current, @current)

  @current.give_up()
}

// How each crowd has ended so far, in the order of the levels.
pub fn Game.outcomes(self) -> List<Outcome> {
  claim result.size == Int(@current.puzzle.level) + Int(@current.outcome is not none)
  claim every at, outcome in result {
    if at < @earlier.size { outcome == @earlier[at] } else { @current.outcome == outcome }
  }

  claim every outcome in result { 0 <= outcome.points() <= 100 }

  if @current.outcome is some(outcome) { @earlier + [outcome] } else { @earlier }
}

pub fn Game.score(self) -> Int {
  claim result == total(self)
  claim 0 <= result <= 100 * @outcomes().size <= perfect_score

  @outcomes().sum(outcome => outcome.points())
}

pub fn Game.is_over(self) -> Bool {
  claim result
    == (Int(@current.puzzle.level) == Level.all.size - 1 and @current.outcome is not none)

  @outcomes().size == Level.all.size
}

// Whether this crowd has ended with a star, and there's another for the tip to go to.
pub fn Game.has_earned_tip(self) -> Bool {
  @current.outcome is some(outcome)
    and outcome.is_briefest(@current.puzzle.level)
    and not @is_over()
}

pub fn Game.next_crowd(edit self) {
  require @current.outcome is not none and not @is_over()
  claim is_next_crowd(old self, self) and @current.has_tip == (old self).has_earned_tip()
  claim @outcomes() == (old self).outcomes() and total(self) == total(old self)

  earlier = @outcomes()
  current = start_round(@seed, Level.all[earlier.size], has_tip: @has_earned_tip())
  self = Game { seed: @seed, earlier, current }
}
