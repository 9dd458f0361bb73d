// The ten crowds of a carnival, and how each is made.
import random { Rng }
import ./costume { Costume, Hat, Height, Mask, Role }
import ./crowd { Reveler, max_columns, max_rows }
import ./doubles { has_double, is_doubled, takes_reach }
import ./meaning { can_single_out, reach, singles_out, takes_words }
import ./search
import ./words { Word }

// `costumes` is how many the crowd has to choose from. `reach` is how many neighbors away a
// description has to lead, and `briefest` is the fewest words that will do.
pub table Level | title: Str | rows: Size | columns: Size | costumes: Size | reach: Size
    | briefest: Size | budget: Size {
  quay     | "The Quay"            | 2 | 5 | 72 | 0 | 1 | 4
  market   | "The Fish Market"     | 3 | 6 | 72 | 0 | 2 | 4
  bridge   | "The Lantern Bridge"  | 4 | 8 | 72 | 0 | 3 | 5
  arcade   | "The Arcade"          | 3 | 6 | 8  | 1 | 3 | 6
  fountain | "The Fountain"        | 4 | 7 | 8  | 1 | 3 | 6
  opera    | "The Opera Steps"     | 4 | 8 | 6  | 1 | 4 | 7
  cloister | "The Cloister"        | 3 | 7 | 4  | 2 | 4 | 7
  palace   | "The Palace Stairs"   | 4 | 8 | 4  | 2 | 5 | 8
  mirrors  | "The Hall of Mirrors" | 4 | 8 | 3  | 2 | 5 | 8
  midnight | "Midnight"            | 4 | 8 | 3  | 2 | 6 | 9
}

// Looks are enough in three crowds, then three need neighbors, and four need their neighbors too.
claim Level.all.size == 10

claim every level: Level {
  level.reach == if Int(level) < 3 { 0 } else if Int(level) < 6 { 1 } else { 2 }
}

claim every level: Level { 2 <= level.budget - level.briefest <= 3 }

pub type Puzzle {
  pub readonly level: Level,
  pub readonly everyone: List<Reveler>,
  pub readonly friend: Size,
  pub readonly answer: List<Word>,
}
  // Some description within the budget singles out the friend.
  claim singles_out(@everyone, @friend, @answer) and @answer.size <= @level.budget
  // The answer is as brief as the level says, and there's none briefer.
  claim @answer.size == @level.briefest and takes_words(@everyone, @friend, @level.briefest)
  // The advice is good. It's necessary to lead as many neighbors away as the level says, and the
  // answer leads no farther.
  claim takes_reach(@everyone, @friend, @level.reach)
  claim reach(@answer) <= @level.reach
  // If the advice speaks of a double, there is one.
  claim @level.reach == 0 or is_doubled(@everyone, @friend, @level.reach - 1)

// The friend stays in one place for this many tries, which evens out where they end up. Any more
// would make the player wait, since some places seldom give a puzzle, and in the last four crowds a
// corner never does.
const tries_in_one_place = 20

// How many steps from the friend the costumes are repeated. Of 2, 3 and the whole crowd, this deals
// fastest wherever the friend is.
const echo_steps = 3

// Deals crowds until one is exactly as hard as the level asks.
pub fn Puzzle.deal(level: Level, edit rng: Rng) -> Puzzle {
  claim result.level == level and fills_the_steps(result.everyone, level)

  loop {
    friend = rng.below(level.rows * level.columns)
    for _ in 0..tries_in_one_place {
      var everyone = random_crowd(level, edit rng)
      if level is :midnight { echo_surroundings(edit everyone, level, friend, edit rng) }
      if Puzzle.of(level, everyone, friend) is some(dealt) { return dealt }
    }
  }
}

// Returns none if this crowd is too easy or too hard for the level.
pub fn Puzzle.of(level: Level, take everyone: List<Reveler>, friend: Size) -> Puzzle? {
  require friend < everyone.size <= max_rows * max_columns
  claim if result is some(made) {
    made.level == level and made.everyone == old everyone and made.friend == friend
  }

  // No crowd that suits the level is refused.
  claim if (level.reach == 0 or is_doubled(old everyone, friend, level.reach - 1))
      and takes_words(old everyone, friend, level.briefest)
      and can_single_out(old everyone, friend, level.briefest, level.reach) {
    result is not none
  }

  if level.reach > 0 and not has_double(everyone, friend, level.reach - 1) { return none }
  if has_double(everyone, friend, level.reach) { return none }

  // The answer follows the level's advice.
  answer = try search.briefest(everyone, friend, level.briefest, level.reach)
  if answer.size != level.briefest { return none }

  // Nothing may be briefer, however far it leads, which is at most a neighbor for each word.
  fewer = level.briefest - 1
  if search.briefest(everyone, friend, fewer, max_reach: fewer) is not none { return none }

  Puzzle { level, everyone, friend, answer }
}

// Whether there's one reveler in each of the level's places, so that nobody is hidden or missing.
pub spec fn fills_the_steps(everyone: [Reveler], level: Level) -> Bool {
  everyone.size == level.rows * level.columns and is_in_rows(everyone, level.columns)
}

spec fn is_in_rows(everyone: [Reveler], columns: Int) -> Bool {
  every at, person in everyone {
    person.column < columns and at == person.row * columns + person.column
  }
}

fn random_crowd(level: Level, edit rng: Rng) -> List<Reveler> {
  claim fills_the_steps(result, level)

  costumes = wardrobe(level.costumes, edit rng)
  var everyone = List<Reveler>()
  for row in 0..level.rows {
    invariant everyone.size == row * level.columns and is_in_rows(everyone, level.columns)

    for column in 0..level.columns {
      everyone.push(Reveler { row, column, costume: pick(costumes, edit rng) })
    }
  }

  everyone
}

// Makes the costumes around some other place the same as those around the friend. Chance alone so
// seldom makes a friend take six words that the player would have to wait for it.
fn echo_surroundings(edit everyone: List<Reveler>, level: Level, friend: Size, edit rng: Rng) {
  proved require fills_the_steps(everyone, level) and friend < everyone.size
  claim fills_the_steps(everyone, level)

  here = copy everyone[friend]
  places = everyone.filter(other => other != here and edges(other, level) == edges(here, level))
  if places.is_empty() { return }

  // Copying forward in reading order keeps the two alike even where they overlap.
  there = pick(places, edit rng)
  is_earlier = (here.row, here.column) < (there.row, there.column)
  (first, last) = if is_earlier { (here, there) } else { (there, here) }
  for at in 0..everyone.size {
    (down, across) = (everyone[at].row - last.row, everyone[at].column - last.column)
    if down.abs() + across.abs() > echo_steps { continue }

    (row, column) = (first.row + down, first.column + across)
    if 0 <= row < level.rows and 0 <= column < level.columns {
      everyone[at].costume = everyone[row * level.columns + column].costume
    }
  }
}

// Whether the person is in the top row, the bottom row, the first column and the last.
fn edges(person: Reveler, level: Level) -> [Bool; 4] {
  [
    person.row == 0,
    person.row == level.rows - 1,
    person.column == 0,
    person.column == level.columns - 1,
  ]
}

// Each costume differs from an earlier one in just one trait, so a small wardrobe is a confusing
// one.
fn wardrobe(count: Size, edit rng: Rng) -> List<Costume> {
  var costumes: List<Costume> = [
    Costume {
      height: pick(Height.all, edit rng),
      hat: pick(Hat.all, edit rng),
      mask: pick(Mask.all, edit rng),
      role: pick(Role.all, edit rng),
    },
  ]
  while costumes.size < count {
    var altered = pick(costumes, edit rng)
    altered.put_on(pick(costume.traits, edit rng))
    _ = costumes.push_unique(altered)
  }

  costumes
}

fn pick<T: Copy>(choices: [T], edit rng: Rng) -> T {
  require choices.size > 0

  choices[rng.below(choices.size)]
}
