// Makes crowds at random, until one passes the check in `Puzzle.of`. A carnival's number stands for
// the crowds that it deals, so a change to what's drawn here, or to its order, changes them all.
import random { Rng }
import ./costume { Costume, Hat, Height, Mask, Role }
import ./crowd { Reveler }
import ./levels { Level, WardrobeSize }
import ./puzzle { Puzzle }

// The friend stays in one place for this many tries, which evens out where they end up. Any more
// would make the player wait, since some places seldom give a puzzle, and in the last four crowds a
// corner never does.
const tries_in_one_place = 20

// How many steps from the friend the costumes are repeated. Of 2, 3 and the whole crowd, this deals
// fastest wherever the friend is.
const echo_steps = 3

// Deals crowds until one is exactly as hard as the level asks.
pub fn deal(level: Level, edit rng: Rng) -> Puzzle {
  claim result.level == level and fills_the_steps(result.everyone, level)

  loop {
    friend = rng.below(level.rows * level.columns)
    for _ in 0..tries_in_one_place {
      var everyone = random_crowd(level, edit rng)
      if level.has_echo { echo_surroundings(edit everyone, level, friend, edit rng) }
      if Puzzle.of(level, everyone, friend) is some(dealt) { return dealt }
    }
  }
}

// Whether there's one reveler in each of the level's places, so that nobody is hidden or missing.
pub spec fn fills_the_steps(everyone: [Reveler], level: Level) -> Bool {
  everyone.size == level.rows * level.columns and is_in_rows(everyone, level.columns)
}

spec fn is_in_rows(everyone: [Reveler], columns: Int) -> Bool {
  every at, person in everyone {
    person.column < columns and at == person.row * columns + person.column
  }
}

fn random_crowd(level: Level, edit rng: Rng) -> List<Reveler> {
  claim fills_the_steps(result, level)

  costumes = wardrobe(level.costumes, edit rng)
  var everyone = List<Reveler>()
  for row in 0..level.rows {
    invariant everyone.size == row * level.columns and is_in_rows(everyone, level.columns)

    for column in 0..level.columns {
      everyone.push(Reveler { row, column, costume: pick(costumes, edit rng) })
    }
  }

  everyone
}

// Makes the costumes around some other place the same as those around the friend.
fn echo_surroundings(edit everyone: List<Reveler>, level: Level, friend: Size, edit rng: Rng) {
  proved require fills_the_steps(everyone, level) and friend < everyone.size
  claim fills_the_steps(everyone, level)

  here = copy everyone[friend]
  places = everyone.filter(other => other != here and edges(other, level) == edges(here, level))
  if places.is_empty() { return }

  // Copying forward in reading order keeps the two alike even where they overlap.
  there = pick(places, edit rng)
  is_earlier = (here.row, here.column) < (there.row, there.column)
  (first, last) = if is_earlier { (here, there) } else { (there, here) }
  for at in 0..everyone.size {
    (down, across) = (everyone[at].row - last.row, everyone[at].column - last.column)
    if down.abs() + across.abs() > echo_steps { continue }

    (row, column) = (first.row + down, first.column + across)
    if 0 <= row < level.rows and 0 <= column < level.columns {
      everyone[at].costume = everyone[row * level.columns + column].costume
    }
  }
}

// Whether the person is in the top row, the bottom row, the first column and the last.
fn edges(person: Reveler, level: Level) -> [Bool; 4] {
  [
    person.row == 0,
    person.row == level.rows - 1,
    person.column == 0,
    person.column == level.columns - 1,
  ]
}

// Each costume differs from an earlier one in just one trait, so a small wardrobe is a confusing
// one. No two are the same, so this would never end if it could be asked for more than there are.
fn wardrobe(count: WardrobeSize, edit rng: Rng) -> List<Costume> {
  var costumes: List<Costume> = [
    Costume {
      height: pick(Height.all, edit rng),
      hat: pick(Hat.all, edit rng),
      mask: pick(Mask.all, edit rng),
      role: pick(Role.all, edit rng),
    },
  ]
  while costumes.size < count {
    var altered = pick(costumes, edit rng)
    altered.put_on(pick(costume.traits, edit rng))
    _ = costumes.push_unique(altered)
  }

  costumes
}

fn pick<T: Copy>(choices: [T], edit rng: Rng) -> T {
  require choices.size > 0

  choices[rng.below(choices.size)]
}
