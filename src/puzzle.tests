import ./helpers { crowd_of }

test "a crowd that's too easy or too hard is refused" {
  everyone = crowd_of(["red, gold, tall gold, tall green, gold"])
  expect Puzzle.of(:quay, everyone, 0) is not none
  expect Puzzle.of(:market, everyone, 0) is none  // One word is enough.
  expect Puzzle.of(:quay, everyone, 2) is none    // It takes two words.
  expect Puzzle.of(:market, everyone, 1) is none  // There's a lookalike.
}

test "a crowd is refused if it's briefer to lead farther than the advice" {
  // Looks alone take three words, and "above green" takes two.
  front_row = "tall red piper, tall red, tall piper, red piper"
  everyone = crowd_of([front_row, "green, , , "])
  expect Puzzle.of(:market, everyone, 0) is none  // The advice wouldn't earn 100.
  expect Puzzle.of(:bridge, everyone, 0) is none  // "Briefest 3" wouldn't be true.
  expect Puzzle.of(:bridge, crowd_of([front_row, ", , , "]), 0) is not none
}
