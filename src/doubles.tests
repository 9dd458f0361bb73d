import ./helpers { crowd_of }

test "someone with a costume of their own has no double" {
  expect not has_double(crowd_of(["red, gold, tall red"]), 0, 0)
}

test "a lookalike with other neighbors passes only at a glance" {
  everyone = crowd_of(["red, gold, green, red"])
  expect has_double(everyone, 0, 0) and not has_double(everyone, 0, 1)
}

test "a lookalike with the same neighbors passes until their neighbors differ" {
  everyone = crowd_of(["blue, red, gold, green, blue, red, gold, blue"])
  expect has_double(everyone, 1, 1) and not has_double(everyone, 1, 2)
}

test "a neighbor above is no match for one below" {
  expect not has_double(crowd_of(["red", "gold", "red"]), 0, 1)
}

test "a neighbor on the left is no match for one on the right" {
  expect not has_double(crowd_of(["green, red, gold, red, green"]), 1, 1)
}

test "a double has neither more neighbors than the friend, nor fewer" {
  everyone = crowd_of(["red, gold, red, gold"])
  expect not has_double(everyone, 0, 1) and not has_double(everyone, 2, 1)
}
