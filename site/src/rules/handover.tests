import ./helpers { houses, straight_street, survey_of }

// Blocks 0 to 2 are a street, and block 3 turns off the middle of block 1.
fn with_mews() -> Survey {
  survey_of("{straight_street("Oak", 3)}100 Oak, 0 Mews", "{houses("Oak", [1, 1, 1])}1 Mews")
}

test "a border block can go to the territory beside it" {
  expect moved(with_mews(), [[0, 1], [2], [3]], 1, 1) == [[0], [2, 1], [3]]
}

test "a move can't jump a gap, split a territory or empty one" {
  expect moved(with_mews(), [[0, 1, 2], [3]], 0, 1) is none
  expect moved(with_mews(), [[0, 1, 2], [3]], 1, 1) is none
  expect moved(with_mews(), [[0, 1, 2], [3]], 3, 0) is none
}
