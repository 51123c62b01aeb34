test "the best pairing may give a row its second choice" {
  // Taking the 5 first would leave only the 1.
  expect best([[5, 4], [4, 1]], 2) == Pairing { partners: [1, 0], total: 8 }
}

test "a row goes without when the columns run out" {
  expect best([[1], [3], [2]], 1) == Pairing { partners: [none, 0, none], total: 3 }
  expect best([], 3).total == 0
}

test "in a tie, the earlier rows get the earlier columns" {
  expect best([[1, 1], [1, 1], [1, 1]], 2).partners == [0, 1, none]
}
