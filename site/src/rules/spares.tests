// The item is torn at time 2 in each of these.
expect assign_copies([], [2]) == []
expect assign_copies([0, 1, 2, 3], [2]) == [0, 0, 0, 0]
expect assign_copies([1, 0, 2, 4, 3], [2]) == [0, 0, 0, 0, 0]

test "one spare does for all the scenes that need the item intact" {
  expect assign_copies([2, 0, 3, 1], [2]) == [0, 1, 0, 1]
}

test "filming the aftermath first takes a spare for the tear, and another for an earlier scene" {
  expect assign_copies([3, 2, 1], [2]) == [0, 1, 2]
}

test "a spare can be needed torn, once the original has been burnt" {
  expect assign_copies([0, 1, 3, 2], [3, 1]) == [0, 0, 0, 1]
}

test "without a permanent change, no order takes a spare" (shots: List<Int>) {
  expect assign_copies(shots, []).all(used => used == 0)
}
