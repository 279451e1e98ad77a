test "order and repeats don't matter" {
  expect ModeSet.of([0, 2, 0]) == ModeSet.of([2, 0])
  expect ModeSet.of([0, 1]).union(ModeSet.of([1, 2])) == ModeSet.of([0, 1, 2])
  expect ModeSet.of([3]).without(3) == ModeSet.empty()
}

test "more modes are stronger, and then later ones" {
  weakest_first: List<List<Size>> = [[], [0], [1], [3], [0, 1], [1, 2], [0, 3], [1, 3], [0, 1, 2]]
  for at in 1..weakest_first.size {
    expect ModeSet.of(weakest_first[at - 1]) < ModeSet.of(weakest_first[at])
  }
}

test "a declared combination takes at most one mode from each exclusive group" {
  exclusive = [ModeSet.of([0, 1]), ModeSet.of([1, 2])]
  expect ModeSet.of([0, 2, 3]).is_declared(exclusive)
  expect not ModeSet.of([1, 2, 3]).is_declared(exclusive)
}
