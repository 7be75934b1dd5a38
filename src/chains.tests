fn cycles_of(next: [Size]) -> List<Bool> { find_cycles(next, find_ends(next)) }

expect find_ends([]) == []

test "a chain ends at the node that links to itself" {
  next: List<Size> = [2, 1, 1, 0, 4]
  expect find_ends(next) == [1, 1, 1, 1, 4]
  expect cycles_of(next) == [false, true, false, false, true]
}

test "a cycle has one end, wherever its tails join it" {
  next: List<Size> = [2, 2, 3, 1, 3, 6, 5]
  expect find_ends(next) == [2, 2, 2, 2, 2, 5, 5]
  expect cycles_of(next) == [false, true, true, true, false, true, true]
}
