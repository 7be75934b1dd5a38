expect find_sources([]) == []

test "a node belongs to the first start that leads to it, however near a later one is" {
  edges: List<List<Size>> = [[1], [2], [], [2, 4], [3], []]
  expect find_first_starts(edges, [0, 3]) == [0, 0, 0, 1, 1, none]
  expect find_first_starts(edges, [4, 3, 0]) == [2, 2, 0, 0, 0, none]
}

test "a source is a node that nothing leads to, wherever it comes" {
  expect find_sources([[], [0], [1], [1], []]) == [2, 3, 4]
}

test "loops that share a node are one source, unless something else leads to them" {
  loops: List<List<Size>> = [[], [2, 3], [1], [0, 1, 1], [4]]
  expect find_sources(loops) == [1, 4]
  expect find_sources(loops + [[3]]) == [4, 5]
}

expect reversed([[1, 2], [2], [2]]) == [[], [0], [0, 1, 2]]
