expect sort_out([]) == Sorting { classes: [], groups: [] }

test "what an open scope holds through others is owned" {
  sorting = sort_out([:resource(2), :released, :resource(3), :open_scope])
  expect sorting == Sorting { classes: [:owned, :released, :owned, :owned], groups: [] }
}

test "what a leak holds is listed under it, and isn't a root" {
  sorting = sort_out([:resource(3), :ended_owner, :ended_owner, :resource(2), :open_scope])
  expect sorting.classes == [:leaked, :leaked, :leaked, :leaked, :owned]
  expect sorting.groups == [Group { roots: [2], kept: [0, 3] }, Group { roots: [1], kept: [] }]
}

test "a ring is one group, with what hangs from it" {
  sorting = sort_out([:resource(3), :resource(2), :resource(3), :resource(1), :resource(4)])
  expect sorting.classes.all(class => class is :leaked)
  expect sorting.groups == [Group { roots: [1, 2, 3], kept: [0] }, Group { roots: [4], kept: [] }]
}
