expect sort_out([], []) == Sorting { classes: [], groups: [] }

fn groups_of(holders: [List<Size>]) -> List<Group> {
  sorting = sort_out(List.filled(holders.size, Standing.unscoped), holders)
  expect sorting.classes.all(class => class is :leaked)
  sorting.groups
}

test "what an open scope holds through others is owned" {
  sorting = sort_out([:unscoped, :released, :unscoped, :in_open_scope], [[2], [], [3], []])
  expect sorting == Sorting { classes: [:owned, :released, :owned, :owned], groups: [] }
}

test "what a leak holds is listed under it, and isn't a root" {
  sorting =
    sort_out([:unscoped, :unscoped, :unscoped, :unscoped, :in_open_scope], [[3], [], [], [2], []])
  expect sorting.classes == [:leaked, :leaked, :leaked, :leaked, :owned]
  expect sorting.groups == [Group { roots: [1], kept: [] }, Group { roots: [2], kept: [0, 3] }]
}

test "a ring is one group, with what hangs from it" {
  expect groups_of([[3], [2], [3], [1], [4]])
    == [Group { roots: [1, 2, 3], kept: [0] }, Group { roots: [4], kept: [] }]
}

test "a leak doesn't list what an open scope holds too" {
  sorting = sort_out([:unscoped, :in_open_scope, :unscoped], [[], [], [0, 1]])
  expect sorting.classes == [:leaked, :owned, :owned]
  expect sorting.groups == [Group { roots: [0], kept: [] }]
}

test "what two leaks hold goes to the one whose first root is first" {
  expect groups_of([[2, 3], [3], [], [1]])
    == [Group { roots: [1, 3], kept: [0] }, Group { roots: [2], kept: [] }]
}

test "a loop that another leak holds is only kept alive" {
  expect groups_of([[1], [0, 3], [3], [2]]) == [Group { roots: [2, 3], kept: [0, 1] }]
}
