test "each problem says which name or limit it's about" {
  problems: List<NameProblem> = [
    :unknown("x"),
    :in_use("x"),
    :not_a_scope("x"),
    :not_a_resource("x"),
    :too_many_events,
  ]
  expect problems.map(problem => "{problem}") == [
    "nothing called x has been opened or acquired",
    "x is in use: nothing can take an open scope's name, and a scope can't take an unreleased "
      + "resource's",
    "x is a resource, and not a scope",
    "x is a scope, and not a resource",
    "a trace can have at most 4294967295 events",
  ]
}
