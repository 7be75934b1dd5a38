test "closing a scope closes the open ones inside it, and no others" {
  var scopes = Scopes.new()
  outer = scopes.open("outer", none, 0)
  _ = scopes.open("other", none, 1)
  early = scopes.open("early", outer, 2)
  middle = scopes.open("middle", outer, 3)
  inner = scopes.open("inner", middle, 4)
  expect scopes.close(early, 5).size == 1
  expect scopes.close(outer, 6).size == 3
  _ = scopes.open("too late", inner, 7)
  expect scopes.entries.map(scope => scope.closed) == [6, none, 5, 6, 6, 6]
}
