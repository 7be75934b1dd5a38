// What holds partway through closing a scope.
part of ledger

// Whether the list has just the scopes that have been closed so far, and each had to be.
spec fn is_closing(
  scopes: [Scope],
  was: [Scope],
  closed: [ScopeId],
  outermost: ScopeId,
  now: Size,
) -> Bool {
  differ_by_closing(scopes, was, now)
    and closed.size + scopes.count(scope => scope.closed is none) <= scopes.size
    and closed.has(outermost)
    and (every id in closed {
      Int(id) < scopes.size
        and was[Int(id)].closed is none
        and scopes[Int(id)].closed == now
        and (id == outermost or was[Int(id)].parent is some(outer) and closed.has(outer))
    })
    and every at, scope in scopes {
      scope.closed == was[at].closed or any id in closed { Int(id) == at }
    }
}

spec fn are_closed(scopes: [Scope], ids: [ScopeId]) -> Bool {
  every id in ids { Int(id) < scopes.size and scopes[Int(id)].closed is not none }
}
