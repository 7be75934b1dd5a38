// What's always true of the scopes, and what's true partway through closing one.
part of scopes

// Whether each scope comes after its parent, is one of its children, and doesn't outlive it.
spec fn are_nested(scopes: [ScopeEntry]) -> Bool {
  (every at, scope in scopes {
    if scope.parent is some(outer) {
      Int(outer) < at
        and (any child in scopes[Int(outer)].children { Int(child) == at })
        and (scopes[Int(outer)].closed is none or scope.closed is not none)
    }
  })
    and every at, scope in scopes {
      every child in scope.children {
        Int(child) < scopes.size and scopes[Int(child)].parent is some(outer) and Int(outer) == at
      }
    }
}

// Whether the scopes are as they were, except that some which were open have been closed now.
spec fn differ_by_closing(scopes: [ScopeEntry], was: [ScopeEntry], now: Size) -> Bool {
  scopes.size == was.size and every at, scope in scopes {
    scope == was[at] or was[at].closed is none and scope == ScopeEntry { ..was[at], closed: now }
  }
}

// Whether the list has just the scopes that have been closed so far, and each had to be.
spec fn is_closing(
  scopes: [ScopeEntry],
  was: [ScopeEntry],
  closed: [ScopeId],
  outermost: ScopeId,
  now: Size,
) -> Bool {
  differ_by_closing(scopes, was, now)
    and closed.size + scopes.count(scope => scope.closed is none) <= scopes.size
    and closed.has(outermost)
    and (every id in closed {
      Int(id) < scopes.size
        and was[Int(id)].closed is none
        and scopes[Int(id)].closed == now
        and (id == outermost or was[Int(id)].parent is some(outer) and closed.has(outer))
    })
    and every at, scope in scopes {
      scope.closed == was[at].closed or any id in closed { Int(id) == at }
    }
}

spec fn are_closed(scopes: [ScopeEntry], ids: [ScopeId]) -> Bool {
  every id in ids { Int(id) < scopes.size and scopes[Int(id)].closed is not none }
}
