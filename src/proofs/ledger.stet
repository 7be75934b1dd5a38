// Lemmas about holds, and what's true partway through closing a scope.
part of ledger

// A resource has holds just while it's unreleased, and the one that it calls its newest is so.
pub proof fn holds_are_sound(books: Ledger) {
  claim every id: ResourceId {
    if books.is_living(:resource(id)) { books.has_hold(id, books.resources[Int(id)].newest()) }
  }

  claim every id: ResourceId {
    every hold: HoldEntry {
      if books.has_hold(id, hold) {
        books.is_living(:resource(id))
          and books.has(hold.owner)
          and hold.since <= books.resources[Int(id)].owned_since
      }
    }
  }
}

pub proof fn sharers_change_nothing(books: Ledger, was: Ledger) {
  require books.says_the_same_as(was)
  claim books.has_the_holds_of(was)
  claim every id: ResourceId { books.is_lost(id) == was.is_lost(id) }
}

// Whether the list has just the scopes that have been closed so far, and each had to be.
spec fn is_closing(
  scopes: [ScopeEntry],
  was: [ScopeEntry],
  closed: [ScopeId],
  outermost: ScopeId,
  now: Size,
) -> Bool {
  differ_by_closing(scopes, was, now)
    and closed.size + scopes.count(scope => scope.closed is none) <= scopes.size
    and closed.has(outermost)
    and (every id in closed {
      Int(id) < scopes.size
        and was[Int(id)].closed is none
        and scopes[Int(id)].closed == now
        and (id == outermost or was[Int(id)].parent is some(outer) and closed.has(outer))
    })
    and every at, scope in scopes {
      scope.closed == was[at].closed or any id in closed { Int(id) == at }
    }
}

spec fn are_closed(scopes: [ScopeEntry], ids: [ScopeId]) -> Bool {
  every id in ids { Int(id) < scopes.size and scopes[Int(id)].closed is not none }
}
