// Lemmas about holds, and what's true partway through closing a scope.
part of ledger

// A resource has holds just while it's unreleased, and the one that it calls its newest is so.
pub proof fn Ledger.holds_are_sound(self) {
  claim every id: ResourceId {
    if @is_living(:resource(id)) { @has_hold(id, @resources[Int(id)].newest()) }
  }

  claim every id: ResourceId {
    every hold: HoldEntry {
      if @has_hold(id, hold) {
        @is_living(:resource(id))
          and @has(hold.owner)
          and hold.since <= @resources[Int(id)].owned_since
      }
    }
  }
}

pub proof fn Ledger.sharers_change_nothing(self, was: Ledger) {
  require @says_the_same_as(was)
  claim @has_the_holds_of(was)
  claim every id: ResourceId { @is_ownerless(id) == was.is_ownerless(id) }
}

// Whether the list has just the scopes that have been closed so far, and each had to be.
spec fn is_closing(
  scopes: [ScopeEntry],
  was: [ScopeEntry],
  closed: [ScopeId],
  outermost: ScopeId,
  now: Size,
) -> Bool {
  differ_by_closing(scopes, was, now)
    and closed.size + scopes.count(scope => scope.closed is none) <= scopes.size
    and closed.has(outermost)
    and (every id in closed {
      Int(id) < scopes.size
        and was[Int(id)].closed is none
        and scopes[Int(id)].closed == now
        and (id == outermost or was[Int(id)].parent is some(outer) and closed.has(outer))
    })
    and every at, scope in scopes {
      scope.closed == was[at].closed or any id in closed { Int(id) == at }
    }
}

spec fn are_closed(scopes: [ScopeEntry], ids: [ScopeId]) -> Bool {
  every id in ids { Int(id) < scopes.size and scopes[Int(id)].closed is not none }
}
