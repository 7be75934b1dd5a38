// The scopes that a trace has opened so far. Each may be inside another, and never outlives it.

part proofs/scopes

import ./ledger { max_events }

pub type ScopeId = index of Scopes.entries

pub data ScopeEntry {
  name: Text,
  opened: Size,
  parent: ScopeId?,
  children: List<ScopeId> = [],
  closed: Size? = none,
}

pub type Scopes { pub readonly entries: List<ScopeEntry> = [] }
  claim are_nested(@entries)

pub fn Scopes.new() -> Scopes { Scopes {} }

// A scope inside a closed one is closed from the start.
pub fn Scopes.open(edit self, name: Str, parent: ScopeId?, now: Size) -> ScopeId {
  proved require @entries.size < max_events
    and if parent is some(outer) { Int(outer) < @entries.size }

  scope = ScopeId(@entries.size)
  @entries.push(ScopeEntry { name, opened: now, parent })
  if parent is some(outer) {
    outer.children.push(scope)
    scope.closed = outer.closed
  }

  scope
}

// Closes a scope and those inside it, and returns the ones that were open.
pub fn Scopes.close(edit self, outermost: ScopeId, now: Size) -> List<ScopeId> {
  proved require Int(outermost) < @entries.size
  spec was = old @entries
  claim @is_after_closing(old self, outermost, now)
  claim @has_just_closed(old self, result, now)

  if outermost.closed is not none { return [] }
  outermost.closed = now

  // The list is also the queue of scopes whose children are yet to be closed.
  var closed: List<ScopeId> = [outermost]
  for done in 0..@entries.size {
    invariant is_closing(@entries, was, closed, outermost, now) and done <= closed.size
    invariant every i in 0..done { are_closed(@entries, was[Int(closed[i])].children) }

    scope = closed.get(done) else break
    for nth in 0..scope.children.size {
      invariant is_closing(@entries, was, closed, outermost, now)
      invariant are_closed(@entries, was[Int(scope)].children[..nth])

      child = scope.children[nth]
      if child.closed is not none { continue }
      child.closed = now
      closed.push(child)
    }
  }

  closed
}

// Whether all that has changed is that one scope is closed, and so is each whose parent is.
pub spec fn Scopes.is_after_closing(self, was: Scopes, outermost: ScopeId, now: Size) -> Bool {
  differ_by_closing(@entries, was.entries, now) and every at, scope in @entries {
    (scope.closed is not none)
      == (was.entries[at].closed is not none
        or at == Int(outermost)
        or scope.parent is some(outer) and @entries.get(Int(outer))?.closed is not none)
  }
}

// Whether these are just the scopes that were open and have been closed now.
pub spec fn Scopes.has_just_closed(self, was: Scopes, ids: [ScopeId], now: Size) -> Bool {
  @entries.size == was.entries.size
    and (every id in ids {
      Int(id) < @entries.size
        and was.entries[Int(id)].closed is none
        and @entries[Int(id)].closed == now
    })
    and every at, scope in @entries {
      scope.closed == was.entries[at].closed or any id in ids { Int(id) == at }
    }
}
