// Says when a ledger is right about a trace. The replay proves that it stays so after each event.

import ./events { Event }
import ./history
import ./ledger { Ledger, Owner, Resource, Scope, ScopeId }

// The thing in the trace that an id stands for.
pub spec fn thing_of(books: Ledger, id: Owner) -> Int? {
  match id {
    :scope(scope) => Int((try books.scopes.get(Int(scope))).opened)
    :resource(resource) => Int((try books.resources.get(Int(resource))).acquired)
  }
}

pub spec fn mirrors(books: Ledger, events: [Event], now: Int) -> Bool {
  has_its_things(books, events, now)
    and has_its_names(books, events, now)
    and (every scope in books.scopes {
      is_time(scope.closed, history.closed_at(events, now, scope.opened))
    })
    and (every resource in books.resources {
      is_time(resource.released, history.released_at(events, now, resource.acquired))
    })
    and every resource in books.resources {
      resource.owned_since == history.received_at(events, now, resource.acquired)
        and thing_of(books, resource.owner) == history.receiver(events, resource.owned_since)
    }
}

spec fn is_time(noted: Size?, real: Int?) -> Bool {
  if noted is some(time) { real == Int(time) } else { real is none }
}

// Whether each entry is of a different event, and no acquisition is left out.
spec fn has_its_things(books: Ledger, events: [Event], now: Int) -> Bool {
  (every at, scope in books.scopes {
    scope.opened < now
      and history.is_scope(events, scope.opened)
      and scope.name == events[scope.opened].subject
      and history.parent_of(events, scope.opened)
        == (if scope.parent is some(outer) { thing_of(books, :scope(outer)) } else { none })
      and every earlier in 0..at { books.scopes[earlier].opened < scope.opened }
  })
    and (every at, resource in books.resources {
      resource.acquired < now
        and history.is_resource(events, resource.acquired)
        and resource.name == events[resource.acquired].subject
        and every earlier in 0..at { books.resources[earlier].acquired < resource.acquired }
    })
    and every thing in 0..now {
      if history.is_resource(events, thing) {
        any resource in books.resources { resource.acquired == thing }
      }
    }
}

spec fn has_its_names(books: Ledger, events: [Event], now: Int) -> Bool {
  every name: Text {
    history.named(events, now, name)
      == if books.bearer_of(name) is some(id) { thing_of(books, id) } else { none }
  }
}

// If the scopes that were closed are those that the event closes at first hand, or by a parent,
// they're those that are within its subject.
pub proof fn closes_within(
  was: Ledger,
  books: Ledger,
  events: [Event],
  now: Size,
  outermost: ScopeId,
  at: Int,
) {
  require has_its_things(was, events, now), was.has(:scope(outermost)), 0 <= at < books.scopes.size
  require books.is_after_closing(was, outermost, now)
  claim (books.scopes[at].closed is not none)
    == (was.scopes[at].closed is not none
      or history.is_within(events, was.scopes[at].opened, was.scopes[Int(outermost)].opened))
  decreases at

  if was.scopes[at].parent is some(outer) and Int(outer) < at {
    closes_within(was, books, events, now, outermost, Int(outer))
  }
}
