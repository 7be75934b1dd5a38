// Says when the replay's state is right about a trace, and proves that each event keeps it so.

part proofs/mirror, proofs/mirror_holds, proofs/mirror_times

import ./borrows { Borrows }
import ./events { Event }
import ./findings { Finding }
import ./history
import ./hold_stack { HoldEntry }
import ./ledger { Ledger, Owner, ResourceId, max_events }
import ./replay { Times }
import ./scopes { ScopeId }

// The thing in the trace that an id stands for.
pub spec fn thing_of(ledger: Ledger, id: Owner) -> Int? {
  match id {
    :scope(scope) => Int((try ledger.scopes.entries.get(Int(scope))).opened)
    :resource(resource) => Int((try ledger.resources.get(Int(resource))).acquired)
  }
}

// Whether the ledger has the things, names, ends and owners that the trace has before this event.
pub spec fn mirrors(ledger: Ledger, events: [Event], now: Int) -> Bool {
  has_its_things(ledger, events, now)
    and has_its_names(ledger, events, now)
    and (every scope in ledger.scopes.entries {
      is_time(scope.closed, history.closed_at(events, now, scope.opened))
    })
    and (every resource in ledger.resources {
      is_time(resource.released, history.released_at(events, now, resource.acquired))
    })
    and every at, resource in ledger.resources {
      newest = ledger.holds.newest[at]
      newest.since == history.received_at(events, now, resource.acquired)
        and thing_of(ledger, newest.owner) == history.receiver(events, newest.since)
    }
}

// Whether the ledger has replayed the whole trace.
pub spec fn is_final(ledger: Ledger, events: [Event]) -> Bool {
  ledger.is_before(events.size)
    and mirrors(ledger, events, events.size)
    and has_its_holds(ledger, events, events.size)
    and events.size <= max_events
}

pub spec fn is_time(noted: Size?, real: Int?) -> Bool {
  if noted is some(time) { real == Int(time) } else { real is none }
}

spec fn are_times(noted: [Size], real: [Int]) -> Bool {
  noted.size == real.size and every i, time in noted { time == real[i] }
}

// Whether each entry is of a different event, and no acquisition is left out.
spec fn has_its_things(ledger: Ledger, events: [Event], now: Int) -> Bool {
  (every at, scope in ledger.scopes.entries {
    scope.opened < now
      and history.is_scope(events, scope.opened)
      and scope.name == events[scope.opened].subject
      and history.parent_of(events, scope.opened)
        == (if scope.parent is some(outer) { thing_of(ledger, :scope(outer)) } else { none })
      and every earlier in 0..at { ledger.scopes.entries[earlier].opened < scope.opened }
  })
    and (every at, resource in ledger.resources {
      resource.acquired < now
        and history.is_resource(events, resource.acquired)
        and resource.name == events[resource.acquired].subject
        and every earlier in 0..at { ledger.resources[earlier].acquired < resource.acquired }
    })
    and every thing in 0..now {
      if history.is_resource(events, thing) {
        any resource in ledger.resources { resource.acquired == thing }
      }
    }
}

spec fn has_its_names(ledger: Ledger, events: [Event], now: Int) -> Bool {
  every name: Text {
    history.named(events, now, name)
      == if ledger.names.bearers.get(name) is some(id) { thing_of(ledger, id) } else { none }
  }
}

// Whether each resource has the holds that the trace leaves it with.
pub spec fn has_its_holds(ledger: Ledger, events: [Event], now: Int) -> Bool {
  opaque
  every id: ResourceId {
    if ledger.resources.get(Int(id)) is some(resource) {
      are_holds_of(ledger, id, history.holds_on(events, now, resource.acquired), events)
    }
  }
}

pub spec fn are_holds_of(ledger: Ledger, id: ResourceId, real: [Int], events: [Event]) -> Bool {
  (every hold: HoldEntry {
    if ledger.has_hold(id, hold) {
      real.has(hold.since)
        and ledger.has(hold.owner)
        and thing_of(ledger, hold.owner) == history.receiver(events, hold.since)
    }
  })
    and every since in real {
      any hold: HoldEntry { ledger.has_hold(id, hold) and hold.since == since }
    }
}

// Whether each owner has the borrows that the trace leaves it with.
pub spec fn has_its_borrows(borrows: Borrows, ledger: Ledger, events: [Event], now: Int) -> Bool {
  opaque
  every resource: ResourceId {
    every borrower: Owner {
      noted = borrows.outstanding_of(resource, borrower)
      if thing_of(ledger, :resource(resource)) is some(thing)
          and thing_of(ledger, borrower) is some(who) {
        are_times(noted, findings.outstanding(events, now, thing, who))
      } else {
        noted.size == 0
      }
    }
  }
}

pub spec fn has_its_partings(
  last_partings: Times,
  ledger: Ledger,
  events: [Event],
  now: Int,
) -> Bool {
  opaque
  every resource: ResourceId {
    every former: Owner {
      if thing_of(ledger, :resource(resource)) is some(thing)
          and thing_of(ledger, former) is some(who) {
        is_time(last_partings.get((resource, former)), findings.parted_at(events, now, thing, who))
      } else {
        not last_partings.has((resource, former))
      }
    }
  }
}

// Whether each one's latest release of each unreleased resource has been noted.
pub spec fn has_its_release_calls(
  last_release_calls: Times,
  ledger: Ledger,
  events: [Event],
  now: Int,
) -> Bool {
  opaque
  every resource: ResourceId {
    every releaser: Owner {
      if thing_of(ledger, :resource(resource)) is some(thing)
          and thing_of(ledger, releaser) is some(who) {
        history.released_at(events, now, thing) is not none
          or is_time(
            last_release_calls.get((resource, releaser)),
            findings.release_called_at(events, now, thing, who),
          )
      } else {
        not last_release_calls.has((resource, releaser))
      }
    }
  }
}

// Whether an event is a release that leaves other holds.
pub spec fn is_partial_release(events: [Event], now: Int) -> Bool {
  findings.subject_of(events, now) is some(resource)
    and events[now].action is :release(_)
    and history.released_at(events, now + 1, resource) is none
}

// Whether an event gives, moves or drops a hold.
pub spec fn changes_holds(events: [Event], now: Int) -> Bool {
  history.is_resource(events, now)
    or findings.subject_of(events, now) is some(resource)
      and history.moves_holds(events, now, resource)
      and history.released_at(events, now, resource) is none
}

pub spec fn has_the_same_ids(ledger: Ledger, was: Ledger) -> Bool {
  every id: Owner { thing_of(ledger, id) == thing_of(was, id) }
}

// Whether the ids stand for what they did, apart from a new one for the event at `now`.
pub spec fn keeps_ids(ledger: Ledger, was: Ledger, now: Int) -> Bool {
  every id: Owner {
    thing_of(ledger, id) == thing_of(was, id)
      or thing_of(was, id) is none and thing_of(ledger, id) == now
  }
}

// Whether the ids are of the event's resource and of the one that acts.
pub spec fn are_acting(
  resource: ResourceId,
  actor: Owner,
  ledger: Ledger,
  events: [Event],
  now: Int,
) -> Bool {
  ledger.has(:resource(resource))
    and thing_of(ledger, :resource(resource)) == findings.subject_of(events, now)
    and ledger.has(actor)
    and thing_of(ledger, actor) == findings.actor_of(events, now)
}

// Whether the pending borrows are the ones that are watched.
pub spec fn has_its_watch(borrows: Borrows, ledger: Ledger, events: [Event], now: Int) -> Bool {
  opaque
  (every resource: ResourceId {
    every began: Size {
      if borrows.watcher(resource, began) is some(borrower) {
        findings.is_pending(events, now, began)
          and are_acting(resource, borrower, ledger, events, began)
      }
    }
  })
    and every began: Size {
      if findings.is_pending(events, now, began) {
        any resource: ResourceId { borrows.watcher(resource, began) is not none }
      }
    }
}

// Whether each hold of a living owner still is one, unless it's on one of these resources.
pub spec fn affects_only(ledger: Ledger, was: Ledger, resources: [ResourceId]) -> Bool {
  every id: ResourceId {
    every hold: HoldEntry {
      if was.has_hold(id, hold) and was.is_living(hold.owner) {
        resources.has(id) or ledger.has_hold(id, hold) and ledger.is_living(hold.owner)
      }
    }
  }
}

// Whether these resources are ownerless, and no others have become so.
pub spec fn leaves_ownerless(ledger: Ledger, was: Ledger, resources: [ResourceId]) -> Bool {
  every id: ResourceId {
    if resources.has(id) {
      ledger.is_ownerless(id)
    } else {
      if ledger.is_ownerless(id) { was.is_ownerless(id) }
    }
  }
}

// Whether the event leaves these resources ownerless, and no other whose borrows are watched.
pub spec fn are_left_ownerless(
  resources: [ResourceId],
  borrows: Borrows,
  events: [Event],
  now: Int,
) -> Bool {
  opaque
  every id: ResourceId {
    every began: Size {
      if borrows.watcher(id, began) is not none {
        findings.subject_of(events, began) is some(resource)
          and findings.is_ownerless(events, now + 1, resource) == resources.has(id)
      }
    }
  }
}

// Whether the watch is as it was, but for the borrow that an event begins in time or gives back.
pub spec fn follows_borrowing(
  after: Borrows,
  borrows: Borrows,
  ledger: Ledger,
  events: [Event],
  now: Size,
) -> Bool {
  (every resource: ResourceId {
    every began: Size {
      if began != now {
        after.watcher(resource, began)
          == if findings.gives_back(events, now, began) {
            none
          } else {
            borrows.watcher(resource, began)
          }
      } else {
        if after.watcher(resource, now) is some(borrower) {
          are_acting(resource, borrower, ledger, events, now)
        }
      }
    }
  })
    and findings.is_pending(events, now + 1, now)
      == any resource: ResourceId { after.watcher(resource, now) is not none }
}
