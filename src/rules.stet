// The rules that a report has to keep, for `audit` to claim. They judge it by the trace alone.

import ./events { Event, Step }
import ./history
import ./report { Hold, Leak, Origin, Report, Resource }

// Whether there's one resource for each acquisition, in order, and no other.
pub spec fn are_the_acquisitions(resources: [Resource], events: [Event]) -> Bool {
  (every at, resource in resources {
    history.is_resource(events, resource.acquired)
      and every earlier in 0..at { resources[earlier].acquired < resource.acquired }
  })
    and every at in 0..events.size {
      if history.is_resource(events, at) {
        any resource in resources { resource.acquired == at }
      }
    }
}

// Whether a resource has the names and places that the trace gave it.
pub spec fn is_described(resource: Resource, events: [Event]) -> Bool {
  received = history.received_at(events, events.size, resource.acquired)
  events.get(resource.acquired) is some(acquisition)
    and resource.name == acquisition.subject
    and resource.origin == acquisition.place
    and events.get(received) is some(receipt)
    and resource.received_at == receipt.place
    and history.receiver(events, received) is some(owner)
    and events.get(owner) is some(beginning)
    and resource.owner == beginning.subject
}

// Whether a resource gives just the holds that the trace leaves on it, oldest first.
pub spec fn gives_its_holds(resource: Resource, events: [Event]) -> Bool {
  real = history.holds_on(events, events.size, resource.acquired)
  resource.holds.size == real.size
    and every nth, hold in resource.holds { is_hold(hold, real[nth], events) }
}

// Whether a hold is the one that this event gave, with its owner and that one's end.
pub spec fn is_hold(hold: Hold, given: Int, events: [Event]) -> Bool {
  is_step(hold.given, given, events)
    and history.receiver(events, given) is some(owner)
    and events.get(owner)?.subject == hold.owner
    and is_step(hold.owner_ended, history.ended_at(events, events.size, owner), events)
}

spec fn is_step(quoted: Step?, at: Int?, events: [Event]) -> Bool {
  if quoted is some(step) {
    at == Int(step.index) and events.get(step.index) == step.event
  } else {
    at is none
  }
}

// Whether it's called released just if the trace drops its last hold, and owned just if an open
// scope holds it, however indirectly. That leaves the leaked ones.
pub spec fn is_classed(resource: Resource, events: [Event]) -> Bool {
  (resource.class is :released)
      == (any at in 0..events.size { history.frees(events, at, resource.acquired) })
    and (resource.class is :owned) == any top in 0..events.size {
      history.is_in_open_scope(events, top) and history.holds(events, top, resource.acquired)
    }
}

spec fn lists(leak: Leak, resource: Resource) -> Bool {
  leak.roots.has(resource) or leak.keeps_alive.has(resource)
}

// Whether a leak has a root, and its roots are just what holds that one. So a ring is never split.
// It lists just the leaked resources that they hold, and that no earlier leak's roots do.
pub spec fn is_whole(leak: Leak, resources: [Resource], events: [Event]) -> Bool {
  leak.roots.size > 0
    and (every listed in leak.roots + leak.keeps_alive { resources.has(listed) })
    and every root in leak.roots {
      every resource in resources {
        leak.roots.has(resource) == history.holds(events, resource.acquired, root.acquired)
          and lists(leak, resource)
            == (resource.class is :leaked
              and history.holds(events, root.acquired, resource.acquired)
              and not history.is_held_before(events, resource.acquired, leak.roots[0].acquired))
      }
    }
}

// Whether the roots are one forgotten resource or else a ring, as the leak's kind says, with the
// right cause. What it keeps alive is neither, though it may be in a loop that the roots hold.
pub spec fn is_diagnosed(leak: Leak, events: [Event]) -> Bool {
  events.get(leak.cause.index) == leak.cause.event
    and (every root in leak.roots {
      (leak.kind is :ring) == history.is_in_ring(events, root.acquired)
    })
    and (every held in leak.keeps_alive {
      history.forgotten_at(events, held.acquired) is none
        and not history.is_root(events, held.acquired)
    })
    and match leak.kind {
      :forgotten => leak.roots.size == 1
        and history.forgotten_at(events, leak.roots[0].acquired) == Int(leak.cause.index)
      :ring => is_inner_hold(leak.roots, leak.cause.index, events)
        and every later in leak.cause.index + 1..events.size {
          not is_inner_hold(leak.roots, later, events)
        }
    }
}

// Whether an event gave one of the members a hold that remains on one of them.
pub spec fn is_inner_hold(members: [Resource], given: Int, events: [Event]) -> Bool {
  opaque
  (any member in members {
    history.holds_on(events, events.size, member.acquired).has(given)
  }) and any member in members { history.receiver(events, given) == Int(member.acquired) }
}

pub spec fn times_listed(leaks: [Leak], resource: Resource) -> Int {
  leaks.sum(leak => leak.roots.count_of(resource) + leak.keeps_alive.count_of(resource))
}

// Whether a report's leaks, accepted or not, list each leaked resource once, and no other at all.
pub spec fn lists_each_once(found: Report) -> Bool {
  every resource in found.resources {
    found.origins.sum(origin => times_listed(origin.leaks, resource))
        + found.accepted.sum(origin => times_listed(origin.leaks, resource))
      == if resource.class is :leaked { 1 } else { 0 }
  }
}

// Whether each place is one origin, with the leaks whose first root came from there.
pub spec fn are_grouped(origins: [Origin]) -> Bool {
  every at, origin in origins {
    origin.leaks.size > 0
      and (every leak in origin.leaks { leak.roots.first()?.origin == origin.place })
      and every earlier in 0..at { origins[earlier].place != origin.place }
  }
}

pub spec fn are_worst_first(origins: [Origin]) -> Bool {
  every at in 1..origins.size { origins[at - 1].lost_count() >= origins[at].lost_count() }
}

pub spec fn is_accepted(leak: Leak, places: [Str]) -> Bool {
  every root in leak.roots { places.has(root.origin) }
}

// Whether the leaks that a report gives as accepted are so, and none of its others is.
pub spec fn are_set_apart(found: Report, places: [Str]) -> Bool {
  (every origin in found.accepted {
    every leak in origin.leaks { is_accepted(leak, places) }
  })
    and every origin in found.origins {
      every leak in origin.leaks { not is_accepted(leak, places) }
    }
}

// Whether a resource is to blame for a leak, and came from none of these places.
pub spec fn is_unaccepted_root(resource: Resource, places: [Str], events: [Event]) -> Bool {
  resource.class is :leaked
    and history.is_root(events, resource.acquired)
    and not places.has(resource.origin)
}
