// The rules that a report has to keep, for `audit` to claim. They judge it by the trace alone.

import ./events { Event }
import ./history
import ./report { Resource }

// Whether there's one resource for each acquisition, in order, and no other.
pub spec fn are_the_acquisitions(resources: [Resource], events: [Event]) -> Bool {
  (every at, resource in resources {
    history.is_resource(events, resource.acquired)
      and every earlier in 0..at { resources[earlier].acquired < resource.acquired }
  })
    and every at in 0..events.size {
      if history.is_resource(events, at) {
        any resource in resources { resource.acquired == at }
      }
    }
}

// Whether a resource has the names and places that the trace gave it.
pub spec fn is_described(resource: Resource, events: [Event]) -> Bool {
  received = history.received_at(events, events.size, resource.acquired)
  events.get(resource.acquired) is some(acquisition)
    and resource.name == acquisition.subject
    and resource.origin == acquisition.place
    and events.get(received) is some(receipt)
    and resource.received_at == receipt.place
    and history.receiver(events, received) is some(owner)
    and events.get(owner) is some(beginning)
    and resource.owner == beginning.subject
}

// Whether it's called released just if the trace releases it, and owned just if an open scope holds
// it, however indirectly. That leaves the leaked ones.
pub spec fn is_classed(resource: Resource, events: [Event]) -> Bool {
  (resource.class is :released)
      == (any at in 0..events.size { history.releases(events, at, resource.acquired) })
    and (resource.class is :owned) == any top in 0..events.size {
      history.is_in_open_scope(events, top) and history.holds(events, top, resource.acquired)
    }
}
