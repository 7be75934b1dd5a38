// Describes the ledger's resources and the graph's groups in the trace's own names and places.

part proofs/describe

import ./events { Event, Step }
import ./graph { Graph }
import ./history
import ./hold_stack { HoldEntry }
import ./leaks { Class, Group }
import ./ledger { Ledger, ResourceId }
import ./mirror { is_final }
import ./paths
import ./report { Hold, Leak, LeakKind, Resource }
import ./rules

pub fn describe_resources(ledger: Ledger, events: [Event], classes: [Class]) -> List<Resource> {
  proved require is_final(ledger, events) and classes.size == ledger.resources.size
  claim result.size == classes.size
  claim every at, resource in result {
    resource.acquired == ledger.resources[at].acquired
      and resource.class == classes[at]
      and rules.is_described(resource, events)
      and rules.gives_its_holds(resource, events)
  }

  var resources = List<Resource>()
  for at, entry in ledger.resources {
    newest = ledger.newest_hold(ResourceId(at))
    resources.push(Resource {
      name: entry.name,
      class: classes[at],
      acquired: entry.acquired,
      origin: events[entry.acquired].place,
      owner: ledger.name_of(newest.owner),
      received_at: events[newest.since].place,
      holds: describe_holds(ledger, events, ResourceId(at)),
    })
  }

  resources
}

fn describe_holds(ledger: Ledger, events: [Event], resource: ResourceId) -> List<Hold> {
  proved require is_final(ledger, events) and ledger.has(:resource(resource))
  spec real = history.holds_on(events, events.size, ledger.resources[Int(resource)].acquired)
  claim result.size == real.size
    and every nth, hold in result { rules.is_hold(hold, real[nth], events) }

  remaining = ledger.holds_on(resource)
  proof holds_are_listed(ledger, events, resource, remaining)
  remaining.map(hold => describe_hold(ledger, events, hold))
}

fn describe_hold(ledger: Ledger, events: [Event], hold: HoldEntry) -> Hold {
  proved require is_final(ledger, events) and ledger.has(hold.owner) and hold.since < events.size
  proved require mirror.thing_of(ledger, hold.owner) == history.receiver(events, hold.since)
  claim rules.is_hold(result, hold.since, events)

  Hold {
    owner: ledger.name_of(hold.owner),
    given: Step { index: hold.since, event: events[hold.since] },
    owner_ended: ledger.end_of(hold.owner).map(index => Step { index, event: events[index] }),
  }
}

pub fn describe_leaks(graph: Graph, resources: [Resource], groups: [Group]) -> List<Leak> {
  proved require are_reported(resources, graph)
    and every group in groups { group.is_leak(graph.holders, classes_of(resources)) }
  claim every leak in result {
    rules.is_whole(leak, resources, graph.events) and rules.is_diagnosed(leak, graph.events)
  }

  claim every at, resource in resources {
    rules.times_listed(result, resource) == groups.sum(group => group.times_listed(at))
  }

  groups.map(group => describe_leak(graph, resources, group))
}

fn describe_leak(graph: Graph, resources: [Resource], group: Group) -> Leak {
  proved require are_reported(resources, graph)
    and group.is_leak(graph.holders, classes_of(resources))
  claim rules.is_whole(result, resources, graph.events) by {
    picked_leak_is_whole(result, group, resources, graph)
  }

  claim rules.is_diagnosed(result, graph.events) by {
    kept_are_blameless(result.keeps_alive, group.kept, resources, graph)
  }

  claim every at, resource in resources {
    result.roots.count_of(resource) + result.keeps_alive.count_of(resource)
      == group.times_listed(at)
  } by {
    // Resources all differ, so each is listed as often as its position is.
    picking_keeps_counts(result.roots, group.roots, resources, at)

    // The same goes for what's kept alive.
    picking_keeps_counts(result.keeps_alive, group.kept, resources, at)
  }

  roots = group.roots.map(at => resources[at])
  proof picked_roots_are_roots(roots, group, resources, graph)
  (kind, index) = diagnose(roots, proof_only(graph.events))
  Leak {
    kind,
    roots,
    cause: Step { index, event: graph.events[index] },
    keeps_alive: group.kept.map(at => resources[at]),
  }
}

// Returns a leak's kind, and the index of its cause. A root's owner that hasn't ended can only be a
// member of its ring.
fn diagnose(roots: [Resource], events: ProofOnly<[Event]>) -> (LeakKind, Size) {
  proved require are_roots(roots, events)
  claim result.1 < events.size
  claim every root in roots {
    (result.0 is :ring) == history.is_in_ring(events, root.acquired)
  }

  claim if result.0 is :ring {
    rules.is_inner_hold(roots, result.1, events)
      and every later in result.1 + 1..events.size { not rules.is_inner_hold(roots, later, events) }
  } else {
    roots.size == 1 and history.forgotten_at(events, roots[0].acquired) == Int(result.1)
  }

  proof inner_holds_are_living(roots, events)
  if roots.filter_map(root => newest_living_hold(root)).max() is some(index) {
    return (:ring, index)
  }

  (:forgotten, roots[0].holds.last()?.owner_ended?.index else never)
}

// Returns the index of the event that gave the newest hold whose owner hasn't ended.
fn newest_living_hold(resource: Resource) -> Size? {
  resource.holds.last_where(hold => hold.owner_ended is none)?.given.index
}
