// What an audit finds, in the trace's own names and places.

part report_text, proofs/report

import ./events { Event, Step }
import ./findings
import ./graph { Graph }
import ./harms
import ./history
import ./holds { HoldEntry }
import ./leaks { Class, Group }
import ./ledger { Ledger, ResourceId }
import ./mirror { is_final }
import ./origins
import ./paths
import ./replay { BadTrace, Fault }
import ./rules

// One owner's hold on a resource, which that owner has yet to release.
pub data Hold {
  owner: Text,
  given: Step,         // The acquisition, retain or transfer that gave it to that owner.
  owner_ended: Step?,  // The event that closed or released that owner, if any has.
}

// A name can be used again, so it's `acquired`, the index of an event, that tells resources apart.
pub data Resource {
  name: Text,
  class: Class,
  acquired: Size,
  origin: Text,            // The place where it was acquired.
  owner: Text,             // Its last owner: that of its newest hold, or of the last to go.
  received_at: Text,       // The place where that owner got that hold.
  holds: List<Hold> = [],  // Those that remain, oldest first. A released resource has none.
}

pub type LeakKind = forgotten | ring

// A forgotten resource is the only root of its leak, and the cause is the event that ended its last
// owner. A ring's roots are all its members, and the cause is the event that gave the newest hold
// of a member on a member. Both lists are in order of acquisition.
pub data Leak { kind: LeakKind, roots: List<Resource>, cause: Step, keeps_alive: List<Resource> }

// The leaks whose first root was acquired at one place, in the order of those roots.
pub data Origin { place: Text, leaks: List<Leak> }

pub data Report {
  resources: List<Resource>,    // All of them, in order of acquisition.
  faults: List<Fault>,          // In order of occurrence.
  origins: List<Origin>,        // Of unaccepted leaks. The one that lost the most is first.
  accepted: List<Origin> = [],  // Of the accepted leaks, ordered in the same way.
}

// Whether there are no faults and every leak is accepted. What's still owned is not a leak.
pub fn Report.is_clean(self) -> Bool { @faults.is_empty() and @origins.is_empty() }

pub fn Report.count(self, class: Class) -> Int {
  @resources.count(resource => resource.class == class)
}

// Counts the resources that were lost to this origin: the roots, and all that they keep alive.
pub fn Origin.lost_count(self) -> Int {
  // No memory could hold enough to reach the limit, but a proof can't know that of an Origin that a
  // caller has built.
  claim result == min(@leaks.sum(leak => leak.roots.size + leak.keeps_alive.size), Int.max_value())

  var count = 0
  for leak in @leaks {
    count = count.saturating_add(leak.roots.size + leak.keeps_alive.size)
  }

  count
}

pub fn report_on(events: [Event], accepted_places: [Str]) -> Report fails BadTrace {
  claim fails == any at in 0..events.size { replay.is_refused(events, at) }
  claim if fails BadTrace(bad) { replay.is_first_refused(events, bad.step) }
  claim if succeeds { rules.are_the_acquisitions(result.resources, events) }
  claim if succeeds {
    every resource in result.resources {
      rules.is_described(resource, events)
        and rules.gives_its_holds(resource, events)
        and rules.is_classed(resource, events)
    }
  }

  claim if succeeds {
    every resource in result.resources {
      result.origins.sum(origin => rules.times_listed(origin.leaks, resource))
          + result.accepted.sum(origin => rules.times_listed(origin.leaks, resource))
        == if resource.class is :leaked { 1 } else { 0 }
    }
  }

  claim if succeeds {
    every origin in result.origins + result.accepted {
      every leak in origin.leaks {
        rules.is_whole(leak, result.resources, events) and rules.is_diagnosed(leak, events)
      }
    }
  }

  claim if succeeds {
    rules.are_grouped(result.origins) and rules.are_worst_first(result.origins)
  }

  claim if succeeds {
    rules.are_grouped(result.accepted) and rules.are_worst_first(result.accepted)
  }

  claim if succeeds { rules.are_set_apart(result, accepted_places) }

  claim if succeeds {
    replay.are_quoted(result.faults, events)
      and replay.as_findings(result.faults) == findings.all_before(events, events.size)
  }

  outcome = replay.replay(events)
  graph = Graph.new(outcome.ledger, events)
  sorting = leaks.sort_out(graph.standings, graph.holders)
  resources = describe_resources(outcome.ledger, events, sorting.classes)
  proof classes_are_true(resources, graph)
  found = describe_leaks(graph, resources, sorting.groups)
  (accepted, others) = origins.split_accepted(found, accepted_places)
  Report {
    resources,
    faults: outcome.faults,
    origins: origins.group_by_origin(others),
    accepted: origins.group_by_origin(accepted),
  }
}

fn describe_resources(ledger: Ledger, events: [Event], classes: [Class]) -> List<Resource> {
  proved require is_final(ledger, events) and classes.size == ledger.resources.size
  claim result.size == classes.size
  claim every at, resource in result {
    resource.acquired == ledger.resources[at].acquired
      and resource.class == classes[at]
      and rules.is_described(resource, events)
      and rules.gives_its_holds(resource, events)
  }

  var resources = List<Resource>()
  for at, entry in ledger.resources {
    resources.push(Resource {
      name: entry.name,
      class: classes[at],
      acquired: entry.acquired,
      origin: events[entry.acquired].place,
      owner: ledger.name_of(entry.owner),
      received_at: events[entry.owned_since].place,
      holds: describe_holds(ledger, events, ResourceId(at)),
    })
  }

  resources
}

fn describe_holds(ledger: Ledger, events: [Event], resource: ResourceId) -> List<Hold> {
  proved require is_final(ledger, events) and ledger.has(:resource(resource))
  spec real = history.holds_on(events, events.size, ledger.resources[Int(resource)].acquired)
  claim result.size == real.size
    and every nth, hold in result { rules.is_hold(hold, real[nth], events) }

  remaining = ledger.holds_on(resource)
  proof holds_are_listed(ledger, events, resource, remaining)
  remaining.map(hold => describe_hold(ledger, events, hold))
}

fn describe_hold(ledger: Ledger, events: [Event], hold: HoldEntry) -> Hold {
  proved require is_final(ledger, events) and ledger.has(hold.owner) and hold.since < events.size
  proved require mirror.thing_of(ledger, hold.owner) == history.receiver(events, hold.since)
  claim rules.is_hold(result, hold.since, events)

  Hold {
    owner: ledger.name_of(hold.owner),
    given: Step { index: hold.since, event: events[hold.since] },
    owner_ended: ledger.end_of(hold.owner).map(index => Step { index, event: events[index] }),
  }
}

fn describe_leaks(graph: Graph, resources: [Resource], groups: [Group]) -> List<Leak> {
  proved require are_reported(resources, graph)
    and every group in groups { group.is_leak(graph.holders, classes_of(resources)) }
  claim every leak in result {
    rules.is_whole(leak, resources, graph.events) and rules.is_diagnosed(leak, graph.events)
  }

  claim every at, resource in resources {
    rules.times_listed(result, resource) == groups.sum(group => group.times_listed(at))
  }

  groups.map(group => describe_leak(graph, resources, group))
}

fn describe_leak(graph: Graph, resources: [Resource], group: Group) -> Leak {
  proved require are_reported(resources, graph)
    and group.is_leak(graph.holders, classes_of(resources))
  claim rules.is_whole(result, resources, graph.events) by {
    picked_leak_is_whole(result, group, resources, graph)
  }

  claim rules.is_diagnosed(result, graph.events) by {
    kept_are_blameless(result.keeps_alive, group.kept, resources, graph)
  }

  claim every at, resource in resources {
    result.roots.count_of(resource) + result.keeps_alive.count_of(resource)
      == group.times_listed(at)
  } by {
    // Resources all differ, so each is listed as often as its position is.
    picking_keeps_counts(result.roots, group.roots, resources, at)

    // The same goes for what's kept alive.
    picking_keeps_counts(result.keeps_alive, group.kept, resources, at)
  }

  roots = group.roots.map(at => resources[at])
  proof picked_roots_are_roots(roots, group, resources, graph)
  (kind, index) = diagnose(roots, proof_only(graph.events))
  Leak {
    kind,
    roots,
    cause: Step { index, event: graph.events[index] },
    keeps_alive: group.kept.map(at => resources[at]),
  }
}

// Returns a leak's kind, and the index of its cause. A root's owner that hasn't ended can only be a
// member of its ring.
fn diagnose(roots: [Resource], events: ProofOnly<[Event]>) -> (LeakKind, Size) {
  proved require are_roots(roots, events)
  claim result.1 < events.size
  claim every root in roots {
    (result.0 is :ring) == history.is_in_ring(events, root.acquired)
  }

  claim if result.0 is :ring {
    rules.is_inner_hold(roots, result.1, events)
      and every later in result.1 + 1..events.size { not rules.is_inner_hold(roots, later, events) }
  } else {
    roots.size == 1 and history.forgotten_at(events, roots[0].acquired) == Int(result.1)
  }

  proof inner_holds_are_living(roots, events)
  if roots.filter_map(root => newest_living_hold(root)).max() is some(index) {
    return (:ring, index)
  }

  (:forgotten, roots[0].holds.last()?.owner_ended?.index else never)
}

// Returns the index of the event that gave the newest hold whose owner hasn't ended.
fn newest_living_hold(resource: Resource) -> Size? {
  resource.holds.last_where(hold => hold.owner_ended is none)?.given.index
}
