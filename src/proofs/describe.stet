// Lemmas that carry what the graph says of positions over to the resources that are at them.
part of describe

// There's only one way to put a resource's holds in order.
proof fn holds_are_listed(ledger: Ledger, events: [Event], id: ResourceId, listed: [HoldEntry]) {
  require is_final(ledger, events), ledger.has(:resource(id))
  require hold_stack.are_in_order(listed),
    every hold: HoldEntry { listed.has(hold) == ledger.has_hold(id, hold) }

  spec real = history.holds_on(events, events.size, ledger.resources[Int(id)].acquired)
  claim listed.size == real.size and every nth, hold in listed {
    hold.since == real[nth]
      and ledger.has(hold.owner)
      and mirror.thing_of(ledger, hold.owner) == history.receiver(events, hold.since)
  }

  mirror.holds_agree(ledger, events, events.size, id)
  same_members_sorted(listed.map(hold => Int(hold.since)), real, (a, b) => a < b)
}

spec fn classes_of(resources: [Resource]) -> [Class] { resources.map(resource => resource.class) }

// Whether the resources are the graph's, in the same order.
spec fn are_in_graph(resources: [Resource], graph: Graph) -> Bool {
  resources.size == graph.entries.size
    and every at, resource in resources { resource.acquired == graph.entries[at].acquired }
}

// Whether they also have the holds and the classes that the trace gives them.
spec fn are_reported(resources: [Resource], graph: Graph) -> Bool {
  are_in_graph(resources, graph) and every resource in resources {
    rules.gives_its_holds(resource, graph.events) and rules.is_classed(resource, graph.events)
  }
}

pub proof fn classes_are_true(resources: [Resource], graph: Graph) {
  require are_in_graph(resources, graph)
  require every at, resource in resources {
    (resource.class is :released) == (graph.standings[at] is :released)
      and (resource.class is :owned) == any top, standing in graph.standings {
        standing is :in_open_scope and leaks.holds(graph.holders, top, at)
      }
  }

  claim every resource in resources { rules.is_classed(resource, graph.events) }

  graph.paths_are_true()
}

proof fn kept_are_blameless(
  kept: [Resource],
  positions: [Size],
  resources: [Resource],
  graph: Graph,
) {
  require are_in_graph(resources, graph), are_picked(kept, positions, resources)
  require every at in positions { not leaks.is_root(graph.holders, at) }
  claim every nth, held in kept {
    history.forgotten_at(graph.events, held.acquired) is none
      and not history.is_root(graph.events, held.acquired)
  } by {
    graph.held_has_an_owner(positions[nth])
  }

  graph.roots_are_true()
}

// Whether a root's living owners are just the roots that hold it, and it has one just if it's in a
// ring. If it has none, it's the only root.
spec fn is_among_roots(root: Resource, roots: [Resource], events: [Event]) -> Bool {
  is_held = any hold in root.holds { hold.owner_ended is none }
  rules.gives_its_holds(root, events)
    and (every hold in root.holds {
      (hold.owner_ended is none) == any other in roots {
        history.receiver(events, hold.given.index) == Int(other.acquired)
      }
    })
    and is_held == history.is_in_ring(events, root.acquired)
    and (is_held
      or roots.size == 1
        and root.holds.last()?.owner_ended is some(end)
        and history.forgotten_at(events, root.acquired) == Int(end.index))
}

spec fn are_roots(roots: [Resource], events: [Event]) -> Bool {
  roots.size > 0 and every root in roots { is_among_roots(root, roots, events) }
}

// The newest hold of a member on a member is the newest living hold on one of them.
proof fn inner_holds_are_living(roots: [Resource], events: [Event]) {
  require are_roots(roots, events)
  claim every root in roots {
    if newest_living_hold(root) is some(newest) { rules.is_inner_hold(roots, newest, events) }
  }

  claim every given in 0..events.size {
    if rules.is_inner_hold(roots, given, events) {
      any root in roots { newest_living_hold(root) is some(newest) and given <= newest }
    }
  }

  prove every root in roots {
    every hold in root.holds {
      if hold.owner_ended is none {
        newest_living_hold(root) is some(newest) and hold.given.index <= newest
      }
    }
  }
}

proof fn root_has_its_owners(root: Resource, roots: [Resource], events: [Event]) {
  spec thing = root.acquired

  require rules.gives_its_holds(root, events),
    history.is_unreleased(events, thing),
    not history.is_in_open_scope(events, thing)
  require every other in roots {
    history.is_unreleased(events, other.acquired) and history.holds(events, thing, other.acquired)
  }

  require every upper in 0..events.size {
    if history.holds_directly(events, upper, thing) {
      any other in roots { other.acquired == upper }
    }
  }

  require roots.size == 1 or history.has_living_owner(events, events.size, thing)

  claim is_among_roots(root, roots, events)

  history.holds_keep_alive(events, events.size, thing)
  prove every hold in root.holds {
    history.receiver(events, hold.given.index) is some(owner)
      and (hold.owner_ended is none) == history.holds_directly(events, owner, thing)
  }

  prove every nth, given in history.holds_on(events, events.size, thing) {
    root.holds[nth].given.index == given
  }

  prove history.is_in_ring(events, thing) == history.has_living_owner(events, events.size, thing)
}

proof fn picked_roots_are_roots(
  roots: [Resource],
  group: Group,
  resources: [Resource],
  graph: Graph,
) {
  spec events = graph.events

  require graph.holders.size <= Size.largest()  // So that each position is a Size.
  require are_reported(resources, graph)
  require group.is_leak(graph.holders, classes_of(resources)),
    are_picked(roots, group.roots, resources)

  claim are_roots(roots, events)

  graph.paths_are_true()
  prove every at in group.roots {
    history.is_unreleased(events, graph.entries[at].acquired)
      and not history.is_in_open_scope(events, graph.entries[at].acquired)
  } by {
    // A root has leaked.
    prove group.has(at) and classes_of(resources)[at] is :leaked and resources[at].class is :leaked

    // It holds itself, so an open scope's hold on it would have made it owned.
    history.holds_itself(events, graph.entries[at].acquired)
  }

  prove every nth, root in roots { is_among_roots(root, roots, events) } by {
    at = group.roots[nth]
    prove every upper, top in graph.entries {
      if history.holds_directly(events, top.acquired, root.acquired) {
        any other in roots { other.acquired == top.acquired }
      }
    } by {
      // An owner of a root holds it, and so is a root too.
      paths.edge_leads(graph.holders, at, upper)
      prove group.roots.has(upper)
    }

    prove every i, other in roots {
      leaks.holds(graph.holders, at, group.roots[i])
        and leaks.holds(graph.holders, group.roots[i], at)
        and history.holds(events, root.acquired, other.acquired)
    }

    graph.held_has_an_owner(at)
    prove leaks.holds(graph.holders, group.roots[0], at)
      and leaks.holds(graph.holders, group.roots[roots.size - 1], at)
    root_has_its_owners(root, roots, events)
  }
}

// Whether the items are the resources at these positions.
spec fn are_picked(items: [Resource], positions: [Size], resources: [Resource]) -> Bool {
  items.size == positions.size
    and every i, at in positions { at < resources.size and items[i] == resources[at] }
}

proof fn picking_keeps_counts(
  items: [Resource],
  positions: [Size],
  resources: [Resource],
  at: Size,
) {
  require are_picked(items, positions, resources), at < resources.size
  require every other, resource in resources { other == at or resource != resources[at] }
  claim items.count_of(resources[at]) == positions.count_of(at)

  if items.size > 0 {
    picking_keeps_counts(items[..items.size - 1], positions[..items.size - 1], resources, at)
  }
}

proof fn picked_leak_is_whole(leak: Leak, group: Group, resources: [Resource], graph: Graph) {
  spec events = graph.events

  require graph.holders.size <= Size.largest()  // So that each position is a Size.
  require are_in_graph(resources, graph), group.is_leak(graph.holders, classes_of(resources))
  require are_picked(leak.roots, group.roots, resources),
    are_picked(leak.keeps_alive, group.kept, resources)

  claim rules.is_whole(leak, resources, events)

  graph.paths_are_true()
  graph.roots_are_true()
  prove every at, resource in resources {
    leak.roots.has(resource) == group.roots.has(at)
      and leak.keeps_alive.has(resource) == group.kept.has(at)
  }

  // The leak and the group agree on each resource's class, and on which root is first.
  prove (every at, resource in resources { classes_of(resources)[at] == resource.class })
    and leak.roots[0].acquired == graph.entries[group.roots[0]].acquired

  // So what the group says of each root and each resource carries over.
  prove every nth, root in leak.roots {
    every at, resource in resources {
      group.roots.has(at) == history.holds(events, resource.acquired, root.acquired)
        and group.has(at)
          == (resource.class is :leaked
            and history.holds(events, root.acquired, resource.acquired)
            and not history.is_held_before(events, resource.acquired, leak.roots[0].acquired))
    }
  } by {
    // The same resources hold each other.
    prove leaks.holds(graph.holders, group.roots[nth], at)
      == history.holds(events, root.acquired, resource.acquired)
  }
}
