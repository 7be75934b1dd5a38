// Lemmas that turn facts about holders, by position, into facts about the trace.
part of report

// Whether the ledger has replayed the whole trace.
spec fn is_final(ledger: Ledger, events: [Event]) -> Bool {
  ledger.is_before(events.size)
    and mirror.mirrors(ledger, events, events.size)
    and mirror.has_its_holds(ledger, events, events.size)
    and events.size <= max_events
}

// There's only one way to put a resource's holds in order.
proof fn holds_are_listed(ledger: Ledger, events: [Event], id: ResourceId, listed: [HoldEntry]) {
  require is_final(ledger, events), ledger.has(:resource(id))
  require holds.are_in_order(listed),
    every hold: HoldEntry { listed.has(hold) == ledger.has_hold(id, hold) }

  spec real = history.holds_on(events, events.size, ledger.resources[Int(id)].acquired)
  claim listed.size == real.size and every nth, hold in listed {
    hold.since == real[nth]
      and ledger.has(hold.owner)
      and mirror.thing_of(ledger, hold.owner) == history.receiver(events, hold.since)
  }

  mirror.holds_agree(ledger, events, events.size, id)
  same_members_sorted(listed.map(hold => Int(hold.since)), real, (a, b) => a < b)
}

// Whether the holders say what the trace does.
spec fn are_the_holders(holders: [List<Size>], entries: [ResourceEntry], events: [Event]) -> Bool {
  paths.is_graph(holders)
    and holders.size == entries.size
    and (every at, entry in entries {
      history.is_resource(events, entry.acquired)
        and every earlier in 0..at { entries[earlier].acquired < entry.acquired }
    })
    and (every thing in 0..events.size {
      if history.is_resource(events, thing) {
        any entry in entries { entry.acquired == thing }
      }
    })
    and every upper, top in entries {
      every lower, entry in entries {
        paths.has_edge(holders, lower, upper)
          == history.holds_directly(events, top.acquired, entry.acquired)
      }
    }
}

spec fn are_the_standings(
  standings: [Standing],
  entries: [ResourceEntry],
  events: [Event],
) -> Bool {
  standings.size == entries.size
    and every at, entry in entries { is_standing(standings[at], entry.acquired, events) }
}

spec fn is_standing(standing: Standing, resource: Int, events: [Event]) -> Bool {
  (standing is :released) == not history.is_unreleased(events, resource)
    and (standing is :in_open_scope) == history.is_in_open_scope(events, resource)
}

// Whether a thing in the trace is one of the entries, and holds another.
spec fn is_above(holders: [List<Size>], entries: [ResourceEntry], thing: Int, lower: Int) -> Bool {
  any upper, top in entries { top.acquired == thing and leaks.holds(holders, upper, lower) }
}

proof fn hops_agree(
  holders: [List<Size>],
  entries: [ResourceEntry],
  events: [Event],
  thing: Int,
  lower: Int,
  hops: Int,
) {
  require are_the_holders(holders, entries, events), 0 <= lower < holders.size
  require history.holds_within(events, thing, entries[lower].acquired, hops)
  claim is_above(holders, entries, thing, lower)
  decreases max(hops, 0)

  prove every upper, top in entries {
    every middle, next in entries {
      if hops > 0
          and history.holds_directly(events, top.acquired, next.acquired)
          and history.holds_within(events, next.acquired, entries[lower].acquired, hops - 1) {
        leaks.holds(holders, upper, lower)
      }
    }
  } by {
    hops_agree(holders, entries, events, next.acquired, lower, hops - 1)
    paths.leads_on(holders, lower, middle, upper)
  }
}

proof fn path_is_real(
  holders: [List<Size>],
  entries: [ResourceEntry],
  events: [Event],
  upper: Int,
  lower: Int,
) {
  require are_the_holders(holders, entries, events),
    0 <= lower < holders.size,
    0 <= upper < holders.size
  require leaks.holds(holders, upper, lower)

  spec thing = entries[lower].acquired
  claim history.holds(events, entries[upper].acquired, thing)

  prove every at, uppers in holders {
    every other in uppers {
      if history.holds(events, entries[at].acquired, thing) {
        history.holds(events, entries[other].acquired, thing)
      }
    }
  } by {
    history.holds_through(events, entries[other].acquired, entries[at].acquired, thing)
  }

  paths.stays_marked(
    holders,
    entries.map(entry => history.holds(events, entry.acquired, thing)),
    lower,
    upper,
  )
}

proof fn holding_agrees(holders: [List<Size>], entries: [ResourceEntry], events: [Event]) {
  require are_the_holders(holders, entries, events)
  claim agree_on_holding(holders, entries, events)

  prove every lower, entry in entries {
    every thing in 0..events.size {
      if history.holds(events, thing, entry.acquired) { is_above(holders, entries, thing, lower) }
    }
  } by {
    prove every hops: paths.Hops {
      if history.holds_within(events, thing, entry.acquired, hops.count) {
        is_above(holders, entries, thing, lower)
      }
    } by {
      hops_agree(holders, entries, events, thing, lower, hops.count)
    }
  }

  prove every upper, top in entries {
    every lower, entry in entries {
      leaks.holds(holders, upper, lower) == history.holds(events, top.acquired, entry.acquired)
    }
  } by {
    if leaks.holds(holders, upper, lower) { path_is_real(holders, entries, events, upper, lower) }
  }
}

spec fn classes_of(resources: [Resource]) -> [Class] { resources.map(resource => resource.class) }

// Whether the resources are the entries, in the same order.
spec fn are_of_entries(resources: [Resource], entries: [ResourceEntry]) -> Bool {
  resources.size == entries.size
    and every at, resource in resources { resource.acquired == entries[at].acquired }
}

spec fn agree_on_holding(holders: [List<Size>], entries: [ResourceEntry], events: [Event]) -> Bool {
  are_the_holders(holders, entries, events)
    and every upper, top in entries {
      every lower, entry in entries {
        leaks.holds(holders, upper, lower) == history.holds(events, top.acquired, entry.acquired)
      }
    }
    and every lower, entry in entries {
      every thing in 0..events.size {
        if history.holds(events, thing, entry.acquired) { is_above(holders, entries, thing, lower) }
      }
    }
}

spec fn are_reported(resources: [Resource], entries: [ResourceEntry], events: [Event]) -> Bool {
  are_of_entries(resources, entries) and every resource in resources {
    rules.gives_its_holds(resource, events) and rules.is_classed(resource, events)
  }
}

proof fn classes_agree(
  resources: [Resource],
  standings: [Standing],
  holders: [List<Size>],
  entries: [ResourceEntry],
  events: [Event],
) {
  require agree_on_holding(holders, entries, events),
    are_the_standings(standings, entries, events),
    are_of_entries(resources, entries)
  require every at, resource in resources {
    (resource.class is :released) == (standings[at] is :released)
      and (resource.class is :owned) == any top, standing in standings {
        standing is :in_open_scope and leaks.holds(holders, top, at)
      }
  }

  claim every resource in resources { rules.is_classed(resource, events) }
}

proof fn roots_agree(holders: [List<Size>], entries: [ResourceEntry], events: [Event]) {
  require agree_on_holding(holders, entries, events)
  claim every at, entry in entries {
    leaks.is_root(holders, at) == history.is_root(events, entry.acquired)
  }

  claim every at, entry in entries {
    every limit, first in entries {
      leaks.is_held_before(holders, at, limit)
        == history.is_held_before(events, entry.acquired, first.acquired)
    }
  }
}

// Only a resource with a living owner can be held by another.
proof fn held_has_an_owner(
  holders: [List<Size>],
  entries: [ResourceEntry],
  events: [Event],
  at: Int,
) {
  require are_the_holders(holders, entries, events), 0 <= at < holders.size
  claim history.has_living_owner(events, events.size, entries[at].acquired)
    or every upper in 0..holders.size {
      if leaks.holds(holders, upper, at) { upper == at }
    }

  if holders[at].first() is some(holder) {
    prove paths.has_edge(holders, at, holder)
      and history.holds_directly(events, entries[holder].acquired, entries[at].acquired)
  } else {
    prove every upper in 0..holders.size {
      if leaks.holds(holders, upper, at) { upper == at }
    } by {
      paths.stops_at(holders, at, upper)
    }
  }
}

proof fn kept_are_blameless(
  kept: [Resource],
  positions: [Size],
  holders: [List<Size>],
  entries: [ResourceEntry],
  resources: [Resource],
  events: [Event],
) {
  require agree_on_holding(holders, entries, events), are_of_entries(resources, entries)
  require are_picked(kept, positions, resources),
    every at in positions { not leaks.is_root(holders, at) }
  claim every nth, held in kept {
    history.forgotten_at(events, held.acquired) is none
      and not history.is_root(events, held.acquired)
  } by {
    held_has_an_owner(holders, entries, events, positions[nth])
  }
}

// Whether a root's living owners are just the roots that hold it, and it has one just if it's in a
// ring. If it has none, it's the only root.
spec fn is_among_roots(root: Resource, roots: [Resource], events: [Event]) -> Bool {
  is_held = any hold in root.holds { hold.owner_ended is none }
  rules.gives_its_holds(root, events)
    and (every hold in root.holds {
      (hold.owner_ended is none) == any other in roots {
        history.receiver(events, hold.given.index) == Int(other.acquired)
      }
    })
    and is_held == history.is_in_ring(events, root.acquired)
    and (is_held
      or roots.size == 1
        and root.holds.last()?.owner_ended is some(end)
        and history.forgotten_at(events, root.acquired) == Int(end.index))
}

spec fn are_roots(roots: [Resource], events: [Event]) -> Bool {
  roots.size > 0 and every root in roots { is_among_roots(root, roots, events) }
}

// The newest hold of a member on a member is the newest living hold on one of them.
proof fn inner_holds_are_living(roots: [Resource], events: [Event]) {
  require are_roots(roots, events)
  claim every root in roots {
    if newest_living_hold(root) is some(newest) { rules.is_inner_hold(roots, newest, events) }
  }

  claim every given in 0..events.size {
    if rules.is_inner_hold(roots, given, events) {
      any root in roots { newest_living_hold(root) is some(newest) and given <= newest }
    }
  }

  prove every root in roots {
    every hold in root.holds {
      if hold.owner_ended is none {
        newest_living_hold(root) is some(newest) and hold.given.index <= newest
      }
    }
  }
}

proof fn root_has_its_owners(root: Resource, roots: [Resource], events: [Event]) {
  spec thing = root.acquired

  require rules.gives_its_holds(root, events),
    history.is_unreleased(events, thing),
    not history.is_in_open_scope(events, thing)
  require every other in roots {
    history.is_unreleased(events, other.acquired) and history.holds(events, thing, other.acquired)
  }

  require every upper in 0..events.size {
    if history.holds_directly(events, upper, thing) {
      any other in roots { other.acquired == upper }
    }
  }

  require roots.size == 1 or history.has_living_owner(events, events.size, thing)

  claim is_among_roots(root, roots, events)

  history.holds_keep_alive(events, events.size, thing)
  prove every hold in root.holds {
    history.receiver(events, hold.given.index) is some(owner)
      and (hold.owner_ended is none) == history.holds_directly(events, owner, thing)
  }

  prove every nth, given in history.holds_on(events, events.size, thing) {
    root.holds[nth].given.index == given
  }

  prove history.is_in_ring(events, thing) == history.has_living_owner(events, events.size, thing)
}

proof fn picked_roots_are_roots(
  roots: [Resource],
  group: Group,
  holders: [List<Size>],
  entries: [ResourceEntry],
  resources: [Resource],
  events: [Event],
) {
  require holders.size <= Size.largest()  // So that each position is a Size.
  require agree_on_holding(holders, entries, events), are_reported(resources, entries, events)
  require group.is_leak(holders, classes_of(resources)), are_picked(roots, group.roots, resources)
  claim are_roots(roots, events)

  prove every at in group.roots {
    history.is_unreleased(events, entries[at].acquired)
      and not history.is_in_open_scope(events, entries[at].acquired)
  } by {
    // A root has leaked.
    prove group.has(at) and classes_of(resources)[at] is :leaked and resources[at].class is :leaked

    // It holds itself, so an open scope's hold on it would have made it owned.
    history.holds_itself(events, entries[at].acquired)
  }

  prove every nth, root in roots { is_among_roots(root, roots, events) } by {
    at = group.roots[nth]
    prove every upper, top in entries {
      if history.holds_directly(events, top.acquired, root.acquired) {
        any other in roots { other.acquired == top.acquired }
      }
    } by {
      paths.edge_leads(holders, at, upper)
      prove group.roots.has(upper)
    }

    prove every i, other in roots {
      leaks.holds(holders, at, group.roots[i])
        and leaks.holds(holders, group.roots[i], at)
        and history.holds(events, root.acquired, other.acquired)
    }

    held_has_an_owner(holders, entries, events, at)
    prove leaks.holds(holders, group.roots[0], at)
      and leaks.holds(holders, group.roots[roots.size - 1], at)
    root_has_its_owners(root, roots, events)
  }
}

// Whether the items are the resources at these positions.
spec fn are_picked(items: [Resource], positions: [Size], resources: [Resource]) -> Bool {
  items.size == positions.size
    and every i, at in positions { at < resources.size and items[i] == resources[at] }
}

proof fn picking_keeps_counts(
  items: [Resource],
  positions: [Size],
  resources: [Resource],
  at: Size,
) {
  require are_picked(items, positions, resources), at < resources.size
  require every other, resource in resources { other == at or resource != resources[at] }
  claim items.count_of(resources[at]) == positions.count_of(at)

  if items.size > 0 {
    picking_keeps_counts(items[..items.size - 1], positions[..items.size - 1], resources, at)
  }
}

proof fn picked_leak_is_whole(
  leak: Leak,
  group: Group,
  holders: [List<Size>],
  entries: [ResourceEntry],
  resources: [Resource],
  events: [Event],
) {
  require holders.size <= Size.largest()  // So that each position is a Size.
  require agree_on_holding(holders, entries, events),
    are_of_entries(resources, entries),
    group.is_leak(holders, classes_of(resources))
  require are_picked(leak.roots, group.roots, resources),
    are_picked(leak.keeps_alive, group.kept, resources)
  claim rules.is_whole(leak, resources, events)

  roots_agree(holders, entries, events)
  prove every at, resource in resources {
    leak.roots.has(resource) == group.roots.has(at)
      and leak.keeps_alive.has(resource) == group.kept.has(at)
  }

  // The leak and the group agree on each resource's class, and on which root is first.
  prove (every at, resource in resources { classes_of(resources)[at] == resource.class })
    and leak.roots[0].acquired == entries[group.roots[0]].acquired

  // So what the group says of each root and each resource carries over.
  prove every nth, root in leak.roots {
    every at, resource in resources {
      group.roots.has(at) == history.holds(events, resource.acquired, root.acquired)
        and group.has(at)
          == (resource.class is :leaked
            and history.holds(events, root.acquired, resource.acquired)
            and not history.is_held_before(events, resource.acquired, leak.roots[0].acquired))
    }
  } by {
    // The same resources hold each other.
    prove leaks.holds(holders, group.roots[nth], at)
      == history.holds(events, root.acquired, resource.acquired)
  }
}

// Any origin has a root, which is listed and so is leaked.
pub proof fn an_origin_means_a_leak(origins: [Origin], resources: [Resource], events: [Event]) {
  require rules.are_grouped(origins)
  require every origin in origins {
    every leak in origin.leaks { rules.is_whole(leak, resources, events) }
  }

  require every resource in resources {
    origins.sum(origin => rules.times_listed(origin.leaks, resource))
      == if resource.class is :leaked { 1 } else { 0 }
  }

  claim origins.is_empty() == every resource in resources { resource.class is not :leaked }
}

// Whether each leaked resource is listed once, in a whole leak that's on the right side.
pub spec fn lists_its_leaks(found: Report, places: [Str], events: [Event]) -> Bool {
  rules.are_grouped(found.origins)
    and rules.are_set_apart(found, places)
    and (every origin in found.origins + found.accepted {
      every leak in origin.leaks {
        rules.is_whole(leak, found.resources, events) and rules.is_diagnosed(leak, events)
      }
    })
    and every resource in found.resources {
      found.origins.sum(origin => rules.times_listed(origin.leaks, resource))
          + found.accepted.sum(origin => rules.times_listed(origin.leaks, resource))
        == if resource.class is :leaked { 1 } else { 0 }
    }
}

// Whatever holds a leak's root is another of its roots, which that one holds in turn.
proof fn roots_are_to_blame(leak: Leak, resources: [Resource], events: [Event]) {
  require rules.is_whole(leak, resources, events), rules.are_the_acquisitions(resources, events)
  claim every root in leak.roots {
    resources.has(root) and root.class is :leaked and history.is_root(events, root.acquired)
  }
}

// A leak that isn't accepted has such a root, and any such root is in a leak that isn't.
pub proof fn an_origin_means_an_unaccepted_root(found: Report, places: [Str], events: [Event]) {
  require lists_its_leaks(found, places, events)
  require rules.are_the_acquisitions(found.resources, events)
  claim found.origins.is_empty()
    == every resource in found.resources { not rules.is_unaccepted_root(resource, places, events) }

  if found.origins.first() is some(origin) {
    leak = origin.leaks[0]
    prove rules.is_whole(leak, found.resources, events) and not rules.is_accepted(leak, places)
    prove every root in leak.roots {
      found.resources.has(root) and root.class is :leaked and history.is_root(events, root.acquired)
    } by {
      roots_are_to_blame(leak, found.resources, events)
    }
  }
}

pub proof fn accepted_roots_hold_the_rest(found: Report, places: [Str], events: [Event]) {
  require lists_its_leaks(found, places, events), found.origins.is_empty()
  require every resource in found.resources { rules.is_described(resource, events) }
  claim every resource in found.resources {
    if resource.class is :leaked { harms.is_held_from(places, events, resource.acquired) }
  }
}
