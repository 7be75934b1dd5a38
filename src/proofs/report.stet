// Lemmas that turn facts about holders, by position, into facts about the trace.
part of report

// Whether the ledger has replayed the whole trace.
spec fn is_final(books: Ledger, events: [Event]) -> Bool {
  books.is_before(events.size) and mirror.mirrors(books, events, events.size)
}

// Whether the holders say what the trace does.
spec fn are_the_holders(
  holders: [List<Size>],
  entries: [ledger.Resource],
  events: [Event],
) -> Bool {
  paths.is_graph(holders)
    and holders.size == entries.size
    and (every at, entry in entries {
      history.is_resource(events, entry.acquired)
        and every earlier in 0..at { entries[earlier].acquired < entry.acquired }
    })
    and (every thing in 0..events.size {
      if history.is_resource(events, thing) {
        any entry in entries { entry.acquired == thing }
      }
    })
    and every upper, top in entries {
      every lower, entry in entries {
        paths.has_edge(holders, lower, upper)
          == history.holds_directly(events, top.acquired, entry.acquired)
      }
    }
}

proof fn holding_agrees(holders: [List<Size>], entries: [ledger.Resource], events: [Event]) {
  require are_the_holders(holders, entries, events)
  claim agree_on_holding(holders, entries, events)
}

spec fn classes_of(resources: [Resource]) -> [Class] { resources.map(resource => resource.class) }

// Whether the resources are the entries, in the same order.
spec fn are_of_entries(resources: [Resource], entries: [ledger.Resource]) -> Bool {
  resources.size == entries.size
    and every at, resource in resources { resource.acquired == entries[at].acquired }
}

spec fn agree_on_holding(
  holders: [List<Size>],
  entries: [ledger.Resource],
  events: [Event],
) -> Bool {
  are_the_holders(holders, entries, events) and every upper, top in entries {
    every lower, entry in entries {
      leaks.holds(holders, upper, lower) == history.holds(events, top.acquired, entry.acquired)
    }
  }
}

// Whether the items are the resources at these positions.
spec fn are_picked(items: [Resource], positions: [Size], resources: [Resource]) -> Bool {
  items.size == positions.size
    and every i, at in positions { at < resources.size and items[i] == resources[at] }
}

proof fn picking_keeps_counts(
  items: [Resource],
  positions: [Size],
  resources: [Resource],
  at: Size,
) {
  require are_picked(items, positions, resources), at < resources.size
  require every other, resource in resources { other == at or resource != resources[at] }
  claim items.count_of(resources[at]) == positions.count_of(at)

  if items.size > 0 {
    picking_keeps_counts(items[..items.size - 1], positions[..items.size - 1], resources, at)
  }
}

proof fn picked_leak_is_whole(
  leak: Leak,
  group: Group,
  holders: [List<Size>],
  entries: [ledger.Resource],
  resources: [Resource],
  events: [Event],
) {
  require agree_on_holding(holders, entries, events),
    are_of_entries(resources, entries),
    group.is_leak(holders, classes_of(resources))
  require are_picked(leak.roots, group.roots, resources),
    are_picked(leak.keeps_alive, group.kept, resources)
  claim rules.is_whole(leak, resources, events)

  prove every at, resource in resources {
    leak.roots.has(resource) == group.roots.has(at)
      and leak.keeps_alive.has(resource) == group.kept.has(at)
  }
}

// Any origin has a root, which is listed and so is leaked.
pub proof fn an_origin_means_a_leak(origins: [Origin], resources: [Resource], events: [Event]) {
  require rules.are_grouped(origins)
  require every origin in origins {
    every leak in origin.leaks { rules.is_whole(leak, resources, events) }
  }

  require every resource in resources {
    origins.sum(origin => rules.times_listed(origin.leaks, resource))
      == if resource.class is :leaked { 1 } else { 0 }
  }

  claim origins.is_empty() == every resource in resources { resource.class is not :leaked }

  if origins.size > 0 {
    root = origins[0].leaks[0].roots[0]
    prove resources.has(root)
  }
}
