// Lemmas that turn facts about holders, by position, into facts about the trace.
part of report

// Whether the ledger has replayed the whole trace.
spec fn is_final(books: Ledger, events: [Event]) -> Bool {
  books.is_before(events.size) and mirror.mirrors(books, events, events.size)
}

// Whether the holders say what the trace does.
spec fn are_the_holders(holders: [Holder], entries: [ledger.Resource], events: [Event]) -> Bool {
  leaks.are_sound(holders)
    and holders.size == entries.size
    and (every at, entry in entries {
      every earlier in 0..at { entries[earlier].acquired < entry.acquired }
    })
    and every at, entry in entries { is_holder(holders[at], entry.acquired, entries, events) }
}

spec fn is_holder(
  holder: Holder,
  resource: Int,
  entries: [ledger.Resource],
  events: [Event],
) -> Bool {
  (holder is :released) == not history.is_unreleased(events, resource)
    and (holder is :open_scope) == history.is_in_open_scope(events, resource)
    and (holder is :ended_owner) == (history.forgotten_at(events, resource) is not none)
    and if holder is :resource(other) {
      other < entries.size and history.holder_of(events, resource) == Int(entries[other].acquired)
    } else {
      history.holder_of(events, resource) is none
    }
}

proof fn hops_agree(
  holders: [Holder],
  entries: [ledger.Resource],
  events: [Event],
  from: Int,
  hops: Int,
) {
  require are_the_holders(holders, entries, events), 0 <= from < holders.size

  spec to = chains.after(leaks.links(holders), from, hops)
  claim 0 <= to < entries.size
    and entries[to].acquired == history.above(events, entries[from].acquired, hops)

  if hops > 0 {
    hops_agree(holders, entries, events, leaks.links(holders)[from], hops - 1)
  }
}

proof fn holding_agrees(holders: [Holder], entries: [ledger.Resource], events: [Event]) {
  require are_the_holders(holders, entries, events)
  claim agree_on_holding(holders, entries, events)

  prove every upper, top in entries {
    every lower, entry in entries {
      leaks.holds(holders, upper, lower) == history.holds(events, top.acquired, entry.acquired)
    }
  } by {
    prove every hops: chains.Hops {
      (chains.after(leaks.links(holders), lower, hops.count) == upper)
        == (history.above(events, entry.acquired, hops.count) == top.acquired)
    } by {
      hops_agree(holders, entries, events, lower, hops.count)
    }
  }
}

// Whether the resources are the entries, in the same order.
spec fn are_of_entries(resources: [Resource], entries: [ledger.Resource]) -> Bool {
  resources.size == entries.size
    and every at, resource in resources { resource.acquired == entries[at].acquired }
}

spec fn agree_on_holding(holders: [Holder], entries: [ledger.Resource], events: [Event]) -> Bool {
  are_the_holders(holders, entries, events) and every upper, top in entries {
    every lower, entry in entries {
      leaks.holds(holders, upper, lower) == history.holds(events, top.acquired, entry.acquired)
    }
  }
}

// Whether the items are the resources at these positions.
spec fn are_picked(items: [Resource], positions: [Size], resources: [Resource]) -> Bool {
  items.size == positions.size
    and every i, at in positions { at < resources.size and items[i] == resources[at] }
}

proof fn picking_keeps_counts(
  items: [Resource],
  positions: [Size],
  resources: [Resource],
  at: Size,
) {
  require are_picked(items, positions, resources), at < resources.size
  require every other, resource in resources { other == at or resource != resources[at] }
  claim items.count_of(resources[at]) == positions.count_of(at)

  if items.size > 0 {
    picking_keeps_counts(items[..items.size - 1], positions[..items.size - 1], resources, at)
  }
}

proof fn picked_leak_is_whole(
  leak: Leak,
  group: Group,
  holders: [Holder],
  entries: [ledger.Resource],
  resources: [Resource],
  events: [Event],
) {
  require agree_on_holding(holders, entries, events),
    are_of_entries(resources, entries),
    group.is_leak(holders)
  require are_picked(leak.roots, group.roots, resources),
    are_picked(leak.keeps_alive, group.kept, resources)
  claim rules.is_whole(leak, resources, events)

  prove every at, resource in resources {
    leak.roots.has(resource) == group.roots.has(at)
      and leak.keeps_alive.has(resource) == group.kept.has(at)
  }
}

// Any origin has a root, which is listed and so is leaked.
pub proof fn an_origin_means_a_leak(origins: [Origin], resources: [Resource], events: [Event]) {
  require rules.are_grouped(origins)
  require every origin in origins {
    every leak in origin.leaks { rules.is_whole(leak, resources, events) }
  }

  require every resource in resources {
    origins.sum(origin => rules.times_listed(origin.leaks, resource))
      == if resource.class is :leaked { 1 } else { 0 }
  }

  claim origins.is_empty() == every resource in resources { resource.class is not :leaked }

  if origins.size > 0 {
    root = origins[0].leaks[0].roots[0]
    prove resources.has(root)
  }
}
