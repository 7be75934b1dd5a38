// Lemmas that turn facts about holders, by position, into facts about the trace.
part of report

// Whether the ledger has replayed the whole trace.
spec fn is_final(books: Ledger, events: [Event]) -> Bool {
  books.is_before(events.size) and mirror.mirrors(books, events, events.size)
}

// Whether the holders say what the trace does.
spec fn are_the_holders(holders: [Holder], entries: [ledger.Resource], events: [Event]) -> Bool {
  leaks.are_sound(holders)
    and holders.size == entries.size
    and (every at, entry in entries {
      every earlier in 0..at { entries[earlier].acquired < entry.acquired }
    })
    and every at, entry in entries { is_holder(holders[at], entry.acquired, entries, events) }
}

spec fn is_holder(
  holder: Holder,
  resource: Int,
  entries: [ledger.Resource],
  events: [Event],
) -> Bool {
  (holder is :released) == not history.is_unreleased(events, resource)
    and (holder is :open_scope) == history.is_in_open_scope(events, resource)
    and (holder is :ended_owner) == (history.forgotten_at(events, resource) is not none)
    and if holder is :resource(other) {
      other < entries.size and history.holder_of(events, resource) == Int(entries[other].acquired)
    } else {
      history.holder_of(events, resource) is none
    }
}

proof fn hops_agree(
  holders: [Holder],
  entries: [ledger.Resource],
  events: [Event],
  from: Int,
  hops: Int,
) {
  require are_the_holders(holders, entries, events), 0 <= from < holders.size

  spec to = chains.after(leaks.links(holders), from, hops)
  claim 0 <= to < entries.size
    and entries[to].acquired == history.above(events, entries[from].acquired, hops)

  if hops > 0 {
    hops_agree(holders, entries, events, leaks.links(holders)[from], hops - 1)
  }
}

proof fn holding_agrees(holders: [Holder], entries: [ledger.Resource], events: [Event]) {
  require are_the_holders(holders, entries, events)
  claim every upper, top in entries {
    every lower, entry in entries {
      leaks.holds(holders, upper, lower) == history.holds(events, top.acquired, entry.acquired)
    }
  } by {
    prove every hops: chains.Hops {
      (chains.after(leaks.links(holders), lower, hops.count) == upper)
        == (history.above(events, entry.acquired, hops.count) == top.acquired)
    } by {
      hops_agree(holders, entries, events, lower, hops.count)
    }
  }
}
