// Lemmas that carry what the replay has noted over one event.
part of mirror

// If the scopes that were closed are those that the event closes at first hand, or by a parent,
// they're those that are within its subject.
pub proof fn closes_within(
  was: Ledger,
  books: Ledger,
  events: [Event],
  now: Size,
  outermost: ScopeId,
  at: Int,
) {
  require has_its_things(was, events, now), was.has(:scope(outermost)), 0 <= at < books.scopes.size
  require books.is_after_closing(was, outermost, now)
  claim (books.scopes[at].closed is not none)
    == (was.scopes[at].closed is not none
      or history.is_within(events, was.scopes[at].opened, was.scopes[Int(outermost)].opened))
  decreases at

  if was.scopes[at].parent is some(outer) and Int(outer) < at {
    closes_within(was, books, events, now, outermost, Int(outer))
  }
}

pub proof fn ids_are_distinct(books: Ledger, events: [Event], now: Int) {
  require has_its_things(books, events, now)
  claim every a: Owner {
    every b: Owner {
      if books.has(a) and thing_of(books, a) == thing_of(books, b) { a == b }
    }
  }
}

pub proof fn loans_carry_over(
  lent: Borrows,
  after: Borrows,
  was: Ledger,
  books: Ledger,
  events: [Event],
  now: Size,
) {
  require has_its_loans(lent, was, events, now),
    keeps_ids(books, was, now),
    after.has_the_loans_of(lent)
  require now < events.size, events[now].action is not :borrow(_) | :give_back(_)
  claim has_its_loans(after, books, events, now + 1)
}

pub proof fn partings_carry_over(
  parted: Map<(ResourceId, Owner), Size>,
  was: Ledger,
  books: Ledger,
  events: [Event],
  now: Size,
) {
  require has_its_partings(parted, was, events, now), keeps_ids(books, was, now)
  require now < events.size, findings.parter(events, now) is none
  claim has_its_partings(parted, books, events, now + 1)
}

pub proof fn parting_is_noted(
  parted: Map<(ResourceId, Owner), Size>,
  after: Map<(ResourceId, Owner), Size>,
  was: Ledger,
  books: Ledger,
  events: [Event],
  now: Size,
  resource: ResourceId,
  former: Owner,
) {
  require has_its_partings(parted, was, events, now), has_its_things(was, events, now)
  require every id: Owner { thing_of(books, id) == thing_of(was, id) }
  require was.has(:resource(resource)),
    thing_of(was, :resource(resource)) == findings.subject_of(events, now)
  require was.has(former), thing_of(was, former) == findings.parter(events, now)
  require every key: (ResourceId, Owner) {
    after.get(key) == if key == (resource, former) { some(now) } else { parted.get(key) }
  }

  claim has_its_partings(after, books, events, now + 1)

  ids_are_distinct(was, events, now)
}

pub proof fn actor_has_its_loans(
  lent: Borrows,
  books: Ledger,
  events: [Event],
  now: Size,
  resource: ResourceId,
  actor: Owner,
) {
  require has_its_loans(lent, books, events, now), are_acting(resource, actor, books, events, now)
  claim findings.subject_of(events, now) is some(thing)
    and findings.actor_of(events, now) is some(who)
    and are_times(lent.outstanding_of(resource, actor), findings.loans(events, now, thing, who))
}

pub proof fn loan_is_noted(
  lent: Borrows,
  after: Borrows,
  books: Ledger,
  events: [Event],
  now: Size,
  resource: ResourceId,
  actor: Owner,
) {
  spec had = lent.outstanding_of(resource, actor)

  require has_its_loans(lent, books, events, now), has_its_things(books, events, now)
  require are_acting(resource, actor, books, events, now),
    after.differ_only_for(lent, resource, actor)
  require match events[now].action {
    :borrow(_) => after.outstanding_of(resource, actor) == had + [now]
    :give_back(_) => after.outstanding_of(resource, actor) == had[..max(had.size - 1, 0)]
    else => false
  }

  claim has_its_loans(after, books, events, now + 1)

  ids_are_distinct(books, events, now)
  actor_has_its_loans(lent, books, events, now, resource, actor)
}
