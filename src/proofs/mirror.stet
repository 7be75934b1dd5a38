// Lemmas that carry what the replay has noted over one event.
part of mirror

// Closing one scope, and then each whose parent is closed, closes just those that are within it.
pub proof fn closes_within(
  was: Ledger,
  ledger: Ledger,
  events: [Event],
  now: Size,
  outermost: ScopeId,
  at: Int,
) {
  require has_its_things(was, events, now),
    was.has(:scope(outermost)),
    0 <= at < ledger.scopes.entries.size
  require ledger.scopes.is_after_closing(was.scopes, outermost, now)
  claim (ledger.scopes.entries[at].closed is not none)
    == (was.scopes.entries[at].closed is not none
      or history.is_within(
        events,
        was.scopes.entries[at].opened,
        was.scopes.entries[Int(outermost)].opened,
      ))
  decreases at

  if was.scopes.entries[at].parent is some(outer) and Int(outer) < at {
    closes_within(was, ledger, events, now, outermost, Int(outer))
  }
}

pub proof fn ids_are_distinct(ledger: Ledger, events: [Event], now: Int) {
  require has_its_things(ledger, events, now)
  claim every a: Owner {
    every b: Owner {
      if ledger.has(a) and thing_of(ledger, a) == thing_of(ledger, b) { a == b }
    }
  }
}

pub proof fn borrows_carry_over(
  borrows: Borrows,
  after: Borrows,
  was: Ledger,
  ledger: Ledger,
  events: [Event],
  now: Size,
) {
  require has_its_borrows(borrows, was, events, now),
    keeps_ids(ledger, was, now),
    after.has_the_borrows_of(borrows)
  require now < events.size, events[now].action is not :borrow(_) | :give_back(_)
  claim has_its_borrows(after, ledger, events, now + 1)
}

pub proof fn actor_has_its_borrows(
  borrows: Borrows,
  ledger: Ledger,
  events: [Event],
  now: Size,
  resource: ResourceId,
  actor: Owner,
) {
  require has_its_borrows(borrows, ledger, events, now),
    are_acting(resource, actor, ledger, events, now)
  claim findings.subject_of(events, now) is some(thing)
    and findings.actor_of(events, now) is some(who)
    and are_times(
      borrows.outstanding_of(resource, actor),
      findings.outstanding(events, now, thing, who),
    )
}

pub proof fn borrow_is_noted(
  borrows: Borrows,
  after: Borrows,
  ledger: Ledger,
  events: [Event],
  now: Size,
  resource: ResourceId,
  actor: Owner,
) {
  spec had = borrows.outstanding_of(resource, actor)

  require has_its_borrows(borrows, ledger, events, now), has_its_things(ledger, events, now)
  require are_acting(resource, actor, ledger, events, now),
    after.differ_only_for(borrows, resource, actor)
  require match events[now].action {
    :borrow(_) => after.outstanding_of(resource, actor) == had + [now]
    :give_back(_) => after.outstanding_of(resource, actor) == had[..max(had.size - 1, 0)]
    else => false
  }

  claim has_its_borrows(after, ledger, events, now + 1)
}

pub proof fn ownerless_agree(ledger: Ledger, events: [Event], now: Int, id: ResourceId) {
  require mirrors(ledger, events, now),
    has_its_holds(ledger, events, now),
    ledger.has(:resource(id))

  spec thing = ledger.resources[Int(id)].acquired
  claim ledger.is_ownerless(id) == not history.has_living_owner(events, now, thing)
  claim ledger.is_ownerless(id) == findings.is_ownerless(events, now, thing)

  holds_agree(ledger, events, now, id)
  ends_agree(ledger, events, now)
  ledger.holds_are_sound()
}

pub proof fn ends_agree(ledger: Ledger, events: [Event], now: Int) {
  require mirrors(ledger, events, now)
  claim every id: Owner {
    if thing_of(ledger, id) is some(thing) {
      ledger.is_living(id) == (history.ended_at(events, now, thing) is none)
    }
  }
}

proof fn pending_has_an_owner(events: [Event], now: Int, began: Int, resource: Int) {
  require findings.is_pending(events, now, began), findings.subject_of(events, began) == resource
  require findings.actor_of(events, began) is not none
  claim not findings.is_ownerless(events, now, resource)
}

pub proof fn watch_fits(borrows: Borrows, ledger: Ledger, events: [Event], now: Int) {
  require has_its_watch(borrows, ledger, events, now), has_its_things(ledger, events, now)
  claim borrows.fit(ledger, now)
}

// What the ledger says an event has left ownerless is what the trace says.
pub proof fn ownerless_are_known(
  borrows: Borrows,
  was: Ledger,
  ledger: Ledger,
  events: [Event],
  now: Size,
  resources: [ResourceId],
) {
  require mirrors(was, events, now), mirrors(ledger, events, now + 1), keeps_ids(ledger, was, now)
  require has_its_holds(was, events, now), has_its_holds(ledger, events, now + 1)
  require has_its_watch(borrows, was, events, now), leaves_ownerless(ledger, was, resources)
  claim has_its_watch(borrows, ledger, events, now)
  claim are_left_ownerless(resources, borrows, events, now)

  prove every id: ResourceId {
    every began: Size {
      if borrows.watcher(id, began) is not none {
        findings.subject_of(events, began) is some(resource)
          and findings.is_ownerless(events, now + 1, resource) == resources.has(id)
      }
    }
  } by {
    ownerless_agree(was, events, now, id)
    ownerless_agree(ledger, events, now + 1, id)
    pending_has_an_owner(events, now, began, was.resources[Int(id)].acquired)
  }
}

pub proof fn watch_carries_over(
  borrows: Borrows,
  after: Borrows,
  ledger: Ledger,
  events: [Event],
  now: Size,
) {
  require has_its_watch(borrows, ledger, events, now), are_left_ownerless([], borrows, events, now)
  require follows_borrowing(after, borrows, ledger, events, now)
  claim has_its_watch(after, ledger, events, now + 1)
  claim findings.stranded(events, now, now) == []

  stranded_are_listed([], events, now, now)
}

// Judging the borrows of what an event has left ownerless finds just those that it strands.
pub proof fn watch_is_judged(
  borrows: Borrows,
  after: Borrows,
  ledger: Ledger,
  events: [Event],
  now: Size,
  resources: [ResourceId],
) {
  require mirrors(ledger, events, now + 1),
    has_its_watch(borrows, ledger, events, now),
    are_left_ownerless(resources, borrows, events, now)
  require now < events.size, events[now].action is not :borrow(_) | :give_back(_)
  require after.has_stopped_watching(borrows, resources)
  claim has_its_watch(after, ledger, events, now + 1)
  claim every began: Size {
    borrows.goes_on(began, resources, ledger) == findings.strands(events, now, began)
  }

  ends_agree(ledger, events, now + 1)
}

pub spec fn as_stranded(borrows: [Size], at: Int) -> [Finding] {
  borrows.map(began => Finding { kind: :borrow_outlives_owner, at, cause: began })
}

// There's only one way to put the stranded borrows in order.
pub proof fn stranded_are_listed(borrows: [Size], events: [Event], at: Size, before: Size) {
  require every i in 0..borrows.size {
    borrows[i] < before and every j in 0..i { borrows[j] < borrows[i] }
  }

  require every began: Size {
    if began < before { borrows.has(began) == findings.strands(events, at, began) }
  }

  claim as_stranded(borrows, at) == findings.stranded(events, at, before)
  decreases before

  if before > 0 {
    stranded_are_listed(
      if borrows.last() == before - 1 { borrows[..borrows.size - 1] } else { borrows },
      events,
      at,
      before - 1,
    )
  }
}
