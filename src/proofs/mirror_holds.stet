// Lemmas that carry the ledger's holds over one event.
part of mirror

spec fn has_holds_on(ledger: Ledger, id: ResourceId, events: [Event], now: Int) -> Bool {
  ledger.resources.get(Int(id)) is some(resource)
    and are_holds_of(ledger, id, history.holds_on(events, now, resource.acquired), events)
}

pub proof fn holds_agree(ledger: Ledger, events: [Event], now: Int, id: ResourceId) {
  require has_its_holds(ledger, events, now), ledger.has(:resource(id))
  claim has_holds_on(ledger, id, events, now)
}

pub proof fn owners_agree(ledger: Ledger, events: [Event], now: Int, id: ResourceId, owner: Owner) {
  require has_its_things(ledger, events, now), has_its_holds(ledger, events, now)
  require ledger.has(:resource(id)), ledger.has(owner)
  claim thing_of(ledger, owner) is some(who)
    and ledger.has_hold_by(id, owner)
      == history.is_owner(events, now, ledger.resources[Int(id)].acquired, who)

  // The ledger and the trace have the same holds.
  holds_agree(ledger, events, now, id)

  // No two owners in the ledger are the same one in the trace.
  ids_are_distinct(ledger, events, now)
}

// Whether neither an event nor the ledger has moved a resource's holds.
spec fn leaves_alone(
  was: Ledger,
  ledger: Ledger,
  events: [Event],
  now: Size,
  id: ResourceId,
) -> Bool {
  was.resources.get(Int(id)) is some(resource)
    and not (history.moves_holds(events, now, resource.acquired) and was.is_living(:resource(id)))
    and every hold: HoldEntry { ledger.has_hold(id, hold) == was.has_hold(id, hold) }
}

proof fn holds_are_kept(was: Ledger, ledger: Ledger, events: [Event], now: Size, id: ResourceId) {
  require mirrors(was, events, now), has_its_holds(was, events, now), keeps_ids(ledger, was, now)
  require leaves_alone(was, ledger, events, now, id)

  spec thing = was.resources[Int(id)].acquired
  claim thing_of(ledger, :resource(id)) == Int(thing)
  claim are_holds_of(ledger, id, history.holds_on(events, now + 1, thing), events)

  holds_agree(was, events, now, id)
  history.holds_keep_alive(events, now, thing)
}

// An event changes the holds of one resource at most. So if those are right after it, all are.
proof fn all_holds_are_noted(
  was: Ledger,
  ledger: Ledger,
  events: [Event],
  now: Size,
  changed: ResourceId?,
) {
  require mirrors(was, events, now), has_its_holds(was, events, now), keeps_ids(ledger, was, now)
  require every id: ResourceId {
    if ledger.has(:resource(id)) {
      if id == changed {
        has_holds_on(ledger, id, events, now + 1)
      } else {
        leaves_alone(was, ledger, events, now, id)
      }
    }
  }

  claim has_its_holds(ledger, events, now + 1)

  prove every id: ResourceId {
    if ledger.has(:resource(id)) { has_holds_on(ledger, id, events, now + 1) }
  } by {
    if id != changed { holds_are_kept(was, ledger, events, now, id) }
  }
}

pub proof fn holds_carry_over(was: Ledger, ledger: Ledger, events: [Event], now: Size) {
  require mirrors(was, events, now), has_its_holds(was, events, now), keeps_ids(ledger, was, now)
  require ledger.has_the_holds_of(was),
    ledger.resources.size == was.resources.size,
    not changes_holds(events, now)
  claim has_its_holds(ledger, events, now + 1)

  all_holds_are_noted(was, ledger, events, now, none)
}

pub proof fn first_hold_is_noted(
  was: Ledger,
  ledger: Ledger,
  events: [Event],
  now: Size,
  resource: ResourceId,
  added: HoldEntry,
) {
  require mirrors(was, events, now), has_its_holds(was, events, now), keeps_ids(ledger, was, now)
  require Int(resource) == was.resources.size, ledger.resources.size == was.resources.size + 1
  require history.is_resource(events, now), ledger.resources[Int(resource)].acquired == now
  require ledger.has_moved_hold(was, resource, none, added), is_given(added, was, events, now)
  claim has_its_holds(ledger, events, now + 1)

  all_holds_are_noted(was, ledger, events, now, resource)
}

pub spec fn is_given(hold: HoldEntry, ledger: Ledger, events: [Event], now: Int) -> Bool {
  hold.since == now
    and ledger.has(hold.owner)
    and thing_of(ledger, hold.owner) == history.receiver(events, now)
}

// The newest hold of the actor, or else of the last owner, is the one that the trace takes.
pub proof fn taken_hold_agrees(
  ledger: Ledger,
  events: [Event],
  now: Size,
  id: ResourceId,
  actor: Owner,
  taken: HoldEntry,
) {
  require has_its_things(ledger, events, now), has_its_holds(ledger, events, now)
  require are_acting(id, actor, ledger, events, now),
    events[now].action is :transfer(_, _) | :release(_)
  require ledger.is_owners_newest(id, taken)
  require taken.owner
    == if ledger.has_hold_by(id, actor) { actor } else { ledger.holds.newest[Int(id)].owner }

  spec thing = ledger.resources[Int(id)].acquired
  claim history.hold_taken(events, now, thing) == Int(taken.since)
  claim ledger.has(taken.owner)
    and thing_of(ledger, taken.owner) == history.receiver(events, taken.since)

  holds_agree(ledger, events, now, id)
  ids_are_distinct(ledger, events, now)
  ledger.holds_are_sound()
  held = history.holds_on(events, now, thing)
  at = history.position_taken(events, held, thing_of(ledger, actor))
  prove held.has(taken.since) and 0 <= at < held.size
  prove held[at] <= taken.since
  prove held[at] >= taken.since
}

pub proof fn moved_hold_is_noted(
  was: Ledger,
  ledger: Ledger,
  events: [Event],
  now: Size,
  resource: ResourceId,
  dropped: HoldEntry?,
  added: HoldEntry?,
) {
  require mirrors(was, events, now),
    has_its_holds(was, events, now),
    was.is_living(:resource(resource))
  require ledger.differs_only_for(was, resource),
    ledger.has_moved_hold(was, resource, dropped, added)

  spec thing = was.resources[Int(resource)].acquired

  require if dropped is some(hold) { was.has_hold(resource, hold) }
  require history.moves_holds(events, now, thing),
    is_time(dropped?.since, history.hold_taken(events, now, thing))
  require if added is some(hold) {
    is_given(hold, was, events, now)
  } else {
    events[now].action is :release(_)
  }

  claim has_the_same_ids(ledger, was)
  claim has_its_holds(ledger, events, now + 1)

  prove are_holds_of(ledger, resource, history.holds_on(events, now + 1, thing), events) by {
    holds_agree(was, events, now, resource)
    history.holds_keep_alive(events, now, thing)
    history.holds_move(events, now, thing)
    ids_are_distinct(was, events, now)
    prove if added is some(hold) { ledger.has_hold(resource, hold) }
  }

  all_holds_are_noted(was, ledger, events, now, resource)
}

// Once a resource's holds are right, so are its last owner and whether it's released.
pub proof fn ledger_follows_holds(
  was: Ledger,
  ledger: Ledger,
  events: [Event],
  now: Size,
  id: ResourceId,
) {
  require mirrors(was, events, now), has_its_holds(ledger, events, now + 1)
  require was.is_living(:resource(id)), ledger.differs_only_for(was, id)

  spec earlier = was.resources[Int(id)]
  spec entry = ledger.resources[Int(id)]
  spec newest = ledger.holds.newest[Int(id)]

  require history.moves_holds(events, now, earlier.acquired)
  require entry.released is none or entry.released == now and newest == was.holds.newest[Int(id)]

  claim mirrors(ledger, events, now + 1)

  prove has_the_same_ids(ledger, was)
  prove is_time(entry.released, history.released_at(events, now + 1, entry.acquired))
      and newest.since == history.received_at(events, now + 1, entry.acquired)
      and thing_of(ledger, newest.owner) == history.receiver(events, newest.since) by {
    holds_agree(ledger, events, now + 1, id)
    ledger.holds_are_sound()
    history.holds_keep_alive(events, now + 1, entry.acquired)
  }
}
