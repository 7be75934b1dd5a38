// What holds of a replay between two events.
part of replay

spec fn Replay.has_ledger_for(self, time: Int) -> Bool {
  @ledger.is_before(time) and mirrors(@ledger, @events, time)
}

spec fn Replay.has_borrows_for(self, time: Int) -> Bool {
  @borrows.fit(@ledger, time)
    and mirror.has_its_loans(@borrows, @ledger, @events, time)
    and mirror.has_its_partings(@parted, @ledger, @events, time)
}

// Whether the replay has noted what happened before this time, and nothing else.
spec fn Replay.is_before(self, time: Int) -> Bool {
  @has_ledger_for(time)
    and @has_borrows_for(time)
    and own_findings(@faults) == findings.all_before(@events, time)
}

// Whether the event at `now` is the next to be replayed.
spec fn Replay.is_ready(self) -> Bool {
  @now < @events.size and @now < max_events and @is_before(@now)
}

spec fn Replay.is_ready_for(self, resource: ResourceId, actor: Owner) -> Bool {
  @is_ready() and mirror.are_acting(resource, actor, @ledger, @events, @now)
}

spec fn Replay.is_named(self, id: Owner, name: Str) -> Bool {
  @ledger.has(id) and thing_of(@ledger, id) == history.named(@events, @now, name)
}

// Whether an event has been replayed since that state.
spec fn Replay.follows(self, earlier: Replay) -> Bool {
  opaque
  identical(@events, earlier.events) and @now == earlier.now and @is_before(@now + 1)
}

// Whether the event's own fault has been noted since that state, if it has one.
spec fn Replay.has_blamed(self, earlier: Replay) -> Bool {
  own_findings(@faults)
    == own_findings(earlier.faults) + findings.own_faults_at(earlier.events, earlier.now)
}

// An event has been replayed once its fault is noted, and whatever it changes is up to date.
proof fn event_is_replayed(was: Replay, state: Replay) {
  spec events = was.events
  spec now = was.now

  require was.is_ready(), identical(state.events, events), state.now == now
  require state.has_ledger_for(now + 1), mirror.keeps_ids(state.ledger, was.ledger, now)
  require state.has_blamed(was), state.borrows.fit(state.ledger, now + 1)
  require if events[now].action is :borrow(_) | :give_back(_) {
    mirror.has_its_loans(state.borrows, state.ledger, events, now + 1)
  } else {
    state.borrows.has_the_loans_of(was.borrows)
  }

  require if findings.parter(events, now) is none {
    identical(state.parted, was.parted)
  } else {
    mirror.has_its_partings(state.parted, state.ledger, events, now + 1)
  }

  claim state.follows(was)

  if events[now].action is not :borrow(_) | :give_back(_) {
    mirror.loans_carry_over(was.borrows, state.borrows, was.ledger, state.ledger, events, now)
  }

  if findings.parter(events, now) is none {
    mirror.partings_carry_over(was.parted, was.ledger, state.ledger, events, now)
  }
}
