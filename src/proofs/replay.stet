// What holds of a replay between two events.
part of replay

spec fn Replay.has_ledger_for(self, time: Int) -> Bool {
  @ledger.is_before(time) and mirrors(@ledger, @events, time)
}

spec fn Replay.has_borrows_for(self, time: Int) -> Bool {
  mirror.has_its_watch(@borrows, @ledger, @events, time)
    and mirror.has_its_loans(@borrows, @ledger, @events, time)
    and mirror.has_its_partings(@parted, @ledger, @events, time)
}

// Whether the replay has noted what happened before this time, and nothing else.
spec fn Replay.is_before(self, time: Int) -> Bool {
  @has_ledger_for(time)
    and @has_borrows_for(time)
    and as_findings(@faults) == findings.all_before(@events, time)
}

// Whether the event at `now` is the next to be replayed.
spec fn Replay.is_ready(self) -> Bool {
  @now < @events.size and @now < max_events and @is_before(@now)
}

spec fn Replay.is_ready_for(self, resource: ResourceId, actor: Owner) -> Bool {
  @is_ready() and mirror.are_acting(resource, actor, @ledger, @events, @now)
}

spec fn Replay.is_named(self, id: Owner, name: Str) -> Bool {
  @ledger.has(id) and thing_of(@ledger, id) == history.named(@events, @now, name)
}

// Whether an event has been replayed since that state.
spec fn Replay.follows(self, earlier: Replay) -> Bool {
  opaque
  identical(@events, earlier.events) and @now == earlier.now and @is_before(@now + 1)
}

// Whether the event's own fault has been noted since that state, if it has one.
spec fn Replay.has_blamed(self, earlier: Replay) -> Bool {
  as_findings(@faults)
    == as_findings(earlier.faults) + findings.own_faults_at(earlier.events, earlier.now)
}

// Whether the ledger, the loans and the partings have been brought up to date since that state.
spec fn Replay.has_applied(self, was: Replay) -> Bool {
  was.is_ready()
    and identical(@events, was.events)
    and @now == was.now
    and @has_ledger_for(@now + 1)
    and mirror.keeps_ids(@ledger, was.ledger, @now)
    and (if @events[@now].action is :borrow(_) | :give_back(_) {
      mirror.has_its_loans(@borrows, @ledger, @events, @now + 1)
    } else {
      @borrows.has_the_loans_of(was.borrows)
    })
    and if findings.parter(@events, @now) is none {
      identical(@parted, was.parted)
    } else {
      mirror.has_its_partings(@parted, @ledger, @events, @now + 1)
    }
}

// Whether all that's left of an event is to judge the borrows of the resources that it lost.
spec fn Replay.is_ready_to_judge(self, was: Replay, lost: [ResourceId]) -> Bool {
  @has_applied(was)
    and @has_blamed(was)
    and identical(@borrows, was.borrows)
    and @events[@now].action is :close | :transfer(_, _) | :release(_)
    and mirror.has_lost(@ledger, was.ledger, lost)
}

proof fn event_is_replayed(was: Replay, state: Replay) {
  spec events = was.events
  spec now = was.now

  require state.has_applied(was), mirror.has_its_watch(state.borrows, state.ledger, events, now + 1)
  require as_findings(state.faults)
    == as_findings(was.faults)
      + findings.own_faults_at(events, now)
      + findings.stranded(events, now, now)

  claim state.follows(was)

  if events[now].action is not :borrow(_) | :give_back(_) {
    mirror.loans_carry_over(was.borrows, state.borrows, was.ledger, state.ledger, events, now)
  }
}

// An event that loses no resource strands no borrow.
proof fn quiet_event_is_replayed(was: Replay, state: Replay) {
  spec events = was.events
  spec now = was.now

  require state.has_applied(was),
    state.has_blamed(was),
    mirror.has_lost(state.ledger, was.ledger, [])
  require if events[now].action is :borrow(_) | :give_back(_) {
    mirror.follows_borrowing(state.borrows, was.borrows, state.ledger, events, now)
  } else {
    identical(state.borrows, was.borrows)
  }

  claim state.follows(was)

  mirror.losses_are_known(was.borrows, was.ledger, state.ledger, events, now, [])
  mirror.watch_carries_over(was.borrows, state.borrows, state.ledger, events, now)
  event_is_replayed(was, state)
}

// Whether this is when it became too late for an event's actor to touch its resource.
spec fn is_expiry(time: Size?, events: [Event], now: Int) -> Bool {
  findings.subject_of(events, now) is some(resource)
    and findings.actor_of(events, now) is some(actor)
    and mirror.is_time(
      time,
      history.released_at(events, now, resource)
        else history.ended_at(events, now, actor)
        else findings.orphaned_at(events, now, resource),
    )
}
