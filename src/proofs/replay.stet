// What holds of a replay between two events.
part of replay

spec fn Replay.has_ledger_for(self, time: Int) -> Bool {
  @ledger.is_before(time) and mirrors(@ledger, @events, time)
}

spec fn Replay.has_borrows_for(self, time: Int) -> Bool {
  mirror.has_its_watch(@borrows, @ledger, @events, time)
    and mirror.has_its_borrows(@borrows, @ledger, @events, time)
    and mirror.has_its_partings(@last_partings, @ledger, @events, time)
}

// Whether the replay has noted what happened before this time, and nothing else.
spec fn Replay.is_before(self, time: Int) -> Bool {
  @has_ledger_for(time)
    and mirror.has_its_holds(@ledger, @events, time)
    and mirror.has_its_release_calls(@last_release_calls, @ledger, @events, time)
    and @has_borrows_for(time)
    and as_findings(@faults) == findings.all_before(@events, time)
}

// Whether the event at `now` is the next to be replayed.
spec fn Replay.is_ready(self) -> Bool {
  @now < @events.size and @now < max_events and @is_before(@now)
}

spec fn Replay.is_ready_for(self, resource: ResourceId, actor: Owner) -> Bool {
  @is_ready() and mirror.are_acting(resource, actor, @ledger, @events, @now)
}

spec fn Replay.is_named(self, id: Owner, name: Str) -> Bool {
  @ledger.has(id) and thing_of(@ledger, id) == history.named(@events, @now, name)
}

// Whether an event has been replayed since that state.
spec fn Replay.follows(self, earlier: Replay) -> Bool {
  opaque
  identical(@events, earlier.events) and @now == earlier.now and @is_before(@now + 1)
}

// Whether the event's own fault has been noted since that state, if it has one.
spec fn Replay.has_blamed(self, earlier: Replay) -> Bool {
  as_findings(@faults)
    == as_findings(earlier.faults) + findings.own_faults_at(earlier.events, earlier.now)
}

// Whether that fault is all that has been noted.
spec fn Replay.has_only_blamed(self, earlier: Replay) -> Bool {
  identical(self, Replay { ..earlier, faults: @faults }) and @has_blamed(earlier)
}

// Whether all that has changed is that the ledger has seen that more owners have ended.
spec fn Replay.says_the_same_as(self, earlier: Replay) -> Bool {
  identical(self, Replay { ..earlier, ledger: @ledger })
    and @ledger.says_the_same_as(earlier.ledger)
}

// Whether all but the faults and the watch on borrows is up to date since that state.
spec fn Replay.has_applied(self, was: Replay) -> Bool {
  was.is_ready()
    and identical(@events, was.events)
    and @now == was.now
    and @has_ledger_for(@now + 1)
    and mirror.keeps_ids(@ledger, was.ledger, @now)
    and (if mirror.changes_holds(@events, @now) {
      mirror.has_its_holds(@ledger, @events, @now + 1)
    } else {
      @ledger.has_the_holds_of(was.ledger) and @ledger.resources.size == was.ledger.resources.size
    })
    and (if mirror.is_partial_release(@events, @now) {
      mirror.has_its_release_calls(@last_release_calls, @ledger, @events, @now + 1)
    } else {
      identical(@last_release_calls, was.last_release_calls)
    })
    and (if @events[@now].action is :borrow(_) | :give_back(_) {
      mirror.has_its_borrows(@borrows, @ledger, @events, @now + 1)
    } else {
      @borrows.has_the_borrows_of(was.borrows)
    })
    and if findings.parter(@events, @now) is none {
      identical(@last_partings, was.last_partings)
    } else {
      mirror.has_its_partings(@last_partings, @ledger, @events, @now + 1)
    }
}

// Whether all that's left of an event is to judge the borrows of the resources that it affected.
spec fn Replay.is_ready_to_judge(self, was: Replay, affected: [ResourceId]) -> Bool {
  @has_applied(was)
    and @has_blamed(was)
    and identical(@borrows, was.borrows)
    and @events[@now].action is :close | :transfer(_, _) | :release(_)
    and mirror.affects_only(@ledger, was.ledger, affected)
    and every id in affected { @ledger.has(:resource(id)) }
}

proof fn stays_ready(earlier: Replay, state: Replay) {
  require earlier.is_ready(), state.says_the_same_as(earlier)
  claim state.is_ready() and state.ledger.has_the_holds_of(earlier.ledger)

  state.ledger.seen_ends_change_nothing(earlier.ledger)
}

proof fn stays_applied(was: Replay, earlier: Replay, state: Replay) {
  require earlier.has_applied(was), state.says_the_same_as(earlier)
  claim state.has_applied(was)

  state.ledger.seen_ends_change_nothing(earlier.ledger)
}

proof fn holds_are_applied(was: Replay, state: Replay) {
  require state.has_applied(was)
  claim mirror.has_its_holds(state.ledger, was.events, was.now + 1)

  if not mirror.changes_holds(was.events, was.now) {
    mirror.holds_carry_over(was.ledger, state.ledger, was.events, was.now)
  }
}

proof fn event_is_replayed(was: Replay, state: Replay) {
  spec events = was.events
  spec now = was.now

  require state.has_applied(was), mirror.has_its_watch(state.borrows, state.ledger, events, now + 1)
  require as_findings(state.faults)
    == as_findings(was.faults)
      + findings.own_faults_at(events, now)
      + findings.stranded(events, now, now)

  claim state.follows(was)

  holds_are_applied(was, state)
  if not mirror.is_partial_release(events, now) {
    mirror.release_calls_carry_over(was.last_release_calls, was.ledger, state.ledger, events, now)
  }

  if events[now].action is not :borrow(_) | :give_back(_) {
    mirror.borrows_carry_over(was.borrows, state.borrows, was.ledger, state.ledger, events, now)
  }
}

// An event that leaves no resource ownerless strands no borrow.
proof fn quiet_event_is_replayed(was: Replay, state: Replay) {
  spec events = was.events
  spec now = was.now

  require state.has_applied(was),
    state.has_blamed(was),
    mirror.affects_only(state.ledger, was.ledger, [])
  require if events[now].action is :borrow(_) | :give_back(_) {
    mirror.follows_borrowing(state.borrows, was.borrows, state.ledger, events, now)
  } else {
    identical(state.borrows, was.borrows)
  }

  claim state.follows(was)

  holds_are_applied(was, state)
  mirror.ownerless_are_known(was.borrows, was.ledger, state.ledger, events, now, [])
  mirror.watch_carries_over(was.borrows, state.borrows, state.ledger, events, now)
  event_is_replayed(was, state)
}

// Whether this is when it became too late for an event's actor to touch its resource.
spec fn is_expiry(time: Size?, events: [Event], now: Int) -> Bool {
  findings.subject_of(events, now) is some(resource)
    and findings.actor_of(events, now) is some(actor)
    and mirror.is_time(
      time,
      history.released_at(events, now, resource)
        else history.ended_at(events, now, actor)
        else findings.orphaned_at(events, now, resource),
    )
}

// Whether it's the same event as in that state, whose fault has been noted, and no borrow touched.
spec fn Replay.is_partway_from(self, was: Replay) -> Bool {
  identical(@events, was.events)
    and @now == was.now
    and identical(@borrows, was.borrows)
    and @has_blamed(was)
}

// Whether this is the hold that goes if the actor releases the resource or hands it over.
spec fn Replay.would_take(self, resource: ResourceId, actor: Owner, hold: HoldEntry) -> Bool {
  @ledger.is_living(:resource(resource))
    and @ledger.is_owners_newest(resource, hold)
    and hold.owner
      == if @ledger.has_hold_by(resource, actor) {
        actor
      } else {
        @ledger.holds.newest[Int(resource)].owner
      }
}

proof fn retain_is_replayed(was: Replay, state: Replay, resource: ResourceId, added: HoldEntry) {
  spec events = was.events
  spec now = was.now

  require was.is_ready_for(resource, added.owner),
    events[now].action is :retain(_),
    added.since == now
  require state.is_partway_from(was),
    identical(state.last_partings, was.last_partings),
    identical(state.last_release_calls, was.last_release_calls)
  require was.ledger.is_living(:resource(resource)),
    state.ledger.has_given(was.ledger, resource, none, added)

  claim state.follows(was)

  mirror.moved_hold_is_noted(was.ledger, state.ledger, events, now, resource, none, added)
  mirror.ledger_follows_holds(was.ledger, state.ledger, events, now, resource)
  quiet_event_is_replayed(was, state)
}

proof fn transfer_is_applied(
  was: Replay,
  state: Replay,
  resource: ResourceId,
  giver: Owner,
  moved: HoldEntry,
  added: HoldEntry,
) {
  spec events = was.events
  spec now = was.now

  require was.is_ready_for(resource, giver), events[now].action is :transfer(_, _)
  require was.would_take(resource, giver, moved), mirror.is_given(added, was.ledger, events, now)
  require state.is_partway_from(was), state.ledger.has_given(was.ledger, resource, moved, added)
  require mirror.has_noted(state.last_partings, was.last_partings, resource, moved.owner, now),
    identical(state.last_release_calls, was.last_release_calls)

  claim state.is_ready_to_judge(was, [resource])

  mirror.taken_hold_agrees(was.ledger, events, now, resource, giver, moved)
  mirror.moved_hold_is_noted(was.ledger, state.ledger, events, now, resource, moved, added)
  mirror.ledger_follows_holds(was.ledger, state.ledger, events, now, resource)
  mirror.parting_is_noted(
    was.last_partings, state.last_partings, was.ledger, state.ledger, events, now, resource,
    moved.owner,
  )
}

proof fn release_is_applied(
  was: Replay,
  state: Replay,
  resource: ResourceId,
  releaser: Owner,
  dropped: HoldEntry,
) {
  spec events = was.events
  spec now = was.now

  require was.is_ready_for(resource, releaser), events[now].action is :release(_)
  require was.would_take(resource, releaser, dropped)
  require state.is_partway_from(was), state.ledger.has_dropped(was.ledger, resource, dropped, now)
  require if state.ledger.is_living(:resource(resource)) {
    mirror.has_noted(state.last_partings, was.last_partings, resource, dropped.owner, now)
      and mirror.has_noted(
        state.last_release_calls, was.last_release_calls, resource, releaser, now,
      )
  } else {
    identical(state.last_partings, was.last_partings)
      and identical(state.last_release_calls, was.last_release_calls)
  }

  claim state.has_applied(was)

  mirror.taken_hold_agrees(was.ledger, events, now, resource, releaser, dropped)
  mirror.moved_hold_is_noted(was.ledger, state.ledger, events, now, resource, dropped, none)
  mirror.ledger_follows_holds(was.ledger, state.ledger, events, now, resource)
  if state.ledger.is_living(:resource(resource)) {
    mirror.parting_is_noted(
      was.last_partings, state.last_partings, was.ledger, state.ledger, events, now, resource,
      dropped.owner,
    )
    mirror.release_call_is_noted(
      was.last_release_calls, state.last_release_calls, was.ledger, state.ledger, events, now,
      resource, releaser,
    )
  }
}
