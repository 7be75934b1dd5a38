// Lemmas about the holds that a trace gives.
part of history

// A resource is unreleased just while it has a hold, and its last owner has the newest.
pub proof fn holds_keep_alive(events: [Event], now: Int, resource: Int) {
  require is_resource(events, resource), resource < now
  claim (released_at(events, now, resource) is none) == (holds_on(events, now, resource).size > 0)
  claim if holds_on(events, now, resource).last() is some(newest) {
    received_at(events, now, resource) == newest
  }

  decreases now

  if resource < now - 1 { holds_keep_alive(events, now - 1, resource) }
}

// An event takes at most one hold from an unreleased resource, and gives at most one.
pub proof fn holds_move(events: [Event], now: Int, resource: Int) {
  spec before = holds_on(events, now, resource)

  require moves_holds(events, now, resource), before.size > 0

  claim every hold in holds_on(events, now + 1, resource) {
    if hold == now {
      events[now].action is not :release(_)
    } else {
      before.has(hold) and hold_taken(events, now, resource) != hold
    }
  }

  claim every hold in before {
    hold_taken(events, now, resource) == hold or holds_on(events, now + 1, resource).has(hold)
  }

  claim events[now].action is :release(_) or holds_on(events, now + 1, resource).has(now)
}

pub proof fn holds_stay(events: [Event], now: Int, resource: Int) {
  require resource < now,
    not moves_holds(events, now, resource) or holds_on(events, now, resource).size == 0
  claim holds_on(events, now + 1, resource) == holds_on(events, now, resource)
}

proof fn holds_by(events: [Event], upper: Int, lower: Int, hops: Hops) {
  require holds_within(events, upper, lower, hops.count)
  claim holds(events, upper, lower)
}

pub proof fn holds_itself(events: [Event], resource: Int) {
  claim holds(events, resource, resource)
}

pub proof fn holds_through(events: [Event], upper: Int, next: Int, lower: Int) {
  require holds_directly(events, upper, next), holds(events, next, lower)
  claim holds(events, upper, lower)

  prove every hops: Hops {
    if holds_within(events, next, lower, hops.count) { holds(events, upper, lower) }
  } by {
    holds_by(events, upper, lower, Hops { count: max(hops.count, 0) + 1 })
  }
}
