// Harms that must never get past an audit. They're said without the table of faults in
// findings.stet, so that a slip that the table shared with the code would show here.

part proofs/harms

import ./events { Event }
import ./findings { Finding, actor_of, subject_of }
import ./history
import ./replay { Fault }

// Whether a resource's releases have, at some time up to now, caught up with its acquisition and
// its retains. It only counts them, and mustn't call `history.holds_on`, which is the rule that it
// checks.
pub spec fn has_caught_up(events: [Event], now: Int, resource: Int) -> Bool {
  any time in 0..=now { balance(events, time, resource) <= 0 }
}

// One for a resource's acquisition and each retain, less one for each release, whoever made it.
spec fn balance(events: [Event], now: Int, resource: Int) -> Int {
  last = now - 1
  if last < 0 { return 1 }
  before = balance(events, last, resource)
  if subject_of(events, last) != resource { return before }
  match events[last].action {
    :retain(_) => before + 1
    :release(_) => before - 1
    else => before
  }
}

// Whether each release that comes after they've caught up is a double release.
pub spec fn catches_double_releases(faults: [Fault], events: [Event]) -> Bool {
  every at, event in events {
    if event.action is :release(_) and is_after_release(events, at) {
      any fault in faults { fault.kind is :double_release and fault.step.index == at }
    }
  }
}

// Whether each use, borrow, retain or transfer of a released resource is a late use.
pub spec fn catches_late_uses(faults: [Fault], events: [Event]) -> Bool {
  every at, event in events {
    if event.action is :use(_) | :borrow(_) | :retain(_) | :transfer(_, _)
        and is_after_release(events, at) {
      any fault in faults { fault.kind is :late_use and fault.step.index == at }
    }
  }
}

// Whether each borrow that ever dangles is in a fault, as its cause or else for beginning too late.
pub spec fn catches_dangling_borrows(faults: [Fault], events: [Event]) -> Bool {
  every now in 0..=events.size {
    every began in 0..now {
      if dangles(events, now, began) {
        any fault in faults {
          fault.step.index == began
            or fault.kind is :borrow_outlives_owner and fault.cause.index == began
        }
      }
    }
  }
}

// Whether an event is an acquisition, by an owner that has been named, under a name that no scope
// has had. That doesn't depend on what has been released, so to refuse it could hide a leak. It
// mustn't call `history.is_understood`, which is the rule that it checks.
pub spec fn is_plain_acquisition(events: [Event], at: Int) -> Bool {
  events.get(at) is some(event)
    and event.action is :acquire(owner)
    and (any earlier in 0..at {
      events[earlier].subject == owner and events[earlier].action is :open(_) | :acquire(_)
    })
    and every earlier in 0..at {
      if events[earlier].action is :open(_) { events[earlier].subject != event.subject }
    }
}

// Whether a resource, or one that holds it, was acquired at one of these places. It mustn't call
// `rules.is_accepted`, which is the rule that it checks.
pub spec fn is_held_from(places: [Str], events: [Event], resource: Int) -> Bool {
  any upper, event in events {
    places.has(event.place) and history.holds(events, upper, resource)
  }
}

spec fn is_after_release(events: [Event], at: Int) -> Bool {
  subject_of(events, at) is some(resource) and has_caught_up(events, at, resource)
}

// Whether a borrow goes on, although its resource or all that one's owners have ended. It mustn't
// call `findings.is_ownerless`, which is the rule that it checks.
spec fn dangles(events: [Event], now: Int, began: Int) -> Bool {
  goes_on(events, now, began)
    and subject_of(events, began) is some(resource)
    and (history.released_at(events, now, resource) is not none
      or every hold in history.holds_on(events, now, resource) {
        history.receiver(events, hold) is some(owner)
          and history.ended_at(events, now, owner) is not none
      })
}

// Whether a borrow hasn't been given back, and its borrower hasn't ended.
spec fn goes_on(events: [Event], now: Int, began: Int) -> Bool {
  subject_of(events, began) is some(resource)
    and actor_of(events, began) is some(borrower)
    and findings.outstanding(events, now, resource, borrower).has(began)
    and history.ended_at(events, now, borrower) is none
}
