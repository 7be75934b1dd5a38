// Lemmas that show that the rules for faults and names rule out each harm.
part of harms

pub proof fn none_gets_past(faults: [Fault], events: [Event]) {
  require every at in 0..events.size { history.is_understood(events, at) }
  require replay.as_findings(faults) == findings.all_before(events, events.size)
  claim catches_double_releases(faults, events) and catches_late_uses(faults, events)
  claim catches_dangling_borrows(faults, events)

  releases_are_counted(events)
  prove every at in 0..events.size {
    if findings.own_fault(events, at) is some(found) { is_reported(faults, found) }
  }

  prove every now in 0..=events.size {
    every began in 0..now {
      if dangles(events, now, began) {
        any fault in faults {
          fault.step.index == began
            or fault.kind is :borrow_outlives_owner and fault.cause.index == began
        }
      }
    }
  } by {
    is_pending_until_blamed(events, now, began)
    list_grows(events, now, events.size)
  }
}

pub proof fn releases_are_counted(events: [Event]) {
  claim every now in 0..=events.size {
    every resource in 0..now {
      if history.is_resource(events, resource) {
        has_caught_up(events, now, resource)
          == (history.released_at(events, now, resource) is not none)
      }
    }
  } by {
    holds_are_counted(events, now, resource)
  }
}

// Until it's released, a resource has as many holds as its balance says.
proof fn holds_are_counted(events: [Event], now: Int, resource: Int) {
  require history.is_resource(events, resource), 0 <= now
  claim has_caught_up(events, now, resource)
    == (history.released_at(events, now, resource) is not none)
  claim if history.released_at(events, now, resource) is none {
    balance(events, now, resource)
      == if resource < now { history.holds_on(events, now, resource).size } else { 1 }
  }

  decreases now

  if now > 0 { holds_are_counted(events, now - 1, resource) }
}

spec fn is_reported(faults: [Fault], found: Finding) -> Bool {
  any fault in faults {
    fault.kind == found.kind and fault.step.index == found.at and fault.cause.index == found.cause
  }
}

proof fn list_grows(events: [Event], now: Int, later: Int) {
  require 0 <= now <= later
  claim every found in findings.all_before(events, now) {
    findings.all_before(events, later).has(found)
  }

  decreases later

  if now < later { list_grows(events, now, later - 1) }
}

proof fn stranded_is_listed(events: [Event], at: Int, before: Int, began: Int) {
  require 0 <= began < before, findings.strands(events, at, began)
  claim findings.stranded(events, at, before)
    .has(Finding { kind: :borrow_outlives_owner, at, cause: began })

  if began < before - 1 { stranded_is_listed(events, at, before - 1, began) }
}

// A borrow that goes on is pending until it gets a fault, and a pending one doesn't dangle.
proof fn is_pending_until_blamed(events: [Event], now: Int, began: Int) {
  require goes_on(events, now, began)
  require subject_of(events, began) is some(thing) and history.is_resource(events, thing)
  claim findings.is_pending(events, now, began) and not dangles(events, now, began)
    or any found in findings.all_before(events, now) {
      found.at == began or found.kind is :borrow_outlives_owner and found.cause == began
    }

  decreases now

  if subject_of(events, began) is some(resource) { history.holds_keep_alive(events, now, resource) }
  if began == now - 1 and subject_of(events, began) is some(resource) {
    history.holds_stay(events, began, resource)
  }

  if began < now - 1 {
    is_pending_until_blamed(events, now - 1, began)
    if findings.strands(events, now - 1, began) {
      stranded_is_listed(events, now - 1, now - 1, began)
    }
  }
}

pub proof fn plain_acquisitions_are_understood(events: [Event]) {
  claim every at, event in events {
    if is_plain_acquisition(events, at) { history.is_understood(events, at) }
  } by {
    // No scope has had the name, so it's free or a resource's.
    name_finds_a_bearer(events, at, event.subject)

    // Something was given the owner's name, so the owner is known.
    if event.action is :acquire(owner) { name_finds_a_bearer(events, at, owner) }
  }
}

// A name means something that was given it, if anything was.
proof fn name_finds_a_bearer(events: [Event], now: Int, name: Str) {
  require 0 <= now <= events.size
  claim if history.named(events, now, name) is some(thing) {
    events[thing].subject == name and events[thing].action is :open(_) | :acquire(_)
  } else {
    every earlier in 0..now {
      if events[earlier].action is :open(_) | :acquire(_) { events[earlier].subject != name }
    }
  }

  if now > 0 { name_finds_a_bearer(events, now - 1, name) }
}
