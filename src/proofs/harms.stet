// Lemmas that show that the table of faults rules out each harm.
part of harms

pub proof fn none_gets_past(faults: [Fault], events: [Event]) {
  require every at in 0..events.size { history.is_understood(events, at) }
  require replay.as_findings(faults) == findings.all_before(events, events.size)
  claim catches_double_releases(faults, events) and catches_late_uses(faults, events)
  claim catches_dangling_borrows(faults, events)

  prove every at in 0..events.size {
    if findings.own_fault(events, at) is some(found) { is_reported(faults, found) }
  } by {
    own_fault_is_listed(events, events.size, at)
    listed_is_reported(faults)
  }

  prove every now in 0..=events.size {
    every began in 0..now {
      if dangles(events, now, began) {
        any fault in faults {
          fault.step.index == began
            or fault.kind is :borrow_outlives_owner and fault.cause.index == began
        }
      }
    }
  } by {
    is_pending_until_blamed(events, now, began)
    list_grows(events, now, events.size)
    listed_is_reported(faults)
  }
}

spec fn is_reported(faults: [Fault], found: Finding) -> Bool {
  any fault in faults {
    fault.kind == found.kind and fault.step.index == found.at and fault.cause.index == found.cause
  }
}

proof fn listed_is_reported(faults: [Fault]) {
  claim every found in replay.as_findings(faults) { is_reported(faults, found) }
}

proof fn list_grows(events: [Event], now: Int, later: Int) {
  require 0 <= now <= later
  claim every found in findings.all_before(events, now) {
    findings.all_before(events, later).has(found)
  }

  decreases later

  if now < later { list_grows(events, now, later - 1) }
}

proof fn own_fault_is_listed(events: [Event], now: Int, at: Int) {
  require 0 <= at < now
  claim if findings.own_fault(events, at) is some(found) {
    findings.all_before(events, now).has(found)
  }

  list_grows(events, at + 1, now)
}

proof fn stranded_is_listed(events: [Event], at: Int, before: Int, began: Int) {
  require 0 <= began < before, findings.strands(events, at, began)
  claim findings.stranded(events, at, before)
    .has(Finding { kind: :borrow_outlives_owner, at, cause: began })

  if began < before - 1 { stranded_is_listed(events, at, before - 1, began) }
}

proof fn is_pending_until_blamed(events: [Event], now: Int, began: Int) {
  require goes_on(events, now, began)
  claim findings.is_pending(events, now, began) and not dangles(events, now, began)
    or any found in findings.all_before(events, now) {
      found.at == began or found.kind is :borrow_outlives_owner and found.cause == began
    }

  decreases now

  if began == now - 1 {
    own_fault_is_listed(events, now, began)
  } else {
    prove goes_on(events, now - 1, began) and not findings.gives_back(events, now - 1, began)
    is_pending_until_blamed(events, now - 1, began)
    list_grows(events, now - 1, now)
    if findings.strands(events, now - 1, began) {
      stranded_is_listed(events, now - 1, now - 1, began)
    }
  }
}
