// Which faults a trace has, said from its events alone, as README.md's table gives them. As in
// history.stet, none of this is built, and `now` is the moment before that event.

import ./events { Event }
import ./history { ended_at, named, owner_of, received_at, released_at }
import ./replay { FaultKind }

// A fault, by the indexes of its step and its cause.
pub spec data Finding { kind: FaultKind, at: Int, cause: Int }

pub spec fn subject_of(events: [Event], at: Int) -> Int? {
  named(events, at, (try events.get(at)).subject)
}

// The one that acts in an event, or the scope that it closes or opens another in.
pub spec fn actor_of(events: [Event], at: Int) -> Int? {
  match (try events.get(at)).action {
    :open(parent) => named(events, at, try parent)
    :close => subject_of(events, at)
    :acquire(name)
      | :transfer(name, _)
      | :borrow(name)
      | :give_back(name)
      | :use(name)
      | :release(name) => named(events, at, name)
  }
}

// The events at which a borrower began the borrows of a resource that it hasn't given back.
pub spec fn loans(events: [Event], now: Int, resource: Int, borrower: Int) -> [Int] {
  claim every began in result {
    0 <= began < now
      and subject_of(events, began) == resource
      and actor_of(events, began) == borrower
  }

  claim every i in 0..result.size {
    every j in 0..i { result[j] < result[i] }
  }

  last = now - 1
  if last < 0 { return [] }
  before = loans(events, last, resource, borrower)
  if subject_of(events, last) != resource or actor_of(events, last) != borrower { return before }
  match events[last].action {
    :borrow(_) => before + [last]
    :give_back(_) => before[..max(before.size - 1, 0)]
    else => before
  }
}

// Who parts with a resource in an event: the owner that it's handed over from, or a borrower that
// gives it back.
pub spec fn parter(events: [Event], at: Int) -> Int? {
  resource = try subject_of(events, at)
  match events[at].action {
    :transfer(_, _) if released_at(events, at, resource) is none => owner_of(events, at, resource)
    :give_back(_) => {
      borrower = try actor_of(events, at)
      if loans(events, at, resource, borrower).size > 0 { borrower } else { none }
    }
    else => none
  }
}

// When one last parted with a resource.
pub spec fn parted_at(events: [Event], now: Int, resource: Int, who: Int) -> Int? {
  claim if result is some(at) { resource < now and who < now and at < now }

  last = now - 1
  if last < 0 { return none }
  if subject_of(events, last) == resource and parter(events, last) == who { return last }
  parted_at(events, last, resource, who)
}

// When a resource's owner of the moment ended.
pub spec fn orphaned_at(events: [Event], now: Int, resource: Int) -> Int? {
  ended_at(events, now, try owner_of(events, now, resource))
}

spec fn blame(kind: FaultKind, at: Int, cause: Int?) -> Finding? {
  Finding { kind, at, cause: try cause }
}

// What's wrong with an event itself. The first fault that fits is the one.
pub spec fn own_fault(events: [Event], at: Int) -> Finding? {
  action = (try events.get(at)).action
  actor = try actor_of(events, at)
  actor_end = ended_at(events, at, actor)
  if action is :open(_) | :close | :acquire(_) { return blame(:owner_ended, at, actor_end) }

  resource = try subject_of(events, at)
  release = released_at(events, at, resource)
  is_owner = owner_of(events, at, resource) == actor
  not_the_owner =
    blame(:not_the_owner, at, if is_owner { none } else { received_at(events, at, resource) })
  is_borrower = loans(events, at, resource, actor).size > 0
  expiry = release else actor_end else orphaned_at(events, at, resource)
  parting = parted_at(events, at, resource, actor)
  match action {
    :release(_) => blame(:double_release, at, release)
      else not_the_owner
      else blame(:owner_ended, at, if history.is_scope(events, actor) { actor_end } else { none })
    :transfer(_, _) => blame(:late_use, at, release)
      else not_the_owner
      else blame(
        :owner_ended,
        at,
        actor_end else ended_at(events, at, try history.receiver(events, at)),
      )
    :borrow(_) => blame(:late_use, at, expiry)
    :use(_) =>
      blame(:late_use, at, expiry else if is_owner or is_borrower { none } else { parting })
    :give_back(_) =>
      blame(:not_borrowed, at, if is_borrower { none } else { parting else resource })
    :open(_) | :close | :acquire(_) => none
  }
}

pub spec fn own_faults_at(events: [Event], at: Int) -> [Finding] {
  if own_fault(events, at) is some(finding) { [finding] } else { [] }
}

// The faults of the events so far, in order.
pub spec fn all_before(events: [Event], now: Int) -> [Finding] {
  if now <= 0 { [] } else { all_before(events, now - 1) + own_faults_at(events, now - 1) }
}
