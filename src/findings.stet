// Which faults a trace has, said from its events alone, as README.md's table gives them. As in
// history.stet, none of this is built, and `now` is the moment before that event.

import ./events { Event }
import ./history { ended_at, named, owner_of, received_at, released_at }
import ./replay { FaultKind }

// A fault, by the indexes of its step and its cause.
pub spec data Finding { kind: FaultKind, at: Int, cause: Int }

pub spec fn subject_of(events: [Event], at: Int) -> Int? {
  named(events, at, (try events.get(at)).subject)
}

// The one that acts in an event, or the scope that it closes or opens another in.
pub spec fn actor_of(events: [Event], at: Int) -> Int? {
  match (try events.get(at)).action {
    :open(parent) => named(events, at, try parent)
    :close => subject_of(events, at)
    :acquire(name)
      | :transfer(name, _)
      | :retain(name)
      | :borrow(name)
      | :give_back(name)
      | :use(name)
      | :release(name) => named(events, at, name)
  }
}

// The events at which a borrower began the borrows of a resource that it hasn't given back.
pub spec fn outstanding(events: [Event], now: Int, resource: Int, borrower: Int) -> [Int] {
  claim every began in result {
    0 <= began < now
      and subject_of(events, began) == resource
      and actor_of(events, began) == borrower
  }

  claim every i in 0..result.size {
    every j in 0..i { result[j] < result[i] }
  }

  last = now - 1
  if last < 0 { return [] }
  before = outstanding(events, last, resource, borrower)
  if subject_of(events, last) != resource or actor_of(events, last) != borrower { return before }
  match events[last].action {
    :borrow(_) => before + [last]
    :give_back(_) => before[..max(before.size - 1, 0)]
    else => before
  }
}

// Who parts with a resource in an event: the owner of a hold that's moved, or that's dropped while
// others remain, or else a borrower that gives it back.
pub spec fn parter(events: [Event], at: Int) -> Int? {
  resource = try subject_of(events, at)
  match events[at].action {
    :transfer(_, _) | :release(_) if released_at(events, at + 1, resource) is none =>
      history.receiver(events, try history.hold_taken(events, at, resource))
    :give_back(_) => {
      borrower = try actor_of(events, at)
      if outstanding(events, at, resource, borrower).size > 0 { borrower } else { none }
    }
    else => none
  }
}

// When one last parted with a resource.
pub spec fn parted_at(events: [Event], now: Int, resource: Int, who: Int) -> Int? {
  claim if result is some(at) { resource < now and who < now and at < now }

  last = now - 1
  if last < 0 { return none }
  if subject_of(events, last) == resource and parter(events, last) == who { return last }
  parted_at(events, last, resource, who)
}

// When one last released a resource, whether or not it had a hold.
pub spec fn release_called_at(events: [Event], now: Int, resource: Int, who: Int) -> Int? {
  claim if result is some(at) { resource < now and who < now and at < now }

  last = now - 1
  if last < 0 { return none }
  if history.releases(events, last, resource) and actor_of(events, last) == who { return last }
  release_called_at(events, last, resource, who)
}

// When a resource's last owner ended, if all its owners of the moment have.
pub spec fn orphaned_at(events: [Event], now: Int, resource: Int) -> Int? {
  if history.has_living_owner(events, now, resource) { return none }
  ended_at(events, now, try owner_of(events, now, resource))
}

spec fn blame(kind: FaultKind, at: Int, cause: Int?) -> Finding? {
  Finding { kind, at, cause: try cause }
}

// What's wrong with an event itself. The first fault that fits is the one.
pub spec fn own_fault(events: [Event], at: Int) -> Finding? {
  action = (try events.get(at)).action
  actor = try actor_of(events, at)
  actor_end = ended_at(events, at, actor)
  if action is :open(_) | :close | :acquire(_) { return blame(:owner_ended, at, actor_end) }

  resource = try subject_of(events, at)
  release = released_at(events, at, resource)
  is_owner = history.is_owner(events, at, resource, actor)
  not_the_owner =
    blame(:not_the_owner, at, if is_owner { none } else { received_at(events, at, resource) })
  is_borrower = outstanding(events, at, resource, actor).size > 0
  expiry = release else actor_end else orphaned_at(events, at, resource)
  parting = parted_at(events, at, resource, actor)
  match action {
    :release(_) => blame(:double_release, at, release)
      else blame(
        :double_release,
        at,
        if is_owner { none } else { release_called_at(events, at, resource, actor) },
      )
      else not_the_owner
      else blame(:owner_ended, at, if history.is_scope(events, actor) { actor_end } else { none })
    :transfer(_, _) => blame(:late_use, at, release)
      else not_the_owner
      else blame(
        :owner_ended,
        at,
        actor_end else ended_at(events, at, try history.receiver(events, at)),
      )
    :retain(_) | :borrow(_) => blame(:late_use, at, expiry)
    :use(_) =>
      blame(:late_use, at, expiry else if is_owner or is_borrower { none } else { parting })
    :give_back(_) =>
      blame(:not_borrowed, at, if is_borrower { none } else { parting else resource })
    :open(_) | :close | :acquire(_) => none
  }
}

pub spec fn own_faults_at(events: [Event], at: Int) -> [Finding] {
  if own_fault(events, at) is some(finding) { [finding] } else { [] }
}

// Whether a resource or all its owners have ended, so that nobody may go on borrowing it.
pub spec fn is_ownerless(events: [Event], now: Int, resource: Int) -> Bool {
  released_at(events, now, resource) is not none or orphaned_at(events, now, resource) is not none
}

// Whether an event gives back the borrow that began at another.
pub spec fn gives_back(events: [Event], at: Int, began: Int) -> Bool {
  subject_of(events, at) is some(resource)
    and actor_of(events, at) is some(borrower)
    and events[at].action is :give_back(_)
    and outstanding(events, at, resource, borrower).last() == began
}

// Whether a borrow began in time, hasn't been given back, and its resource has never since been
// ownerless.
pub spec fn is_pending(events: [Event], now: Int, began: Int) -> Bool {
  claim if result { 0 <= began < now and subject_of(events, began) is not none }

  last = now - 1
  resource = subject_of(events, began) else return false
  if began > last { return false }
  if began == last {
    return events[began].action is :borrow(_) and own_fault(events, began) is none
  }

  is_pending(events, last, began)
    and not gives_back(events, last, began)
    and not is_ownerless(events, now, resource)
}

// Whether an event leaves a pending borrow's resource ownerless, and its borrower lives on.
pub spec fn strands(events: [Event], at: Int, began: Int) -> Bool {
  is_pending(events, at, began)
    and subject_of(events, began) is some(resource)
    and is_ownerless(events, at + 1, resource)
    and actor_of(events, began) is some(borrower)
    and ended_at(events, at + 1, borrower) is none
}

// A fault for each borrow that an event strands, among those that began before a time.
pub spec fn stranded(events: [Event], at: Int, before: Int) -> [Finding] {
  began = before - 1
  if began < 0 { return [] }
  stranded(events, at, began)
    + if strands(events, at, began) {
      [Finding { kind: :borrow_outlives_owner, at, cause: began }]
    } else {
      []
    }
}

// The faults of the events so far, in order.
pub spec fn all_before(events: [Event], now: Int) -> [Finding] {
  last = now - 1
  if last < 0 { return [] }
  all_before(events, last) + own_faults_at(events, last) + stranded(events, last, last)
}
