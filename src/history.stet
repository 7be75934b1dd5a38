// What a trace means, said from its events alone, for the claims to judge the code by. None of this
// is built, and it shares nothing with the replay.
//
// A scope or a resource is a "thing", known by the index of the event that began it. A function
// that takes `now` answers for the moment before that event, so `events.size` is the trace's end.

part proofs/history

import ./events { Event }
import ./paths { Hops }

pub spec fn is_scope(events: [Event], thing: Int) -> Bool {
  0 <= thing < events.size and events[thing].action is :open(_)
}

pub spec fn is_resource(events: [Event], thing: Int) -> Bool {
  0 <= thing < events.size and events[thing].action is :acquire(_)
}

// The latest thing to be given this name.
pub spec fn named(events: [Event], now: Int, name: Str) -> Int? {
  claim if result is some(thing) {
    0 <= thing < now and (is_scope(events, thing) or is_resource(events, thing))
  }

  last = now - 1
  if last < 0 { return none }
  if (is_scope(events, last) or is_resource(events, last)) and events[last].subject == name {
    return last
  }

  named(events, last, name)
}

// The scope that this one was opened inside.
pub spec fn parent_of(events: [Event], scope: Int) -> Int? {
  if is_scope(events, scope) and events[scope].action is :open(some(parent)) {
    named(events, scope, parent)
  } else {
    none
  }
}

// Whether a scope is the outer one, or is inside it at any depth.
pub spec fn is_within(events: [Event], scope: Int, outer: Int) -> Bool {
  decreases max(scope, 0)

  scope == outer or parent_of(events, scope) is some(parent) and is_within(events, parent, outer)
}

pub spec fn closes(events: [Event], at: Int, scope: Int) -> Bool {
  0 <= at < events.size
    and events[at].action is :close
    and named(events, at, events[at].subject) is some(outer)
    and is_within(events, scope, outer)
}

// When a scope was closed. One that's opened inside a closed one counts as closed along with it.
pub spec fn closed_at(events: [Event], now: Int, scope: Int) -> Int? {
  last = now - 1
  if not 0 <= scope <= last { return none }
  if scope == last { return closed_at(events, last, try parent_of(events, scope)) }
  closed_at(events, last, scope) else if closes(events, last, scope) { last } else { none }
}

pub spec fn releases(events: [Event], at: Int, resource: Int) -> Bool {
  0 <= at < events.size
    and events[at].action is :release(_)
    and named(events, at, events[at].subject) == resource
}

// Whether an event retains a resource, hands it over or releases it.
pub spec fn moves_holds(events: [Event], at: Int, resource: Int) -> Bool {
  0 <= at < events.size
    and events[at].action is :retain(_) | :transfer(_, _) | :release(_)
    and named(events, at, events[at].subject) == resource
}

// The holds that remain on a resource, oldest first. Each is known by the event that gave it.
pub spec fn holds_on(events: [Event], now: Int, resource: Int) -> [Int] {
  opaque

  claim every hold in result { 0 <= resource <= hold < now }
  claim every i in 0..result.size {
    every j in 0..i { result[j] < result[i] }
  }

  last = now - 1
  if not is_resource(events, resource) or resource > last { return [] }
  if resource == last { return [resource] }
  before = holds_on(events, last, resource)
  if before.size == 0 or not moves_holds(events, last, resource) { return before }
  match events[last].action {
    :release(name) => before.without(position_taken(events, before, named(events, last, name)))
    :transfer(name, _) =>
      before.without(position_taken(events, before, named(events, last, name))) + [last]
    else => before + [last]
  }
}

// Which of these holds goes when one releases or hands over: its own newest, or else the newest.
pub spec fn position_taken(events: [Event], held: [Int], actor: Int?) -> Int {
  held.find_last_where(hold => receiver(events, hold) == actor) else (held.size - 1)
}

// The hold that an event drops from a resource, or moves.
pub spec fn hold_taken(events: [Event], at: Int, resource: Int) -> Int? {
  opaque
  if not moves_holds(events, at, resource) { return none }
  held = holds_on(events, at, resource)
  match events[at].action {
    :release(name) | :transfer(name, _) =>
      held.get(position_taken(events, held, named(events, at, name)))
    else => none
  }
}

// Whether an event drops a resource's last hold.
pub spec fn frees(events: [Event], at: Int, resource: Int) -> Bool {
  releases(events, at, resource) and holds_on(events, at, resource).size == 1
}

// When a resource's last hold went.
pub spec fn released_at(events: [Event], now: Int, resource: Int) -> Int? {
  claim (result is none) == every at in 0..now { not frees(events, at, resource) }
  claim if result is some(first) {
    first < now
      and frees(events, first, resource)
      and every at in 0..first { not frees(events, at, resource) }
  }

  last = now - 1
  if last < 0 { return none }
  released_at(events, last, resource) else if frees(events, last, resource) { last } else { none }
}

pub spec fn ended_at(events: [Event], now: Int, thing: Int) -> Int? {
  if is_scope(events, thing) {
    closed_at(events, now, thing)
  } else {
    released_at(events, now, thing)
  }
}

// The event that gave a resource's newest hold, or else the last of its holds to go.
pub spec fn received_at(events: [Event], now: Int, resource: Int) -> Int {
  claim result == resource or resource < result < now

  last = now - 1
  if not 0 <= resource < last { return resource }
  has_changed = moves_holds(events, last, resource) and released_at(events, last, resource) is none
  if has_changed and holds_on(events, now, resource).last() is some(newest) { return newest }
  received_at(events, last, resource)
}

// Whoever an acquisition, a retain or a transfer gives a hold to.
pub spec fn receiver(events: [Event], at: Int) -> Int? {
  match (try events.get(at)).action {
    :acquire(owner) | :retain(owner) | :transfer(_, owner) => named(events, at, owner)
    else => none
  }
}

// A resource's last owner.
pub spec fn owner_of(events: [Event], now: Int, resource: Int) -> Int? {
  receiver(events, received_at(events, now, resource))
}

pub spec fn is_owner(events: [Event], now: Int, resource: Int, who: Int) -> Bool {
  opaque
  any hold in holds_on(events, now, resource) { receiver(events, hold) == who }
}

pub spec fn has_living_owner(events: [Event], now: Int, resource: Int) -> Bool {
  opaque
  any hold in holds_on(events, now, resource) {
    receiver(events, hold) is some(owner) and ended_at(events, now, owner) is none
  }
}

// Whether each name in an event is known and of the kind that the event needs, or else can be
// taken. A scope can only take a name that's free, but a resource can also take another resource's.
pub spec fn is_understood(events: [Event], at: Int) -> Bool {
  event = events.get(at) else return false
  subject = named(events, at, event.subject)
  is_free = subject is none or subject is some(bearer) and ended_at(events, at, bearer) is not none
  is_a_resource = subject is some(thing) and is_resource(events, thing)
  match event.action {
    :open(none) => is_free
    :open(some(name)) =>
      is_free and named(events, at, name) is some(parent) and is_scope(events, parent)
    :close => subject is some(scope) and is_scope(events, scope)
    :acquire(owner) => (is_free or is_a_resource) and named(events, at, owner) is not none
    :transfer(giver, heir) =>
      is_a_resource and named(events, at, giver) is not none and named(events, at, heir) is not none
    :retain(actor) | :borrow(actor) | :give_back(actor) | :use(actor) | :release(actor) =>
      is_a_resource and named(events, at, actor) is not none
  }
}

// The rest is about the end of the trace.

pub spec fn is_unreleased(events: [Event], thing: Int) -> Bool {
  is_resource(events, thing) and released_at(events, events.size, thing) is none
}

// Whether one unreleased resource is an owner of another.
pub spec fn holds_directly(events: [Event], upper: Int, lower: Int) -> Bool {
  is_unreleased(events, upper)
    and is_unreleased(events, lower)
    and is_owner(events, events.size, lower, upper)
}

pub spec fn holds_within(events: [Event], upper: Int, lower: Int, hops: Int) -> Bool {
  upper == lower
    or hops > 0 and any next in 0..events.size {
      holds_directly(events, upper, next) and holds_within(events, next, lower, hops - 1)
    }
}

// Whether one resource is the other, or holds it, directly or through others.
pub spec fn holds(events: [Event], upper: Int, lower: Int) -> Bool {
  opaque
  any hops: Hops { holds_within(events, upper, lower, hops.count) }
}

pub spec fn is_in_open_scope(events: [Event], resource: Int) -> Bool {
  is_unreleased(events, resource) and any hold in holds_on(events, events.size, resource) {
    receiver(events, hold) is some(owner)
      and is_scope(events, owner)
      and closed_at(events, events.size, owner) is none
  }
}

// When an unreleased resource's last owner ended, if all its owners have.
pub spec fn forgotten_at(events: [Event], resource: Int) -> Int? {
  if not is_unreleased(events, resource) or has_living_owner(events, events.size, resource) {
    return none
  }

  ended_at(events, events.size, try owner_of(events, events.size, resource))
}

pub spec fn is_in_ring(events: [Event], resource: Int) -> Bool {
  any holder in 0..events.size {
    holds_directly(events, holder, resource) and holds(events, resource, holder)
  }
}

// Whether a resource holds every resource that holds it. If it has leaked, it's to blame.
pub spec fn is_root(events: [Event], resource: Int) -> Bool {
  every upper in 0..events.size {
    if holds(events, upper, resource) { holds(events, resource, upper) }
  }
}

// Whether a resource is held by a root that was acquired before this time.
pub spec fn is_held_before(events: [Event], resource: Int, time: Int) -> Bool {
  any root in 0..time { is_root(events, root) and holds(events, root, resource) }
}
