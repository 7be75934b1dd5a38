// A slow and plain audit, written from the rules in README.md. It shares only types with the
// package. Scopes and resources are "things" here, known by the index of the event that made them.
import whoforgot { Class, Event, FaultKind, Hold, Leak, LeakKind, NameProblem, Resource, Step }

data PlainHold { owner: Size, since: Size }

// A scope's one owner is its parent, or else itself. A released resource keeps its last hold.
data Thing { name: Text, is_scope: Bool, holds: List<PlainHold>, ended: Size? = none }
data Borrow { thing: Size, borrower: Size, began: Size, is_back: Bool = false, is_reported: Bool }
data Parting { thing: Size, who: Size, when: Size }

pub data Refused { problem: NameProblem }

pub data Model {
  events: List<Event> = [],
  things: Map<Size, Thing> = Map(),
  borrows: List<Borrow> = [],
  partings: List<Parting> = [],
  releases: List<Parting> = [],
  faults: List<(FaultKind, Size, Size)> = [],
}

pub fn Model.apply(edit self, event: Event) {
  now = @events.size
  name = event.subject
  match event.action {
    :open(parent) => {
      @make(name, true, if parent is some(outer) { @named_as(outer, true) } else { now })
    }
    :acquire(owner) => @make(name, false, @named(owner))
    :close => {
      scope = @named_as(name, true)
      @blame_first([(:owner_ended, @ended(scope))])
      @end(scope)
    }
    :transfer(giver_name, heir_name) => {
      (thing, giver, heir) = (@named_as(name, false), @named(giver_name), @named(heir_name))
      @blame_first([
        (:late_use, @ended(thing)),
        (:not_the_owner, @unless_owner(thing, giver)),
        (:owner_ended, @ended(giver)),
        (:owner_ended, @ended(heir)),
      ])

      if @ended(thing) is none {
        @drop_hold(thing, giver)
        @add_hold(thing, heir)
      }
    }
    :retain(who) => {
      (thing, owner) = (@named_as(name, false), @named(who))
      @blame_first([(:late_use, @too_late(thing, owner))])
      if @ended(thing) is none { @add_hold(thing, owner) }
    }
    :borrow(who) => {
      (thing, borrower) = (@named_as(name, false), @named(who))
      end = @too_late(thing, borrower)
      @blame_first([(:late_use, end)])
      @borrows.push(Borrow { thing, borrower, began: now, is_reported: end is not none })
    }
    :give_back(who) => {
      (thing, borrower) = (@named_as(name, false), @named(who))
      if @latest_borrow(thing, borrower) is some(at) {
        @borrows[at].is_back = true
        @partings.push(Parting { thing, who: borrower, when: now })
      } else {
        @blame_first([(:not_borrowed, @parted(thing, borrower)), (:not_borrowed, thing)])
      }
    }
    :use(who) => {
      (thing, user) = (@named_as(name, false), @named(who))
      has_it = @owners(thing).has(user) or @latest_borrow(thing, user) is not none
      @blame_first([
        (:late_use, @too_late(thing, user)),
        (:late_use, if has_it { none } else { @parted(thing, user) }),
      ])
    }
    :release(who) => {
      (thing, releaser) = (@named_as(name, false), @named(who))
      earlier =
        @releases.last_where(release => release.thing == thing and release.who == releaser)?.when
      @blame_first([
        (:double_release, @ended(thing)),
        (:double_release, if @owners(thing).has(releaser) { none } else { earlier }),
        (:not_the_owner, @unless_owner(thing, releaser)),
        (:owner_ended, if @thing(releaser).is_scope { @ended(releaser) } else { none }),
      ])

      @releases.push(Parting { thing, who: releaser, when: now })
      if @owners(thing).size > 1 { @drop_hold(thing, releaser) } else { @end(thing) }
    }
  }

  // Whatever the event was, no scope may outlive its parent, and no borrow its owner. A parent
  // comes before its children, so one pass is enough.
  for id in @things.keys() {
    if @thing(id).is_scope and @ended(id) is none {
      @things[id] = Thing { ..@thing(id), ended: @ended(@owner(id)) }
    }
  }

  for at, borrow in copy @borrows {
    goes_on = not borrow.is_back and @ended(borrow.borrower) is none
    is_stranded = @ended(borrow.thing) is not none or @orphaned(borrow.thing) is not none
    if goes_on and is_stranded and not borrow.is_reported {
      @borrows[at].is_reported = true
      @faults.push((:borrow_outlives_owner, now, borrow.began))
    }
  }

  @events.push(event)
}

pub fn Model.resources(self) -> List<Resource> { @resource_ids().map(id => @resource(id)) }

// Returns the leaks in the order of their first roots.
pub fn Model.leaks(self) -> List<Leak> {
  leaked = @resource_ids().filter(id => @class(id) is :leaked)
  var leaks = List<Leak>(), listed = List<Size>()
  for id in leaked {
    holders = @holders(id)
    if listed.has(id) or holders.any(holder => not @holders(holder).has(id)) { continue }

    roots = leaked.filter(other => other == id or holders.has(other))
    listed.extend(roots)
    kept = leaked.filter(other => not listed.has(other) and @holders(other).has(id))
    listed.extend(kept)

    inner = roots.flat_map(root => @thing(root).holds).filter(hold => roots.has(hold.owner))
    cause = if holders.is_empty() { @orphaned(id) } else { inner.map(hold => hold.since).max() }
    leaks.push(Leak {
      kind: if holders.is_empty() { LeakKind.forgotten } else { LeakKind.ring },
      roots: roots.map(root => @resource(root)),
      cause: @step(cause else panic("a leak has a cause")),
      keeps_alive: kept.map(other => @resource(other)),
    })
  }

  leaks
}

// Whether none of a leak's roots was acquired anywhere but at these places.
pub fn Model.accepts(self, places: [Str], leak: Leak) -> Bool {
  leak.roots.all(root => places.any(place => place == @events[root.acquired].place))
}

// Returns the living things that hold this one, directly or through others.
fn Model.holders(self, id: Size) -> List<Size> {
  var holders = List<Size>(), waiting = @owners(id)
  while waiting.pop() is some(at) {
    if @ended(at) is not none or holders.has(at) { continue }
    holders.push(at)
    waiting.extend(@owners(at))
  }

  holders
}

fn Model.class(self, id: Size) -> Class {
  if @ended(id) is not none { return :released }
  if @holders(id).any(holder => @thing(holder).is_scope) { :owned } else { :leaked }
}

fn Model.resource(self, id: Size) -> Resource {
  Resource {
    name: @thing(id).name,
    class: @class(id),
    acquired: id,
    origin: @events[id].place,
    owner: @thing(@owner(id)).name,
    received_at: @events[@newest(id).since].place,
    holds: if @ended(id) is none {
      @thing(id).holds.map(hold => @hold(hold.owner, hold.since))
    } else {
      []
    },
  }
}

fn Model.hold(self, owner: Size, since: Size) -> Hold {
  Hold {
    owner: @thing(owner).name,
    given: @step(since),
    owner_ended: @ended(owner).map(end => @step(end)),
  }
}

fn Model.step(self, index: Size) -> Step { Step { index, event: @events[index] } }

fn Model.make(edit self, name: Str, is_scope: Bool, owner: Size) {
  // Only a name's latest bearer counts, and two resources never clash.
  if @things.values().last_where(thing => thing.name == name) is some(bearer) {
    if bearer.ended is none and (is_scope or bearer.is_scope) {
      fail Refused { problem: :in_use(name) }
    }
  }

  now = @events.size
  @things[now] = Thing { name, is_scope, holds: [PlainHold { owner, since: now }] }
  @blame_first([(:owner_ended, @ended(owner))])
}

fn Model.add_hold(edit self, id: Size, owner: Size) {
  @things[id] = Thing {
    ..@thing(id),
    holds: @thing(id).holds + [PlainHold { owner, since: @events.size }],
  }
}

fn Model.drop_hold(edit self, id: Size, actor: Size) {
  var holds = copy @thing(id).holds
  gone = holds.remove(holds.find_last_where(hold => hold.owner == actor) else (holds.size - 1))
  @things[id] = Thing { ..@thing(id), holds }
  @partings.push(Parting { thing: id, who: gone.owner, when: @events.size })
}

fn Model.end(edit self, id: Size) {
  if @ended(id) is none { @things[id] = Thing { ..@thing(id), ended: @events.size } }
}

// Notes the first of these faults that has a cause.
fn Model.blame_first(edit self, candidates: [(FaultKind, Size?)]) {
  for (kind, candidate) in candidates {
    if candidate is some(cause) { return @faults.push((kind, @events.size, cause)) }
  }
}

fn Model.named(self, name: Str) -> Size {
  @things.keys().last_where(id => @thing(id).name == name)
    else fail Refused { problem: :unknown(name) }
}

fn Model.named_as(self, name: Str, is_scope: Bool) -> Size {
  id = @named(name)
  if @thing(id).is_scope != is_scope {
    fail Refused { problem: if is_scope { :not_a_scope(name) } else { :not_a_resource(name) } }
  }

  id
}

fn Model.latest_borrow(self, thing: Size, who: Size) -> Size? {
  @borrows.find_last_where(
    borrow => borrow.thing == thing and borrow.borrower == who and not borrow.is_back
  )
}

fn Model.parted(self, thing: Size, who: Size) -> Size? {
  @partings.last_where(parting => parting.thing == thing and parting.who == who)?.when
}

fn Model.orphaned(self, id: Size) -> Size? {
  if @owners(id).all(owner => @ended(owner) is not none) { @ended(@owner(id)) } else { none }
}

fn Model.too_late(self, thing: Size, who: Size) -> Size? {
  @ended(thing) else @ended(who) else @orphaned(thing)
}

fn Model.unless_owner(self, thing: Size, who: Size) -> Size? {
  if @owners(thing).has(who) { none } else { @newest(thing).since }
}

fn Model.resource_ids(self) -> List<Size> { @things.keys().filter(id => not @thing(id).is_scope) }
fn Model.thing(self, id: Size) -> Thing { @things.get(id) else panic("an id comes from make") }

fn Model.newest(self, id: Size) -> PlainHold {
  @thing(id).holds.last() else panic("one always stays")
}

fn Model.owner(self, id: Size) -> Size { @newest(id).owner }
fn Model.owners(self, id: Size) -> List<Size> { @thing(id).holds.map(hold => hold.owner) }
fn Model.ended(self, id: Size) -> Size? { @thing(id).ended }
