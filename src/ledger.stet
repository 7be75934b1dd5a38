// Keeps a trace's names, scopes, resources and holds in step with each other. The ledger only
// records, and it's the replay that decides what's a fault. A time is the index of an event.

part ledger_terms, proofs/ledger

import ./hold_stack { HoldEntry }
import ./holds { Holds }
import ./names { NameProblem, Names }
import ./scopes { ScopeEntry, ScopeId, Scopes }

// An id has 32 bits, and each event makes at most one.
pub const max_events = 0xffff_ffff

pub type ResourceId = index of Ledger.resources
pub type Owner = scope(ScopeId) | resource(ResourceId)

pub data ResourceEntry { name: Text, acquired: Size, released: Size? = none }

// The parts of a ledger that say who has ended, which can be read while its holds change. A closure
// would do, but a `proved require` that calls one stops an importer from proving `must not panic`.
pub data Ends { scopes: read Scopes, resources: [ResourceEntry] }

pub fn Ends.has_ended(self, owner: Owner) -> Bool {
  claim result == not @is_living(owner)

  match owner {
    :scope(id) => @scopes.entries.get(Int(id)) is not some(ScopeEntry { closed: none, .. })
    :resource(id) => @resources.get(Int(id)) is not some(ResourceEntry { released: none, .. })
  }
}

pub type Ledger {
  pub readonly names: Names = Names.new(),
  pub readonly scopes: Scopes = Scopes.new(),
  pub readonly resources: List<ResourceEntry> = [],
  pub readonly holds: Holds = Holds.new(),
  // All that each owner has been given a hold on, even if it has since parted with it.
  received: Map<Owner, List<ResourceId>> = Map(),
}
  claim @holds.newest.size == @resources.size
  // No id dangles.
  claim every _, bearer in @names.bearers { is_among(bearer, @scopes, @resources) }
  claim every _, resources in @received {
    every id in resources { Int(id) < @resources.size }
  }
  // Each hold's owner exists, and the hold can be found from it.
  claim every id: ResourceId {
    every hold: HoldEntry {
      if @holds.has(id, hold) {
        is_among(hold.owner, @scopes, @resources)
          and @received.get(hold.owner) is some(ids)
          and ids.has(id)
      }
    }
  }
  // The holds are never wrong to remember that an owner has ended.
  claim every id: ResourceId {
    every hold: HoldEntry {
      if @holds.has_seen_end(id, hold) { not lives(hold.owner, @scopes, @resources) }
    }
  }

pub fn Ledger.new() -> Ledger { Ledger {} }

pub fn Ledger.name_of(self, owner: Owner) -> Str {
  proved require @has(owner)

  match owner {
    :scope(scope) => scope.name
    :resource(resource) => resource.name
  }
}

// Returns when a scope was closed or a resource was released.
pub fn Ledger.end_of(self, owner: Owner) -> Size? {
  proved require @has(owner)

  match owner {
    :scope(scope) => scope.closed
    :resource(resource) => resource.released
  }
}

// Returns the resources that an owner has ever had a hold on, once for each hold.
pub fn Ledger.received_by(self, owner: Owner) -> List<ResourceId> {
  claim every id in result { @has(:resource(id)) }
  claim every id: ResourceId {
    every hold: HoldEntry {
      if @has_hold(id, hold) and hold.owner == owner { result.has(id) }
    }
  }

  @received.get(owner) else []
}

// Returns the holds that remain on a resource, oldest first.
pub fn Ledger.holds_on(self, resource: ResourceId) -> List<HoldEntry> {
  proved require @has(:resource(resource))
  claim hold_stack.are_in_order(result)
  claim every hold: HoldEntry { result.has(hold) == @has_hold(resource, hold) }

  if resource.released is none { @holds.on(resource) } else { [] }
}

// Returns a resource's newest hold, or the last to go if it has been released.
pub fn Ledger.newest_hold(self, resource: ResourceId) -> HoldEntry {
  proved require @has(:resource(resource))

  @holds.newest[Int(resource)]
}

pub fn Ledger.is_owner(self, resource: ResourceId, who: Owner) -> Bool {
  proved require @has(:resource(resource))
  claim result == @has_hold_by(resource, who)

  resource.released is none and @holds.has_owner(resource, who)
}

// Returns when a resource's last owner ended, if all its other owners have ended too.
pub fn Ledger.orphaned_at(edit self, resource: ResourceId) -> Size? {
  proved require @is_living(:resource(resource))
  claim @says_the_same_as(old self)
  claim result
    == if (old self).is_ownerless(resource) {
      @end_of(@holds.newest[Int(resource)].owner)
    } else {
      none
    }

  if not @holds.have_all_ended(resource, Ends { scopes: @scopes, resources: @resources }) {
    return none
  }

  @end_of(@newest_hold(resource).owner)
}

// Returns those of the resources that have been released, or whose owners have all ended.
pub fn Ledger.find_ownerless(edit self, resources: [ResourceId]) -> List<ResourceId> {
  proved require every id in resources { @has(:resource(id)) }
  claim @says_the_same_as(old self)
  claim every id: ResourceId {
    result.has(id) == (resources.has(id) and (old self).is_ownerless(id))
  }

  var ownerless = List<ResourceId>()
  for done, resource in resources {
    invariant every id: ResourceId {
      ownerless.has(id) == (resources[..done].has(id) and (old self).is_ownerless(id))
    }

    proof @seen_ends_change_nothing(old self)
    if (resource.released else @orphaned_at(resource)) is not none { ownerless.push(resource) }
  }

  ownerless
}

pub fn Ledger.open(edit self, name: Str, parent: ScopeId?, now: Size) {
  proved require @scopes.entries.size < max_events
    and if parent is some(outer) { @has(:scope(outer)) }
  claim @has_the_holds_of(old self)

  @refuse_if_in_use(name)
  scope = @scopes.open(name, parent, now)
  @names.give(name, :scope(scope))
}

// Closes a scope and those inside it, and returns the ones that were open.
pub fn Ledger.close(edit self, outermost: ScopeId, now: Size) -> List<ScopeId> {
  proved require @has(:scope(outermost))
  claim identical(self, Ledger { ..old self, scopes: @scopes }) and @has_the_holds_of(old self)
  claim @scopes.is_after_closing(old @scopes, outermost, now)
  claim @scopes.has_just_closed(old @scopes, result, now)

  @scopes.close(outermost, now)
}

// It may take the name of an unreleased resource, or a leak that happens twice would get no report.
// The old one stays in the ledger, which knows it by its id.
pub fn Ledger.acquire(edit self, name: Str, owner: Owner, now: Size) {
  proved require @resources.size < max_events and @has(owner)
  claim if succeeds {
    @has_moved_hold(old self, ResourceId(old @resources.size), none, HoldEntry {
      owner,
      since: now,
    })
  }

  if @names.bearers.get(name) is some(:scope(_)) { @refuse_if_in_use(name) }
  resource = ResourceId(@resources.size)
  @resources.push(ResourceEntry { name, acquired: now })
  @holds.begin(HoldEntry { owner, since: now })
  @names.give(name, :resource(resource))
  @received.get_or_insert(owner, []).push(resource)
}

pub fn Ledger.retain(edit self, resource: ResourceId, owner: Owner, now: Size) {
  proved require @can_give(resource, owner, now)
  claim @has_given(old self, resource, none, HoldEntry { owner, since: now })

  @received.get_or_insert(owner, []).push(resource)
  @holds.push(resource, HoldEntry { owner, since: now })
}

// Moves the giver's newest hold, and returns it as it was.
pub fn Ledger.transfer(
  edit self,
  resource: ResourceId,
  giver: Owner,
  heir: Owner,
  now: Size,
) -> HoldEntry {
  proved require @can_give(resource, heir, now) and @has_hold_by(resource, giver)
  claim result.owner == giver and (old self).is_owners_newest(resource, result)
  claim @has_given(old self, resource, result, HoldEntry { owner: heir, since: now })

  @received.get_or_insert(heir, []).push(resource)
  @holds.hand_over(resource, giver, HoldEntry { owner: heir, since: now })
}

// Drops an owner's newest hold and returns it. The resource is released if no other remains.
pub fn Ledger.release(edit self, resource: ResourceId, owner: Owner, now: Size) -> HoldEntry {
  proved require @has(:resource(resource)) and @has_hold_by(resource, owner)
  claim result.owner == owner and (old self).is_owners_newest(resource, result)
  claim @has_dropped(old self, resource, result, now)

  if @holds.drop(resource, owner) is some(dropped) { return dropped }
  resource.released = now
  @newest_hold(resource)
}

// A scope can only take a name, or lose its own, once that name's latest bearer has ended.
fn Ledger.refuse_if_in_use(self, name: Str) {
  if @names.bearers.get(name) is some(earlier) and @end_of(earlier) is none {
    fail NameProblem.in_use(name)
  }
}
