// The scopes and resources that a trace has named so far, and who owns what. The ledger only keeps
// the books, and it's the replay that decides what's a fault. A time is the index of an event.

part proofs/ledger

import ./holds { Hold, Holds }

// An id has 32 bits, and each event makes at most one.
pub const max_events = 0xffff_ffff

pub type ScopeId = index of Ledger.scopes
pub type ResourceId = index of Ledger.resources
pub type Owner = scope(ScopeId) | resource(ResourceId)

pub data Scope {
  name: Text,
  opened: Size,
  parent: ScopeId?,
  children: List<ScopeId> = [],
  closed: Size? = none,
}

// `owner` and `owned_since` are of its newest hold, or of the last to go if it has been released.
pub data Resource {
  name: Text,
  acquired: Size,
  owner: Owner,
  owned_since: Size,
  released: Size? = none,
}

fn Resource.newest(self) -> Hold { Hold { owner: @owner, since: @owned_since } }

pub type NameProblem =
  | unknown(Text)
  | in_use(Text)
  | not_a_scope(Text)
  | not_a_resource(Text)
  | too_many_events

pub NameProblem is Shown {
  fn text(self) -> Text {
    match self {
      :unknown(name) => "nothing called {name} has been opened or acquired"
      :in_use(name) => "{name} is in use: nothing can take an open scope's name, and a scope can't "
        + "take an unreleased resource's"
      :not_a_scope(name) => "{name} is a resource, and not a scope"
      :not_a_resource(name) => "{name} is a scope, and not a resource"
      :too_many_events => "a trace can have at most {max_events} events"
    }
  }
}

pub type Ledger {
  pub readonly scopes: List<Scope> = [],
  pub readonly resources: List<Resource> = [],
  latest_by_name: Map<Text, Owner> = Map(),
  // All that each owner has been given a hold on, even if it has since parted with it.
  received: Map<Owner, List<ResourceId>> = Map(),
  // The holds before a resource's newest. One that has never been shared needs no entry.
  older: Map<ResourceId, Holds> = Map(),
  // The owners of those holds, less some that were found to have ended or let go.
  sharers: Map<ResourceId, List<Owner>> = Map(),
}
  claim are_nested(@scopes)
  // No id dangles.
  claim every resource in @resources { is_among(resource.owner, @scopes, @resources) }
  claim every _, bearer in @latest_by_name { is_among(bearer, @scopes, @resources) }
  claim every _, resources in @received {
    every id in resources { Int(id) < @resources.size }
  }
  // Each resource can be found from its owner.
  claim every id: ResourceId {
    if @resources.get(Int(id)) is some(resource) {
      @received.get(resource.owner) is some(ids) and ids.has(id)
    }
  }

// Whether each scope comes after its parent, is one of its children, and doesn't outlive it.
spec fn are_nested(scopes: [Scope]) -> Bool {
  (every at, scope in scopes {
    if scope.parent is some(outer) {
      Int(outer) < at
        and (any child in scopes[Int(outer)].children { Int(child) == at })
        and (scopes[Int(outer)].closed is none or scope.closed is not none)
    }
  })
    and every at, scope in scopes {
      every child in scope.children {
        Int(child) < scopes.size and scopes[Int(child)].parent is some(outer) and Int(outer) == at
      }
    }
}

spec fn is_among(owner: Owner, scopes: [Scope], resources: [Resource]) -> Bool {
  match owner {
    :scope(scope) => Int(scope) < scopes.size
    :resource(resource) => Int(resource) < resources.size
  }
}

pub spec fn Ledger.has(self, owner: Owner) -> Bool { is_among(owner, @scopes, @resources) }

pub spec fn Ledger.is_living(self, owner: Owner) -> Bool {
  match owner {
    :scope(id) => @scopes.get(Int(id)) is some(scope) and scope.closed is none
    :resource(id) => @resources.get(Int(id)) is some(resource) and resource.released is none
  }
}

pub spec fn Ledger.bearer_of(self, name: Str) -> Owner? { @latest_by_name.get(name) }

// Whether all that the ledger records happened before this time.
pub spec fn Ledger.is_before(self, now: Int) -> Bool {
  @scopes.size + @resources.size <= now
    and (every scope in @scopes {
      if scope.closed is some(end) { end < now }
    })
    and every resource in @resources {
      resource.acquired < now
        and resource.owned_since < now
        and if resource.released is some(end) { end < now }
    }
}

pub fn Ledger.new() -> Ledger { Ledger {} }

pub fn Ledger.find_owner(self, name: Str) -> Owner {
  claim if succeeds { @has(result) }

  @latest_by_name.get(name) else fail NameProblem.unknown(name)
}

pub fn Ledger.find_scope(self, name: Str) -> ScopeId {
  :scope(scope) = @find_owner(name) else fail NameProblem.not_a_scope(name)
  scope
}

pub fn Ledger.find_resource(self, name: Str) -> ResourceId {
  :resource(resource) = @find_owner(name) else fail NameProblem.not_a_resource(name)
  resource
}

pub fn Ledger.name_of(self, owner: Owner) -> Str {
  proved require @has(owner)

  match owner {
    :scope(scope) => scope.name
    :resource(resource) => resource.name
  }
}

// Returns when a scope was closed or a resource was released.
pub fn Ledger.end_of(self, owner: Owner) -> Size? {
  proved require @has(owner)

  match owner {
    :scope(scope) => scope.closed
    :resource(resource) => resource.released
  }
}

// Returns the resources that an owner has ever had a hold on, once for each hold.
pub fn Ledger.received_by(self, owner: Owner) -> List<ResourceId> { @received.get(owner) else [] }

// Returns the holds that remain on a resource, oldest first.
pub fn Ledger.holds_on(self, resource: ResourceId) -> List<Hold> {
  proved require @has(:resource(resource))

  if resource.released is not none { return [] }
  older = @older.get(resource) else return [@resources[resource].newest()]
  older.oldest_first() + [@resources[resource].newest()]
}

pub fn Ledger.is_owner(self, resource: ResourceId, who: Owner) -> Bool {
  proved require @has(:resource(resource))

  resource.released is none
    and (who == resource.owner or @older.get(resource) is some(older) and older.has_owner(who))
}

// Returns when a resource's last owner ended, if all its other owners have ended too. It forgets
// the sharers that it rules out, so that asking again and again takes linear time in all.
pub fn Ledger.orphaned_at(edit self, resource: ResourceId) -> Size? {
  proved require @has(:resource(resource))

  end = try @end_of(resource.owner)
  while @sharers.get(resource)?.last() is some(sharer) {
    if @end_of(sharer) is none and @is_owner(resource, sharer) { return none }
    if edit @sharers.get(resource) is some(sharers) { _ = sharers.pop() }
  }

  end
}

// Returns those of the resources that have been released, or whose owners have all ended.
pub fn Ledger.find_lost(edit self, resources: [ResourceId]) -> List<ResourceId> {
  proved require every id in resources { @has(:resource(id)) }

  var lost = List<ResourceId>()
  for resource in resources {
    if (resource.released else @orphaned_at(resource)) is not none { lost.push(resource) }
  }

  lost
}

// A scope inside a closed one is closed from the start, so no scope outlives its parent.
pub fn Ledger.open(edit self, name: Str, parent: ScopeId?, now: Size) {
  proved require @scopes.size < max_events and if parent is some(outer) { @has(:scope(outer)) }

  @refuse_if_in_use(name)
  scope = ScopeId(@scopes.size)
  @scopes.push(Scope { name, opened: now, parent })
  @latest_by_name[name] = :scope(scope)
  if parent is some(outer) {
    outer.children.push(scope)
    scope.closed = outer.closed
  }
}

// Closes a scope and those inside it, and returns the ones that were open.
pub fn Ledger.close(edit self, outermost: ScopeId, now: Size) -> List<ScopeId> {
  proved require @has(:scope(outermost))
  spec was = old @scopes
  claim @is_after_closing(old self, outermost, now)
  claim every id in result {
    @has(:scope(id)) and was[Int(id)].closed is none and @scopes[Int(id)].closed == now
  }

  claim every at, scope in @scopes {
    scope.closed == was[at].closed or any id in result { Int(id) == at }
  }

  if outermost.closed is not none { return [] }
  outermost.closed = now

  // The list is also the queue of scopes whose children are yet to be closed.
  var closed: List<ScopeId> = [outermost]
  for done in 0..@scopes.size {
    invariant is_closing(@scopes, was, closed, outermost, now) and done <= closed.size
    invariant every i in 0..done { are_closed(@scopes, was[Int(closed[i])].children) }

    scope = closed.get(done) else break
    for nth in 0..scope.children.size {
      invariant is_closing(@scopes, was, closed, outermost, now)
      invariant done < closed.size and closed[done] == scope
      invariant every i in 0..done { are_closed(@scopes, was[Int(closed[i])].children) }
      invariant are_closed(@scopes, was[Int(scope)].children[..nth])

      child = scope.children[nth]
      if child.closed is not none { continue }
      child.closed = now
      closed.push(child)
    }
  }

  closed
}

// Whether all that has changed is that one scope is closed, and so is each whose parent is.
pub spec fn Ledger.is_after_closing(self, was: Ledger, outermost: ScopeId, now: Size) -> Bool {
  identical(@resources, was.resources)
    and identical(@latest_by_name, was.latest_by_name)
    and identical(@received, was.received)
    and differ_by_closing(@scopes, was.scopes, now)
    and every at, scope in @scopes {
      (scope.closed is not none)
        == (was.scopes[at].closed is not none
          or at == Int(outermost)
          or scope.parent is some(outer) and @scopes.get(Int(outer))?.closed is not none)
    }
}

// Whether the scopes are as they were, except that some which were open have been closed now.
spec fn differ_by_closing(scopes: [Scope], was: [Scope], now: Size) -> Bool {
  scopes.size == was.size and every at, scope in scopes {
    scope == was[at] or was[at].closed is none and scope == Scope { ..was[at], closed: now }
  }
}

// It may take the name of an unreleased resource, or a leak that happens twice would get no report.
// The old one stays in the books, which know it by its id.
pub fn Ledger.acquire(edit self, name: Str, owner: Owner, now: Size) {
  proved require @resources.size < max_events and @has(owner)

  if @latest_by_name.get(name) is some(:scope(_)) { @refuse_if_in_use(name) }
  resource = ResourceId(@resources.size)
  @resources.push(Resource { name, acquired: now, owner, owned_since: now })
  @latest_by_name[name] = :resource(resource)
  @received.get_or_insert(owner, []).push(resource)
}

pub fn Ledger.retain(edit self, resource: ResourceId, owner: Owner, now: Size) {
  proved require @is_living(:resource(resource)) and @has(owner)

  @older.get_or_insert(resource, Holds.new()).push(@resources[resource].newest())
  @sharers.get_or_insert(resource, []).push(resource.owner)
  @replace_newest(resource, owner, now)
}

// Moves the giver's newest hold.
pub fn Ledger.transfer(edit self, resource: ResourceId, giver: Owner, heir: Owner, now: Size) {
  proved require @has(:resource(resource)) and @is_owner(resource, giver) and @has(heir)

  if giver == resource.owner { return @replace_newest(resource, heir, now) }
  @release(resource, giver, now)
  @retain(resource, heir, now)
}

// Drops an owner's newest hold, and releases the resource if no other remains.
pub fn Ledger.release(edit self, resource: ResourceId, owner: Owner, now: Size) {
  proved require @has(:resource(resource)) and @is_owner(resource, owner)

  if edit @older.get(resource) is some(older) {
    if owner != resource.owner {
      _ = older.drop_newest_of(owner)
      return
    }

    if older.drop_newest() is some(next) {
      resource.owner = next.owner
      resource.owned_since = next.since
      return
    }
  }

  resource.released = now
}

fn Ledger.replace_newest(edit self, resource: ResourceId, owner: Owner, now: Size) {
  proved require @is_living(:resource(resource)) and @has(owner)

  resource.owner = owner
  resource.owned_since = now
  @received.get_or_insert(owner, []).push(resource)
}

// A scope can only take a name, or lose its own, once that name's latest bearer has ended.
fn Ledger.refuse_if_in_use(self, name: Str) {
  if @latest_by_name.get(name) is some(earlier) and @end_of(earlier) is none {
    fail NameProblem.in_use(name)
  }
}
