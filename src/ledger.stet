// The scopes and resources that a trace has named so far, and who owns what. The ledger only keeps
// the books, and it's the replay that decides what's a fault. A time is the index of an event.

pub type ScopeId = index of Ledger.scopes
pub type ResourceId = index of Ledger.resources
pub type Owner = scope(ScopeId) | resource(ResourceId)

pub data Scope { name: Text, children: List<ScopeId> = [], closed: Size? = none }

// A released resource keeps its last owner.
pub data Resource {
  name: Text,
  acquired: Size,
  owner: Owner,
  owned_since: Size,
  released: Size? = none,
}

pub type NameProblem = unknown(Text) | in_use(Text) | not_a_scope(Text) | not_a_resource(Text)

pub NameProblem is Shown {
  fn text(self) -> Text {
    match self {
      :unknown(name) => "nothing called {name} has been opened or acquired"
      :in_use(name) => "{name} is already the name of an open scope or an unreleased resource"
      :not_a_scope(name) => "{name} is a resource, and not a scope"
      :not_a_resource(name) => "{name} is a scope, and not a resource"
    }
  }
}

pub type Ledger {
  pub readonly scopes: List<Scope> = [],
  pub readonly resources: List<Resource> = [],
  latest_by_name: Map<Text, Owner> = Map(),
  // All that each owner has acquired or been handed, even if it has since parted with it.
  received: Map<Owner, List<ResourceId>> = Map(),
}

pub fn Ledger.new() -> Ledger { Ledger {} }

pub fn Ledger.find_owner(self, name: Str) -> Owner {
  @latest_by_name.get(name) else fail NameProblem.unknown(name)
}

pub fn Ledger.find_scope(self, name: Str) -> ScopeId {
  :scope(scope) = @find_owner(name) else fail NameProblem.not_a_scope(name)
  scope
}

pub fn Ledger.find_resource(self, name: Str) -> ResourceId {
  :resource(resource) = @find_owner(name) else fail NameProblem.not_a_resource(name)
  resource
}

pub fn Ledger.name_of(self, owner: Owner) -> Str {
  match owner {
    :scope(scope) => scope.name
    :resource(resource) => resource.name
  }
}

// Returns when a scope was closed or a resource was released.
pub fn Ledger.end_of(self, owner: Owner) -> Size? {
  match owner {
    :scope(scope) => scope.closed
    :resource(resource) => resource.released
  }
}

// Returns the resources whose last owner this is. One that it received twice is there twice.
pub fn Ledger.owned_by(self, owner: Owner) -> List<ResourceId> {
  received = @received.get(owner) else return []
  received.filter(resource => @resources[resource].owner == owner)
}

// A scope inside a closed one is closed from the start, so no scope outlives its parent.
pub fn Ledger.open(edit self, name: Str, parent: ScopeId?) {
  scope = ScopeId(@scopes.size)
  @give_name(name, :scope(scope))
  @scopes.push(Scope { name })
  if parent is some(outer) {
    outer.children.push(scope)
    scope.closed = outer.closed
  }
}

// Closes a scope and those inside it, and returns the ones that were open.
pub fn Ledger.close(edit self, outermost: ScopeId, now: Size) -> List<ScopeId> {
  var closed = List<ScopeId>(), pending: List<ScopeId> = [outermost]
  while pending.pop() is some(scope) {
    if scope.closed is not none { continue }
    scope.closed = now
    closed.push(scope)
    pending.extend(scope.children)
  }

  closed
}

pub fn Ledger.acquire(edit self, name: Str, owner: Owner, now: Size) {
  resource = ResourceId(@resources.size)
  @give_name(name, :resource(resource))
  @resources.push(Resource { name, acquired: now, owner, owned_since: now })
  @received.get_or_insert(owner, []).push(resource)
}

pub fn Ledger.transfer(edit self, resource: ResourceId, heir: Owner, now: Size) {
  resource.owner = heir
  resource.owned_since = now
  @received.get_or_insert(heir, []).push(resource)
}

pub fn Ledger.release(edit self, resource: ResourceId, now: Size) {
  require @resources[resource].released is none

  resource.released = now
}

// A name can be used again once its bearer has ended, as a file descriptor's is. If two living
// things shared one, the audit would have to guess which of them each later event is about.
fn Ledger.give_name(edit self, name: Str, bearer: Owner) {
  if @latest_by_name.get(name) is some(earlier) and @end_of(earlier) is none {
    fail NameProblem.in_use(name)
  }

  @latest_by_name[name] = bearer
}
