// The terms that claims about the ledger are stated in. None of this is built.
part of ledger

spec fn is_among(owner: Owner, scopes: Scopes, resources: [ResourceEntry]) -> Bool {
  match owner {
    :scope(scope) => Int(scope) < scopes.entries.size
    :resource(resource) => Int(resource) < resources.size
  }
}

pub spec fn Ledger.has(self, owner: Owner) -> Bool { is_among(owner, @scopes, @resources) }

spec fn lives(owner: Owner, scopes: Scopes, resources: [ResourceEntry]) -> Bool {
  match owner {
    :scope(id) => scopes.entries.get(Int(id)) is some(scope) and scope.closed is none
    :resource(id) => resources.get(Int(id)) is some(resource) and resource.released is none
  }
}

pub spec fn Ends.is_living(self, owner: Owner) -> Bool { lives(owner, @scopes, @resources) }

pub spec fn Ledger.is_living(self, owner: Owner) -> Bool { lives(owner, @scopes, @resources) }

// Whether a hold on a resource remains. It mustn't call code, since it's in `proved require` lines.
// An importer would have to assume that the call returns, and then couldn't prove `must not panic`
// or `must terminate`.
pub spec fn Ledger.has_hold(self, id: ResourceId, hold: HoldEntry) -> Bool {
  opaque
  @is_living(:resource(id)) and @holds.has(id, hold)
}

pub spec fn Ledger.has_hold_by(self, id: ResourceId, owner: Owner) -> Bool {
  opaque
  any hold: HoldEntry { @has_hold(id, hold) and hold.owner == owner }
}

// Whether the holds are as they were, except that one resource may have had one dropped and one
// added.
pub spec fn Ledger.has_moved_hold(
  self,
  was: Ledger,
  resource: ResourceId,
  dropped: HoldEntry?,
  added: HoldEntry?,
) -> Bool {
  every id: ResourceId {
    every hold: HoldEntry {
      @has_hold(id, hold)
        == if id == resource {
          added == hold or was.has_hold(id, hold) and dropped != hold
        } else {
          was.has_hold(id, hold)
        }
    }
  }
}

pub spec fn Ledger.has_the_holds_of(self, was: Ledger) -> Bool {
  every id: ResourceId {
    every hold: HoldEntry { @has_hold(id, hold) == was.has_hold(id, hold) }
  }
}

// Whether a hold remains, and its owner has no newer one on that resource.
pub spec fn Ledger.is_owners_newest(self, id: ResourceId, hold: HoldEntry) -> Bool {
  @has_hold(id, hold) and every other: HoldEntry {
    if @has_hold(id, other) and other.owner == hold.owner { other.since <= hold.since }
  }
}

// Whether nothing has changed but one resource's holds, and whether it's released.
pub spec fn Ledger.differs_only_for(self, was: Ledger, id: ResourceId) -> Bool {
  identical(@scopes, was.scopes)
    and identical(@names, was.names)
    and @holds.differ_only_for(was.holds, id)
    and @resources.size == was.resources.size
    and every at, resource in @resources {
      resource.name == was.resources[at].name
        and resource.acquired == was.resources[at].acquired
        and (at == Int(id) or resource == was.resources[at])
    }
}

pub spec fn Ledger.can_give(self, id: ResourceId, owner: Owner, now: Size) -> Bool {
  @is_living(:resource(id)) and @holds.newest[Int(id)].since < now and @has(owner)
}

// Whether all that has changed is that a resource has a new hold, perhaps in place of another.
pub spec fn Ledger.has_given(
  self,
  was: Ledger,
  id: ResourceId,
  dropped: HoldEntry?,
  added: HoldEntry,
) -> Bool {
  @differs_only_for(was, id)
    and @has_moved_hold(was, id, dropped, added)
    and @is_living(:resource(id))
    and @holds.newest[Int(id)] == added
}

// Whether all that has changed is that a hold has gone, and with it the resource if it was the
// last.
pub spec fn Ledger.has_dropped(
  self,
  was: Ledger,
  id: ResourceId,
  dropped: HoldEntry,
  now: Size,
) -> Bool {
  @differs_only_for(was, id)
    and @has_moved_hold(was, id, dropped, none)
    and @resources.get(Int(id)) is some(resource)
    and @holds.newest[Int(id)].since <= was.holds.newest[Int(id)].since
    and (resource.released is none
      or resource.released == now and @holds.newest[Int(id)] == was.holds.newest[Int(id)])
}

// Whether a resource has been released, or all its owners have ended.
pub spec fn Ledger.is_ownerless(self, id: ResourceId) -> Bool {
  opaque
  every hold: HoldEntry {
    if @has_hold(id, hold) { not @is_living(hold.owner) }
  }
}

// Whether the ledger says all that it did, though it may have seen that more owners have ended.
pub spec fn Ledger.says_the_same_as(self, was: Ledger) -> Bool {
  identical(@scopes, was.scopes)
    and identical(@resources, was.resources)
    and identical(@names, was.names)
    and @holds.are_the_same_as(was.holds)
}

// Whether all that the ledger records happened before this time.
pub spec fn Ledger.is_before(self, now: Int) -> Bool {
  @scopes.entries.size + @resources.size <= now
    and (every scope in @scopes.entries {
      if scope.closed is some(end) { end < now }
    })
    and (every hold in @holds.newest { hold.since < now })
    and every resource in @resources {
      resource.acquired < now and if resource.released is some(end) { end < now }
    }
}
