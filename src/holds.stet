// The holds on every resource.
//
// They're kept in two shapes, for speed. Most resources only ever have one hold, so each one's
// newest is in a plain list, and only one that's retained pays for a HoldStack of its older ones.
// Other modules needn't know which shape a hold is in.

import ./hold_stack { HoldEntry, HoldStack }
import ./ledger { Ends, Owner, ResourceId, max_events }

// A resource's only hold is never dropped from here, so a released one keeps the last to go.
pub type Holds {
  pub readonly newest: List<HoldEntry> = [],
  older: Map<ResourceId, HoldStack> = Map(),
}
  claim every id: ResourceId {
    every hold: HoldEntry {
      if @older.get(id) is some(stack) and stack.has(hold) {
        @newest.get(Int(id)) is some(newest) and hold.since < newest.since
      }
    }
  }

pub fn Holds.new() -> Holds { Holds {} }

// Returns a resource's holds, oldest first.
pub fn Holds.on(self, resource: ResourceId) -> List<HoldEntry> {
  proved require Int(resource) < @newest.size
  claim hold_stack.are_in_order(result)
  claim every hold: HoldEntry { result.has(hold) == @has(resource, hold) }

  older = @older.get(resource) else return [@newest[Int(resource)]]
  older.oldest_first() + [@newest[Int(resource)]]
}

pub fn Holds.has_owner(self, resource: ResourceId, owner: Owner) -> Bool {
  proved require Int(resource) < @newest.size
  claim result == any hold: HoldEntry { @has(resource, hold) and hold.owner == owner }

  @newest[Int(resource)].owner == owner
    or @older.get(resource) is some(older) and older.has_owner(owner)
}

// Whether all of a resource's owners have ended. It remembers those that it finds to have, so that
// asking again and again takes linear time in all.
pub fn Holds.have_all_ended(edit self, resource: ResourceId, ends: Ends) -> Bool {
  proved require Int(resource) < @newest.size and @has_only_seen_true_ends(ends)
  claim @are_the_same_as(old self) and @has_only_seen_true_ends(ends)
  claim result == every hold: HoldEntry {
    if (old self).has(resource, hold) { not ends.is_living(hold.owner) }
  }

  if not ends.has_ended(@newest[Int(resource)].owner) { return false }
  edit older = @older.get(resource) else return true
  older.have_all_ended(ends)
}

// Adds a resource, with its first hold.
pub fn Holds.begin(edit self, hold: HoldEntry) {
  proved require @newest.size < max_events
  claim @newest == old @newest + [hold]
  claim @have_moved(old self, ResourceId(old @newest.size), none, hold)

  @newest.push(hold)
}

pub fn Holds.push(edit self, resource: ResourceId, hold: HoldEntry) {
  proved require @can_add(resource, hold)
  claim @have_added(old self, resource, none, hold)

  previous = replace(edit @newest[Int(resource)], hold)
  @older.get_or_insert(resource, HoldStack.new()).push(previous)
}

// Drops an owner's newest hold and returns it, unless it's the resource's only one.
pub fn Holds.drop(edit self, resource: ResourceId, owner: Owner) -> HoldEntry? {
  proved require any hold: HoldEntry { @has(resource, hold) and hold.owner == owner }
  claim @have_moved(old self, resource, result, none) and @differ_only_for(old self, resource)
  claim if result is some(dropped) {
    (old self).is_newest_of(resource, owner, dropped)
  } else {
    @newest == old @newest
      and every hold: HoldEntry { @has(resource, hold) == (hold == @newest[Int(resource)]) }
  }

  edit older = @older.get(resource) else return none
  if owner != @newest[Int(resource)].owner { return older.drop_newest_of(owner) }
  replace(edit @newest[Int(resource)], try older.drop_newest())
}

// Gives a new hold in place of the giver's newest, and returns that one.
pub fn Holds.hand_over(
  edit self,
  resource: ResourceId,
  giver: Owner,
  hold: HoldEntry,
) -> HoldEntry {
  proved require @can_add(resource, hold)
  proved require any given: HoldEntry { @has(resource, given) and given.owner == giver }
  claim (old self).is_newest_of(resource, giver, result)
  claim @have_added(old self, resource, result, hold)

  if giver == @newest[Int(resource)].owner { return replace(edit @newest[Int(resource)], hold) }
  moved = @drop(resource, giver) else never
  @push(resource, hold)
  moved
}

// The rest are the terms of those claims.

pub spec fn Holds.has(self, id: ResourceId, hold: HoldEntry) -> Bool {
  @newest.get(Int(id)) == hold or @older.get(id) is some(older) and older.has(hold)
}

// Whether `have_all_ended` remembers that a hold's owner has ended.
pub spec fn Holds.has_seen_end(self, id: ResourceId, hold: HoldEntry) -> Bool {
  @older.get(id) is some(older) and older.has_seen_end(hold)
}

pub spec fn Holds.has_only_seen_true_ends(self, ends: Ends) -> Bool {
  every id: ResourceId {
    every hold: HoldEntry {
      if @has_seen_end(id, hold) { not ends.is_living(hold.owner) }
    }
  }
}

pub spec fn Holds.are_the_same_as(self, was: Holds) -> Bool {
  identical(@newest, was.newest) and every id: ResourceId {
    every hold: HoldEntry { @has(id, hold) == was.has(id, hold) }
  }
}

pub spec fn Holds.is_newest_of(self, id: ResourceId, owner: Owner, hold: HoldEntry) -> Bool {
  @has(id, hold) and hold.owner == owner and every other: HoldEntry {
    if @has(id, other) and other.owner == owner { other.since <= hold.since }
  }
}

pub spec fn Holds.can_add(self, id: ResourceId, hold: HoldEntry) -> Bool {
  @newest.get(Int(id)) is some(newest) and newest.since < hold.since
}

// Whether every other resource has the newest hold that it had.
pub spec fn Holds.differ_only_for(self, was: Holds, id: ResourceId) -> Bool {
  @newest.size == was.newest.size
    and every at, hold in @newest { at == Int(id) or hold == was.newest[at] }
}

// Whether the holds are as they were, except that one resource may have had one dropped and one
// added. No more owners have been seen to have ended.
pub spec fn Holds.have_moved(
  self,
  was: Holds,
  resource: ResourceId,
  dropped: HoldEntry?,
  added: HoldEntry?,
) -> Bool {
  every id: ResourceId {
    every hold: HoldEntry {
      @has(id, hold)
          == (if id == resource {
            added == hold or was.has(id, hold) and dropped != hold
          } else {
            was.has(id, hold)
          })
        and if @has_seen_end(id, hold) { was.has_seen_end(id, hold) }
    }
  }
}

pub spec fn Holds.have_added(
  self,
  was: Holds,
  id: ResourceId,
  dropped: HoldEntry?,
  added: HoldEntry,
) -> Bool {
  @have_moved(was, id, dropped, added)
    and @differ_only_for(was, id)
    and @newest.get(Int(id)) == added
}
