// Holds on one resource, in the order in which they were given. Dropping the newest, or an owner's
// newest, takes constant time on average.

import ./ledger { Ends, Owner }
import ./paths { is_rising }

// A hold as the ledger records it. `since` is the event that gave it.
pub data HoldEntry { owner: Owner, since: Size }

pub type HoldStack {
  // A dropped hold leaves a gap, so that the later ones needn't move.
  slots: List<HoldEntry?> = [],
  slots_by_owner: Map<Owner, List<Size>> = Map(),
  // The holds in this many slots have been seen to have owners that have ended.
  ended_slots: Size = 0,
}
  claim @ended_slots <= @slots.size
  claim every at, slot in @slots {
    every earlier in 0..at {
      if slot is some(hold) and @slots[earlier] is some(older) { older.since < hold.since }
    }
  }
  // Each owner has just its own slots, in order.
  claim every at, slot in @slots {
    if slot is some(hold) { @slots_by_owner.get(hold.owner) is some(own) and own.has(at) }
  }
  claim every owner: Owner {
    if @slots_by_owner.get(owner) is some(own) {
      is_rising(own) and every at in own {
        at < @slots.size and @slots[at] is some(hold) and hold.owner == owner
      }
    }
  }

pub spec fn are_in_order(holds: [HoldEntry]) -> Bool {
  every at, hold in holds {
    every earlier in 0..at { holds[earlier].since < hold.since }
  }
}

pub spec fn HoldStack.has(self, hold: HoldEntry) -> Bool {
  any slot in @slots { slot == hold }
}

pub spec fn HoldStack.has_seen_end(self, hold: HoldEntry) -> Bool {
  any at in 0..@ended_slots { @slots[at] == hold }
}

pub spec fn HoldStack.has_seen_no_more_than(self, was: HoldStack) -> Bool {
  every hold: HoldEntry {
    if @has_seen_end(hold) { was.has_seen_end(hold) }
  }
}

// Whether just this hold has gone, or none has.
pub spec fn HoldStack.has_dropped(self, was: HoldStack, dropped: HoldEntry?) -> Bool {
  (if dropped is some(hold) { was.has(hold) })
    and @has_seen_no_more_than(was)
    and every hold: HoldEntry { @has(hold) == (was.has(hold) and dropped != hold) }
}

pub fn HoldStack.new() -> HoldStack { HoldStack {} }

pub fn HoldStack.has_owner(self, owner: Owner) -> Bool {
  claim result == any hold: HoldEntry { @has(hold) and hold.owner == owner }

  @slots_by_owner.get(owner) is some(slots) and not slots.is_empty()
}

pub fn HoldStack.oldest_first(self) -> List<HoldEntry> {
  claim are_in_order(result) and every hold: HoldEntry { result.has(hold) == @has(hold) }

  @slots.filter_map(slot => slot)
}

// An owner that has ended stays so, so each call goes on from where the last one stopped.
pub fn HoldStack.have_all_ended(edit self, ends: Ends) -> Bool {
  proved require every hold: HoldEntry {
    if @has_seen_end(hold) { not ends.is_living(hold.owner) }
  }

  claim identical(self, HoldStack { ..old self, ended_slots: @ended_slots })
  claim every hold: HoldEntry {
    if @has_seen_end(hold) { not ends.is_living(hold.owner) }
  }

  claim result == every hold: HoldEntry {
    if @has(hold) { not ends.is_living(hold.owner) }
  }

  while @ended_slots < @slots.size {
    if @slots[@ended_slots] is some(hold) and not ends.has_ended(hold.owner) { return false }
    @ended_slots += 1
  }

  true
}

pub fn HoldStack.push(edit self, hold: HoldEntry) {
  proved require every other: HoldEntry {
    if @has(other) { other.since < hold.since }
  }

  claim every other: HoldEntry { @has(other) == (other == hold or (old self).has(other)) }
  claim @has_seen_no_more_than(old self)

  @slots_by_owner.get_or_insert(hold.owner, []).push(@slots.size)
  @slots.push(hold)
}

pub fn HoldStack.drop_newest_of(edit self, owner: Owner) -> HoldEntry? {
  claim @has_dropped(old self, result) and if result is some(dropped) { dropped.owner == owner }
  claim every hold: HoldEntry {
    if (old self).has(hold) and hold.owner == owner {
      result is some(dropped) and (hold == dropped or hold.since < dropped.since)
    }
  }

  edit slots = @slots_by_owner.get(owner) else return none
  at = try slots.pop()
  @slots[at].take()
}

pub fn HoldStack.drop_newest(edit self) -> HoldEntry? {
  claim @has_dropped(old self, result)
  claim every hold: HoldEntry {
    if (old self).has(hold) {
      result is some(dropped) and (hold == dropped or hold.since < dropped.since)
    }
  }

  while not @slots.is_empty() {
    invariant @has_dropped(old self, none)

    if @slots[@slots.size - 1] is some(hold) { return @drop_newest_of(hold.owner) }
    _ = @slots.pop()
    @ended_slots = min(@ended_slots, @slots.size)
  }

  none
}
