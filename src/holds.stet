// Holds on one resource, in the order in which they were given. Dropping the newest, or an owner's
// newest, takes constant time on average.

import ./ledger { Owner }
import ./paths { is_rising }

// `since` is the event that gave the hold.
pub data Hold { owner: Owner, since: Size }

pub type Holds {
  // A dropped hold leaves a gap, so that the later ones needn't move.
  slots: List<Hold?> = [],
  slots_by_owner: Map<Owner, List<Size>> = Map(),
}
  claim every at, slot in @slots {
    every earlier in 0..at {
      if slot is some(hold) and @slots[earlier] is some(older) { older.since < hold.since }
    }
  }
  // Each owner has just its own slots, in order.
  claim every at, slot in @slots {
    if slot is some(hold) { @slots_by_owner.get(hold.owner) is some(own) and own.has(at) }
  }
  claim every owner: Owner {
    if @slots_by_owner.get(owner) is some(own) {
      is_rising(own) and every at in own {
        at < @slots.size and @slots[at] is some(hold) and hold.owner == owner
      }
    }
  }

pub spec fn are_in_order(holds: [Hold]) -> Bool {
  every at, hold in holds {
    every earlier in 0..at { holds[earlier].since < hold.since }
  }
}

pub spec fn Holds.has(self, hold: Hold) -> Bool {
  any slot in @slots { slot == hold }
}

// Whether just this hold has gone, or none has.
pub spec fn Holds.has_dropped(self, was: Holds, dropped: Hold?) -> Bool {
  (if dropped is some(hold) { was.has(hold) })
    and every hold: Hold { @has(hold) == (was.has(hold) and dropped != hold) }
}

pub fn Holds.new() -> Holds { Holds {} }

pub fn Holds.has_owner(self, owner: Owner) -> Bool {
  claim result == any hold: Hold { @has(hold) and hold.owner == owner }

  @slots_by_owner.get(owner) is some(slots) and not slots.is_empty()
}

pub fn Holds.oldest_first(self) -> List<Hold> {
  claim are_in_order(result) and every hold: Hold { result.has(hold) == @has(hold) }

  @slots.filter_map(slot => slot)
}

pub fn Holds.push(edit self, hold: Hold) {
  proved require every other: Hold {
    if @has(other) { other.since < hold.since }
  }

  claim every other: Hold { @has(other) == (other == hold or (old self).has(other)) }

  @slots_by_owner.get_or_insert(hold.owner, []).push(@slots.size)
  @slots.push(hold)
}

pub fn Holds.drop_newest_of(edit self, owner: Owner) -> Hold? {
  claim @has_dropped(old self, result) and if result is some(dropped) { dropped.owner == owner }
  claim every hold: Hold {
    if (old self).has(hold) and hold.owner == owner {
      result is some(dropped) and (hold == dropped or hold.since < dropped.since)
    }
  }

  edit slots = @slots_by_owner.get(owner) else return none
  at = try slots.pop()
  @slots[at].take()
}

pub fn Holds.drop_newest(edit self) -> Hold? {
  claim @has_dropped(old self, result)
  claim every hold: Hold {
    if (old self).has(hold) {
      result is some(dropped) and (hold == dropped or hold.since < dropped.since)
    }
  }

  while not @slots.is_empty() {
    invariant @has_dropped(old self, none)

    if @slots[@slots.size - 1] is some(hold) { return @drop_newest_of(hold.owner) }
    _ = @slots.pop()
  }

  none
}
