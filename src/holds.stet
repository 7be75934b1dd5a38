// Holds on one resource, in the order in which they were given. Dropping the newest, or an owner's
// newest, takes constant time on average.

import ./ledger { Owner }

// `since` is the event that gave the hold.
pub data Hold { owner: Owner, since: Size }

pub type Holds {
  // A dropped hold leaves a gap, so that the later ones needn't move.
  slots: List<Hold?> = [],
  slots_by_owner: Map<Owner, List<Size>> = Map(),
}

pub spec fn Holds.has(self, hold: Hold) -> Bool {
  any slot in @slots { slot == hold }
}

pub fn Holds.new() -> Holds { Holds {} }

pub fn Holds.has_owner(self, owner: Owner) -> Bool {
  @slots_by_owner.get(owner) is some(slots) and not slots.is_empty()
}

pub fn Holds.oldest_first(self) -> List<Hold> { @slots.filter_map(slot => slot) }

pub fn Holds.push(edit self, hold: Hold) {
  @slots_by_owner.get_or_insert(hold.owner, []).push(@slots.size)
  @slots.push(hold)
}

pub fn Holds.drop_newest_of(edit self, owner: Owner) -> Hold? {
  edit slots = @slots_by_owner.get(owner) else return none
  at = try slots.pop()
  @slots[at].take()
}

pub fn Holds.drop_newest(edit self) -> Hold? {
  while not @slots.is_empty() {
    if @slots[@slots.size - 1] is some(hold) { return @drop_newest_of(hold.owner) }
    _ = @slots.pop()
  }

  none
}
