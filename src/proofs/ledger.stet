// Lemmas about holds.
part of ledger

// A resource has holds just while it's unreleased, and the one that it calls its newest is so.
pub proof fn Ledger.holds_are_sound(self) {
  claim every id: ResourceId {
    if @is_living(:resource(id)) { @has_hold(id, @holds.newest[Int(id)]) }
  }

  claim every id: ResourceId {
    every hold: HoldEntry {
      if @has_hold(id, hold) {
        @is_living(:resource(id))
          and @has(hold.owner)
          and hold.since <= @holds.newest[Int(id)].since
      }
    }
  }
}

pub proof fn Ledger.seen_ends_change_nothing(self, was: Ledger) {
  require @says_the_same_as(was)
  claim @has_the_holds_of(was)
  claim every id: ResourceId { @is_ownerless(id) == was.is_ownerless(id) }
}
