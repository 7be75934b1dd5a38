// The borrows that haven't been given back. Each is known by the index of the event that began it.

import ./ledger { Ledger, Owner, ResourceId }

pub data Borrow { began: Size, borrower: Owner }

pub type Borrows {
  // A borrower can have several borrows of one resource, and the latest is last.
  outstanding: Map<(ResourceId, Owner), List<Size>> = Map(),
  // The outstanding borrows that may yet outlive their owner. A borrow leaves when it's judged, so
  // that it's reported once at most, and so that a replay takes linear time.
  watched: Map<ResourceId, Map<Size, Owner>> = Map(),
}

// Whether each watched borrow began before this time, and its borrower is in the ledger.
pub spec fn Borrows.fit(self, books: Ledger, now: Int) -> Bool {
  every _, borrows in @watched {
    every began, borrower in borrows { began < now and books.has(borrower) }
  }
}

pub spec fn Borrows.outstanding_of(self, resource: ResourceId, borrower: Owner) -> [Size] {
  @outstanding.get((resource, borrower)) else []
}

pub spec fn Borrows.has_the_loans_of(self, other: Borrows) -> Bool {
  identical(@outstanding, other.outstanding)
}

// Whether no borrows have changed but this borrower's of this resource.
pub spec fn Borrows.differ_only_for(
  self,
  was: Borrows,
  resource: ResourceId,
  borrower: Owner,
) -> Bool {
  every other: ResourceId {
    every anyone: Owner {
      (other == resource and anyone == borrower)
        or @outstanding_of(other, anyone) == was.outstanding_of(other, anyone)
    }
  }
}

pub fn Borrows.new() -> Borrows { Borrows {} }

pub fn Borrows.begin(edit self, resource: ResourceId, borrow: Borrow, is_watched: Bool) {
  claim @outstanding_of(resource, borrow.borrower)
    == (old self).outstanding_of(resource, borrow.borrower) + [borrow.began]
  claim @differ_only_for(old self, resource, borrow.borrower)

  @outstanding.get_or_insert((resource, borrow.borrower), []).push(borrow.began)
  if is_watched {
    @watched.get_or_insert(resource, Map()).put(borrow.began, borrow.borrower)
  }
}

// Ends the borrower's latest borrow of a resource, or returns false if it has none.
pub fn Borrows.give_back(edit self, resource: ResourceId, borrower: Owner) -> Bool {
  spec had = (old self).outstanding_of(resource, borrower)
  claim result == (had.size > 0)
    and @outstanding_of(resource, borrower) == had[..max(had.size - 1, 0)]
  claim @differ_only_for(old self, resource, borrower)

  edit borrows = @outstanding.get((resource, borrower)) else return false
  began = borrows.pop() else return false
  if edit @watched.get(resource) is some(watched) { _ = watched.swap_remove(began) }
  true
}

pub fn Borrows.has(self, resource: ResourceId, borrower: Owner) -> Bool {
  @outstanding.get((resource, borrower)) is some(borrows) and not borrows.is_empty()
}

// Returns the watched borrows of a resource, in no particular order. They can still be given back.
pub fn Borrows.stop_watching(edit self, resource: ResourceId) -> List<Borrow> {
  watched = @watched.swap_remove(resource) else return []
  watched.map((began, borrower) => Borrow { began, borrower })
}
