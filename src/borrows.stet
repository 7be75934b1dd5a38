// The borrows that haven't been given back. Each is known by the index of the event that began it.

import ./ledger { Ledger, Owner, ResourceId }

pub data Borrow { began: Size, borrower: Owner }

pub type Borrows {
  // A borrower can have several borrows of one resource, and the latest is last.
  outstanding: Map<(ResourceId, Owner), List<Size>> = Map(),
  // The outstanding borrows that may yet outlive their owner. A borrow leaves when it's judged, so
  // that it's reported once at most, and so that a replay takes linear time.
  watched: Map<ResourceId, Map<Size, Owner>> = Map(),
}

// The borrower, if this borrow of the resource is being watched.
pub spec fn Borrows.watcher(self, resource: ResourceId, began: Size) -> Owner? {
  (try @watched.get(resource)).get(began)
}

// Whether each watched borrow is of one resource, and its borrower is in the ledger.
pub spec fn Borrows.fit(self, ledger: Ledger, now: Int) -> Bool {
  every resource: ResourceId {
    every began: Size {
      if @watcher(resource, began) is some(borrower) {
        began < now
          and ledger.has(borrower)
          and every other: ResourceId { other == resource or @watcher(other, began) is none }
      }
    }
  }
}

// Whether the same borrows are watched, except for those of these resources.
pub spec fn Borrows.has_stopped_watching(self, was: Borrows, resources: [ResourceId]) -> Bool {
  @has_the_borrows_of(was) and every resource: ResourceId {
    every began: Size {
      @watcher(resource, began)
        == if resources.has(resource) { none } else { was.watcher(resource, began) }
    }
  }
}

// Whether a borrow of one of these resources is being watched, and its borrower hasn't ended.
pub spec fn Borrows.goes_on(self, began: Size, resources: [ResourceId], ledger: Ledger) -> Bool {
  any resource in resources {
    @watcher(resource, began) is some(borrower) and ledger.is_living(borrower)
  }
}

pub spec fn Borrows.outstanding_of(self, resource: ResourceId, borrower: Owner) -> [Size] {
  @outstanding.get((resource, borrower)) else []
}

pub spec fn Borrows.has_the_borrows_of(self, other: Borrows) -> Bool {
  identical(@outstanding, other.outstanding)
}

// Whether no borrows have changed but this borrower's of this resource.
pub spec fn Borrows.differ_only_for(
  self,
  was: Borrows,
  resource: ResourceId,
  borrower: Owner,
) -> Bool {
  every other: ResourceId {
    every anyone: Owner {
      (other == resource and anyone == borrower)
        or @outstanding_of(other, anyone) == was.outstanding_of(other, anyone)
    }
  }
}

pub fn Borrows.new() -> Borrows { Borrows {} }

pub fn Borrows.begin(edit self, resource: ResourceId, borrow: Borrow, is_watched: Bool) {
  claim @outstanding_of(resource, borrow.borrower)
    == (old self).outstanding_of(resource, borrow.borrower) + [borrow.began]
  claim @differ_only_for(old self, resource, borrow.borrower)
  claim every other: ResourceId {
    every began: Size {
      @watcher(other, began)
        == if is_watched and other == resource and began == borrow.began {
          some(borrow.borrower)
        } else {
          (old self).watcher(other, began)
        }
    }
  }

  @outstanding.get_or_insert((resource, borrow.borrower), []).push(borrow.began)
  if is_watched {
    @watched.get_or_insert(resource, Map()).put(borrow.began, borrow.borrower)
  }
}

// Ends the borrower's latest borrow of a resource, or returns false if it has none.
pub fn Borrows.give_back(edit self, resource: ResourceId, borrower: Owner) -> Bool {
  spec had = (old self).outstanding_of(resource, borrower)
  claim result == (had.size > 0)
    and @outstanding_of(resource, borrower) == had[..max(had.size - 1, 0)]
  claim @differ_only_for(old self, resource, borrower)
  claim every other: ResourceId {
    every began: Size {
      @watcher(other, began)
        == if other == resource and had.last() == began {
          none
        } else {
          (old self).watcher(other, began)
        }
    }
  }

  edit borrows = @outstanding.get((resource, borrower)) else return false
  began = borrows.pop() else return false
  if edit @watched.get(resource) is some(watched) { _ = watched.swap_remove(began) }
  true
}

pub fn Borrows.has(self, resource: ResourceId, borrower: Owner) -> Bool {
  @outstanding.get((resource, borrower)) is some(borrows) and not borrows.is_empty()
}

// Returns the watched borrows of a resource, in no particular order. They can still be given back.
fn Borrows.stop_watching(edit self, resource: ResourceId) -> List<Borrow> {
  claim @has_stopped_watching(old self, [resource])
  claim every borrow in result {
    (old self).watcher(resource, borrow.began) == borrow.borrower
  }

  claim every began: Size {
    (old self).watcher(resource, began) is none or any borrow in result { borrow.began == began }
  }

  claim every i in 0..result.size {
    every j in 0..i { result[j].began != result[i].began }
  }

  watched = @watched.swap_remove(resource) else return []
  watched.map((began, borrower) => Borrow { began, borrower })
}

// Stops watching the borrows of these resources, and returns those whose borrowers haven't ended,
// in the order in which they began.
pub fn Borrows.judge(
  edit self,
  resources: [ResourceId],
  ledger: Ledger,
  now: ProofOnly<Size>,
) -> List<Size> {
  proved require @fit(ledger, now)
  spec was = old self
  claim @has_stopped_watching(was, resources)
  claim every began: Size { result.has(began) == was.goes_on(began, resources, ledger) }
  claim every i in 0..result.size {
    every j in 0..i { result[j] < result[i] }
  }

  var outliving = List<Size>()
  for done, resource in resources {
    invariant @has_stopped_watching(was, resources[..done]) and are_distinct(outliving)
    invariant every began: Size {
      outliving.has(began) == was.goes_on(began, resources[..done], ledger)
    }

    spec earlier = outliving
    stopped = @stop_watching(resource)
    prove every borrow in stopped {
      was.watcher(resource, borrow.began) == borrow.borrower and not earlier.has(borrow.began)
    }

    for seen, borrow in stopped {
      invariant every began: Size {
        outliving.has(began)
          == (earlier.has(began) or any i in 0..seen {
            stopped[i].began == began and ledger.is_living(stopped[i].borrower)
          })
      }

      if ledger.end_of(borrow.borrower) is none { outliving.push(borrow.began) }
    }
  }

  outliving.sort()
  outliving
}

spec fn are_distinct(times: [Size]) -> Bool {
  every i in 0..times.size {
    every j in 0..i { times[j] != times[i] }
  }
}
