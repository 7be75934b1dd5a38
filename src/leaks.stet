// Decides each resource's class from what holds it, and groups the leaked ones under their roots.
// A resource is known here by its position in the list of holders.

part proofs/leaks

import ./chains { are_ends, are_links, leads_to }

// What holds a resource when the trace ends. A `resource` is one that hasn't been released.
pub type Holder = released | open_scope | ended_owner | resource(Size)

pub type Class = released | owned | leaked

// The roots are one resource whose owner has ended, or else all the members of a ring.
pub data Group { roots: List<Size>, kept: List<Size> }

pub data Sorting { classes: List<Class>, groups: List<Group> }

pub spec fn are_sound(holders: [Holder]) -> Bool {
  every holder in holders {
    if holder is :resource(other) { other < holders.size and holders[other] is not :released }
  }
}

// Links each resource to the one that holds it, or else to itself.
pub fn links(holders: [Holder]) -> List<Size> {
  claim result.size == holders.size
  claim every at, holder in holders {
    result[at] == if holder is :resource(other) { other } else { at }
  }

  List.filled_by(holders.size, at => if holders[at] is :resource(other) { other } else { at })
}

// Whether one resource is the other, or holds it, directly or through others.
pub spec fn holds(holders: [Holder], upper: Int, lower: Int) -> Bool {
  leads_to(links(holders), lower, upper)
}

pub spec fn Group.has(self, at: Int) -> Bool { @roots.has(at) or @kept.has(at) }

// Whether the group lists nothing twice, and has its resources in order.
spec fn Group.is_tidy(self) -> Bool {
  is_rising(@roots) and is_rising(@kept) and every at in @roots { not @kept.has(at) }
}

spec fn is_rising(positions: [Size]) -> Bool {
  every later in 0..positions.size {
    every earlier in 0..later { positions[earlier] < positions[later] }
  }
}

// Whether a leak can be blamed on this resource: its owner has ended, or it's in a ring.
pub spec fn is_root(holders: [Holder], at: Int) -> Bool {
  0 <= at < holders.size and match holders[at] {
    :ended_owner => true
    :resource(holder) => holds(holders, at, holder)
    :released | :open_scope => false
  }
}

pub spec fn Group.times_listed(self, at: Size) -> Int { @roots.count_of(at) + @kept.count_of(at) }

// Whether the group is one whole leak. Only a real root is blamed, and one whose owner has ended is
// the only one. Each root holds just what the group lists, so a ring is never split.
pub spec fn Group.is_leak(self, holders: [Holder]) -> Bool {
  @roots.size > 0
    and (every at in @roots {
      is_root(holders, at) and (holders[at] is :resource(_) or @roots.size == 1)
    })
    and (every at in @kept { at < holders.size and not is_root(holders, at) })
    and every root in @roots {
      every at in 0..holders.size { @has(at) == holds(holders, root, at) }
    }
}

pub fn sort_out(holders: [Holder]) -> Sorting {
  proved require are_sound(holders)

  // Each resource has one class. It's owned just if an open scope holds it, however indirectly.
  claim result.classes.size == holders.size
  claim every at, class in result.classes { (class is :released) == (holders[at] is :released) }
  claim every at, class in result.classes {
    (class is :owned)
      == any top, holder in holders { holder is :open_scope and holds(holders, top, at) }
  }

  // The groups list each leaked resource once, and nothing else.
  claim every at, class in result.classes {
    if class is :leaked {
      any group in result.groups { group.has(at) }
    }
  }

  claim every group in result.groups {
    group.is_tidy() and every at in group.roots + group.kept {
      at < holders.size and result.classes[at] is :leaked
    }
  }

  claim every i, first in result.groups {
    every j, second in result.groups {
      every at in 0..holders.size {
        if first.has(at) and second.has(at) { i == j }
      }
    }
  }

  claim every at, class in result.classes {
    result.groups.sum(group => group.times_listed(at)) == if class is :leaked { 1 } else { 0 }
  }

  claim every group in result.groups { group.is_leak(holders) }

  next = links(holders)
  ends = chains.find_ends(next)
  is_on_cycle = chains.find_cycles(next, ends)
  classes = ends.map(end => class_below(holders[end]))
  groups = gather(classes, ends, is_on_cycle)

  proof what_ends_mean(holders, next, ends, is_on_cycle)
  prove every group in groups {
    every at in 0..holders.size {
      if group.has(at) { group.roots.has(ends[at]) }
    }
  }

  prove every group in groups {
    every root in group.roots {
      every at in 0..holders.size { group.has(at) == holds(holders, root, at) }
    }
  }

  prove every group in groups {
    every root in group.roots {
      if holders[root] is :ended_owner { group.roots.size == 1 }
    }
  } by {
    forgotten_root_is_alone(holders, group.roots, root)
  }

  Sorting { classes, groups }
}

// Returns the class of all the resources whose chain of holders ends with this one.
table class_below(last: Holder) -> Class {
  :released    => :released
  :open_scope  => :owned
  :ended_owner => :leaked
  :resource(_) => :leaked  // The chain has come round in a ring.
}

// Groups the leaked resources that share an end, in the order of each group's first resource.
fn gather(classes: [Class], ends: [Size], is_on_cycle: [Bool]) -> List<Group> {
  proved require classes.size == ends.size and is_on_cycle.size == ends.size and are_links(ends)
  claim every at, class in classes {
    if class is :leaked {
      any group in result { group.has(at) }
    }
  }

  claim every group in result {
    is_rising(group.roots) and is_rising(group.kept) and group.roots.size + group.kept.size > 0
  }

  claim every group in result {
    (every at in group.roots {
      at < ends.size and classes[at] is :leaked and is_on_cycle[at]
    })
      and every at in group.kept {
        at < ends.size and classes[at] is :leaked and not is_on_cycle[at]
      }
  }

  claim every i, first in result {
    every j, second in result {
      every a in 0..ends.size {
        every b in 0..ends.size {
          if first.has(a) and second.has(b) { (i == j) == (ends[a] == ends[b]) }
        }
      }
    }
  }

  claim every at, class in classes {
    result.sum(group => group.times_listed(at)) == if class is :leaked { 1 } else { 0 }
  }

  var groups = List<Group>(), group_by_end: List<Size?> = List.filled(ends.size, none)
  for at, class in classes {
    invariant every slot in group_by_end {
      if slot is some(i) { i < groups.size }
    }

    invariant every a in 0..ends.size {
      every b in 0..a {
        group_by_end[a] is none or group_by_end[a] != group_by_end[b]
      }
    }

    // Each leaked resource so far is in its end's group, and a group has no others.
    invariant every a in 0..at {
      if classes[a] is :leaked { group_by_end[ends[a]] is some(i) and groups[i].has(a) }
    }

    invariant every i, group in groups {
      every a in group.roots {
        a < at and classes[a] is :leaked and is_on_cycle[a] and group_by_end[ends[a]] == i
      }
    }

    invariant every i, group in groups {
      every a in group.kept {
        a < at and classes[a] is :leaked and not is_on_cycle[a] and group_by_end[ends[a]] == i
      }
    }

    invariant every a in 0..classes.size {
      groups.sum(group => group.times_listed(a))
        == if a < at and classes[a] is :leaked { 1 } else { 0 }
    }

    if class is not :leaked { continue }
    slot = group_by_end[ends[at]] else {
      groups.push(Group { roots: [], kept: [] })
      groups.size - 1
    }

    group_by_end[ends[at]] = slot
    if is_on_cycle[at] { groups[slot].roots.push(at) } else { groups[slot].kept.push(at) }
  }

  groups
}
