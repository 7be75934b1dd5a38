// Decides each resource's class from what holds it, and groups the leaked ones under their roots.
// A resource is known here by its position, and `holders[at]` lists the unreleased resources that
// have a hold on one when the trace ends.

part proofs/leaks

import ./paths { is_graph, is_rising, leads_to }

// An `unscoped` resource is unreleased, and no open scope has a hold on it.
pub type Standing = released | in_open_scope | unscoped

pub type Class = released | owned | leaked

// The roots are one resource whose owners have all ended, or else all the members of a ring.
pub data Group { roots: List<Size>, kept: List<Size> }

pub data Sorting { classes: List<Class>, groups: List<Group> }

pub spec fn are_sound(standings: [Standing], holders: [List<Size>]) -> Bool {
  standings.size == holders.size and is_graph(holders) and every at, uppers in holders {
    every upper in uppers {
      standings[at] is not :released and standings[upper] is not :released
    }
  }
}

// Whether one resource is the other, or holds it, directly or through others.
pub spec fn holds(holders: [List<Size>], upper: Int, lower: Int) -> Bool {
  leads_to(holders, lower, upper)
}

pub spec fn Group.has(self, at: Int) -> Bool { @roots.has(at) or @kept.has(at) }

// Whether a resource holds all that hold it, so that it's to blame if it has leaked.
pub spec fn is_root(holders: [List<Size>], at: Int) -> Bool {
  every upper in 0..holders.size {
    if holds(holders, upper, at) { holds(holders, at, upper) }
  }
}

// Whether a resource is held by a root that comes before this position.
pub spec fn is_held_before(holders: [List<Size>], at: Int, limit: Int) -> Bool {
  any root in 0..limit { is_root(holders, root) and holds(holders, root, at) }
}

pub spec fn Group.times_listed(self, at: Size) -> Int { @roots.count_of(at) + @kept.count_of(at) }

// Whether the group is one whole leak. Only real roots are blamed, and a ring is never split. It
// lists just the leaked resources that its roots hold, and that no earlier root does.
pub spec fn Group.is_leak(self, holders: [List<Size>], classes: [Class]) -> Bool {
  classes.size == holders.size
    and @roots.size > 0
    and is_rising(@roots)
    and (every at in @roots { at < holders.size and is_root(holders, at) })
    and (every at in @kept { at < holders.size and not is_root(holders, at) })
    and every root in @roots {
      every at in 0..holders.size {
        @roots.has(at) == holds(holders, at, root)
          and @has(at)
            == (classes[at] is :leaked
              and holds(holders, root, at)
              and not is_held_before(holders, at, @roots[0]))
      }
    }
}

pub fn sort_out(standings: [Standing], holders: [List<Size>]) -> Sorting {
  proved require are_sound(standings, holders)

  // Each resource has one class. It's owned just if an open scope holds it, however indirectly.
  claim result.classes.size == holders.size
  claim every at, class in result.classes { (class is :released) == (standings[at] is :released) }
  claim every at, class in result.classes {
    (class is :owned)
      == any top, standing in standings { standing is :in_open_scope and holds(holders, top, at) }
  }

  // The groups list each leaked resource once, and nothing else.
  claim every at, class in result.classes {
    result.groups.sum(group => group.times_listed(at)) == if class is :leaked { 1 } else { 0 }
  }

  // Each is one whole leak. That puts its roots in order, and what it keeps alive is in order too.
  claim every group in result.groups {
    group.is_leak(holders, result.classes) and is_rising(group.kept)
  }

  held = paths.reversed(holders)
  classes = classify(standings, held, proof_only(holders))
  first_roots = find_first_roots(classes, held, proof_only(holders))
  leak_above = paths.find_first_starts(held, first_roots)
  leak_below = paths.find_first_starts(holders, first_roots)
  groups = gather(classes, first_roots.size, leak_above, leak_below)
  prove every nth, group in groups { group.is_leak(holders, classes) } by {
    gathered_group_is_leak(group, nth, holders, classes, first_roots, leak_above, leak_below)
  }

  Sorting { classes, groups }
}

fn classify(
  standings: [Standing],
  held: [List<Size>],
  holders: ProofOnly<[List<Size>]>,
) -> List<Class> {
  proved require are_sound(standings, holders) and are_opposite(held, holders)
  claim result.size == holders.size
  claim every at, class in result { (class is :released) == (standings[at] is :released) }
  claim every at, class in result {
    (class is :owned)
      == any top, standing in standings { standing is :in_open_scope and holds(holders, top, at) }
  }

  claim are_leaked_upward(result, holders) by { holding_is_transitive(holders) }

  prove every upper in 0..holders.size {
    every at in 0..holders.size {
      if standings[at] is :released and holds(holders, upper, at) { upper == at }
    }
  } by {
    paths.stops_at(holders, at, upper)
  }

  var tops = List<Size>()
  for at, standing in standings {
    invariant every top in tops { top < at and standings[top] is :in_open_scope }
    invariant every top in 0..at {
      if standings[top] is :in_open_scope { tops.has(top) }
    }

    if standing is :in_open_scope { tops.push(at) }
  }

  top_above = paths.find_first_starts(held, tops)
  List.filled_by(standings.size, at => class_of(standings[at], top_above[at] is not none))
}

table class_of(standing: Standing, is_under_open_scope: Bool) -> Class {
  :released | _     => :released
  _         | true  => :owned
  _         | false => :leaked
}

fn find_first_roots(
  classes: [Class],
  held: [List<Size>],
  holders: ProofOnly<[List<Size>]>,
) -> List<Size> {
  proved require are_opposite(held, holders) and are_leaked_upward(classes, holders)
  claim are_first_roots(result, holders, classes)

  paths.find_sources(held).filter(at => classes[at] is :leaked)
}

// Puts each leaked resource under the first leak that's above it. One that also has a leak's first
// root below it is a root too.
fn gather(classes: [Class], count: Size, leak_above: [Size?], leak_below: [Size?]) -> List<Group> {
  proved require leak_above.size == classes.size and leak_below.size == classes.size
  proved require every at, class in classes {
    if class is :leaked { leak_above[at] is some(nth) and nth < count }
  }

  claim result.size == count
  claim every nth, group in result {
    group.is_gathered(nth, classes.size, classes, leak_above, leak_below)
  }

  claim every at, class in classes {
    result.sum(group => group.times_listed(at)) == if class is :leaked { 1 } else { 0 }
  }

  var groups = List.filled(count, Group { roots: [], kept: [] })
  for at, class in classes {
    invariant groups.size == count
    invariant every i, group in groups { group.is_gathered(i, at, classes, leak_above, leak_below) }
    invariant every a in 0..classes.size {
      groups.sum(group => group.times_listed(a))
        == if a < at and classes[a] is :leaked { 1 } else { 0 }
    }

    if class is not :leaked { continue }
    nth = leak_above[at] else never
    if leak_below[at] is none { groups[nth].kept.push(at) } else { groups[nth].roots.push(at) }
  }

  groups
}
