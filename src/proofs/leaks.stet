// Lemmas that turn facts about paths into facts about leaks.
part of leaks

// Whether `held` has the same paths as `holders`, from the other end.
spec fn are_opposite(held: [List<Size>], holders: [List<Size>]) -> Bool {
  is_graph(held) and held.size == holders.size and every upper in 0..holders.size {
    every at in 0..holders.size { leads_to(held, upper, at) == holds(holders, upper, at) }
  }
}

// Whether all that holds a leaked resource has leaked too.
spec fn are_leaked_upward(classes: [Class], holders: [List<Size>]) -> Bool {
  classes.size == holders.size and every upper in 0..holders.size {
    every at in 0..holders.size {
      if classes[at] is :leaked and holds(holders, upper, at) { classes[upper] is :leaked }
    }
  }
}

// Whether these are the first roots of all the leaks, in order.
spec fn are_first_roots(firsts: [Size], holders: [List<Size>], classes: [Class]) -> Bool {
  is_rising(firsts)
    and (every first in firsts {
      first < classes.size
        and classes[first] is :leaked
        and is_root(holders, first)
        and every lesser in 0..first { not holds(holders, lesser, first) }
    })
    and every at, class in classes {
      if class is :leaked {
        any first in firsts { holds(holders, first, at) }
      }
    }
}

// Whether each resource has the first leak that holds it, and a leak that it holds, if there is
// one.
spec fn are_neighbors(
  above: [Size?],
  below: [Size?],
  firsts: [Size],
  holders: [List<Size>],
) -> Bool {
  above.size == holders.size
    and below.size == holders.size
    and (every at, leak in above {
      (if leak is some(nth) { nth < firsts.size and holds(holders, firsts[nth], at) })
        and every nth, first in firsts {
          if holds(holders, first, at) { leak is some(found) and found <= nth }
        }
    })
    and every at, leak in below {
      (leak is not none) == any first in firsts { holds(holders, at, first) }
    }
}

// Whether the group has just its own among the first few resources.
spec fn Group.is_gathered(
  self,
  nth: Int,
  count: Int,
  classes: [Class],
  above: [Size?],
  below: [Size?],
) -> Bool {
  count <= classes.size
    and above.size == classes.size
    and below.size == classes.size
    and is_rising(@roots)
    and is_rising(@kept)
    and (every at in @roots {
      at < count
        and classes[at] is :leaked
        and above[at] is some(leak)
        and leak == nth
        and below[at] is not none
    })
    and (every at in @kept {
      at < count
        and classes[at] is :leaked
        and above[at] is some(leak)
        and leak == nth
        and below[at] is none
    })
    and every at in 0..count {
      if classes[at] is :leaked and above[at] is some(leak) and leak == nth { @has(at) }
    }
}

proof fn holding_is_transitive(holders: [List<Size>]) {
  require is_graph(holders)
  claim every upper in 0..holders.size {
    every middle in 0..holders.size {
      every lower in 0..holders.size {
        if holds(holders, upper, middle) and holds(holders, middle, lower) {
          holds(holders, upper, lower)
        }
      }
    }
  } by {
    paths.leads_through(holders, lower, middle, upper)
  }
}

// If an earlier root holds a leaked resource, so does the first root of an earlier leak.
proof fn earlier_root_has_a_leak(
  holders: [List<Size>],
  classes: [Class],
  firsts: [Size],
  nth: Int,
  at: Int,
) {
  require is_graph(holders),
    are_leaked_upward(classes, holders),
    are_first_roots(firsts, holders, classes)
  require 0 <= at < holders.size, classes[at] is :leaked, 0 <= nth < firsts.size
  claim is_held_before(holders, at, firsts[nth])
    == any earlier in 0..nth { holds(holders, firsts[earlier], at) }

  prove every root in 0..firsts[nth] {
    every earlier, first in firsts {
      if is_root(holders, root) and holds(holders, root, at) and holds(holders, first, root) {
        earlier < nth and holds(holders, first, at)
      }
    }
  } by {
    paths.leads_through(holders, at, root, first)
  }
}

proof fn gathered_group_is_leak(
  group: Group,
  nth: Int,
  holders: [List<Size>],
  classes: [Class],
  firsts: [Size],
  above: [Size?],
  below: [Size?],
) {
  require holders.size <= Size.largest()  // So that each position is a Size.
  require is_graph(holders),
    are_leaked_upward(classes, holders),
    are_first_roots(firsts, holders, classes)
  require are_neighbors(above, below, firsts, holders), 0 <= nth < firsts.size
  require group.is_gathered(nth, classes.size, classes, above, below)
  claim group.is_leak(holders, classes)

  first = firsts[nth]

  prove every at, class in classes {
    if class is :leaked {
      group.has(at) == (holds(holders, first, at) and not is_held_before(holders, at, first))
    }
  } by {
    earlier_root_has_a_leak(holders, classes, firsts, nth, at)
  }

  prove every at in 0..holders.size {
    if holds(holders, at, first) { group.roots.has(at) }
  } by {
    if above[at] is some(leak) { paths.leads_through(holders, first, at, firsts[leak]) }
  }

  // The roots all hold each other, so what's true of the first is true of each.
  prove every root in group.roots { holds(holders, first, root) and holds(holders, root, first) }
  prove every root in group.roots {
    every at in 0..holders.size {
      holds(holders, at, root) == holds(holders, at, first)
        and holds(holders, root, at) == holds(holders, first, at)
    }
  } by {
    // A path to or from one root goes on to any other.
    holding_is_transitive(holders)
  }
}
