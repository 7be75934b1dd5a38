// Lemmas that turn facts about chains into facts about holders.
part of leaks

proof fn what_ends_mean(holders: [Holder], next: [Size], ends: [Size], is_on_cycle: [Bool]) {
  require are_sound(holders), next == links(holders), are_ends(next, ends)
  require is_on_cycle.size == next.size
  require every at in 0..next.size { is_on_cycle[at] == leads_to(next, ends[at], at) }

  claim every at in 0..next.size { ends[ends[at]] == ends[at] and is_on_cycle[ends[at]] } by {
    chains.share_an_end(next, ends, at, ends[at])
  }

  claim every at in 0..next.size {
    if next[at] == at { ends[at] == at }
  } by {
    chains.stops_at(next, at, ends[at])
  }

  claim every at in 0..next.size {
    if holders[ends[at]] is :released { ends[at] == at }
  } by {
    only_itself_leads_to_released(holders, at, ends[at])
  }

  claim every at in 0..next.size {
    every top in 0..next.size {
      if leads_to(next, at, top) { ends[top] == ends[at] }
    }
  }

  claim every root in 0..next.size {
    every at in 0..next.size {
      if is_on_cycle[root] and ends[at] == ends[root] { leads_to(next, at, root) }
    }
  } by {
    chains.leads_through(next, at, ends[at], root)
  }

  claim every at in 0..next.size {
    if leads_to(next, next[at], at) { is_on_cycle[at] }
  } by {
    chains.cycle_is_closed(next, at, ends[at])
  }
}

proof fn only_itself_leads_to_released(holders: [Holder], from: Int, to: Int) {
  require are_sound(holders), 0 <= from < holders.size, 0 <= to < holders.size
  require holders[to] is :released, leads_to(links(holders), from, to)
  claim from == to

  if holders[from] is :released {
    chains.stops_at(links(holders), from, to)
  } else {
    chains.stays_marked(links(holders), holders.map(holder => holder is not :released), from, to)
  }
}

// Nothing holds a resource whose owner has ended, so no other root can share its group.
proof fn forgotten_root_is_alone(holders: [Holder], roots: [Size], root: Size) {
  require are_sound(holders), is_rising(roots), roots.size > 0
  require root < holders.size, holders[root] is :ended_owner
  require every other in roots { holds(holders, other, root) }
  claim roots.size == 1

  chains.stops_at(links(holders), root, roots[0])
  chains.stops_at(links(holders), root, roots[roots.size - 1])
}
