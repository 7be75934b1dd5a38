// Lemmas about where chains lead.
part of chains

proof fn leads_by(next: [Size], from: Int, hops: Hops) {
  require hops.count >= 0
  claim leads_to(next, from, after(next, from, hops.count))
}

pub proof fn leads_to_itself(next: [Size], node: Int) { claim leads_to(next, node, node) }

proof fn hops_add_up(next: [Size], from: Int, first: Int, second: Int) {
  require first >= 0, second >= 0
  claim after(next, after(next, from, first), second) == after(next, from, first + second)

  if first > 0 and 0 <= from < next.size { hops_add_up(next, next[from], first - 1, second) }
}

pub proof fn leads_through(next: [Size], from: Int, middle: Int, to: Int) {
  require leads_to(next, from, middle), leads_to(next, middle, to)
  claim leads_to(next, from, to)

  prove every first: Hops {
    every second: Hops {
      if first.count >= 0 and second.count >= 0 {
        leads_to(next, from, after(next, after(next, from, first.count), second.count))
      }
    }
  } by {
    hops_add_up(next, from, first.count, second.count)
  }
}

pub proof fn leads_on(next: [Size], from: Int, at: Int) {
  require 0 <= at < next.size, from == at or leads_to(next, from, at)
  claim leads_to(next, from, next[at])

  leads_to_itself(next, at)
  leads_by(next, at, Hops { count: 1 })
  leads_through(next, from, at, next[at])
}

pub spec fn is_closed(next: [Size], marks: [Bool]) -> Bool {
  marks.size == next.size and every node in 0..next.size {
    next[node] < next.size and if marks[node] { marks[next[node]] }
  }
}

proof fn stays_marked_for(next: [Size], marks: [Bool], from: Int, hops: Int) {
  require is_closed(next, marks), 0 <= from < next.size, marks[from]
  claim 0 <= after(next, from, hops) < next.size and marks[after(next, from, hops)]

  if hops > 0 { stays_marked_for(next, marks, next[from], hops - 1) }
}

// A chain never leaves a set of nodes that no link leaves.
pub proof fn stays_marked(next: [Size], marks: [Bool], from: Int, to: Int) {
  require is_closed(next, marks), 0 <= from < next.size, marks[from], leads_to(next, from, to)
  claim 0 <= to < next.size and marks[to]

  prove every hops: Hops {
    0 <= after(next, from, hops.count) < next.size and marks[after(next, from, hops.count)]
  } by {
    stays_marked_for(next, marks, from, hops.count)
  }
}

pub proof fn share_an_end(next: [Size], ends: [Size], from: Int, to: Int) {
  require are_ends(next, ends), 0 <= from < next.size, leads_to(next, from, to)
  claim 0 <= to < next.size and ends[to] == ends[from]

  stays_marked(next, ends.map(end => end == ends[from]), from, to)
}

pub proof fn stops_at(next: [Size], node: Int, to: Int) {
  require are_links(next), 0 <= node < next.size, next[node] == node, leads_to(next, node, to)
  claim to == node

  stays_marked(next, range_list(0, next.size).map(other => other == node), node, to)
}

// Whatever a node on a cycle leads to leads back to it.
pub proof fn cycle_is_closed(next: [Size], node: Int, to: Int) {
  require are_links(next), 0 <= node < next.size
  require leads_to(next, next[node], node), leads_to(next, node, to)
  claim leads_to(next, to, node)

  stays_marked(next, range_list(0, next.size).map(other => leads_to(next, other, node)), node, to)
}
