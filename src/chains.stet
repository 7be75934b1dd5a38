// Follows chains of links, where each node has exactly one: `next[node]`. Every chain ends by going
// round a cycle, which may be a single node that links to itself. Both searches take linear time
// and don't recurse, so a chain can be of any length.

part proofs/chains

pub spec data Hops { count: Int }

pub spec fn are_links(next: [Size]) -> Bool {
  every target in next { target < next.size }
}

pub spec fn after(next: [Size], node: Int, hops: Int) -> Int {
  if hops <= 0 or not 0 <= node < next.size { node } else { after(next, next[node], hops - 1) }
}

// Whether the chain from one node comes to another, after any number of hops or none.
pub spec fn leads_to(next: [Size], from: Int, to: Int) -> Bool {
  opaque
  any hops: Hops { hops.count >= 0 and after(next, from, hops.count) == to }
}

// Whether each node leads to its end, and shares it with the next node. An end is then on a cycle.
pub spec fn are_ends(next: [Size], ends: [Size]) -> Bool {
  ends.size == next.size and are_links(ends) and every node in 0..next.size {
    leads_to(next, node, ends[node]) and next[node] < next.size and ends[next[node]] == ends[node]
  }
}

// Picks one node of each cycle as its end, and returns the end that each node leads to.
pub fn find_ends(next: [Size]) -> List<Size> {
  proved require are_links(next)
  claim are_ends(next, result)

  // A node starts as its own end, and so the first node that a new path meets again becomes one.
  var ends: List<Size> = List.filled_by(next.size, node => node)
  var is_seen = List.filled(next.size, false), path = List<Size>()
  prove every node in 0..next.size { leads_to(next, node, node) }
  for start in 0..next.size {
    invariant ends.size == next.size and is_seen.size == next.size and are_links(ends)
    invariant every node in 0..start { is_seen[node] }
    invariant every node in 0..next.size { leads_to(next, node, ends[node]) }
    invariant every node in 0..next.size {
      if is_seen[node] { is_seen[next[node]] and ends[next[node]] == ends[node] }
    }

    spec was_seen = is_seen
    var at: Size = start
    path.clear()
    for hops in 0..next.size {
      // Each hop sees a new node, so the path meets a seen one before the hops run out.
      invariant is_seen.count(seen => not seen) <= next.size - hops
      invariant at < next.size and is_seen.size == next.size and (at == start or is_seen[start])
      invariant every node in 0..next.size { is_seen[node] == (was_seen[node] or path.has(node)) }
      invariant every node in path { node < next.size and not was_seen[node] }
      invariant every node in path { next[node] == at or path.has(next[node]) }

      // This is why the whole path can share the end of the node where it stops.
      invariant every node in path { leads_to(next, node, at) }

      if is_seen[at] { break }
      is_seen[at] = true
      path.push(at)
      prove every node in path { leads_to(next, node, next[at]) } by { leads_on(next, node, at) }
      at = next[at]
    }

    end = ends[at]
    spec earlier = ends
    prove every node in path { leads_to(next, node, end) } by { leads_through(next, node, at, end) }
    for done, node in path {
      invariant every other in 0..next.size {
        ends[other] == if path[..done].has(other) { end } else { earlier[other] }
      }

      ends[node] = end
    }
  }

  ends
}

// Returns a flag for each node, which is set if the node is on a cycle.
pub fn find_cycles(next: [Size], ends: [Size]) -> List<Bool> {
  proved require are_ends(next, ends)
  claim result.size == next.size
  claim every node in 0..next.size { result[node] == leads_to(next, ends[node], node) }

  var is_on_cycle = List.filled(next.size, false)
  for done, end in ends {
    invariant every node in 0..done { is_on_cycle[ends[node]] }

    proof share_an_end(next, ends, done, end)
    var at = end
    for hops in 0..next.size {
      invariant is_on_cycle.count(is_on => not is_on) <= next.size - hops
      invariant ends[at] == end and leads_to(next, end, at) and (at == end or is_on_cycle[end])
      invariant every node in 0..next.size {
        if is_on_cycle[node] {
          (next[node] == at or is_on_cycle[next[node]]) and leads_to(next, ends[node], node)
        }
      }

      if is_on_cycle[at] { break }
      proof leads_on(next, end, at)
      is_on_cycle[at] = true
      at = next[at]
    }
  }

  prove every node in 0..next.size {
    if leads_to(next, ends[node], node) { is_on_cycle[node] }
  } by {
    stays_marked(next, is_on_cycle, ends[node], node)
  }

  is_on_cycle
}
