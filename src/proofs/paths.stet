// Lemmas about where paths lead.
part of paths

proof fn leads_by(edges: [List<Size>], from: Int, to: Int, hops: Hops) {
  require leads_within(edges, from, to, hops.count)
  claim leads_to(edges, from, to)
}

pub proof fn leads_to_itself(edges: [List<Size>], node: Int) { claim leads_to(edges, node, node) }

pub proof fn leads_on(edges: [List<Size>], from: Int, last: Int, to: Int) {
  require leads_to(edges, from, last), has_edge(edges, last, to)
  claim leads_to(edges, from, to)

  prove every hops: Hops {
    if leads_within(edges, from, last, hops.count) { leads_to(edges, from, to) }
  } by {
    leads_by(edges, from, to, Hops { count: max(hops.count, 0) + 1 })
  }
}

pub spec fn is_closed(edges: [List<Size>], marks: [Bool]) -> Bool {
  marks.size == edges.size and every node, targets in edges {
    every target in targets {
      target < edges.size and if marks[node] { marks[target] }
    }
  }
}

proof fn stays_marked_for(edges: [List<Size>], marks: [Bool], from: Int, to: Int, hops: Int) {
  require is_closed(edges, marks),
    0 <= from < edges.size,
    marks[from],
    leads_within(edges, from, to, hops)
  claim 0 <= to < edges.size and marks[to]
  decreases max(hops, 0)

  prove every last in 0..edges.size {
    if hops > 0 and leads_within(edges, from, last, hops - 1) { marks[last] }
  } by {
    stays_marked_for(edges, marks, from, last, hops - 1)
  }
}

// A path never leaves a set of nodes that no edge leaves.
pub proof fn stays_marked(edges: [List<Size>], marks: [Bool], from: Int, to: Int) {
  require is_closed(edges, marks), 0 <= from < edges.size, marks[from], leads_to(edges, from, to)
  claim 0 <= to < edges.size and marks[to]

  prove every hops: Hops {
    if leads_within(edges, from, to, hops.count) { 0 <= to < edges.size and marks[to] }
  } by {
    stays_marked_for(edges, marks, from, to, hops.count)
  }
}

pub proof fn leads_through(edges: [List<Size>], from: Int, middle: Int, to: Int) {
  require is_graph(edges), 0 <= middle < edges.size
  require leads_to(edges, from, middle), leads_to(edges, middle, to)
  claim leads_to(edges, from, to)

  prove every node, targets in edges {
    every target in targets {
      if leads_to(edges, from, node) { leads_to(edges, from, target) }
    }
  } by {
    leads_on(edges, from, node, target)
  }

  stays_marked(
    edges,
    range_list(0, edges.size).map(node => leads_to(edges, from, node)),
    middle,
    to,
  )
}

pub proof fn edge_leads(edges: [List<Size>], from: Int, to: Int) {
  require has_edge(edges, from, to)
  claim leads_to(edges, from, to)

  leads_on(edges, from, from, to)
}

// Whether `back` has the reverse of each edge from the first few nodes.
spec fn are_turned(edges: [List<Size>], back: [List<Size>], count: Int) -> Bool {
  every node, targets in edges {
    every target in targets {
      if node < count { has_edge(back, target, node) }
    }
  }
}

proof fn leads_back(edges: [List<Size>], back: [List<Size>], from: Int, to: Int) {
  require is_graph(edges), is_graph(back), back.size == edges.size, 0 <= from < edges.size
  require are_turned(edges, back, edges.size)
  claim if leads_to(edges, from, to) { leads_to(back, to, from) } by {
    stays_marked(edges, range_list(0, edges.size).map(node => leads_to(back, node, from)), from, to)
  }

  prove every node, targets in edges {
    every target in targets {
      if leads_to(back, node, from) { leads_to(back, target, from) }
    }
  } by {
    leads_through(back, target, node, from)
  }
}

pub proof fn stops_at(edges: [List<Size>], node: Int, to: Int) {
  require is_graph(edges), 0 <= node < edges.size, edges[node].size == 0, leads_to(edges, node, to)
  claim to == node

  stays_marked(edges, range_list(0, edges.size).map(other => other == node), node, to)
}

spec fn is_found_by(first: Size?, nth: Int) -> Bool { first is some(found) and found <= nth }

// Whether each node that's been found is led to by its start, which is one of the first few.
spec fn are_found(firsts: [Size?], edges: [List<Size>], starts: [Size], count: Int) -> Bool {
  firsts.size == edges.size and count <= starts.size and every node, first in firsts {
    if first is some(nth) { nth < count and leads_to(edges, starts[nth], node) }
  }
}

// Whether all that a node leads straight to was found by its start, or by an earlier one.
spec fn is_followed(firsts: [Size?], edges: [List<Size>], node: Int) -> Bool {
  0 <= node < edges.size
    and firsts.size == edges.size
    and if firsts[node] is some(nth) {
      every target in edges[node] { target < firsts.size and is_found_by(firsts[target], nth) }
    }
}

spec fn is_falling(nodes: [Size]) -> Bool {
  every later in 0..nodes.size {
    every earlier in 0..later { nodes[earlier] > nodes[later] }
  }
}

// If the starts lead everywhere, one that no other start leads to is in a source.
proof fn is_source_if_unreached(edges: [List<Size>], starts: [Size], head: Size) {
  require is_graph(edges), every node in 0..edges.size { is_reached(edges, starts, node) }
  require every start in starts {
    if leads_to(edges, start, head) { start == head }
  }

  claim is_in_source(edges, head)

  prove every other in 0..edges.size {
    every start in starts {
      if leads_to(edges, start, other) and leads_to(edges, other, head) { start == head }
    }
  } by {
    leads_through(edges, start, other, head)
  }
}
