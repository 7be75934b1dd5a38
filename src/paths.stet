// Searches a graph, in which `edges[node]` lists the nodes that one leads straight to. Each search
// takes linear time and doesn't recurse, so a path can be of any length.
//
// The package `graph` has searches like these, but it takes fewer nodes than a trace can have, and
// makes no claim about its components.

pub spec data Hops { count: Int }

pub spec fn is_graph(edges: [List<Size>]) -> Bool {
  every targets in edges {
    every target in targets { target < edges.size }
  }
}

pub spec fn has_edge(edges: [List<Size>], from: Int, to: Int) -> Bool {
  0 <= from < edges.size and any target in edges[from] { target == to }
}

pub spec fn leads_within(edges: [List<Size>], from: Int, to: Int, hops: Int) -> Bool {
  from == to
    or hops > 0 and any last in 0..edges.size {
      has_edge(edges, last, to) and leads_within(edges, from, last, hops - 1)
    }
}

// Whether a path goes from one node to another, in any number of hops or none.
pub spec fn leads_to(edges: [List<Size>], from: Int, to: Int) -> Bool {
  opaque
  any hops: Hops { leads_within(edges, from, to, hops.count) }
}

// Whether a node leads back to all that lead to it. Those nodes together are a "source".
pub spec fn is_in_source(edges: [List<Size>], node: Int) -> Bool {
  every other in 0..edges.size {
    if leads_to(edges, other, node) { leads_to(edges, node, other) }
  }
}

// Returns, for each node, the position in `starts` of the first one that leads to it.
pub fn find_first_starts(edges: [List<Size>], starts: [Size]) -> List<Size?> {
  proved require is_graph(edges) and every start in starts { start < edges.size }
  claim result.size == edges.size
  claim every node, first in result {
    if first is some(nth) { nth < starts.size and leads_to(edges, starts[nth], node) }
  }

  claim every node, first in result {
    every nth, start in starts {
      if leads_to(edges, start, node) { first is some(found) and found <= nth }
    }
  }

  var firsts: List<Size?> = List.filled(edges.size, none), waiting = List<Size>()
  for nth, start in starts {
    if firsts[start] is not none { continue }
    firsts[start] = nth
    waiting.push(start)
    while waiting.pop() is some(node) {
      decreases waiting.size + firsts.count(first => first is none)

      for target in edges[node] {
        if firsts[target] is not none { continue }
        firsts[target] = nth
        waiting.push(target)
      }
    }
  }

  firsts
}

// Returns the least node of each source, in rising order.
pub fn find_sources(edges: [List<Size>]) -> List<Size> {
  proved require is_graph(edges)

  // No lesser node leads to such a node. Of those that pass that test, it's the ones that no
  // greater one leads to either.
  nodes: List<Size> = List.filled_by(edges.size, node => node)
  unreached(edges, unreached(edges, nodes).reversed()).reversed()
}

// Returns the starts that no earlier one leads to.
fn unreached(edges: [List<Size>], starts: [Size]) -> List<Size> {
  proved require is_graph(edges) and every start in starts { start < edges.size }

  firsts = find_first_starts(edges, starts)
  var found = List<Size>()
  for nth, start in starts {
    if firsts[start] == nth { found.push(start) }
  }

  found
}

// Returns the graph with each edge turned round.
pub fn reversed(edges: [List<Size>]) -> List<List<Size>> {
  proved require is_graph(edges)

  var back = List.filled(edges.size, List<Size>())
  for node, targets in edges {
    for target in targets { back[target].push(node) }
  }

  back
}
