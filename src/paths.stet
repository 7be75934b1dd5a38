// Searches a graph, in which `edges[node]` lists the nodes that one leads straight to. Each search
// takes linear time and doesn't recurse, so a path can be of any length.
//
// The package `graph` has searches like these, but it takes fewer nodes than a trace can have, and
// makes no claim about its components.

part proofs/paths

pub spec data Hops { count: Int }

pub spec fn is_graph(edges: [List<Size>]) -> Bool {
  every targets in edges {
    every target in targets { target < edges.size }
  }
}

pub spec fn has_edge(edges: [List<Size>], from: Int, to: Int) -> Bool {
  0 <= from < edges.size and any target in edges[from] { target == to }
}

pub spec fn leads_within(edges: [List<Size>], from: Int, to: Int, hops: Int) -> Bool {
  from == to
    or hops > 0 and any last in 0..edges.size {
      has_edge(edges, last, to) and leads_within(edges, from, last, hops - 1)
    }
}

// Whether a path goes from one node to another, in any number of hops or none.
pub spec fn leads_to(edges: [List<Size>], from: Int, to: Int) -> Bool {
  opaque
  any hops: Hops { leads_within(edges, from, to, hops.count) }
}

// Whether a node leads back to all that lead to it. Those nodes together are a "source".
pub spec fn is_in_source(edges: [List<Size>], node: Int) -> Bool {
  every other in 0..edges.size {
    if leads_to(edges, other, node) { leads_to(edges, node, other) }
  }
}

pub spec fn is_reached(edges: [List<Size>], starts: [Size], node: Int) -> Bool {
  any start in starts { leads_to(edges, start, node) }
}

pub spec fn is_rising(nodes: [Size]) -> Bool {
  every later in 0..nodes.size {
    every earlier in 0..later { nodes[earlier] < nodes[later] }
  }
}

// Returns, for each node, the position in `starts` of the first one that leads to it.
pub fn find_first_starts(edges: [List<Size>], starts: [Size]) -> List<Size?> {
  proved require is_graph(edges) and every start in starts { start < edges.size }
  claim result.size == edges.size
  claim every node, first in result {
    if first is some(nth) { nth < starts.size and leads_to(edges, starts[nth], node) }
  }

  claim every node, first in result {
    every nth, start in starts {
      if leads_to(edges, start, node) { first is some(found) and found <= nth }
    }
  } by {
    stays_marked(edges, result.map(other => is_found_by(other, nth)), start, node)
  }

  var firsts: List<Size?> = List.filled(edges.size, none), waiting = List<Size>()
  for nth, start in starts {
    invariant waiting.is_empty() and are_found(firsts, edges, starts, nth)
    invariant every earlier in 0..nth { is_found_by(firsts[starts[earlier]], earlier) }
    invariant every other in 0..edges.size { is_followed(firsts, edges, other) }

    if firsts[start] is not none { continue }
    firsts[start] = nth
    waiting.push(start)
    while waiting.pop() is some(node) {
      decreases waiting.size + firsts.count(first => first is none)
      invariant are_found(firsts, edges, starts, nth + 1)
      invariant every earlier in 0..=nth { is_found_by(firsts[starts[earlier]], earlier) }
      invariant every other in waiting { other < edges.size and firsts[other] == nth }
      invariant every other in 0..edges.size {
        waiting.has(other) or is_followed(firsts, edges, other)
      }

      spec left = waiting.size + firsts.count(first => first is none)
      for done, target in edges[node] {
        invariant waiting.size + firsts.count(first => first is none) == left
        invariant are_found(firsts, edges, starts, nth + 1) and firsts[node] == nth
        invariant every earlier in 0..=nth { is_found_by(firsts[starts[earlier]], earlier) }
        invariant every other in waiting { other < edges.size and firsts[other] == nth }
        invariant every other in 0..edges.size {
          other == node or waiting.has(other) or is_followed(firsts, edges, other)
        }

        invariant every seen in 0..done { firsts[edges[node][seen]] is not none }

        proof leads_on(edges, start, node, target)
        if firsts[target] is not none { continue }
        firsts[target] = nth
        waiting.push(target)
      }
    }
  }

  firsts
}

// Whether a node is in a source, and is the least there.
pub spec fn heads_a_source(edges: [List<Size>], node: Int) -> Bool {
  is_in_source(edges, node) and every lesser in 0..node { not leads_to(edges, lesser, node) }
}

// Returns the least node of each source, in rising order.
pub fn find_sources(edges: [List<Size>]) -> List<Size> {
  proved require is_graph(edges)
  claim is_rising(result)
    and every node in result { node < edges.size and heads_a_source(edges, node) }
  claim every node in 0..edges.size { is_reached(edges, result, node) }

  // A candidate is a node that no lesser one leads to, so each source has just one. Any other
  // candidate lies below a source, and so a greater candidate leads to it.
  nodes: List<Size> = List.filled_by(edges.size, node => node)
  candidates = unreached(edges, nodes).reversed()
  heads = unreached(edges, candidates)
  prove every node in 0..edges.size { is_reached(edges, nodes, node) } by {
    leads_to_itself(edges, nodes[node])
  }

  prove every head in heads {
    every other in candidates {
      if leads_to(edges, other, head) { other == head }
    }
  }

  prove every head in heads { is_in_source(edges, head) } by {
    is_source_if_unreached(edges, candidates, head)
  }

  heads.reversed()
}

// Returns the starts that no earlier one leads to.
fn unreached(edges: [List<Size>], starts: [Size]) -> List<Size> {
  proved require is_graph(edges) and every start in starts { start < edges.size }
  claim every start in result {
    any nth in 0..starts.size {
      starts[nth] == start
        and every earlier in 0..nth { not leads_to(edges, starts[earlier], start) }
    }
  }

  claim (if is_rising(starts) { is_rising(result) })
    and if is_falling(starts) { is_falling(result) }
  claim every node in 0..edges.size {
    if is_reached(edges, starts, node) { is_reached(edges, result, node) }
  }

  firsts = find_first_starts(edges, starts)
  var found = List<Size>()
  for nth, start in starts {
    invariant every node in found {
      node < edges.size and firsts[node] is some(at) and at < nth and starts[at] == node
    }

    invariant every at in 0..nth {
      if firsts[starts[at]] == at { found.has(starts[at]) }
    }

    if firsts[start] == nth { found.push(start) }
  }

  // If an earlier start led to a node's first start, it would lead to the node too.
  prove every node, first in firsts {
    every nth in 0..starts.size {
      if first == nth { firsts[starts[nth]] == nth }
    }
  } by {
    leads_to_itself(edges, starts[nth])
    if firsts[starts[nth]] is some(earlier) {
      leads_through(edges, starts[earlier], starts[nth], node)
    }
  }

  found
}

// Returns the graph with each edge turned round.
pub fn reversed(edges: [List<Size>]) -> List<List<Size>> {
  proved require is_graph(edges)
  claim result.size == edges.size and is_graph(result)
  claim every from in 0..edges.size {
    every to in 0..edges.size { leads_to(result, to, from) == leads_to(edges, from, to) }
  } by {
    // Each graph has the reverse of the other's edges, and so of its paths.
    leads_back(edges, result, from, to)
    leads_back(result, edges, to, from)
  }

  var back = List.filled(edges.size, List<Size>())
  for node, targets in edges {
    // `back` has only turned edges, and has all those of the nodes that are done.
    invariant back.size == edges.size
      and are_turned(back, edges, back.size)
      and are_turned(edges, back, node)

    for done, target in targets {
      invariant every seen in 0..done { has_edge(back, targets[seen], node) }

      back[target].push(node)
    }
  }

  back
}
