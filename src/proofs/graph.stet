// Lemmas that turn facts about the graph's paths into facts about the trace.
part of graph

spec fn are_the_acquisitions(entries: [ResourceEntry], events: [Event]) -> Bool {
  (every at, entry in entries {
    history.is_resource(events, entry.acquired)
      and every earlier in 0..at { entries[earlier].acquired < entry.acquired }
  })
    and every thing in 0..events.size {
      if history.is_resource(events, thing) {
        any entry in entries { entry.acquired == thing }
      }
    }
}

spec fn has_true_standings(
  standings: [Standing],
  entries: [ResourceEntry],
  events: [Event],
) -> Bool {
  standings.size == entries.size
    and every at, entry in entries { is_standing(standings[at], entry.acquired, events) }
}

spec fn is_standing(standing: Standing, resource: Int, events: [Event]) -> Bool {
  (standing is :released) == not history.is_unreleased(events, resource)
    and (standing is :in_open_scope) == history.is_in_open_scope(events, resource)
}

// Whether the edges are just the holds that the trace leaves one resource with on another.
spec fn has_true_edges(holders: [List<Size>], entries: [ResourceEntry], events: [Event]) -> Bool {
  paths.is_graph(holders) and holders.size == entries.size and every upper, top in entries {
    every lower, entry in entries {
      paths.has_edge(holders, lower, upper)
        == history.holds_directly(events, top.acquired, entry.acquired)
    }
  }
}

// Whether a thing in the trace is in the graph, and has a path down to this position.
pub spec fn Graph.is_above(self, thing: Int, lower: Int) -> Bool {
  any upper, top in @entries {
    top.acquired == thing and leaks.holds(@holders, upper, lower)
  }
}

// One resource holds another in the graph just if it does in the trace, and nothing else holds one.
pub proof fn Graph.paths_are_true(self) {
  claim every upper, top in @entries {
    every lower, entry in @entries {
      leaks.holds(@holders, upper, lower) == history.holds(@events, top.acquired, entry.acquired)
    }
  } by {
    if leaks.holds(@holders, upper, lower) { @path_is_in_trace(upper, lower) }
  }

  claim every lower, entry in @entries {
    every thing in 0..@events.size {
      if history.holds(@events, thing, entry.acquired) { @is_above(thing, lower) }
    }
  }

  prove every lower, entry in @entries {
    every thing in 0..@events.size {
      if history.holds(@events, thing, entry.acquired) { @is_above(thing, lower) }
    }
  } by {
    prove every hops: paths.Hops {
      if history.holds_within(@events, thing, entry.acquired, hops.count) {
        @is_above(thing, lower)
      }
    } by {
      @hops_are_in_graph(thing, lower, hops.count)
    }
  }
}

proof fn Graph.hops_are_in_graph(self, thing: Int, lower: Int, hops: Int) {
  require 0 <= lower < @holders.size
  require history.holds_within(@events, thing, @entries[lower].acquired, hops)
  claim @is_above(thing, lower)
  decreases max(hops, 0)

  prove every upper, top in @entries {
    every middle, next in @entries {
      if hops > 0
          and history.holds_directly(@events, top.acquired, next.acquired)
          and history.holds_within(@events, next.acquired, @entries[lower].acquired, hops - 1) {
        leaks.holds(@holders, upper, lower)
      }
    }
  } by {
    @hops_are_in_graph(next.acquired, lower, hops - 1)
    paths.leads_on(@holders, lower, middle, upper)
  }
}

proof fn Graph.path_is_in_trace(self, upper: Int, lower: Int) {
  require 0 <= lower < @holders.size,
    0 <= upper < @holders.size,
    leaks.holds(@holders, upper, lower)

  spec thing = @entries[lower].acquired
  claim history.holds(@events, @entries[upper].acquired, thing)

  prove every at, uppers in @holders {
    every other in uppers {
      if history.holds(@events, @entries[at].acquired, thing) {
        history.holds(@events, @entries[other].acquired, thing)
      }
    }
  } by {
    history.holds_through(@events, @entries[other].acquired, @entries[at].acquired, thing)
  }

  marks = @entries.map(entry => history.holds(@events, entry.acquired, thing))
  paths.stays_marked(@holders, marks, lower, upper)
}

// The graph and the trace have the same roots, and each holds the same resources.
pub proof fn Graph.roots_are_true(self) {
  claim every at, entry in @entries {
    leaks.is_root(@holders, at) == history.is_root(@events, entry.acquired)
  }

  claim every at, entry in @entries {
    every limit, first in @entries {
      leaks.is_held_before(@holders, at, limit)
        == history.is_held_before(@events, entry.acquired, first.acquired)
    }
  }

  @paths_are_true()
}

// Only a resource with a living owner can be held by another.
pub proof fn Graph.held_has_an_owner(self, at: Int) {
  require 0 <= at < @holders.size
  claim history.has_living_owner(@events, @events.size, @entries[at].acquired)
    or every upper in 0..@holders.size {
      if leaks.holds(@holders, upper, at) { upper == at }
    }

  if @holders[at].first() is some(holder) {
    prove paths.has_edge(@holders, at, holder)
      and history.holds_directly(@events, @entries[holder].acquired, @entries[at].acquired)
  } else {
    prove every upper in 0..@holders.size {
      if leaks.holds(@holders, upper, at) { upper == at }
    } by {
      paths.stops_at(@holders, at, upper)
    }
  }
}
