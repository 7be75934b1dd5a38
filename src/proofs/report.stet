// Lemmas that say when a report that keeps the rules is clean.
part of report

// Whether each leaked resource is listed once, in a whole leak that's on the right side.
pub spec fn lists_its_leaks(found: Report, places: [Str], events: [Event]) -> Bool {
  rules.are_grouped(found.origins)
    and rules.are_set_apart(found, places)
    and (every origin in found.origins + found.accepted {
      every leak in origin.leaks {
        rules.is_whole(leak, found.resources, events) and rules.is_diagnosed(leak, events)
      }
    })
    and rules.lists_each_once(found)
}

// Whatever holds a leak's root is another of its roots, which that one holds in turn.
proof fn roots_are_to_blame(leak: Leak, resources: [Resource], events: [Event]) {
  require rules.is_whole(leak, resources, events), rules.are_the_acquisitions(resources, events)
  claim every root in leak.roots {
    resources.has(root) and root.class is :leaked and history.is_root(events, root.acquired)
  }
}

// A leak that isn't accepted has such a root, and any such root is in a leak that isn't.
pub proof fn an_origin_means_an_unaccepted_root(found: Report, places: [Str], events: [Event]) {
  require lists_its_leaks(found, places, events)
  require rules.are_the_acquisitions(found.resources, events)
  claim found.origins.is_empty()
    == every resource in found.resources { not rules.is_unaccepted_root(resource, places, events) }

  if found.origins.first() is some(origin) {
    leak = origin.leaks[0]
    prove rules.is_whole(leak, found.resources, events) and not rules.is_accepted(leak, places)
    prove every root in leak.roots {
      found.resources.has(root) and root.class is :leaked and history.is_root(events, root.acquired)
    } by {
      roots_are_to_blame(leak, found.resources, events)
    }
  }
}

pub proof fn accepted_roots_hold_the_rest(found: Report, places: [Str], events: [Event]) {
  require lists_its_leaks(found, places, events), found.origins.is_empty()
  require every resource in found.resources { rules.is_described(resource, events) }
  claim every resource in found.resources {
    if resource.class is :leaked { harms.is_held_from(places, events, resource.acquired) }
  } by {
    // The leak that lists it is accepted, and that one's first root holds it.
    prove every origin in found.accepted {
      every leak in origin.leaks {
        if leak.roots.has(resource) or leak.keeps_alive.has(resource) {
          harms.is_held_from(places, events, resource.acquired)
        }
      }
    } by {
      root = leak.roots[0]
      prove found.resources.has(root) and places.has(events[root.acquired].place)
    }
  }
}
