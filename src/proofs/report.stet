// Lemmas that say when a report that keeps the rules is clean.
part of report

// Any origin has a root, which is listed and so is leaked.
pub proof fn an_origin_means_a_leak(origins: [Origin], resources: [Resource], events: [Event]) {
  require rules.are_grouped(origins)
  require every origin in origins {
    every leak in origin.leaks { rules.is_whole(leak, resources, events) }
  }

  require every resource in resources {
    origins.sum(origin => rules.times_listed(origin.leaks, resource))
      == if resource.class is :leaked { 1 } else { 0 }
  }

  claim origins.is_empty() == every resource in resources { resource.class is not :leaked }
}

// Whether each leaked resource is listed once, in a whole leak that's on the right side.
pub spec fn lists_its_leaks(found: Report, places: [Str], events: [Event]) -> Bool {
  rules.are_grouped(found.origins)
    and rules.are_set_apart(found, places)
    and (every origin in found.origins + found.accepted {
      every leak in origin.leaks {
        rules.is_whole(leak, found.resources, events) and rules.is_diagnosed(leak, events)
      }
    })
    and every resource in found.resources {
      found.origins.sum(origin => rules.times_listed(origin.leaks, resource))
          + found.accepted.sum(origin => rules.times_listed(origin.leaks, resource))
        == if resource.class is :leaked { 1 } else { 0 }
    }
}

// Whatever holds a leak's root is another of its roots, which that one holds in turn.
proof fn roots_are_to_blame(leak: Leak, resources: [Resource], events: [Event]) {
  require rules.is_whole(leak, resources, events), rules.are_the_acquisitions(resources, events)
  claim every root in leak.roots {
    resources.has(root) and root.class is :leaked and history.is_root(events, root.acquired)
  }
}

// A leak that isn't accepted has such a root, and any such root is in a leak that isn't.
pub proof fn an_origin_means_an_unaccepted_root(found: Report, places: [Str], events: [Event]) {
  require lists_its_leaks(found, places, events)
  require rules.are_the_acquisitions(found.resources, events)
  claim found.origins.is_empty()
    == every resource in found.resources { not rules.is_unaccepted_root(resource, places, events) }

  if found.origins.first() is some(origin) {
    leak = origin.leaks[0]
    prove rules.is_whole(leak, found.resources, events) and not rules.is_accepted(leak, places)
    prove every root in leak.roots {
      found.resources.has(root) and root.class is :leaked and history.is_root(events, root.acquired)
    } by {
      roots_are_to_blame(leak, found.resources, events)
    }
  }
}

pub proof fn accepted_roots_hold_the_rest(found: Report, places: [Str], events: [Event]) {
  require lists_its_leaks(found, places, events), found.origins.is_empty()
  require every resource in found.resources { rules.is_described(resource, events) }
  claim every resource in found.resources {
    if resource.class is :leaked { harms.is_held_from(places, events, resource.acquired) }
  }
}
