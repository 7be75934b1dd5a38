// Sets the accepted leaks apart from the others, and groups leaks by their origin.

import ./report { Leak, Origin, Resource }
import ./rules

// Returns the accepted leaks, and then the others. Each keeps just what it lists, so a resource
// that several leaks hold stays under the earliest, whichever of them are accepted.
pub fn split_accepted(take found: List<Leak>, accepted_places: [Str]) -> (List<Leak>, List<Leak>) {
  claim every leak in result.0 {
    (old found).has(leak) and rules.is_accepted(leak, accepted_places)
  }

  claim every leak in result.1 {
    (old found).has(leak) and not rules.is_accepted(leak, accepted_places)
  }

  claim every resource: Resource {
    rules.times_listed(result.0, resource) + rules.times_listed(result.1, resource)
      == rules.times_listed(old found, resource)
  }

  places = Set.of(accepted_places)
  var accepted = List<Leak>(), others = List<Leak>()
  for done, leak in take found {
    invariant every resource: Resource {
      rules.times_listed(accepted, resource) + rules.times_listed(others, resource)
        == rules.times_listed((old found)[..done], resource)
    }

    if leak.roots.all(root => places.has(root.origin)) {
      accepted.push(leak)
    } else {
      others.push(leak)
    }
  }

  (accepted, others)
}

pub fn group_by_origin(take found: List<Leak>) -> List<Origin> {
  proved require every leak in found { leak.roots.size > 0 }
  claim rules.are_grouped(result) and rules.are_worst_first(result)
  claim every origin in result {
    every leak in origin.leaks { (old found).has(leak) }
  }

  claim every resource: Resource {
    result.sum(origin => rules.times_listed(origin.leaks, resource))
      == rules.times_listed(old found, resource)
  }

  found.sort_by_int(leak => leak.roots[0].acquired)
  var by_place = Map<Text, List<Leak>>()
  spec sorted = found
  for done, leak in take found {
    invariant every place, group in by_place {
      group.size > 0
        and every each in group { sorted.has(each) and each.roots.first()?.origin == place }
    }

    invariant every resource: Resource {
      by_place.values().sum(group => rules.times_listed(group, resource))
        == rules.times_listed(sorted[..done], resource)
    }

    place = leak.roots[0].origin
    by_place.get_or_insert(place, []).push(leak)
  }

  // A `map` would copy every leak.
  var origins = List<Origin>()
  spec entries = by_place.entry_list()
  for place, group in take by_place { origins.push(Origin { place, leaks: group }) }
  prove origins == entries.map(entry => Origin { place: entry.key, leaks: entry.value })
  origins.sort_by_int(origin => -origin.lost_count())
  origins
}
