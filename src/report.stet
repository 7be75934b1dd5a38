// What an audit finds, in the trace's own names and places.

part report_text, proofs/report

import ./events { Event, Step }
import ./harms
import ./history
import ./leaks { Class }
import ./replay { Fault }
import ./rules

// One owner's hold on a resource, which that owner has yet to release.
pub data Hold {
  owner: Text,
  given: Step,         // The acquisition, retain or transfer that gave it to that owner.
  owner_ended: Step?,  // The event that closed or released that owner, if any has.
}

// A name can be used again, so it's `acquired`, the index of an event, that tells resources apart.
pub data Resource {
  name: Text,
  class: Class,
  acquired: Size,
  origin: Text,            // The place where it was acquired.
  owner: Text,             // Its last owner: that of its newest hold, or of the last to go.
  received_at: Text,       // The place where that owner got that hold.
  holds: List<Hold> = [],  // Those that remain, oldest first. A released resource has none.
}

pub type LeakKind = forgotten | ring

// A forgotten resource is the only root of its leak, and the cause is the event that ended its last
// owner. A ring's roots are all its members, and the cause is the event that gave the newest hold
// of a member on a member. Both lists are in order of acquisition.
pub data Leak { kind: LeakKind, roots: List<Resource>, cause: Step, keeps_alive: List<Resource> }

// The leaks whose first root was acquired at one place, in the order of those roots.
pub data Origin { place: Text, leaks: List<Leak> }

pub data Report {
  resources: List<Resource>,    // All of them, in order of acquisition.
  faults: List<Fault>,          // In order of occurrence.
  origins: List<Origin>,        // Of unaccepted leaks. The one that lost the most is first.
  accepted: List<Origin> = [],  // Of the accepted leaks, ordered in the same way.
}

// Whether there are no faults and every leak is accepted. What's still owned is not a leak.
pub fn Report.is_clean(self) -> Bool { @faults.is_empty() and @origins.is_empty() }

pub fn Report.count(self, class: Class) -> Int {
  @resources.count(resource => resource.class == class)
}

// Counts the resources that were lost to this origin: the roots, and all that they keep alive.
pub fn Origin.lost_count(self) -> Int {
  // No memory could hold enough to reach the limit, but a proof can't know that of an Origin that a
  // caller has built.
  claim result == min(@leaks.sum(leak => leak.roots.size + leak.keeps_alive.size), Int.max_value())

  var count = 0
  for leak in @leaks {
    count = count.saturating_add(leak.roots.size + leak.keeps_alive.size)
  }

  count
}
