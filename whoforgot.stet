// Audits a trace of acquiring, sharing, handing over and releasing resources. Record the events in
// a Trace, and pass them to `audit`. Its Report prints as text.

pub module

// An audit has to give an answer for any trace, however wrong the code that recorded it.
must not panic
must terminate

import ./src/describe { describe_leaks, describe_resources }
import ./src/events
import ./src/findings
import ./src/graph { Graph }
import ./src/harms
import ./src/leaks
import ./src/names
import ./src/origins { group_by_origin, split_accepted }
import ./src/replay
import ./src/report
import ./src/rules

// What goes in.
pub type Trace = events.Trace
pub type Event = events.Event
pub type Action = events.Action

// What comes out.
pub type Report = report.Report
pub type Resource = report.Resource
pub type Hold = report.Hold
pub type Class = leaks.Class
pub type Origin = report.Origin
pub type Leak = report.Leak
pub type LeakKind = report.LeakKind
pub type Fault = replay.Fault
pub type FaultKind = replay.FaultKind
pub type Step = events.Step

// Why a trace is refused.
pub type BadTrace = replay.BadTrace
pub type NameProblem = names.NameProblem

// Replays the events, and reports every fault and leak. It only fails if an event has a name that's
// unknown or of the wrong kind, if it takes an open scope's name or gives an unreleased resource's
// to a scope, or if there are 2^32 events or more.
//
// A leak is accepted if each of its roots was acquired at one of the `accepted` places, which match
// by their exact text. It's then reported apart, and doesn't keep the report from being clean.
pub fn audit(trace: [Event], accepted: [Str] = []) -> Report fails BadTrace {
  // A trace is refused just if it can't be understood, and at the first event that can't.
  claim fails == any at in 0..trace.size { replay.is_refused(trace, at) }
  claim if fails BadTrace(bad) { replay.is_first_refused(trace, bad.step) }

  // A resource that was never released can't get the next acquisition refused, and so hide a leak.
  claim if fails BadTrace(bad) {
    bad.step.index + 1 >= 1 << 32 or not harms.is_plain_acquisition(trace, bad.step.index)
  } by {
    harms.plain_acquisitions_are_understood(trace)
  }

  // Every acquired resource is in the report once, in the one class that the trace leaves it in.
  claim if succeeds { rules.are_the_acquisitions(result.resources, trace) }
  claim if succeeds {
    every resource in result.resources { rules.is_classed(resource, trace) }
  }

  claim if succeeds {
    every resource in result.resources { rules.is_described(resource, trace) }
  }

  claim if succeeds {
    every resource in result.resources { rules.gives_its_holds(resource, trace) }
  }

  // A resource is released just if its releases catch up with its acquisition and its retains.
  claim if succeeds {
    every resource in result.resources {
      (resource.class is :released) == harms.has_caught_up(trace, trace.size, resource.acquired)
    }
  } by {
    harms.releases_are_counted(trace)
  }

  // Each leaked resource is listed once, under the root or the ring that holds it.
  claim if succeeds { rules.lists_each_once(result) }
  claim if succeeds {
    every origin in result.origins + result.accepted {
      every leak in origin.leaks {
        rules.is_whole(leak, result.resources, trace) and rules.is_diagnosed(leak, trace)
      }
    }
  }

  claim if succeeds {
    rules.are_grouped(result.origins) and rules.are_worst_first(result.origins)
  }

  claim if succeeds {
    rules.are_grouped(result.accepted) and rules.are_worst_first(result.accepted)
  }

  // A leak is accepted just if each of its roots was acquired at an accepted place.
  claim if succeeds { rules.are_set_apart(result, accepted) }

  // The faults are just those that the trace has, in order, each with its cause.
  claim if succeeds {
    replay.are_quoted(result.faults, trace)
      and replay.as_findings(result.faults) == findings.all_before(trace, trace.size)
  }

  // So no double release, use of what's released or dangling borrow ever goes unreported.
  claim if succeeds {
    harms.catches_double_releases(result.faults, trace)
      and harms.catches_late_uses(result.faults, trace)
      and harms.catches_dangling_borrows(result.faults, trace)
  } by {
    harms.none_gets_past(result.faults, trace)
  }

  // A test that expects a clean report never passes with a root leak from a place that it didn't
  // accept, nor fails for nothing.
  claim if succeeds {
    result.is_clean()
      == (result.faults.is_empty() and every resource in result.resources {
        not rules.is_unaccepted_root(resource, accepted, trace)
      })
  } by {
    report.an_origin_means_an_unaccepted_root(result, accepted, trace)
  }

  // Accepting a place never hides a leaked resource that nothing from that place holds.
  claim if succeeds and result.is_clean() {
    every resource in result.resources {
      if resource.class is :leaked { harms.is_held_from(accepted, trace, resource.acquired) }
    }
  } by {
    report.accepted_roots_hold_the_rest(result, accepted, trace)
  }

  // With no accepted places, no leak is accepted, and any leaked resource spoils the report.
  claim if succeeds and accepted.is_empty() {
    result.accepted.is_empty()
      and result.is_clean()
        == (result.faults.is_empty()
          and every resource in result.resources { resource.class is not :leaked })
  } by {
    // An accepted leak would have a root, and so an accepted place.
    prove result.accepted.is_empty()

    // With no leaked resource there's no root, and so no origin.
    report.an_origin_means_an_unaccepted_root(result, accepted, trace)

    // A leaked resource in a clean report would be held from an accepted place.
    if result.is_clean() { report.accepted_roots_hold_the_rest(result, accepted, trace) }
  }

  outcome = replay.replay(trace)
  graph = Graph.new(outcome.ledger, trace)
  sorting = leaks.sort_out(graph.standings, graph.holders)
  resources = describe_resources(outcome.ledger, trace, sorting.classes)
  proof describe.classes_are_true(resources, graph)

  found = describe_leaks(graph, resources, sorting.groups)
  (accepted_leaks, other_leaks) = split_accepted(found, accepted)
  Report {
    resources,
    faults: outcome.faults,
    origins: group_by_origin(other_leaks),
    accepted: group_by_origin(accepted_leaks),
  }
}
