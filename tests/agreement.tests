// Compares the audit with the model, on traces that use a few names over and over.
import random
import whoforgot { Action, BadTrace, Event, FaultKind, LeakKind, Report, audit }
import ./model { Model }

type Name = a | b | c | d | e | f | g
type Place = here | there | elsewhere
type Verb = open | open_inside | close | acquire | transfer | borrow | give_back | use | release
data Move { verb: Verb, subject: Name, owner: Name, heir: Name, place: Place }

fn Move.event(self) -> Event {
  owner = @owner.name
  action: Action = match @verb {
    :open => :open(none)
    :open_inside => :open(owner)
    :close => :close
    :acquire => :acquire(owner)
    :transfer => :transfer(owner, @heir.name)
    :borrow => :borrow(owner)
    :give_back => :give_back(owner)
    :use => :use(owner)
    :release => :release(owner)
  }

  Event { subject: @subject.name, action, place: @place.name }
}

// Plays the moves, and returns the last report. A move that the model refuses has to be refused by
// the audit too, and is then left out so that the trace can go on.
fn compare(moves: [Move]) -> Report {
  var plain = Model {}
  for move in moves {
    event = move.event()
    plain.apply(event) catch _ {
      expect refused_at(plain.events + [event]) == plain.events.size
      continue
    }

    expect_agreement(audit(plain.events), plain)
  }

  audit(plain.events)
}

fn refused_at(events: [Event]) -> Size? {
  _ = audit(events) catch BadTrace(bad) { return bad.step.index }
  none
}

fn expect_agreement(report: Report, plain: Model) {
  expect report.resources == plain.resources()
  expect report.faults.map(fault => (fault.kind, fault.step.index, fault.cause.index))
    == plain.faults

  leaks = plain.leaks()
  var places = List<Text>()
  for leak in leaks { _ = places.push_unique(leak.roots[0].origin) }
  origins = places.map(place => (place, leaks.filter(leak => leak.roots[0].origin == place)))
  expect report.origins.map(origin => (origin.place, origin.leaks)) == origins.sorted_by(
    ((_, group)) => -group.sum(leak => leak.roots.size + leak.keeps_alive.size)
  )
  expect report.is_clean() == (plain.faults.is_empty() and leaks.is_empty())
}

test "the audit agrees with the model on any trace" (moves: List<Move>) { _ = compare(moves) }

// Generated traces are mostly too short for rings and borrows to meet, so these are longer.
test "the audit agrees with the model on long traces, which show every kind of trouble" {
  set_time_limit(120s)
  verbs: List<Verb> = Verb.all + [:acquire, :acquire, :transfer, :transfer, :borrow]
  var fault_kinds = Set<FaultKind>(), leak_shapes = Set<(LeakKind, Bool, Bool)>()
  for seed in 0..300 {
    var rng = random.new(u64(seed))
    moves = List.filled_by(80, _ => Move {
      verb: verbs[rng.below(verbs.size)],
      subject: Name.all[rng.below(Name.all.size)],
      owner: Name.all[rng.below(Name.all.size)],
      heir: Name.all[rng.below(Name.all.size)],
      place: Place.all[rng.below(Place.all.size)],
    })

    report = compare(moves)
    for fault in report.faults { fault_kinds.add(fault.kind) }
    for leak in report.origins.flat_map(origin => origin.leaks) {
      leak_shapes.add((leak.kind, leak.roots.size > 1, leak.keeps_alive.size > 1))
    }
  }

  expect fault_kinds == Set.of(FaultKind.all)
  expect leak_shapes.has((:forgotten, false, true)) and leak_shapes.has((:ring, true, true))
}
