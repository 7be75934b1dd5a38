// Compares the audit with the model, on traces that use a few names over and over.
import random
import whoforgot {
  Action, BadTrace, Class, Event, FaultKind, Leak, LeakKind, Origin, Report, Resource, Step, audit,
}
import ./helpers { faults_of }
import ./model { Model, Refused }

type Name = a | b | c | d | e | f | g
type Place = here | there | elsewhere

type Verb =
  | open
  | open_inside
  | close
  | acquire
  | transfer
  | borrow
  | give_back
  | use
  | release
  | retain

data Move { verb: Verb, subject: Name, owner: Name, heir: Name, place: Place }

fn Move.event(self) -> Event {
  owner = @owner.name
  action: Action = match @verb {
    :open => :open(none)
    :open_inside => :open(owner)
    :close => :close
    :acquire => :acquire(owner)
    :transfer => :transfer(owner, @heir.name)
    :retain => :retain(owner)
    :borrow => :borrow(owner)
    :give_back => :give_back(owner)
    :use => :use(owner)
    :release => :release(owner)
  }

  Event { subject: @subject.name, action, place: @place.name }
}

// Plays the moves, and returns the last report. A move that the model refuses has to be refused by
// the audit too, and is then left out so that the trace can go on.
fn compare(moves: [Move], accepted: [Str] = []) -> Report {
  var plain = Model {}
  for move in moves {
    event = move.event()
    plain.apply(event) catch Refused { problem } {
      step = Step { index: plain.events.size, event }
      expect refusal(plain.events + [event], accepted) == BadTrace { step, problem }
      continue
    }

    expect_agreement(audit(plain.events, accepted), plain, accepted)
  }

  report = audit(plain.events, accepted)
  expect_printed(report)
  report
}

fn refusal(events: [Event], accepted: [Str]) -> BadTrace? {
  _ = audit(events, accepted) catch BadTrace(bad) { return bad }
  none
}

fn expect_agreement(report: Report, plain: Model, accepted: [Str]) {
  expect report.resources == plain.resources()
  expect faults_of(report) == plain.faults

  leaks = plain.leaks()
  others = leaks.filter(leak => not plain.accepts(accepted, leak))
  expect report.origins == grouped(others)
  expect report.accepted == grouped(leaks.filter(leak => plain.accepts(accepted, leak)))
  expect report.is_clean() == (plain.faults.is_empty() and others.is_empty())
}

fn grouped(leaks: [Leak]) -> List<Origin> {
  var places = List<Text>()
  for leak in leaks { _ = places.push_unique(leak.roots[0].origin) }
  places
    .map(place => Origin { place, leaks: leaks.filter(leak => leak.roots[0].origin == place) })
    .sorted_by(origin => -origin.leaks.sum(leak => leak.roots.size + leak.keeps_alive.size))
}

// Reads the text back. After its summary, it has a paragraph for each fault and each origin.
fn expect_printed(report: Report) {
  text = "{report}"
  paragraphs = text.split_text("\n\n").list()
  first_accepted = 1 + report.faults.size + report.origins.size
  expect paragraphs.size == first_accepted + report.accepted.size

  counts = Class.all.map(class => report.resources.count(resource => resource.class == class))
  expect numbers_in(paragraphs[0]) == [report.resources.size] + counts + [report.faults.size]
  for at, fault in report.faults {
    expect paragraphs[1 + at] == "{fault.kind.title}: {fault.step}\n  after {fault.cause}"
  }

  for at, origin in report.origins {
    lines = paragraphs[1 + report.faults.size + at].lines()
    lost = origin.leaks.flat_map(leak => leak.roots + leak.keeps_alive)
    expect lines[0].contains(" from {origin.place}, ")
    expect numbers_in(lines[0]) == [origin.leaks.size, lost.size]
    expect lines[1..].map(line => "{line}") == origin.leaks.flat_map(leak => lines_of(leak))
  }

  for at, origin in report.accepted {
    lost = origin.leaks.flat_map(leak => leak.roots + leak.keeps_alive)
    expect paragraphs[first_accepted + at].replace("leaks", "leak").trim_suffix("s")
      == "{origin.leaks.size} accepted leak from {origin.place}, losing {lost.size} resource"
  }
}

fn numbers_in(line: Str) -> List<Int> { line.words().filter_map(word => word.to_int()) }

fn lines_of(leak: Leak) -> List<Text> {
  first = leak.roots[0]
  head: List<Text> = match leak.kind {
    :forgotten => [
      "  {first.owner} forgot {first.name}, which it got at {first.received_at}",
      "    left behind when {leak.cause}",
    ] + hold_lines(first)
    :ring => ["  a ring of {leak.roots.size}, formed when {leak.cause}"]
      + held_lines("in the ring", leak.roots)
  }

  head + held_lines("keeps alive", leak.keeps_alive)
}

fn held_lines(label: Str, resources: [Resource]) -> List<Text> {
  resources.flat_map(held => {
    holders = if held.holds.size == 1 {
      "held by {held.owner}"
    } else {
      "with {held.holds.size} holds"
    }

    head: List<Text> = ["    {label}: {held.name} from {held.origin}, {holders}"]
    head + hold_lines(held).map(line => "  {line}")
  })
}

fn hold_lines(resource: Resource) -> List<Text> {
  if resource.holds.size == 1 { return [] }
  resource.holds.map(hold => {
    blame = hold.owner_ended.map(end => ", and ended without releasing {resource.name} when {end}")
    "    {hold.owner} got a hold at {hold.given.event.place}{blame else ""}"
  })
}

test "the audit agrees with the model on any trace" (moves: List<Move>) { _ = compare(moves) }

test "the audit agrees with the model whatever is accepted" (
  moves: List<Move>,
  accepted: List<Place>,
) {
  _ = compare(moves, accepted.map(place => place.name))
}

fn random_moves(seed: Int, verbs: [Verb]) -> List<Move> {
  var rng = random.new(u64(seed))
  List.filled_by(80, _ => Move {
    verb: verbs[rng.below(verbs.size)],
    subject: Name.all[rng.below(Name.all.size)],
    owner: Name.all[rng.below(Name.all.size)],
    heir: Name.all[rng.below(Name.all.size)],
    place: Place.all[rng.below(Place.all.size)],
  })
}

// Generated traces are mostly too short for rings and borrows to meet, so this compares longer
// ones, and returns their reports. A verb that's given twice is drawn twice as often, and the
// traces take turns with the lists of accepted places.
fn compare_long_traces(verbs: [Verb], accepted: [List<Str>] = [[]]) -> List<Report> {
  List.filled_by(300, seed => compare(random_moves(seed, verbs), accepted[seed % accepted.size]))
}

fn unaccepted_leaks(reports: [Report]) -> List<Leak> {
  reports.flat_map(report => report.origins.flat_map(origin => origin.leaks))
}

test "the audit agrees with the model on long traces, which show every kind of trouble" {
  set_time_limit(120s)

  // With no retain, each release ends its resource and each transfer moves its only hold. Most real
  // resources are like that, but few stay so for long in the other tests' traces.
  unshared = Verb.all.filter(verb => verb != :retain)
  reports = compare_long_traces(unshared + [:acquire, :acquire, :transfer, :transfer, :borrow])

  faults = reports.flat_map(report => report.faults)
  expect Set.of(faults.map(fault => fault.kind)) == Set.of(FaultKind.all)

  large = unaccepted_leaks(reports).filter(leak => leak.keeps_alive.size > 1)
  expect large.any(leak => leak.kind is :forgotten and leak.roots.size == 1)
  expect large.any(leak => leak.kind is :ring and leak.roots.size > 1)
}

test "the audit agrees with the model on long traces that share resources" {
  set_time_limit(120s)
  verbs: List<Verb> = Verb.all + [:acquire, :retain, :retain, :retain, :release, :transfer, :borrow]
  leaks = unaccepted_leaks(compare_long_traces(verbs))
  for kind in LeakKind.all {
    expect leaks.any(leak => leak.kind == kind and leak.roots.any(root => root.holds.size > 1))
    expect leaks.any(
      leak => leak.kind == kind and leak.keeps_alive.any(held => held.holds.size > 1)
    )
  }
}

test "the audit agrees with the model on long traces with accepted places" {
  set_time_limit(120s)
  verbs: List<Verb> = Verb.all + [:acquire, :acquire, :retain, :retain, :transfer, :transfer]
  reports = compare_long_traces(verbs, accepted: [["here"], ["here", "there"]])

  // Some ring is accepted, and some place has both accepted leaks and others.
  accepted = reports.flat_map(report => report.accepted)
  expect accepted.any(origin => origin.leaks.any(leak => leak.roots.size > 1))
  expect reports.any(report => {
    report.accepted.any(origin => report.origins.any(other => other.place == origin.place))
  })
}
