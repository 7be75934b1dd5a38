// Audits large traces, in the shapes that would make a careless audit take quadratic time or run
// out of stack. Each shape records its events, and returns the whole report that they should get
// with nothing accepted. An argument sets their size.
import whoforgot { Class, Fault, FaultKind, Hold, Leak, Origin, Report, Resource, Step, Trace }

// A trace is timed against one that's this many times smaller. If the time were quadratic, an event
// would take that many times as long. Caches alone can make it take about three times as long.
const scale = 50
const max_slowdown = 12
const timing_attempts = 5

type Accepted = no_origin | every_other_origin | every_origin

data WrongReport { shape: Text, part: Text }
data NotLinear { shape: Text, small: Duration, large: Duration }

fn last_step(trace: Trace) -> Step {
  index = trace.events.size - 1
  Step { index, event: trace.events[index] }
}

fn open(edit trace: Trace, scope: Str) { trace.open(scope, at: "scope:1") }

fn close(edit trace: Trace, scope: Str) -> Step {
  trace.close(scope, at: "scope:2")
  last_step(trace)
}

// Returns what the report should say of the resource, if it's never handed over or left behind.
fn acquire(edit trace: Trace, name: Str, owner: Str, origin: Str, class: Class) -> Resource {
  trace.acquire(name, owner, at: origin)
  holds: List<Hold> = if class is :released { [] } else { [last_hold(trace, owner)] }
  Resource {
    name,
    class,
    acquired: last_step(trace).index,
    origin,
    owner,
    received_at: origin,
    holds,
  }
}

fn retain(edit trace: Trace, edit resource: Resource, owner: Str) {
  trace.retain(resource.name, owner, at: "retain:1")
  resource.owner = owner
  resource.received_at = "retain:1"
  resource.holds.push(last_hold(trace, owner))
}

// The hold that the last event gave.
fn last_hold(trace: Trace, owner: Str) -> Hold {
  Hold { owner, given: last_step(trace), owner_ended: none }
}

// Notes that a step ended all of a resource's owners.
fn leave_behind(edit resource: Resource, end: Step) {
  for edit hold in resource.holds { hold.owner_ended = end }
}

fn forgotten(take root: Resource, take cause: Step) -> Leak {
  Leak { kind: :forgotten, roots: [root], cause, keeps_alive: [] }
}

// The report of a trace whose leaks all have their first root from one place.
fn with_one_origin(
  take resources: List<Resource>,
  place: Str,
  take leaks: List<Leak>,
  take faults: List<Fault> = [],
) -> Report {
  Report { resources, faults, origins: [Origin { place, leaks }] }
}

// Closes the scope that owns the first link of a chain, which keeps all the rest alive.
fn forget_chain(edit trace: Trace, take links: List<Resource>) -> Report {
  cause = close(edit trace, "test")
  leave_behind(edit links[0], cause)
  leak = Leak { ..forgotten(links[0], cause), keeps_alive: copy links[1..] }
  with_one_origin(links, "first:1", [leak])
}

// Each resource is acquired by the one before it.
fn add_links(edit trace: Trace, size: Int) -> List<Resource> {
  open(edit trace, "test")
  var links: List<Resource> = [acquire(edit trace, "r0", "test", "first:1", :leaked)]
  for n in 1..size {
    links.push(acquire(edit trace, "r{n}", "r{n - 1}", "next:1", :leaked))
  }

  links
}

fn chain(edit trace: Trace, size: Int) -> Report {
  links = add_links(edit trace, size)
  forget_chain(edit trace, links)
}

fn owned_chain(edit trace: Trace, size: Int) -> Report {
  resources = add_links(edit trace, size).map(link => Resource { ..link, class: :owned })
  Report { resources, faults: [], origins: [] }
}

// The first half of a chain is closed into a ring, and the rest hangs from it.
fn ring(edit trace: Trace, size: Int) -> Report {
  var resources = add_links(edit trace, size)
  half = size / 2
  trace.transfer("r0", owner: "test", to: "r{half - 1}", at: "ring:1")
  resources[0].owner = "r{half - 1}"
  resources[0].received_at = "ring:1"
  resources[0].holds = [last_hold(trace, "r{half - 1}")]
  leak = Leak {
    kind: :ring,
    roots: copy resources[..half],
    cause: last_step(trace),
    keeps_alive: copy resources[half..],
  }

  _ = close(edit trace, "test")
  with_one_origin(resources, "first:1", [leak])
}

// Each scope forgets a resource. Those of the inner half share an origin, which so comes first.
fn deep_scopes(edit trace: Trace, size: Int) -> Report {
  var resources = List<Resource>()
  half = size / 2
  open(edit trace, "s0")
  for n in 1..=size {
    trace.open_inside("s{n}", parent: "s{n - 1}", at: "scope:1")
    origin = if n <= half { "outer:{n}" } else { "inner:1" }
    resources.push(acquire(edit trace, "r{n}", "s{n}", origin, :leaked))
  }

  cause = close(edit trace, "s0")
  for edit resource in resources { leave_behind(edit resource, cause) }
  leaks = resources.map(root => forgotten(root, cause))
  var origins: List<Origin> = [Origin { place: "inner:1", leaks: copy leaks[half..] }]
  for n in 0..half {
    origins.push(Origin { place: "outer:{n + 1}", leaks: [leaks[n]] })
  }

  Report { resources, faults: [], origins }
}

// One resource is borrowed by every scope, and handed through each as the one before it closes.
fn relay(edit trace: Trace, size: Int) -> Report {
  open(edit trace, "s0")
  var baton = acquire(edit trace, "baton", "s0", "baton:1", :owned)
  for n in 1..=size {
    open(edit trace, "s{n}")
    trace.borrow("baton", borrower: "s{n}", at: "baton:2")
  }

  for n in 0..size {
    trace.transfer("baton", owner: "s{n}", to: "s{n + 1}", at: "baton:3")
    baton.holds = [last_hold(trace, "s{n + 1}")]
    _ = close(edit trace, "s{n}")
  }

  passed = Resource { ..baton, owner: "s{size}", received_at: "baton:3" }
  Report { resources: [passed], faults: [], origins: [] }
}

fn stranded_borrows(edit trace: Trace, size: Int) -> Report {
  open(edit trace, "test")
  pool = acquire(edit trace, "pool", "test", "pool:1", :released)
  var borrows = List<Step>()
  for _ in 0..size {
    trace.borrow("pool", borrower: "test", at: "pool:2")
    borrows.push(last_step(trace))
  }

  trace.release("pool", owner: "test", at: "pool:3")
  step = last_step(trace)
  for _ in 0..size { trace.give_back("pool", borrower: "test", at: "pool:4") }
  _ = close(edit trace, "test")
  faults = borrows.map(cause => Fault { kind: :borrow_outlives_owner, step, cause })
  Report { resources: [pool], faults, origins: [] }
}

// A resource that held many others is released again and again, and used in between.
fn repeated_releases(edit trace: Trace, size: Int) -> Report {
  open(edit trace, "test")
  var resources: List<Resource> = [acquire(edit trace, "pool", "test", "pool:1", :released)]
  for _ in 0..size {
    resources.push(acquire(edit trace, "slot", "pool", "slot:1", :released))
    trace.release("slot", owner: "pool", at: "slot:2")
  }

  trace.release("pool", owner: "test", at: "pool:2")
  cause = last_step(trace)
  var faults = List<Fault>()
  for n in 0..size {
    kind: FaultKind = if n % 2 == 0 { :double_release } else { :late_use }
    if kind is :late_use {
      trace.use("pool", user: "test", at: "pool:3")
    } else {
      trace.release("pool", owner: "test", at: "pool:4")
    }

    faults.push(Fault { kind, step: last_step(trace), cause })
  }

  Report { resources, faults, origins: [] }
}

fn tidy_requests(edit trace: Trace, size: Int) -> Report {
  var resources = List<Resource>()
  open(edit trace, "test")
  for _ in 0..size {
    trace.open_inside("request", parent: "test", at: "serve:1")
    resources.push(acquire(edit trace, "socket", "request", "serve:2", :released))
    trace.use("socket", user: "request", at: "serve:3")
    trace.release("socket", owner: "request", at: "serve:4")
    _ = close(edit trace, "request")
  }

  _ = close(edit trace, "test")
  Report { resources, faults: [], origins: [] }
}

// README.md's example request, over and over.
fn leaky_requests(edit trace: Trace, size: Int) -> Report {
  var resources = List<Resource>(), leaks = List<Leak>()
  for _ in 0..size {
    open(edit trace, "request")
    var connection = acquire(edit trace, "connection", "request", "serve:1", :leaked)
    buffer = acquire(edit trace, "buffer", "connection", "net:1", :leaked)
    cause = close(edit trace, "request")
    leave_behind(edit connection, cause)
    resources.extend([connection, buffer])
    leaks.push(Leak { ..forgotten(connection, cause), keeps_alive: [buffer] })
  }

  with_one_origin(resources, "serve:1", leaks)
}

// One scope overwrites a handle again and again, and another has borrowed each of its values.
fn overwritten_handle(edit trace: Trace, size: Int) -> Report {
  var resources = List<Resource>(), borrows = List<Step>()
  open(edit trace, "test")
  open(edit trace, "reader")
  for _ in 0..size {
    resources.push(acquire(edit trace, "handle", "test", "handle:1", :leaked))
    trace.borrow("handle", borrower: "reader", at: "handle:2")
    borrows.push(last_step(trace))
  }

  step = close(edit trace, "test")
  for edit resource in resources { leave_behind(edit resource, step) }
  faults = borrows.map(cause => Fault { kind: :borrow_outlives_owner, step, cause })
  leaks = resources.map(root => forgotten(root, step))
  with_one_origin(resources, "handle:1", leaks, faults)
}

// Each resource takes the name of the one that acquires it.
fn chain_of_one_name(edit trace: Trace, size: Int) -> Report {
  open(edit trace, "test")
  var links: List<Resource> = [acquire(edit trace, "node", "test", "first:1", :leaked)]
  for _ in 1..size {
    links.push(acquire(edit trace, "node", "node", "next:1", :leaked))
  }

  forget_chain(edit trace, links)
}

// Every scope retains one buffer. The oldest third release it, oldest first. The rest close, newest
// first, and it's used after each of them and as often again when it's too late.
fn crowd_of_owners(edit trace: Trace, size: Int) -> Report {
  open(edit trace, "reader")
  open(edit trace, "s0")
  var buffer = acquire(edit trace, "buffer", "s0", "buffer:1", :leaked)
  for n in 1..size {
    open(edit trace, "s{n}")
    retain(edit trace, edit buffer, "s{n}")
  }

  third = size / 3
  for n in 0..third { trace.release("buffer", owner: "s{n}", at: "buffer:2") }
  for n in reverse third..size {
    trace.use("buffer", user: "reader", at: "buffer:3")
    buffer.holds[n].owner_ended = close(edit trace, "s{n}")
  }

  cause = buffer.holds[size - 1].owner_ended else panic("the newest owner has closed")
  var faults = List<Fault>()
  for _ in third..size {
    trace.use("buffer", user: "reader", at: "buffer:4")
    faults.push(Fault { kind: :late_use, step: last_step(trace), cause })
  }

  buffer.holds.remove_range(0, third)
  with_one_origin([buffer], "buffer:1", [forgotten(buffer, cause)], faults)
}

// One scope's holds lie under as many of another's. It hands them all over, and then that one
// closes.
fn buried_holds(edit trace: Trace, size: Int) -> Report {
  open(edit trace, "giver")
  open(edit trace, "heir")
  var buffer = acquire(edit trace, "buffer", "giver", "buffer:1", :leaked)
  for n in 1..2 * size {
    retain(edit trace, edit buffer, if n < size { "giver" } else { "heir" })
  }

  buffer.holds.remove_range(0, size)
  for _ in 0..size {
    trace.transfer("buffer", owner: "giver", to: "heir", at: buffer.received_at)
    buffer.holds.push(last_hold(trace, "heir"))
  }

  cause = close(edit trace, "heir")
  leave_behind(edit buffer, cause)
  with_one_origin([buffer], "buffer:1", [forgotten(buffer, cause)])
}

// Each leak retains the start of one chain, which only the first of them lists.
fn shared_chain(edit trace: Trace, size: Int) -> Report {
  var resources = add_links(edit trace, size)
  for _ in 0..size {
    resources.push(acquire(edit trace, "user", "test", "user:1", :leaked))
    retain(edit trace, edit resources[0], "user")
  }

  cause = close(edit trace, "test")
  resources[0].holds[0].owner_ended = cause
  for edit user in resources[size..] { leave_behind(edit user, cause) }
  var leaks = resources[size..].map(root => forgotten(root, cause))
  leaks[0].keeps_alive = copy resources[..size]
  with_one_origin(resources, "user:1", leaks)
}

// Each link of a chain retains the one before it, and all those loops are one ring.
fn ring_of_loops(edit trace: Trace, size: Int) -> Report {
  var resources = add_links(edit trace, size)
  for n in 1..size { retain(edit trace, edit resources[n - 1], "r{n}") }
  cause = last_step(trace)
  resources[0].holds[0].owner_ended = close(edit trace, "test")
  leak = Leak { kind: :ring, roots: resources, cause, keeps_alive: [] }
  with_one_origin(resources, "first:1", [leak])
}

// Each leak has a place of its own.
fn many_places(edit trace: Trace, size: Int) -> Report {
  open(edit trace, "test")
  var resources = List<Resource>()
  for n in 0..size {
    resources.push(acquire(edit trace, "log", "test", "lib:{n}", :leaked))
  }

  cause = close(edit trace, "test")
  for edit resource in resources { leave_behind(edit resource, cause) }
  origins = resources.map(root => Origin { place: root.origin, leaks: [forgotten(root, cause)] })
  Report { resources, faults: [], origins }
}

table is_accepted(accepted: Accepted, is_even: Bool) -> Bool {
  :no_origin          | _ => false
  :every_other_origin | _ => is_even
  :every_origin       | _ => true
}

// Returns what a shape's report should be once some of its origins are accepted.
fn accept(take report: Report, which: Accepted) -> Report {
  Report { resources, faults, origins: found, .. } = take report
  var origins = List<Origin>(), accepted = List<Origin>()
  for n, origin in take found {
    if is_accepted(which, is_even: n % 2 == 0) {
      accepted.push(origin)
    } else {
      origins.push(origin)
    }
  }

  Report { resources, faults, origins, accepted }
}

// The place of each root of an accepted leak, with any repeats.
fn accepted_places(report: Report) -> List<Text> {
  report.accepted.flat_map(
    origin => origin.leaks.flat_map(leak => leak.roots.map(root => root.origin))
  )
}

// The text has a summary, three lines for a fault, and two for an origin. A leak that isn't
// accepted has a line for its cause, one for each resource, and one for each hold of a resource
// with several.
fn line_count(report: Report) -> Int {
  1 + 3 * report.faults.size + 2 * report.accepted.size + report.origins.sum(origin => {
    2 + origin.leaks.sum(leak => 1 + lines_for(leak.roots) + lines_for(leak.keeps_alive))
  })
}

fn lines_for(resources: [Resource]) -> Int {
  resources.sum(resource => if resource.holds.size > 1 { 1 + resource.holds.size } else { 1 })
}

// Checks a shape's report, and returns how long it took to make and print it.
fn check_report(
  shape: Str,
  size: Int,
  record: fn(edit Trace, Int) -> Report,
  which: Accepted,
) -> Duration {
  var trace = Trace.new()
  expected = accept(record(edit trace, size), which)
  accepted = accepted_places(expected)

  start = Clock.monotonic()
  report = whoforgot.audit(trace.events, accepted)
  text = "{report}"
  elapsed = Clock.monotonic() - start

  if report.resources != expected.resources { fail WrongReport { shape, part: "resources" } }
  if report.faults != expected.faults { fail WrongReport { shape, part: "faults" } }
  if report.origins != expected.origins { fail WrongReport { shape, part: "origins" } }
  if report.accepted != expected.accepted { fail WrongReport { shape, part: "accepted" } }
  if text.count("\n") + 1 != line_count(expected) { fail WrongReport { shape, part: "text" } }
  elapsed
}

// A busy machine can spoil a timing, so it's tried again. Quadratic time would fail every attempt.
fn check_shape(
  shape: Str,
  size: Int,
  record: fn(edit Trace, Int) -> Report,
  accepted: Accepted = :no_origin,
) {
  for attempt in 1..=timing_attempts {
    small = check_report(shape, size / scale, record, accepted)
    large = check_report(shape, size, record, accepted)
    Console.print("{shape}: {small} for {size / scale}, and {large} for {size}")
    if large <= small * (scale * max_slowdown) { return }
    if attempt == timing_attempts { fail NotLinear { shape, small, large } }
  }
}

fn main() {
  size = match Env.args() {
    [] => 100_000
    [word] => word.to_int() else panic("the size has to be a number")
    else => panic("the only argument is the size")
  }

  check_shape("chain", size, chain)
  check_shape("owned chain", size, owned_chain)
  check_shape("ring", size, ring)
  check_shape("deep scopes", size, deep_scopes)
  check_shape("relay", size, relay)
  check_shape("stranded borrows", size, stranded_borrows)
  check_shape("repeated releases", size, repeated_releases)
  check_shape("tidy requests", size, tidy_requests)
  check_shape("leaky requests", size, leaky_requests)
  check_shape("overwritten handle", size, overwritten_handle)
  check_shape("chain of one name", size, chain_of_one_name)
  check_shape("crowd of owners", size, crowd_of_owners)
  check_shape("buried holds", size, buried_holds)
  check_shape("shared chain", size, shared_chain)
  check_shape("ring of loops", size, ring_of_loops)
  check_shape("many accepted places", size, many_places, accepted: :every_other_origin)
  check_shape("accepted shared chain", size, shared_chain, accepted: :every_origin)
  check_shape("accepted ring", size, ring, accepted: :every_origin)
}
