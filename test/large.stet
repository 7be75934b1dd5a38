// Audits large traces, in the shapes that would make a careless audit take quadratic time or run
// out of stack. An argument sets their size.
import whoforgot { Trace }

data WrongCounts { shape: Text }

// Each resource is acquired by the one before it.
fn add_chain(edit trace: Trace, size: Int) {
  trace.acquire("r0", owner: "test", at: "first:1")
  for n in 1..size { trace.acquire("r{n}", owner: "r{n - 1}", at: "next:1") }
}

fn add_deep_scopes(edit trace: Trace, size: Int) {
  for n in 0..size {
    trace.open_inside("s{n}", parent: if n == 0 { "test" } else { "s{n - 1}" }, at: "scope:1")
    trace.acquire("r{n}", owner: "s{n}", at: "origin:{n}")
  }
}

// One resource is borrowed by every scope, and handed through each as the one before it closes.
fn add_relay(edit trace: Trace, size: Int) {
  trace.open("s0", at: "scope:1")
  trace.acquire("baton", owner: "s0", at: "baton:1")
  for n in 1..=size {
    trace.open("s{n}", at: "scope:1")
    trace.borrow("baton", borrower: "s{n}", at: "baton:2")
  }

  for n in 0..size {
    trace.transfer("baton", owner: "s{n}", to: "s{n + 1}", at: "baton:3")
    trace.close("s{n}", at: "scope:2")
  }
}

fn add_stranded_borrows(edit trace: Trace, size: Int) {
  trace.acquire("pool", owner: "test", at: "pool:1")
  for _ in 0..size { trace.borrow("pool", borrower: "test", at: "pool:2") }
  trace.release("pool", owner: "test", at: "pool:3")
  for _ in 0..size { trace.give_back("pool", borrower: "test", at: "pool:4") }
}

fn add_tidy_requests(edit trace: Trace, size: Int) {
  for _ in 0..size {
    trace.open_inside("request", parent: "test", at: "serve:1")
    trace.acquire("socket", owner: "request", at: "serve:2")
    trace.use("socket", user: "request", at: "serve:3")
    trace.release("socket", owner: "request", at: "serve:4")
    trace.close("request", at: "serve:5")
  }
}

// The counts are of leaked resources, leaks and faults.
fn check_shape(shape: Str, counts: (Int, Int, Int), record: fn(edit Trace)) {
  var trace = Trace.new()
  trace.open("test", at: "test:1")
  record(edit trace)
  trace.close("test", at: "test:2")

  start = Clock.monotonic()
  report = whoforgot.audit(trace.events)
  text = "{report}"
  elapsed = Clock.monotonic() - start
  Console.print("{shape}: {trace.events.size} events, {text.size} bytes of report, {elapsed}")

  leak_count = report.origins.sum(origin => origin.leaks.size)
  if (report.count(:leaked), leak_count, report.faults.size) != counts {
    fail WrongCounts { shape }
  }
}

fn main() {
  size = match Env.args() {
    [] => 100_000
    [word] => word.to_int() else panic("the size has to be a number")
    else => panic("the only argument is the size")
  }

  check_shape("chain", (size, 1, 0), (edit trace) => add_chain(edit trace, size))
  check_shape("ring", (size, 1, 0), (edit trace) => {
    add_chain(edit trace, size)
    trace.transfer("r0", owner: "test", to: "r{size - 1}", at: "ring:1")
  })

  check_shape("deep scopes", (size, size, 0), (edit trace) => add_deep_scopes(edit trace, size))
  check_shape("relay", (0, 0, 0), (edit trace) => add_relay(edit trace, size))
  check_shape("borrows", (0, 0, size), (edit trace) => add_stranded_borrows(edit trace, size))
  check_shape("requests", (0, 0, 0), (edit trace) => add_tidy_requests(edit trace, size))
}
