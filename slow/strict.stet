// A user's program, for outside_user.sh to release. Its `must` lines and its claim rest on what the
// package promises, so its release has to prove more of the package than a plain program's does.

must not panic
must terminate

import whoforgot { Event, Report, Trace }

fn clean_report(events: [Event]) -> Report? {
  claim if result is some(report) {
    every resource in report.resources { resource.class is not :leaked }
  }

  found = whoforgot.audit(events) catch _ { return none }
  if found.is_clean() { found } else { none }
}

fn main() {
  var trace = Trace.new()
  trace.open("request", at: "serve.stet:10")
  trace.acquire("connection", owner: "request", at: "serve.stet:11")
  trace.release("connection", owner: "request", at: "serve.stet:19")
  trace.close("request", at: "serve.stet:20")
  if clean_report(trace.events) is some(report) { Console.print("{report}") }
}
