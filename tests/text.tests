// A report's counts and odd cases, as they're printed. Each topic's own lines are tested with it.
import whoforgot { Leak, Origin, Report, Trace, audit }
import ./helpers { report_of }

test "a clean report is one line" {
  expect "{audit([])}" == "0 resources: 0 released, 0 still owned, 0 leaked. 0 faults."
  expect "{report_of("open a; acquire x a")}"
    == "1 resource: 0 released, 1 still owned, 0 leaked. 0 faults."
}

test "every count of a thousand or more is printed with commas" {
  var trace = Trace.new()
  trace.open("a", at: "here")
  for n in 0..1000 {
    trace.acquire("owned{n}", owner: "a", at: "here")
    trace.acquire("freed", owner: "a", at: "here")
    trace.release("freed", owner: "a", at: "here")
    trace.release("freed", owner: "a", at: "here")
    trace.acquire("link{n}", owner: if n == 0 { "a" } else { "link{n - 1}" }, at: "here")
  }

  trace.transfer("link0", owner: "a", to: "link999", at: "here")
  text = "{audit(trace.events)}"
  expect text.lines()[0]
    == "3,000 resources: 1,000 released, 1,000 still owned, 1,000 leaked. 1,000 faults."
  expect text.contains("1 leak from here, losing 1,000 resources\n  a ring of 1,000, formed when ")
}

test "a thousand accepted leaks are one line, with commas" {
  trace = "open s; {"acquire log s @ lib:1; ".repeat(1000)}close s"
  expect "{report_of(trace, accepted: ["lib:1"])}".lines()[1..]
    == ["", "1,000 accepted leaks from lib:1, losing 1,000 resources"]
}

test "a forgotten leak that a caller built prints all of its roots, however many" {
  found = report_of("open a; acquire x a; acquire y a; close a")
  leak = Leak { ..found.origins[0].leaks[0], roots: copy found.resources[..each(0..=2)] }
  text = "{Report { ..found, origins: [Origin { place: "here", leaks: [leak] }] }}"
  expect text.count(" forgot ") == leak.roots.size
}
