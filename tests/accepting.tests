// Leaks from accepted places.
import ./helpers { captured_view, faults_of, leaks_in, outline, report_of }

const logger = "open s; acquire log s @ lib:1; acquire buf log @ lib:2; close s"

test "an accepted leak takes what it holds with it, and leaves the report clean" {
  report = report_of(logger, accepted: ["lib:1"])
  expect report.is_clean() and report.origins == [] and report.count(:leaked) == 2
  expect outline(report.accepted) == [("lib:1", [1], 2)]
  expect leaks_in(report.accepted) == [(:forgotten, "log#1", "buf#2", 3)]
  expect "{report}" == """
    2 resources: 0 released, 0 still owned, 2 leaked. 0 faults.

    1 accepted leak from lib:1, losing 2 resources
    """
}

test "only the exact place of a root accepts its leak" {
  report = report_of(logger, accepted: ["lib:2", "lib:", "lib:10", "LIB:1", "lib:1 ", ""])
  expect report.accepted == [] and not report.is_clean()
  expect report == report_of(logger) and "{report}" == "{report_of(logger)}"
}

test "a new leak shows among accepted ones" {
  trace = "open s; acquire log s @ lib:1; acquire file s @ app:1; acquire log s @ lib:1; close s"
  report = report_of(trace, accepted: ["lib:1", "lib:1"])
  expect outline(report.accepted) == [("lib:1", [1, 3], 2)]
  expect outline(report.origins) == [("app:1", [2], 1)] and not report.is_clean()
  expect "{report}" == """
    3 resources: 0 released, 0 still owned, 3 leaked. 0 faults.

    1 leak from app:1, losing 1 resource
      s forgot file, which it got at app:1
        left behind when s closes at here (event 4)

    2 accepted leaks from lib:1, losing 2 resources
    """
}

test "a ring is accepted only if all of its members' places are" {
  trace = "{captured_view}; release view s"
  expect leaks_in(report_of(trace).origins) == [(:ring, "view#1 callback#2", "", 3)]

  partly = report_of(trace, accepted: [each("lib:1", "app:1")])
  expect partly == report_of(trace) and not partly.is_clean()

  wholly = report_of(trace, accepted: ["lib:1", "app:1"])
  expect wholly.is_clean() and wholly.accepted == partly.origins
  expect "{wholly}".ends_with("\n\n1 accepted leak from lib:1, losing 2 resources")
}

test "what's still owned isn't accepted, and the worst accepted origin is first" {
  trace = "open s; acquire a s @ lib:1; acquire b s @ lib:2; acquire c b @ app:1"
  owned = report_of(trace, accepted: ["lib:1", "lib:2"])
  expect owned.count(:owned) == 3 and owned.accepted == [] and owned.is_clean()

  closed = report_of("{trace}; close s", accepted: ["lib:1", "lib:2"])
  expect outline(closed.accepted) == [("lib:2", [2], 2), ("lib:1", [1], 1)] and closed.is_clean()
  expect "{closed}" == """
    3 resources: 0 released, 0 still owned, 3 leaked. 0 faults.

    1 accepted leak from lib:2, losing 2 resources

    1 accepted leak from lib:1, losing 1 resource
    """
}

test "one place can have both accepted leaks and others, which are ranked apart" {
  trace = "{captured_view}; release view s; acquire log s @ lib:1; acquire x s @ app:2; "
    + "acquire y x; acquire z x; acquire cache s @ lib:2; acquire entry cache; close s"
  report = report_of(trace, accepted: ["lib:1", "lib:2"])
  expect outline(report.origins) == [("app:2", [6], 3), ("lib:1", [1], 2)]
  expect outline(report.accepted) == [("lib:2", [9], 2), ("lib:1", [5], 1)]
}

test "what two leaks hold stays under the first, whichever is accepted" {
  trace = "open s; acquire a s @ p:1; acquire b s @ p:2; acquire buf b; retain buf a; close s"
  first = report_of(trace, accepted: ["p:1"])
  expect outline(first.accepted) == [("p:1", [1], 2)]
  expect outline(first.origins) == [("p:2", [2], 1)]

  second = report_of(trace, accepted: ["p:2"])
  expect second.origins == first.accepted and second.accepted == first.origins

  both = report_of(trace, accepted: ["p:1", "p:2"])
  expect both.accepted == first.accepted + second.accepted
}

test "what an earlier leak holds too isn't counted under an accepted one" {
  trace = "open s; acquire file s @ app:1; acquire log s @ lib:1; acquire buf log; "
    + "retain buf file; close s"
  report = report_of(trace, accepted: ["lib:1"])
  expect outline(report.origins) == [("app:1", [1], 2)] and report.faults == []
  expect leaks_in(report.origins) == [(:forgotten, "file#1", "buf#3", 5)]
  expect "{report}".ends_with("\n\n1 accepted leak from lib:1, losing 1 resource")
}

test "an accepted place doesn't excuse a fault" {
  trace = "open s; acquire log s @ lib:1; close s; use log s @ lib:1"
  report = report_of(trace, accepted: ["lib:1"])
  expect outline(report.accepted) == [("lib:1", [1], 1)] and report.origins == []
  expect faults_of(report) == [(:late_use, 3, 2)]
  expect not report.is_clean()
}

test "borrows of accepted leaks are faults, in order, and are printed before those leaks" {
  trace =
    "open s; open t; acquire x s @ lib:2; acquire y s @ lib:1; borrow y t; borrow x t; close s"
  report = report_of(trace, accepted: ["lib:1", "lib:2"])
  expect faults_of(report) == [(:borrow_outlives_owner, 6, 4), (:borrow_outlives_owner, 6, 5)]
  expect not report.is_clean()
  expect "{report}" == """
    2 resources: 0 released, 0 still owned, 2 leaked. 2 faults.

    borrow outlives its owner: s closes at here (event 6)
      after t borrows y at here (event 4)

    borrow outlives its owner: s closes at here (event 6)
      after t borrows x at here (event 5)

    1 accepted leak from lib:2, losing 1 resource

    1 accepted leak from lib:1, losing 1 resource
    """
}
