// Resources with several holds.
import whoforgot { BadTrace, Resource, Step }
import ./helpers { classes_of, faults_of, holds_of, leaks_in, numbered_report_of, report_of }

test "a buffer that two scopes share and each release is clean" {
  shared = "open s; open t; acquire buf s; retain buf t; release buf s; close s; use buf t"
  report = report_of(shared)
  expect classes_of(report) == [:owned] and holds_of(report) == [("t", 3, none)]

  done = numbered_report_of("{shared}; release buf t; close t")
  expect classes_of(done) == [:released] and holds_of(done) == []
  expect done.resources[0] is Resource { owner: "t", received_at: "p:3", .. }
  expect report.is_clean() and done.is_clean()
}

test "a second release by one owner takes the other's hold" {
  report = report_of(
    "open s; open t; acquire buf s; retain buf t; release buf s; use buf s; release buf s; "
      + "use buf t"
  )
  expect faults_of(report) == [(:late_use, 5, 4), (:double_release, 6, 4), (:late_use, 7, 6)]
  expect classes_of(report) == [:released]
}

test "every owner that forgot a hold is blamed" {
  trace = "open s; open t; acquire buf s; retain buf s; retain buf s; release buf s; "
    + "transfer buf s t; close t; close s"
  report = report_of(trace)
  expect leaks_in(report.origins) == [(:forgotten, "buf#2", "", 7)]
  expect holds_of(report) == [("s", 2, 8), ("t", 6, 7)]
  expect "{numbered_report_of(trace)}" == """
    1 resource: 0 released, 0 still owned, 1 leaked. 0 faults.

    1 leak from p:2, losing 1 resource
      t forgot buf, which it got at p:6
        left behind when t closes at p:7 (event 7)
        s got a hold at p:2, and ended without releasing buf when s closes at p:8 (event 8)
        t got a hold at p:6, and ended without releasing buf when t closes at p:7 (event 7)
    """
}

test "a stranger's release counts, and a retain doesn't bring back what's released" {
  trace = "open s; open t; open u; acquire buf s; retain buf t; release buf u; release buf s; "
    + "retain buf t"
  report = report_of(trace)
  expect faults_of(report) == [(:not_the_owner, 5, 4), (:late_use, 7, 6)]
  expect classes_of(report) == [:released] and report.resources[0].owner == "s"
  expect numbered_report_of("{trace}; retain t s") fails BadTrace {
    step: Step { index: 8, .. },
    problem: :not_a_resource("t"),
  }
}
