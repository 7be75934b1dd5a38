// Resources with several holds.
import whoforgot { BadTrace, Resource, Step }
import ./helpers {
  classes_of, faults_after_start, faults_of, holds_of, leaks_in, numbered_report_of, report_of,
}

test "each hold needs its own release, even if one owner has them all" {
  expect faults_after_start("retain x b; release x a; close a; use x b; release x b") == []
  expect faults_after_start("retain x a; release x a; use x a; release x a; release x a")
    == [(:double_release, 7, 6)]
}

test "a buffer that two scopes share and each release is clean" {
  shared = "open s; open t; acquire buf s; retain buf t; release buf s; close s; use buf t"
  report = report_of(shared)
  expect classes_of(report) == [:owned] and holds_of(report) == [("t", 3, none)]

  done = numbered_report_of("{shared}; release buf t; close t")
  expect classes_of(done) == [:released] and holds_of(done) == []
  expect done.resources[0] is Resource { owner: "t", received_at: "p:3", .. }
  expect report.is_clean() and done.is_clean()
}

test "a second release by one owner takes the other's hold" {
  report = report_of(
    "open s; open t; acquire buf s; retain buf t; release buf s; use buf s; release buf s; "
      + "use buf t"
  )
  expect faults_of(report) == [(:late_use, 5, 4), (:double_release, 6, 4), (:late_use, 7, 6)]
  expect classes_of(report) == [:released]
}

test "every owner that forgot a hold is blamed" {
  trace = "open s; open t; acquire buf s; retain buf s; retain buf s; release buf s; "
    + "transfer buf s t; close t; close s"
  report = report_of(trace)
  expect leaks_in(report.origins) == [(:forgotten, "buf#2", "", 7)]
  expect holds_of(report) == [("s", 2, 8), ("t", 6, 7)]
  expect "{numbered_report_of(trace)}" == """
    1 resource: 0 released, 0 still owned, 1 leaked. 0 faults.

    1 leak from p:2, losing 1 resource
      t forgot buf, which it got at p:6
        left behind when t closes at p:7 (event 7)
        s got a hold at p:2, and ended without releasing buf when s closes at p:8 (event 8)
        t got a hold at p:6, and ended without releasing buf when t closes at p:7 (event 7)
    """
}

test "a stranger's release counts, and a retain doesn't bring back what's released" {
  trace = "open s; open t; open u; acquire buf s; retain buf t; release buf u; release buf s; "
    + "retain buf t"
  report = report_of(trace)
  expect faults_of(report) == [(:not_the_owner, 5, 4), (:late_use, 7, 6)]
  expect classes_of(report) == [:released] and report.resources[0].owner == "s"
  expect numbered_report_of("{trace}; retain t s") fails BadTrace {
    step: Step { index: 8, .. },
    problem: :not_a_resource("t"),
  }
}

test "a retain is late, or refused, just when a borrow is" {
  verb = each("retain", "borrow")
  end = each("release x a", "close a", "close b")
  expect faults_after_start("{end}; {verb} x b") == [(:late_use, 4, 3)]
  expect faults_after_start("transfer x a b; {verb} x a") == []
  expect faults_after_start("{verb} y a") fails BadTrace { problem: :unknown("y"), .. }
  expect faults_after_start("{verb} x c") fails BadTrace { problem: :unknown("c"), .. }
  expect faults_after_start("{verb} b a") fails BadTrace { problem: :not_a_resource("b"), .. }
}

test "a late retain takes effect, unless the resource has been released" {
  expect faults_after_start("close a; retain x b; use x b") == [(:late_use, 4, 3)]
  expect faults_after_start("release x a; retain x b; use x b")
    == [(:late_use, 4, 3), (:late_use, 5, 3)]
}

test "one with no hold releases or hands over the newest, whose owner so parts with it" {
  theft = each("release x c", "transfer x c c")
  expect faults_after_start("open c; retain x b; {theft}; use x a; use x b")
    == [(:not_the_owner, 5, 4), (:late_use, 7, 5)]
}

test "one with no hold that has released before is blamed for its own latest release" {
  shared = "retain x a; retain x a; retain x a; release x b"
  expect faults_after_start("{shared}; release x b; release x b; release x a; release x b") == [
    (:not_the_owner, 6, 5),
    (:double_release, 7, 6),
    (:double_release, 8, 7),
    (:double_release, 10, 9),
  ]
  expect faults_after_start("{shared}; transfer x b b")
    == [(:not_the_owner, 6, 5), (:not_the_owner, 7, 4)]
}

test "a use after letting go is late, without another hold or a borrow" {
  expect faults_after_start("retain x b; borrow x a; release x a; use x a") == []
  expect faults_after_start("retain x b; release x a; use x a; retain x a; use x a")
    == [(:late_use, 5, 4)]
}

test "letting go is only a parting if other holds remain" {
  expect faults_after_start("retain x b; release x a; give_back x a") == [(:not_borrowed, 5, 4)]
  expect faults_after_start("release x a; give_back x a") == [(:not_borrowed, 4, 2)]
}

test "a use is late once all the owners have ended, and the newest one's end is the cause" {
  expect faults_after_start("open c; retain x b; close b; use x c; close a; use x c")
    == [(:late_use, 8, 5)]
}
