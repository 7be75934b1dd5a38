// Forgotten resources, what they keep alive, and how leaks are grouped.
import ./helpers { faults_of, leaks_in, numbered_report_of, outline, report_of }

test "what a leak holds is listed under it" {
  report = report_of("open a; acquire z a; acquire x a; acquire y x; transfer z a y; close a")
  expect leaks_in(report.origins) == [(:forgotten, "x#2", "z#1 y#3", 5)]
}

test "what a released resource leaves behind is a root leak" {
  report = report_of("open a; acquire x a; acquire y x; acquire z y; release x a")
  expect leaks_in(report.origins) == [(:forgotten, "y#2", "z#3", 4)]
}

test "what's handed out of a scope before it closes isn't leaked" {
  report = report_of("open a; open b a; acquire x b; acquire y x; transfer x b a; close b")
  expect leaks_in(report.origins) == []
}

test "handing a resource to its present owner is where that owner got it" {
  report = report_of("open s; acquire x s @ a:1; transfer x s s @ a:2; close s")
  expect faults_of(report) == [] and leaks_in(report.origins) == [(:forgotten, "x#1", "", 3)]

  expect outline(report.origins) == [("a:1", [1], 1)]
  expect "{report}".lines().has("  s forgot x, which it got at a:2")
}

test "what two leaks hold is listed and counted under the first alone" {
  trace = "open s; acquire a s; acquire b s; acquire buf b; retain buf a; retain buf s; close s"
  expect leaks_in(report_of(trace).origins)
    == [(:forgotten, "a#1", "buf#3", 6), (:forgotten, "b#2", "", 6)]
  expect "{numbered_report_of(trace)}" == """
    3 resources: 0 released, 0 still owned, 3 leaked. 0 faults.

    1 leak from p:1, losing 2 resources
      s forgot a, which it got at p:1
        left behind when s closes at p:6 (event 6)
        keeps alive: buf from p:3, with 3 holds
          b got a hold at p:3
          a got a hold at p:4
          s got a hold at p:5, and ended without releasing buf when s closes at p:6 (event 6)

    1 leak from p:2, losing 1 resource
      s forgot b, which it got at p:2
        left behind when s closes at p:6 (event 6)
    """
}

test "leaks are grouped by their root's origin, with the worst origin first" {
  report = report_of(
    "open a; acquire v a @ p:9; acquire w a @ p:2; acquire x a @ p:1; acquire y a @ p:2; "
      + "acquire z y @ p:1; close a"
  )

  expect report.origins.map(origin => (origin.place, origin.leaks.size, origin.lost_count()))
    == [("p:2", 2, 3), ("p:9", 1, 1), ("p:1", 1, 1)]
}
