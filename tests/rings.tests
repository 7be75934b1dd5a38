// Resources that hold each other.
import ./helpers { captured_view, classes_of, faults_of, leaks_in, numbered_report_of, report_of }

test "a ring is reported once, even while its scope is open" {
  report = report_of("open a; acquire x a; acquire y x; acquire z y; acquire w y; transfer x a z")
  expect leaks_in(report.origins) == [(:ring, "x#1 y#2 z#3", "w#4", 5)]
  expect leaks_in(report_of("open a; acquire x a; transfer x a x").origins)
    == [(:ring, "x#1", "", 2)]
}

test "an object whose callback captures it is a ring once its scope lets go or ends" {
  held = report_of(captured_view)
  expect classes_of(held) == [:owned, :owned] and held.is_clean()

  report = report_of("{captured_view}; {each("release view s", "close s")}")
  expect leaks_in(report.origins) == [(:ring, "view#1 callback#2", "", 3)]
    and faults_of(report) == []
  expect "{numbered_report_of("{captured_view}; close s")}" == """
    2 resources: 0 released, 0 still owned, 2 leaked. 0 faults.

    1 leak from p:1, losing 2 resources
      a ring of 2, formed when callback retains view at p:3 (event 3)
        in the ring: view from p:1, with 2 holds
          s got a hold at p:1, and ended without releasing view when s closes at p:4 (event 4)
          callback got a hold at p:3
        in the ring: callback from p:2, held by view
    """
}

test "a resource that retains itself is a ring of one, which can still be borrowed and used" {
  report = report_of("open s; open t; acquire x s; retain x x; close s; borrow x t; use x t")
  expect faults_of(report) == [] and leaks_in(report.origins) == [(:ring, "x#2", "", 3)]
}

test "loops that share a member are one ring, until another leak holds them" {
  loops = "open s; acquire a s; acquire b a; acquire c a; retain a b; retain a c; release a s"
  expect leaks_in(report_of(loops).origins) == [(:ring, "a#1 b#2 c#3", "", 5)]

  held = report_of("{loops}; acquire x s; retain c x; close s")
  expect leaks_in(held.origins) == [(:forgotten, "x#7", "a#1 b#2 c#3", 9)] and faults_of(held) == []
}

test "a ring's cause is a member's hold, even if an ended owner has a newer one" {
  report = report_of("open s; acquire x s; retain x x; retain x s; close s")
  expect leaks_in(report.origins) == [(:ring, "x#1", "", 2)]
}

test "a ring that's been broken is no longer one" {
  ring = "open a; acquire x a; acquire y x; transfer x a y"
  expect leaks_in(report_of("{ring}; transfer y x a").origins) == []
  expect leaks_in(report_of("{ring}; release x y").origins) == [(:forgotten, "y#2", "", 4)]
  expect report_of("{ring}; release x y; release y x").is_clean()
}

test "a ring whose members are released isn't a leak, even after its scope has closed" {
  ring = "open s; acquire a s; acquire b a; retain a b; release a s; close s"
  report = report_of(ring)
  expect faults_of(report) == [] and leaks_in(report.origins) == [(:ring, "a#1 b#2", "", 3)]

  undone = report_of("{ring}; release a b; release b a")
  expect classes_of(undone) == [:released, :released] and undone.is_clean()
}
