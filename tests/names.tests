// Names that are used again, and traces that are refused for their names.
import whoforgot { BadTrace, Step }
import ./helpers { classes_of, faults_after_start, faults_of, leaks_in, report_of, request }

test "a name that's used again means the new resource" {
  expect faults_after_start("release x a; acquire x b; use x b; release x b") == []
}

test "a new scope with an old name doesn't inherit the old one's leaks" {
  report = report_of("open a; acquire x a; close a; open a")
  expect leaks_in(report.origins) == [(:forgotten, "x#1", "", 2)]
}

test "a leak that happens twice is reported twice" {
  leaky = "{request}; close request @ serve.stet:20"
  twice = report_of("{leaky}; {leaky}")
  expect leaks_in(twice.origins)
    == [(:forgotten, "connection#1", "buffer#2", 3), (:forgotten, "connection#5", "buffer#6", 7)]
  expect "{twice}" == """
    4 resources: 0 released, 0 still owned, 4 leaked. 0 faults.

    2 leaks from serve.stet:11, losing 4 resources
      request forgot connection, which it got at serve.stet:11
        left behind when request closes at serve.stet:20 (event 3)
        keeps alive: buffer from net.stet:40, held by connection
      request forgot connection, which it got at serve.stet:11
        left behind when request closes at serve.stet:20 (event 7)
        keeps alive: buffer from net.stet:40, held by connection
    """
}

test "a handle that's overwritten is still owned, and leaks when its scope closes" {
  overwritten = "open s; acquire buf s @ a:2; acquire buf s @ a:3; release buf s"
  report = report_of(overwritten)
  expect classes_of(report) == [:owned, :released]
  expect report.is_clean()

  closed = report_of("{overwritten}; close s")
  expect classes_of(closed) == [:leaked, :released] and faults_of(closed) == []
  expect leaks_in(closed.origins) == [(:forgotten, "buf#1", "", 4)]
  expect closed.origins.map(origin => origin.place) == ["a:2"]
}

test "a request that tidies up doesn't release what an earlier one forgot" {
  report = report_of(
    "{request}; close request; "
      + "{request}; release buffer connection; release connection request; close request"
  )
  expect classes_of(report) == [:leaked, :leaked, :released, :released] and faults_of(report) == []
  expect leaks_in(report.origins) == [(:forgotten, "connection#1", "buffer#2", 3)]
}

test "a ring that's made twice is reported twice" {
  ring = "acquire a s; acquire b a; transfer a s b"
  twice = report_of("open s; {ring}; {ring}")
  expect leaks_in(twice.origins) == [(:ring, "a#1 b#2", "", 3), (:ring, "a#4 b#5", "", 6)]
  expect faults_of(twice) == []
}

test "an acquisition that gives its own name as its owner is held by the old resource" {
  report = report_of("open s; acquire node s; acquire node node; close s")
  expect leaks_in(report.origins) == [(:forgotten, "node#1", "node#2", 3)]
}

test "a resource that has lost its name is still borrowed" {
  report =
    report_of("open s; open t; acquire buf s; borrow buf t; acquire buf s; release buf s; close s")
  expect faults_of(report) == [(:borrow_outlives_owner, 6, 3)]
  expect classes_of(report) == [:leaked, :released]
}

test "a resource that has lost its name still borrows" {
  report =
    report_of("open s; acquire x s; acquire y s; borrow x y; acquire y s; release y s; release x s")
  expect faults_of(report) == [(:borrow_outlives_owner, 6, 3)]
}

test "a name doesn't go back to the old resource, even if both were meant to live at once" {
  report = report_of("open s; open t; acquire c s; acquire c t; release c s; release c t; close s")
  expect faults_of(report) == [(:not_the_owner, 4, 3), (:double_release, 5, 4)]
  expect classes_of(report) == [:leaked, :released]
  expect leaks_in(report.origins) == [(:forgotten, "c#2", "", 6)]
}

test "scopes stay strict about names, but only a name's latest bearer counts" {
  start = "open s; acquire x s; acquire x s"
  (event, name) = each(("open x", "x"), ("open x s", "x"), ("acquire s s", "s"), ("open s", "s"))
  expect report_of("{start}; {event}") fails BadTrace {
    step: Step { index: 3, .. },
    problem: :in_use(taken),
  } and taken == name

  freed = report_of("{start}; release x s; open x")
  expect classes_of(freed) == [:owned, :released] and freed.is_clean()
}

test "a trace that can't be understood gets no report" {
  expect report_of("open a; acquire x a; release z a") fails BadTrace { problem: :unknown("z"), .. }
}

test "a trace that can't be understood is refused, and says where" {
  expect faults_after_start("use y a") fails BadTrace { problem: :unknown("y"), .. }
  expect faults_after_start("transfer x a c") fails BadTrace { problem: :unknown("c"), .. }
  expect faults_after_start("open x") fails BadTrace { problem: :in_use("x"), .. }
  expect faults_after_start("acquire a b") fails BadTrace { problem: :in_use("a"), .. }
  expect faults_after_start("open c x") fails BadTrace { problem: :not_a_scope("x"), .. }
  expect faults_after_start("release b a") fails BadTrace { problem: :not_a_resource("b"), .. }

  message = {
    _ = faults_after_start("close x @ a:9")
    ""
  } catch bad {
    "{bad}"
  }

  expect message == `can't audit "x closes at a:9 (event 3)": x is a resource, and not a scope`
}
