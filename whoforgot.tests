import ./tests/helpers {
  captured_view, classes_of, faults_of, holds_of, leaks_in, numbered_report_of, outline, report_of,
  request, script,
}

expect audit([]).is_clean()

test "each resource is released, still owned or leaked" {
  report =
    report_of("open a; open b a; acquire x a; acquire y a; acquire z b; release x a; close b")
  expect classes_of(report) == [:released, :owned, :leaked]
  expect Class.all.all(class => report.count(class) == 1)
}

test "a report is clean unless it has a fault or a leak" {
  expect report_of("open a; acquire x a").is_clean()
  expect not report_of("open a; acquire x a; close a").is_clean()
  expect not report_of("open a; acquire x a; release x a; release x a").is_clean()
}

test "a resource says where it came from, who had it last, and who still has a hold" {
  trace = script("open a; open b; acquire x a @ p:1; transfer x a b @ p:2; close b")
  hold = Hold {
    owner: "b",
    given: Step { index: 3, event: trace[3] },
    owner_ended: Step { index: 4, event: trace[4] },
  }

  expect audit(trace).resources == [
    Resource {
      name: "x",
      class: :leaked,
      acquired: 2,
      origin: "p:1",
      owner: "b",
      received_at: "p:2",
      holds: [hold],
    },
  ]
}

test "what a leak holds is listed under it" {
  report = report_of("open a; acquire z a; acquire x a; acquire y x; transfer z a y; close a")
  expect leaks_in(report.origins) == [(:forgotten, "x#2", "z#1 y#3", 5)]
}

test "what a released resource leaves behind is a root leak" {
  report = report_of("open a; acquire x a; acquire y x; acquire z y; release x a")
  expect leaks_in(report.origins) == [(:forgotten, "y#2", "z#3", 4)]
}

test "what's handed out of a scope before it closes isn't leaked" {
  report = report_of("open a; open b a; acquire x b; acquire y x; transfer x b a; close b")
  expect leaks_in(report.origins) == []
}

test "a borrow keeps nothing alive" {
  report = report_of("open a; open b a; acquire x b; borrow x a; close b")
  expect leaks_in(report.origins) == [(:forgotten, "x#2", "", 4)]
}

test "a ring is reported once, even while its scope is open" {
  report = report_of("open a; acquire x a; acquire y x; acquire z y; acquire w y; transfer x a z")
  expect leaks_in(report.origins) == [(:ring, "x#1 y#2 z#3", "w#4", 5)]
  expect leaks_in(report_of("open a; acquire x a; transfer x a x").origins)
    == [(:ring, "x#1", "", 2)]
}

test "a ring that's been broken is no longer one" {
  ring = "open a; acquire x a; acquire y x; transfer x a y"
  expect leaks_in(report_of("{ring}; transfer y x a").origins) == []
  expect leaks_in(report_of("{ring}; release x y").origins) == [(:forgotten, "y#2", "", 4)]
  expect report_of("{ring}; release x y; release y x").is_clean()
}

test "a new scope with an old name doesn't inherit the old one's leaks" {
  report = report_of("open a; acquire x a; close a; open a")
  expect leaks_in(report.origins) == [(:forgotten, "x#1", "", 2)]
}

test "leaks are grouped by their root's origin, with the worst origin first" {
  report = report_of(
    "open a; acquire v a @ p:9; acquire w a @ p:2; acquire x a @ p:1; acquire y a @ p:2; "
      + "acquire z y @ p:1; close a"
  )

  expect report.origins.map(origin => (origin.place, origin.leaks.size, origin.lost_count()))
    == [("p:2", 2, 3), ("p:9", 1, 1), ("p:1", 1, 1)]
}

test "a leak that happens twice is reported twice" {
  leaky = "{request}; close request @ serve.stet:20"
  twice = report_of("{leaky}; {leaky}")
  expect leaks_in(twice.origins)
    == [(:forgotten, "connection#1", "buffer#2", 3), (:forgotten, "connection#5", "buffer#6", 7)]
  expect "{twice}" == """
    4 resources: 0 released, 0 still owned, 4 leaked. 0 faults.

    2 leaks from serve.stet:11, losing 4 resources
      request forgot connection, which it got at serve.stet:11
        left behind when request closes at serve.stet:20 (event 3)
        keeps alive: buffer from net.stet:40, held by connection
      request forgot connection, which it got at serve.stet:11
        left behind when request closes at serve.stet:20 (event 7)
        keeps alive: buffer from net.stet:40, held by connection
    """
}

test "a handle that's overwritten is still owned, and leaks when its scope closes" {
  overwritten = "open s; acquire buf s @ a:2; acquire buf s @ a:3; release buf s"
  report = report_of(overwritten)
  expect classes_of(report) == [:owned, :released]
  expect report.is_clean()

  closed = report_of("{overwritten}; close s")
  expect classes_of(closed) == [:leaked, :released] and faults_of(closed) == []
  expect leaks_in(closed.origins) == [(:forgotten, "buf#1", "", 4)]
  expect closed.origins.map(origin => origin.place) == ["a:2"]
}

test "a request that tidies up doesn't release what an earlier one forgot" {
  report = report_of(
    "{request}; close request; "
      + "{request}; release buffer connection; release connection request; close request"
  )
  expect classes_of(report) == [:leaked, :leaked, :released, :released] and faults_of(report) == []
  expect leaks_in(report.origins) == [(:forgotten, "connection#1", "buffer#2", 3)]
}

test "a ring that's made twice is reported twice" {
  ring = "acquire a s; acquire b a; transfer a s b"
  twice = report_of("open s; {ring}; {ring}")
  expect leaks_in(twice.origins) == [(:ring, "a#1 b#2", "", 3), (:ring, "a#4 b#5", "", 6)]
  expect faults_of(twice) == []
}

test "an acquisition that gives its own name as its owner is held by the old resource" {
  report = report_of("open s; acquire node s; acquire node node; close s")
  expect leaks_in(report.origins) == [(:forgotten, "node#1", "node#2", 3)]
}

test "a resource that has lost its name is still borrowed" {
  report =
    report_of("open s; open t; acquire buf s; borrow buf t; acquire buf s; release buf s; close s")
  expect faults_of(report) == [(:borrow_outlives_owner, 6, 3)]
  expect classes_of(report) == [:leaked, :released]
}

test "a resource that has lost its name still borrows" {
  report =
    report_of("open s; acquire x s; acquire y s; borrow x y; acquire y s; release y s; release x s")
  expect faults_of(report) == [(:borrow_outlives_owner, 6, 3)]
}

test "a name doesn't go back to the old resource, even if both were meant to live at once" {
  report = report_of("open s; open t; acquire c s; acquire c t; release c s; release c t; close s")
  expect faults_of(report) == [(:not_the_owner, 4, 3), (:double_release, 5, 4)]
  expect classes_of(report) == [:leaked, :released]
  expect leaks_in(report.origins) == [(:forgotten, "c#2", "", 6)]
}

test "scopes stay strict about names, but only a name's latest bearer counts" {
  start = "open s; acquire x s; acquire x s"
  (event, name) = each(("open x", "x"), ("open x s", "x"), ("acquire s s", "s"), ("open s", "s"))
  expect report_of("{start}; {event}") fails BadTrace {
    step: Step { index: 3, .. },
    problem: :in_use(taken),
  } and taken == name

  freed = report_of("{start}; release x s; open x")
  expect classes_of(freed) == [:owned, :released] and freed.is_clean()
}

test "a trace that can't be understood gets no report" {
  expect report_of("open a; acquire x a; release z a") fails BadTrace { problem: :unknown("z"), .. }
}

test "a clean report is one line" {
  expect "{audit([])}" == "0 resources: 0 released, 0 still owned, 0 leaked. 0 faults."
  expect "{report_of("open a; acquire x a")}"
    == "1 resource: 0 released, 1 still owned, 0 leaked. 0 faults."
}

test "every count of a thousand or more is printed with commas" {
  var trace = Trace.new()
  trace.open("a", at: "here")
  for n in 0..1000 {
    trace.acquire("owned{n}", owner: "a", at: "here")
    trace.acquire("freed", owner: "a", at: "here")
    trace.release("freed", owner: "a", at: "here")
    trace.release("freed", owner: "a", at: "here")
    trace.acquire("link{n}", owner: if n == 0 { "a" } else { "link{n - 1}" }, at: "here")
  }

  trace.transfer("link0", owner: "a", to: "link999", at: "here")
  text = "{audit(trace.events)}"
  expect text.lines()[0]
    == "3,000 resources: 1,000 released, 1,000 still owned, 1,000 leaked. 1,000 faults."
  expect text.contains("1 leak from here, losing 1,000 resources\n  a ring of 1,000, formed when ")
}

test "a forgotten leak that a caller built prints all of its roots, however many" {
  found = report_of("open a; acquire x a; acquire y a; close a")
  leak = Leak { ..found.origins[0].leaks[0], roots: copy found.resources[..each(0..=2)] }
  text = "{Report { ..found, origins: [Origin { place: "here", leaks: [leak] }] }}"
  expect text.count(" forgot ") == leak.roots.size
}

test "a buffer that two scopes share and each release is clean" {
  shared = "open s; open t; acquire buf s; retain buf t; release buf s; close s; use buf t"
  report = report_of(shared)
  expect classes_of(report) == [:owned] and holds_of(report) == [("t", 3, none)]

  done = numbered_report_of("{shared}; release buf t; close t")
  expect classes_of(done) == [:released] and holds_of(done) == []
  expect done.resources[0] is Resource { owner: "t", received_at: "p:3", .. }
  expect report.is_clean() and done.is_clean()
}

test "a second release by one owner takes the other's hold" {
  report = report_of(
    "open s; open t; acquire buf s; retain buf t; release buf s; use buf s; release buf s; "
      + "use buf t"
  )
  expect faults_of(report) == [(:late_use, 5, 4), (:double_release, 6, 4), (:late_use, 7, 6)]
  expect classes_of(report) == [:released]
}

test "every owner that forgot a hold is blamed" {
  trace = "open s; open t; acquire buf s; retain buf s; retain buf s; release buf s; "
    + "transfer buf s t; close t; close s"
  report = report_of(trace)
  expect leaks_in(report.origins) == [(:forgotten, "buf#2", "", 7)]
  expect holds_of(report) == [("s", 2, 8), ("t", 6, 7)]
  expect "{numbered_report_of(trace)}" == """
    1 resource: 0 released, 0 still owned, 1 leaked. 0 faults.

    1 leak from p:2, losing 1 resource
      t forgot buf, which it got at p:6
        left behind when t closes at p:7 (event 7)
        s got a hold at p:2, and ended without releasing buf when s closes at p:8 (event 8)
        t got a hold at p:6, and ended without releasing buf when t closes at p:7 (event 7)
    """
}

test "an object whose callback captures it is a ring once its scope lets go or ends" {
  held = report_of(captured_view)
  expect classes_of(held) == [:owned, :owned] and held.is_clean()

  report = report_of("{captured_view}; {each("release view s", "close s")}")
  expect leaks_in(report.origins) == [(:ring, "view#1 callback#2", "", 3)]
    and faults_of(report) == []
  expect "{numbered_report_of("{captured_view}; close s")}" == """
    2 resources: 0 released, 0 still owned, 2 leaked. 0 faults.

    1 leak from p:1, losing 2 resources
      a ring of 2, formed when callback retains view at p:3 (event 3)
        in the ring: view from p:1, with 2 holds
          s got a hold at p:1, and ended without releasing view when s closes at p:4 (event 4)
          callback got a hold at p:3
        in the ring: callback from p:2, held by view
    """
}

test "what two leaks hold is listed and counted under the first alone" {
  trace = "open s; acquire a s; acquire b s; acquire buf b; retain buf a; retain buf s; close s"
  expect leaks_in(report_of(trace).origins)
    == [(:forgotten, "a#1", "buf#3", 6), (:forgotten, "b#2", "", 6)]
  expect "{numbered_report_of(trace)}" == """
    3 resources: 0 released, 0 still owned, 3 leaked. 0 faults.

    1 leak from p:1, losing 2 resources
      s forgot a, which it got at p:1
        left behind when s closes at p:6 (event 6)
        keeps alive: buf from p:3, with 3 holds
          b got a hold at p:3
          a got a hold at p:4
          s got a hold at p:5, and ended without releasing buf when s closes at p:6 (event 6)

    1 leak from p:2, losing 1 resource
      s forgot b, which it got at p:2
        left behind when s closes at p:6 (event 6)
    """
}

test "loops that share a member are one ring, until another leak holds them" {
  loops = "open s; acquire a s; acquire b a; acquire c a; retain a b; retain a c; release a s"
  expect leaks_in(report_of(loops).origins) == [(:ring, "a#1 b#2 c#3", "", 5)]

  held = report_of("{loops}; acquire x s; retain c x; close s")
  expect leaks_in(held.origins) == [(:forgotten, "x#7", "a#1 b#2 c#3", 9)] and faults_of(held) == []
}

test "a borrow lasts as long as any owner does" {
  borrowed = "open s; open t; open u; acquire buf s; retain buf t; borrow buf u; close s; use buf u"
  report = report_of(borrowed)
  expect classes_of(report) == [:owned] and report.is_clean()

  dropped = report_of("{borrowed}; release buf t")
  expect faults_of(dropped) == [(:borrow_outlives_owner, 8, 5)]
  expect leaks_in(dropped.origins) == [(:forgotten, "buf#3", "", 6)]
}

test "a stranger's release counts, and a retain doesn't bring back what's released" {
  trace = "open s; open t; open u; acquire buf s; retain buf t; release buf u; release buf s; "
    + "retain buf t"
  report = report_of(trace)
  expect faults_of(report) == [(:not_the_owner, 5, 4), (:late_use, 7, 6)]
  expect classes_of(report) == [:released] and report.resources[0].owner == "s"
  expect numbered_report_of("{trace}; retain t s") fails BadTrace {
    step: Step { index: 8, .. },
    problem: :not_a_resource("t"),
  }
}

test "what an open scope holds by any path is owned, whoever else forgot it" {
  report = report_of(
    "open s; open t; acquire a s; acquire b t; acquire buf a; retain buf b; retain buf t; close t"
  )
  expect classes_of(report) == [:owned, :leaked, :owned]
  expect leaks_in(report.origins) == [(:forgotten, "b#3", "", 7)]
}

test "a ring's cause is a member's hold, even if an ended owner has a newer one" {
  report = report_of("open s; acquire x s; retain x x; retain x s; close s")
  expect leaks_in(report.origins) == [(:ring, "x#1", "", 2)]
}

const logger = "open s; acquire log s @ lib:1; acquire buf log @ lib:2; close s"

test "an accepted leak takes what it holds with it, and leaves the report clean" {
  report = report_of(logger, accepted: ["lib:1"])
  expect report.is_clean() and report.origins == [] and report.count(:leaked) == 2
  expect outline(report.accepted) == [("lib:1", [1], 2)]
  expect leaks_in(report.accepted) == [(:forgotten, "log#1", "buf#2", 3)]
  expect "{report}" == """
    2 resources: 0 released, 0 still owned, 2 leaked. 0 faults.

    1 accepted leak from lib:1, losing 2 resources
    """
}

test "only the exact place of a root accepts its leak" {
  report = report_of(logger, accepted: ["lib:2", "lib:", "lib:10", "LIB:1", "lib:1 ", ""])
  expect report.accepted == [] and not report.is_clean()
  expect report == report_of(logger) and "{report}" == "{report_of(logger)}"
}

test "a new leak shows among accepted ones" {
  trace = "open s; acquire log s @ lib:1; acquire file s @ app:1; acquire log s @ lib:1; close s"
  report = report_of(trace, accepted: ["lib:1", "lib:1"])
  expect outline(report.accepted) == [("lib:1", [1, 3], 2)]
  expect outline(report.origins) == [("app:1", [2], 1)] and not report.is_clean()
  expect "{report}" == """
    3 resources: 0 released, 0 still owned, 3 leaked. 0 faults.

    1 leak from app:1, losing 1 resource
      s forgot file, which it got at app:1
        left behind when s closes at here (event 4)

    2 accepted leaks from lib:1, losing 2 resources
    """
}

test "a ring is accepted only if all of its members' places are" {
  trace = "{captured_view}; release view s"
  expect leaks_in(report_of(trace).origins) == [(:ring, "view#1 callback#2", "", 3)]

  partly = report_of(trace, accepted: [each("lib:1", "app:1")])
  expect partly == report_of(trace) and not partly.is_clean()

  wholly = report_of(trace, accepted: ["lib:1", "app:1"])
  expect wholly.is_clean() and wholly.accepted == partly.origins
  expect "{wholly}".ends_with("\n\n1 accepted leak from lib:1, losing 2 resources")
}

test "an accepted place doesn't excuse a fault" {
  trace = "open s; acquire log s @ lib:1; close s; use log s @ lib:1"
  report = report_of(trace, accepted: ["lib:1"])
  expect outline(report.accepted) == [("lib:1", [1], 1)] and report.origins == []
  expect faults_of(report) == [(:late_use, 3, 2)]
  expect not report.is_clean()
}

test "what's still owned isn't accepted, and the worst accepted origin is first" {
  trace = "open s; acquire a s @ lib:1; acquire b s @ lib:2; acquire c b @ app:1"
  owned = report_of(trace, accepted: ["lib:1", "lib:2"])
  expect owned.count(:owned) == 3 and owned.accepted == [] and owned.is_clean()

  closed = report_of("{trace}; close s", accepted: ["lib:1", "lib:2"])
  expect outline(closed.accepted) == [("lib:2", [2], 2), ("lib:1", [1], 1)] and closed.is_clean()
  expect "{closed}" == """
    3 resources: 0 released, 0 still owned, 3 leaked. 0 faults.

    1 accepted leak from lib:2, losing 2 resources

    1 accepted leak from lib:1, losing 1 resource
    """
}

test "one place can have both accepted leaks and others, which are ranked apart" {
  trace = "{captured_view}; release view s; acquire log s @ lib:1; acquire x s @ app:2; "
    + "acquire y x; acquire z x; acquire cache s @ lib:2; acquire entry cache; close s"
  report = report_of(trace, accepted: ["lib:1", "lib:2"])
  expect outline(report.origins) == [("app:2", [6], 3), ("lib:1", [1], 2)]
  expect outline(report.accepted) == [("lib:2", [9], 2), ("lib:1", [5], 1)]
}

test "what two leaks hold stays under the first, whichever is accepted" {
  trace = "open s; acquire a s @ p:1; acquire b s @ p:2; acquire buf b; retain buf a; close s"
  first = report_of(trace, accepted: ["p:1"])
  expect outline(first.accepted) == [("p:1", [1], 2)]
  expect outline(first.origins) == [("p:2", [2], 1)]

  second = report_of(trace, accepted: ["p:2"])
  expect second.origins == first.accepted and second.accepted == first.origins

  both = report_of(trace, accepted: ["p:1", "p:2"])
  expect both.accepted == first.accepted + second.accepted
}

test "a thousand accepted leaks are one line, with commas" {
  trace = "open s; {"acquire log s @ lib:1; ".repeat(1000)}close s"
  expect "{report_of(trace, accepted: ["lib:1"])}".lines()[1..]
    == ["", "1,000 accepted leaks from lib:1, losing 1,000 resources"]
}

test "what an earlier leak holds too isn't counted under an accepted one" {
  trace = "open s; acquire file s @ app:1; acquire log s @ lib:1; acquire buf log; "
    + "retain buf file; close s"
  report = report_of(trace, accepted: ["lib:1"])
  expect outline(report.origins) == [("app:1", [1], 2)] and report.faults == []
  expect leaks_in(report.origins) == [(:forgotten, "file#1", "buf#3", 5)]
  expect "{report}".ends_with("\n\n1 accepted leak from lib:1, losing 1 resource")
}

// The rest are limits that README.md gives. In each, the trace can't show what was meant.

test "an inner scope gets no fault for using what its parent has handed away" {
  trace = "open s; open t; open i s; acquire buf s; transfer buf s t; use buf i"
  expect report_of(trace).is_clean()
  expect faults_of(report_of("{trace}; use buf s")) == [(:late_use, 6, 4)]
}

test "a use of what's held through another resource is late, unless it's borrowed" {
  handed = "open s; acquire conn s; acquire buf s; transfer buf s conn"
  expect faults_of(report_of("{handed}; use buf s")) == [(:late_use, 4, 3)]
  expect report_of("{handed}; borrow buf s; use buf s").is_clean()
}

test "a known leak with a borrow inside it isn't clean, unless an open scope is given it" {
  inside = "acquire buf log; borrow log buf; close s"
  leaked = "open s; acquire log s @ lib:1; {inside}"
  report = report_of(leaked, accepted: ["lib:1"])
  expect outline(report.accepted) == [("lib:1", [1], 2)] and report.origins == []
  expect faults_of(report) == [(:borrow_outlives_owner, 4, 3)]
  expect report.faults == report_of(leaked).faults and not report.is_clean()

  kept = "open process; open s; acquire log process @ lib:1; {inside}"
  expect classes_of(report_of(kept)) == [:owned, :owned]
  expect report_of(kept, accepted: ["lib:1"]).is_clean()
}

test "a borrow of a leak's part gets no fault while its direct owner lasts" {
  trace = "open s; open t; acquire log s @ lib:1; acquire buf log; borrow buf t; close s; use buf t"
  expect report_of(trace, accepted: ["lib:1"]).is_clean()

  report = report_of("{trace}; release buf log", accepted: ["lib:1"])
  expect faults_of(report) == [(:borrow_outlives_owner, 7, 4)]
}

test "a resource that retains itself is a ring of one, which can still be borrowed and used" {
  report = report_of("open s; open t; acquire x s; retain x x; close s; borrow x t; use x t")
  expect faults_of(report) == [] and leaks_in(report.origins) == [(:ring, "x#2", "", 3)]
}

test "handing a resource to its present owner is where that owner got it" {
  report = report_of("open s; acquire x s @ a:1; transfer x s s @ a:2; close s")
  expect faults_of(report) == [] and leaks_in(report.origins) == [(:forgotten, "x#1", "", 3)]

  expect outline(report.origins) == [("a:1", [1], 1)]
  expect "{report}".lines().has("  s forgot x, which it got at a:2")
}

test "a released resource may release its part after every scope has closed, but not use it" {
  start = "open s; acquire conn s; acquire buf conn; release conn s; close s"
  tidy = report_of("{start}; release buf conn")
  expect classes_of(tidy) == [:released, :released] and tidy.is_clean()

  late = report_of("{start}; use buf conn; release buf conn")
  expect classes_of(late) == [:released, :released] and faults_of(late) == [(:late_use, 5, 3)]
}

test "a scope that's opened inside a closed one is closed from the start" {
  report = report_of("open s; close s; open i s; acquire x i")
  expect faults_of(report) == [(:owner_ended, 2, 1), (:owner_ended, 3, 1)]
  expect leaks_in(report.origins) == [(:forgotten, "x#3", "", 1)]
}

test "a borrower that has ended can give back what it borrowed, but only once" {
  trace = "open s; open t; acquire x s; borrow x t; close t; give_back x t"
  expect report_of(trace).is_clean()
  expect faults_of(report_of("{trace}; give_back x t")) == [(:not_borrowed, 6, 5)]
}

test "a ring whose members are released isn't a leak, even after its scope has closed" {
  ring = "open s; acquire a s; acquire b a; retain a b; release a s; close s"
  report = report_of(ring)
  expect faults_of(report) == [] and leaks_in(report.origins) == [(:ring, "a#1 b#2", "", 3)]

  undone = report_of("{ring}; release a b; release b a")
  expect classes_of(undone) == [:released, :released] and undone.is_clean()
}

test "borrows of accepted leaks are faults, in order, and are printed before those leaks" {
  trace =
    "open s; open t; acquire x s @ lib:2; acquire y s @ lib:1; borrow y t; borrow x t; close s"
  report = report_of(trace, accepted: ["lib:1", "lib:2"])
  expect faults_of(report) == [(:borrow_outlives_owner, 6, 4), (:borrow_outlives_owner, 6, 5)]
  expect not report.is_clean()
  expect "{report}" == """
    2 resources: 0 released, 0 still owned, 2 leaked. 2 faults.

    borrow outlives its owner: s closes at here (event 6)
      after t borrows y at here (event 4)

    borrow outlives its owner: s closes at here (event 6)
      after t borrows x at here (event 5)

    1 accepted leak from lib:2, losing 1 resource

    1 accepted leak from lib:1, losing 1 resource
    """
}
