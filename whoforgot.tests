import ./src/script { script }

fn names(resources: [Resource]) -> Text { resources.map(resource => resource.name).join(" ") }

// Returns each leak's kind, its roots, what they keep alive and the index of its cause.
fn leaks_of(text: Str) -> List<(LeakKind, Text, Text, Int)> {
  audit(script(text)).origins
    .flat_map(origin => origin.leaks)
    .map(leak => (leak.kind, names(leak.roots), names(leak.keeps_alive), Int(leak.cause.index)))
}

fn indexes(resources: [Resource]) -> List<Int> { resources.map(resource => Int(resource.acquired)) }

// As leaks_of, for resources that share names. Each is given by the event that acquired it.
fn indexed_leaks_of(text: Str) -> List<(LeakKind, List<Int>, List<Int>, Int)> {
  audit(script(text)).origins
    .flat_map(origin => origin.leaks)
    .map(leak => (leak.kind, indexes(leak.roots), indexes(leak.keeps_alive), Int(leak.cause.index)))
}

fn classes_of(text: Str) -> List<Class> {
  audit(script(text)).resources.map(resource => resource.class)
}

fn faults_of(text: Str) -> List<(FaultKind, Int, Int)> {
  audit(script(text)).faults
    .map(fault => (fault.kind, Int(fault.step.index), Int(fault.cause.index)))
}

// The start of README.md's example.
const request = "open request @ serve.stet:10; acquire connection request @ serve.stet:11; "
  + "acquire buffer connection @ net.stet:40"

expect audit([]).is_clean()

test "each resource is released, still owned or leaked" {
  result =
    audit(script("open a; open b a; acquire x a; acquire y a; acquire z b; release x a; close b"))
  expect result.resources.map(resource => resource.class) == [:released, :owned, :leaked]
  expect Class.all.all(class => result.count(class) == 1)
}

test "a report is clean unless it has a fault or a leak" {
  expect audit(script("open a; acquire x a")).is_clean()
  expect not audit(script("open a; acquire x a; close a")).is_clean()
  expect not audit(script("open a; acquire x a; release x a; release x a")).is_clean()
}

test "a resource says where it came from, who had it last, and who still has a hold" {
  trace = script("open a; open b; acquire x a @ p:1; transfer x a b @ p:2; close b")
  hold = Hold {
    owner: "b",
    given: Step { index: 3, event: trace[3] },
    owner_ended: Step { index: 4, event: trace[4] },
  }

  expect audit(trace).resources == [
    Resource {
      name: "x",
      class: :leaked,
      acquired: 2,
      origin: "p:1",
      owner: "b",
      received_at: "p:2",
      holds: [hold],
    },
  ]
}

test "what a leak holds is listed under it" {
  expect leaks_of("open a; acquire z a; acquire x a; acquire y x; transfer z a y; close a")
    == [(:forgotten, "x", "z y", 5)]
}

test "what a released resource leaves behind is a root leak" {
  expect leaks_of("open a; acquire x a; acquire y x; acquire z y; release x a")
    == [(:forgotten, "y", "z", 4)]
}

test "what's handed out of a scope before it closes isn't leaked" {
  expect leaks_of("open a; open b a; acquire x b; acquire y x; transfer x b a; close b") == []
}

test "a borrow keeps nothing alive" {
  expect leaks_of("open a; open b a; acquire x b; borrow x a; close b")
    == [(:forgotten, "x", "", 4)]
}

test "a ring is reported once, even while its scope is open" {
  expect leaks_of("open a; acquire x a; acquire y x; acquire z y; acquire w y; transfer x a z")
    == [(:ring, "x y z", "w", 5)]
  expect leaks_of("open a; acquire x a; transfer x a x") == [(:ring, "x", "", 2)]
}

test "a ring that's been broken is no longer one" {
  ring = "open a; acquire x a; acquire y x; transfer x a y"
  expect leaks_of("{ring}; transfer y x a") == []
  expect leaks_of("{ring}; release x y") == [(:forgotten, "y", "", 4)]
  expect audit(script("{ring}; release x y; release y x")).is_clean()
}

test "a new scope with an old name doesn't inherit the old one's leaks" {
  expect leaks_of("open a; acquire x a; close a; open a") == [(:forgotten, "x", "", 2)]
}

test "leaks are grouped by their root's origin, with the worst origin first" {
  result = audit(
    script(
      "open a; acquire v a @ p:9; acquire w a @ p:2; acquire x a @ p:1; acquire y a @ p:2; "
        + "acquire z y @ p:1; close a"
    )
  )

  expect result.origins.map(origin => (origin.place, origin.leaks.size, origin.lost_count()))
    == [("p:2", 2, 3), ("p:9", 1, 1), ("p:1", 1, 1)]
}

test "a leak that happens twice is reported twice" {
  leaky = "{request}; close request @ serve.stet:20"
  twice = "{leaky}; {leaky}"
  expect indexed_leaks_of(twice) == [(:forgotten, [1], [2], 3), (:forgotten, [5], [6], 7)]
  expect "{audit(script(twice))}" == """
    4 resources: 0 released, 0 still owned, 4 leaked. 0 faults.

    2 leaks from serve.stet:11, losing 4 resources
      request forgot connection, which it got at serve.stet:11
        left behind when request closes at serve.stet:20 (event 3)
        keeps alive: buffer from net.stet:40, held by connection
      request forgot connection, which it got at serve.stet:11
        left behind when request closes at serve.stet:20 (event 7)
        keeps alive: buffer from net.stet:40, held by connection
    """
}

test "a handle that's overwritten is still owned, and leaks when its scope closes" {
  overwritten = "open s; acquire buf s @ a:2; acquire buf s @ a:3; release buf s"
  expect classes_of(overwritten) == [:owned, :released]
  expect audit(script(overwritten)).is_clean()

  closed = "{overwritten}; close s"
  expect classes_of(closed) == [:leaked, :released] and faults_of(closed) == []
  expect indexed_leaks_of(closed) == [(:forgotten, [1], [], 4)]
  expect audit(script(closed)).origins.map(origin => origin.place) == ["a:2"]
}

test "a request that tidies up doesn't release what an earlier one forgot" {
  trace = "{request}; close request; "
    + "{request}; release buffer connection; release connection request; close request"
  expect classes_of(trace) == [:leaked, :leaked, :released, :released] and faults_of(trace) == []
  expect indexed_leaks_of(trace) == [(:forgotten, [1], [2], 3)]
}

test "a ring that's made twice is reported twice" {
  ring = "acquire a s; acquire b a; transfer a s b"
  twice = "open s; {ring}; {ring}"
  expect indexed_leaks_of(twice) == [(:ring, [1, 2], [], 3), (:ring, [4, 5], [], 6)]
  expect faults_of(twice) == []
}

test "an acquisition that gives its own name as its owner is held by the old resource" {
  expect indexed_leaks_of("open s; acquire node s; acquire node node; close s")
    == [(:forgotten, [1], [2], 3)]
}

test "a resource that has lost its name is still borrowed" {
  trace = "open s; open t; acquire buf s; borrow buf t; acquire buf s; release buf s; close s"
  expect faults_of(trace) == [(:borrow_outlives_owner, 6, 3)]
  expect classes_of(trace) == [:leaked, :released]
}

test "a resource that has lost its name still borrows" {
  trace = "open s; acquire x s; acquire y s; borrow x y; acquire y s; release y s; release x s"
  expect faults_of(trace) == [(:borrow_outlives_owner, 6, 3)]
}

test "a name doesn't go back to the old resource, even if both were meant to live at once" {
  trace = "open s; open t; acquire c s; acquire c t; release c s; release c t; close s"
  expect faults_of(trace) == [(:not_the_owner, 4, 3), (:double_release, 5, 4)]
  expect classes_of(trace) == [:leaked, :released]
  expect indexed_leaks_of(trace) == [(:forgotten, [2], [], 6)]
}

test "scopes stay strict about names, but only a name's latest bearer counts" {
  start = "open s; acquire x s; acquire x s"
  (event, name) = each(("open x", "x"), ("open x s", "x"), ("acquire s s", "s"), ("open s", "s"))
  expect audit(script("{start}; {event}")) fails BadTrace {
    step: Step { index: 3, .. },
    problem: :in_use(taken),
  } and taken == name

  freed = "{start}; release x s; open x"
  expect classes_of(freed) == [:owned, :released] and audit(script(freed)).is_clean()
}

test "a trace that can't be understood gets no report" {
  expect audit(script("open a; acquire x a; release z a")) fails BadTrace {
    problem: :unknown("z"),
    ..,
  }
}

test "a clean report is one line" {
  expect "{audit([])}" == "0 resources: 0 released, 0 still owned, 0 leaked. 0 faults."
  expect "{audit(script("open a; acquire x a"))}"
    == "1 resource: 0 released, 1 still owned, 0 leaked. 0 faults."
}

test "every count of a thousand or more is printed with commas" {
  var trace = Trace.new()
  trace.open("a", at: "here")
  for n in 0..1000 {
    trace.acquire("owned{n}", owner: "a", at: "here")
    trace.acquire("freed", owner: "a", at: "here")
    trace.release("freed", owner: "a", at: "here")
    trace.release("freed", owner: "a", at: "here")
    trace.acquire("link{n}", owner: if n == 0 { "a" } else { "link{n - 1}" }, at: "here")
  }

  trace.transfer("link0", owner: "a", to: "link999", at: "here")
  text = "{audit(trace.events)}"
  expect text.lines()[0]
    == "3,000 resources: 1,000 released, 1,000 still owned, 1,000 leaked. 1,000 faults."
  expect text.contains("1 leak from here, losing 1,000 resources\n  a ring of 1,000, formed when ")
}

test "a forgotten leak that a caller built prints all of its roots, however many" {
  found = audit(script("open a; acquire x a; acquire y a; close a"))
  leak = Leak { ..found.origins[0].leaks[0], roots: copy found.resources[..each(0..=2)] }
  text = "{Report { ..found, origins: [Origin { place: "here", leaks: [leak] }] }}"
  expect text.count(" forgot ") == leak.roots.size
}

// Audits a script, in which each event's place is p: and its index.
fn placed(text: Str) -> Report {
  var trace = script(text)
  for at in 0..trace.size { trace[at].place = "p:{at}" }
  audit(trace)
}

// Returns the first resource's holds: each one's owner, the event that gave it and the owner's end.
fn holds_of(text: Str) -> List<(Text, Size, Size?)> {
  placed(text).resources[0].holds
    .map(hold => (hold.owner, hold.given.index, hold.owner_ended?.index))
}

test "a buffer that two scopes share and each release is clean" {
  shared = "open s; open t; acquire buf s; retain buf t; release buf s; close s; use buf t"
  expect classes_of(shared) == [:owned] and holds_of(shared) == [("t", 3, none)]

  done = "{shared}; release buf t; close t"
  expect classes_of(done) == [:released] and holds_of(done) == []
  expect placed(done).resources[0] is Resource { owner: "t", received_at: "p:3", .. }
  expect placed(shared).is_clean() and placed(done).is_clean()
}

test "a second release by one owner takes the other's hold" {
  trace = "open s; open t; acquire buf s; retain buf t; release buf s; use buf s; release buf s; "
    + "use buf t"
  expect faults_of(trace) == [(:late_use, 5, 4), (:double_release, 6, 4), (:late_use, 7, 6)]
  expect classes_of(trace) == [:released]
}

test "every owner that forgot a hold is blamed" {
  trace = "open s; open t; acquire buf s; retain buf s; retain buf s; release buf s; "
    + "transfer buf s t; close t; close s"
  expect indexed_leaks_of(trace) == [(:forgotten, [2], [], 7)]
  expect holds_of(trace) == [("s", 2, 8), ("t", 6, 7)]
  expect "{placed(trace)}" == """
    1 resource: 0 released, 0 still owned, 1 leaked. 0 faults.

    1 leak from p:2, losing 1 resource
      t forgot buf, which it got at p:6
        left behind when t closes at p:7 (event 7)
        s got a hold at p:2, and ended without releasing buf when s closes at p:8 (event 8)
        t got a hold at p:6, and ended without releasing buf when t closes at p:7 (event 7)
    """
}

test "an object whose callback captures it is a ring once its scope lets go or ends" {
  captured = "open s; acquire view s; acquire callback view; retain view callback"
  expect classes_of(captured) == [:owned, :owned] and placed(captured).is_clean()

  trace = "{captured}; {each("release view s", "close s")}"
  expect indexed_leaks_of(trace) == [(:ring, [1, 2], [], 3)] and faults_of(trace) == []
  expect "{placed("{captured}; close s")}" == """
    2 resources: 0 released, 0 still owned, 2 leaked. 0 faults.

    1 leak from p:1, losing 2 resources
      a ring of 2, formed when callback retains view at p:3 (event 3)
        in the ring: view from p:1, with 2 holds
          s got a hold at p:1, and ended without releasing view when s closes at p:4 (event 4)
          callback got a hold at p:3
        in the ring: callback from p:2, held by view
    """
}

test "what two leaks hold is listed and counted under the first alone" {
  trace = "open s; acquire a s; acquire b s; acquire buf b; retain buf a; retain buf s; close s"
  expect indexed_leaks_of(trace) == [(:forgotten, [1], [3], 6), (:forgotten, [2], [], 6)]
  expect "{placed(trace)}" == """
    3 resources: 0 released, 0 still owned, 3 leaked. 0 faults.

    1 leak from p:1, losing 2 resources
      s forgot a, which it got at p:1
        left behind when s closes at p:6 (event 6)
        keeps alive: buf from p:3, with 3 holds
          b got a hold at p:3
          a got a hold at p:4
          s got a hold at p:5, and ended without releasing buf when s closes at p:6 (event 6)

    1 leak from p:2, losing 1 resource
      s forgot b, which it got at p:2
        left behind when s closes at p:6 (event 6)
    """
}

test "loops that share a member are one ring, until another leak holds them" {
  loops = "open s; acquire a s; acquire b a; acquire c a; retain a b; retain a c; release a s"
  expect indexed_leaks_of(loops) == [(:ring, [1, 2, 3], [], 5)]

  held = "{loops}; acquire x s; retain c x; close s"
  expect indexed_leaks_of(held) == [(:forgotten, [7], [1, 2, 3], 9)] and faults_of(held) == []
}

test "a borrow lasts as long as any owner does" {
  borrowed = "open s; open t; open u; acquire buf s; retain buf t; borrow buf u; close s; use buf u"
  expect classes_of(borrowed) == [:owned] and placed(borrowed).is_clean()

  dropped = "{borrowed}; release buf t"
  expect faults_of(dropped) == [(:borrow_outlives_owner, 8, 5)]
  expect indexed_leaks_of(dropped) == [(:forgotten, [3], [], 6)]
}

test "a stranger's release counts, and a retain doesn't bring back what's released" {
  trace = "open s; open t; open u; acquire buf s; retain buf t; release buf u; release buf s; "
    + "retain buf t"
  expect faults_of(trace) == [(:not_the_owner, 5, 4), (:late_use, 7, 6)]
  expect classes_of(trace) == [:released] and placed(trace).resources[0].owner == "s"
  expect placed("{trace}; retain t s") fails BadTrace {
    step: Step { index: 8, .. },
    problem: :not_a_resource("t"),
  }
}

test "what an open scope holds by any path is owned, whoever else forgot it" {
  trace =
    "open s; open t; acquire a s; acquire b t; acquire buf a; retain buf b; retain buf t; close t"
  expect classes_of(trace) == [:owned, :leaked, :owned]
  expect indexed_leaks_of(trace) == [(:forgotten, [3], [], 7)]
}

test "a ring's cause is a member's hold, even if an ended owner has a newer one" {
  expect indexed_leaks_of("open s; acquire x s; retain x x; retain x s; close s")
    == [(:ring, [1], [], 2)]
}

// Returns each origin's place, the first roots of its leaks, and how many resources it lost.
fn outline(origins: [Origin]) -> List<(Text, List<Int>, Int)> {
  origins.map(origin => {
    (origin.place, origin.leaks.map(leak => Int(leak.roots[0].acquired)), origin.lost_count())
  })
}

const logger = "open s; acquire log s @ lib:1; acquire buf log @ lib:2; close s"

test "an accepted leak takes what it holds with it, and leaves the report clean" {
  result = audit(script(logger), accepted: ["lib:1"])
  expect result.is_clean() and result.origins == [] and result.count(:leaked) == 2
  expect outline(result.accepted) == [("lib:1", [1], 2)]

  leak = result.accepted[0].leaks[0]
  expect leak.kind is :forgotten and leak.cause.index == 3
  expect indexes(leak.roots) == [1] and indexes(leak.keeps_alive) == [2]
  expect "{result}" == """
    2 resources: 0 released, 0 still owned, 2 leaked. 0 faults.

    1 accepted leak from lib:1, losing 2 resources
    """
}

test "only the exact place of a root accepts its leak" {
  result = audit(script(logger), accepted: ["lib:2", "lib:", "lib:10", "LIB:1", "lib:1 ", ""])
  expect result.accepted == [] and not result.is_clean()
  expect result == audit(script(logger)) and "{result}" == "{audit(script(logger))}"
}

test "a new leak shows among accepted ones" {
  trace =
    script("open s; acquire log s @ lib:1; acquire file s @ app:1; acquire log s @ lib:1; close s")
  result = audit(trace, accepted: ["lib:1", "lib:1"])
  expect outline(result.accepted) == [("lib:1", [1, 3], 2)]
  expect outline(result.origins) == [("app:1", [2], 1)] and not result.is_clean()
  expect "{result}" == """
    3 resources: 0 released, 0 still owned, 3 leaked. 0 faults.

    1 leak from app:1, losing 1 resource
      s forgot file, which it got at app:1
        left behind when s closes at here (event 4)

    2 accepted leaks from lib:1, losing 2 resources
    """
}

const captured_view = "open s; acquire view s @ lib:1; acquire callback view @ app:1; "
  + "retain view callback; release view s"

test "a ring is accepted only if all of its members' places are" {
  trace = script(captured_view)
  expect indexed_leaks_of(captured_view) == [(:ring, [1, 2], [], 3)]

  partly = audit(trace, accepted: [each("lib:1", "app:1")])
  expect partly == audit(trace) and not partly.is_clean()

  wholly = audit(trace, accepted: ["lib:1", "app:1"])
  expect wholly.is_clean() and wholly.accepted == partly.origins
  expect "{wholly}".ends_with("\n\n1 accepted leak from lib:1, losing 2 resources")
}

test "an accepted place doesn't excuse a fault" {
  trace = script("open s; acquire log s @ lib:1; close s; use log s @ lib:1")
  result = audit(trace, accepted: ["lib:1"])
  expect outline(result.accepted) == [("lib:1", [1], 1)] and result.origins == []
  expect result.faults.map(fault => (fault.kind, fault.step.index, fault.cause.index))
    == [(:late_use, 3, 2)]
  expect not result.is_clean()
}

test "what's still owned isn't accepted, and the worst accepted origin is first" {
  trace = "open s; acquire a s @ lib:1; acquire b s @ lib:2; acquire c b @ app:1"
  owned = audit(script(trace), accepted: ["lib:1", "lib:2"])
  expect owned.count(:owned) == 3 and owned.accepted == [] and owned.is_clean()

  closed = audit(script("{trace}; close s"), accepted: ["lib:1", "lib:2"])
  expect outline(closed.accepted) == [("lib:2", [2], 2), ("lib:1", [1], 1)] and closed.is_clean()
  expect "{closed}" == """
    3 resources: 0 released, 0 still owned, 3 leaked. 0 faults.

    1 accepted leak from lib:2, losing 2 resources

    1 accepted leak from lib:1, losing 1 resource
    """
}

test "one place can have both accepted leaks and others, which are ranked apart" {
  trace = "{captured_view}; acquire log s @ lib:1; acquire x s @ app:2; acquire y x; acquire z x; "
    + "acquire cache s @ lib:2; acquire entry cache; close s"
  result = audit(script(trace), accepted: ["lib:1", "lib:2"])
  expect outline(result.origins) == [("app:2", [6], 3), ("lib:1", [1], 2)]
  expect outline(result.accepted) == [("lib:2", [9], 2), ("lib:1", [5], 1)]
}

test "what two leaks hold stays under the first, whichever is accepted" {
  trace =
    script("open s; acquire a s @ p:1; acquire b s @ p:2; acquire buf b; retain buf a; close s")
  first = audit(trace, accepted: ["p:1"])
  expect outline(first.accepted) == [("p:1", [1], 2)]
  expect outline(first.origins) == [("p:2", [2], 1)]

  second = audit(trace, accepted: ["p:2"])
  expect second.origins == first.accepted and second.accepted == first.origins

  both = audit(trace, accepted: ["p:1", "p:2"])
  expect both.accepted == first.accepted + second.accepted
}

test "a thousand accepted leaks are one line, with commas" {
  trace = script("open s; {"acquire log s @ lib:1; ".repeat(1000)}close s")
  expect "{audit(trace, accepted: ["lib:1"])}".lines()[1..]
    == ["", "1,000 accepted leaks from lib:1, losing 1,000 resources"]
}

test "what an earlier leak holds too isn't counted under an accepted one" {
  trace = "open s; acquire file s @ app:1; acquire log s @ lib:1; acquire buf log; "
    + "retain buf file; close s"
  result = audit(script(trace), accepted: ["lib:1"])
  expect outline(result.origins) == [("app:1", [1], 2)] and result.faults == []
  expect names(result.origins[0].leaks[0].keeps_alive) == "buf"
  expect "{result}".ends_with("\n\n1 accepted leak from lib:1, losing 1 resource")
}

// The rest are limits that README.md gives. In each, the trace can't show what was meant.

test "an inner scope gets no fault for using what its parent has handed away" {
  trace = "open s; open t; open i s; acquire buf s; transfer buf s t; use buf i"
  expect audit(script(trace)).is_clean()
  expect faults_of("{trace}; use buf s") == [(:late_use, 6, 4)]
}

test "a use of what's held through another resource is late, unless it's borrowed" {
  handed = "open s; acquire conn s; acquire buf s; transfer buf s conn"
  expect faults_of("{handed}; use buf s") == [(:late_use, 4, 3)]
  expect audit(script("{handed}; borrow buf s; use buf s")).is_clean()
}

test "a known leak with a borrow inside it isn't clean, unless an open scope is given it" {
  inside = "acquire buf log; borrow log buf; close s"
  leaked = "open s; acquire log s @ lib:1; {inside}"
  result = audit(script(leaked), accepted: ["lib:1"])
  expect outline(result.accepted) == [("lib:1", [1], 2)] and result.origins == []
  expect faults_of(leaked) == [(:borrow_outlives_owner, 4, 3)]
  expect result.faults == audit(script(leaked)).faults and not result.is_clean()

  kept = "open process; open s; acquire log process @ lib:1; {inside}"
  expect classes_of(kept) == [:owned, :owned]
  expect audit(script(kept), accepted: ["lib:1"]).is_clean()
}

test "a borrow of a leak's part gets no fault while its direct owner lasts" {
  trace = "open s; open t; acquire log s @ lib:1; acquire buf log; borrow buf t; close s; use buf t"
  expect audit(script(trace), accepted: ["lib:1"]).is_clean()

  result = audit(script("{trace}; release buf log"), accepted: ["lib:1"])
  expect result.faults.map(fault => (fault.kind, fault.step.index, fault.cause.index))
    == [(:borrow_outlives_owner, 7, 4)]
}

test "a resource that retains itself is a ring of one, which can still be borrowed and used" {
  trace = "open s; open t; acquire x s; retain x x; close s; borrow x t; use x t"
  expect faults_of(trace) == [] and leaks_of(trace) == [(:ring, "x", "", 3)]
}

test "handing a resource to its present owner is where that owner got it" {
  trace = "open s; acquire x s @ a:1; transfer x s s @ a:2; close s"
  expect faults_of(trace) == [] and leaks_of(trace) == [(:forgotten, "x", "", 3)]

  result = audit(script(trace))
  expect outline(result.origins) == [("a:1", [1], 1)]
  expect "{result}".lines().has("  s forgot x, which it got at a:2")
}

test "a released resource may release its part after every scope has closed, but not use it" {
  start = "open s; acquire conn s; acquire buf conn; release conn s; close s"
  tidy = "{start}; release buf conn"
  expect classes_of(tidy) == [:released, :released] and audit(script(tidy)).is_clean()

  late = "{start}; use buf conn; release buf conn"
  expect classes_of(late) == [:released, :released] and faults_of(late) == [(:late_use, 5, 3)]
}

test "a scope that's opened inside a closed one is closed from the start" {
  trace = "open s; close s; open i s; acquire x i"
  expect faults_of(trace) == [(:owner_ended, 2, 1), (:owner_ended, 3, 1)]
  expect leaks_of(trace) == [(:forgotten, "x", "", 1)]
}

test "a borrower that has ended can give back what it borrowed, but only once" {
  trace = "open s; open t; acquire x s; borrow x t; close t; give_back x t"
  expect audit(script(trace)).is_clean()
  expect faults_of("{trace}; give_back x t") == [(:not_borrowed, 6, 5)]
}

test "a ring whose members are released isn't a leak, even after its scope has closed" {
  ring = "open s; acquire a s; acquire b a; retain a b; release a s; close s"
  expect faults_of(ring) == [] and leaks_of(ring) == [(:ring, "a b", "", 3)]

  undone = "{ring}; release a b; release b a"
  expect classes_of(undone) == [:released, :released] and audit(script(undone)).is_clean()
}

test "borrows of accepted leaks are faults, in order, and are printed before those leaks" {
  trace =
    "open s; open t; acquire x s @ lib:2; acquire y s @ lib:1; borrow y t; borrow x t; close s"
  result = audit(script(trace), accepted: ["lib:1", "lib:2"])
  expect result.faults.map(fault => (fault.kind, fault.step.index, fault.cause.index))
    == [(:borrow_outlives_owner, 6, 4), (:borrow_outlives_owner, 6, 5)]
  expect not result.is_clean()
  expect "{result}" == """
    2 resources: 0 released, 0 still owned, 2 leaked. 2 faults.

    borrow outlives its owner: s closes at here (event 6)
      after t borrows y at here (event 4)

    borrow outlives its owner: s closes at here (event 6)
      after t borrows x at here (event 5)

    1 accepted leak from lib:2, losing 1 resource

    1 accepted leak from lib:1, losing 1 resource
    """
}
