// What a report says of each resource, and when it's clean.
import whoforgot { Class, Hold, Resource, Step, audit }
import ./helpers { classes_of, leaks_in, report_of, script }

expect audit([]).is_clean()

test "each resource is released, still owned or leaked" {
  report =
    report_of("open a; open b a; acquire x a; acquire y a; acquire z b; release x a; close b")
  expect classes_of(report) == [:released, :owned, :leaked]
  expect Class.all.all(class => report.count(class) == 1)
}

test "a report is clean unless it has a fault or a leak" {
  expect report_of("open a; acquire x a").is_clean()
  expect not report_of("open a; acquire x a; close a").is_clean()
  expect not report_of("open a; acquire x a; release x a; release x a").is_clean()
}

test "a resource says where it came from, who had it last, and who still has a hold" {
  trace = script("open a; open b; acquire x a @ p:1; transfer x a b @ p:2; close b")
  hold = Hold {
    owner: "b",
    given: Step { index: 3, event: trace[3] },
    owner_ended: Step { index: 4, event: trace[4] },
  }

  expect audit(trace).resources == [
    Resource {
      name: "x",
      class: :leaked,
      acquired: 2,
      origin: "p:1",
      owner: "b",
      received_at: "p:2",
      holds: [hold],
    },
  ]
}

test "what an open scope holds by any path is owned, whoever else forgot it" {
  report = report_of(
    "open s; open t; acquire a s; acquire b t; acquire buf a; retain buf b; retain buf t; close t"
  )
  expect classes_of(report) == [:owned, :leaked, :owned]
  expect leaks_in(report.origins) == [(:forgotten, "b#3", "", 7)]
}
