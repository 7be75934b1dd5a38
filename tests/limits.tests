// The limits that README.md gives. In each, the trace can't show what was meant.
import ./helpers { classes_of, faults_of, outline, report_of }

test "an inner scope gets no fault for using what its parent has handed away" {
  trace = "open s; open t; open i s; acquire buf s; transfer buf s t; use buf i"
  expect report_of(trace).is_clean()
  expect faults_of(report_of("{trace}; use buf s")) == [(:late_use, 6, 4)]
}

test "a use of what's held through another resource is late, unless it's borrowed" {
  handed = "open s; acquire conn s; acquire buf s; transfer buf s conn"
  expect faults_of(report_of("{handed}; use buf s")) == [(:late_use, 4, 3)]
  expect report_of("{handed}; borrow buf s; use buf s").is_clean()
}

test "a known leak with a borrow inside it isn't clean, unless an open scope is given it" {
  inside = "acquire buf log; borrow log buf; close s"
  leaked = "open s; acquire log s @ lib:1; {inside}"
  report = report_of(leaked, accepted: ["lib:1"])
  expect outline(report.accepted) == [("lib:1", [1], 2)] and report.origins == []
  expect faults_of(report) == [(:borrow_outlives_owner, 4, 3)]
  expect report.faults == report_of(leaked).faults and not report.is_clean()

  kept = "open process; open s; acquire log process @ lib:1; {inside}"
  expect classes_of(report_of(kept)) == [:owned, :owned]
  expect report_of(kept, accepted: ["lib:1"]).is_clean()
}

test "a borrow of a leak's part gets no fault while its direct owner lasts" {
  trace = "open s; open t; acquire log s @ lib:1; acquire buf log; borrow buf t; close s; use buf t"
  expect report_of(trace, accepted: ["lib:1"]).is_clean()

  report = report_of("{trace}; release buf log", accepted: ["lib:1"])
  expect faults_of(report) == [(:borrow_outlives_owner, 7, 4)]
}
