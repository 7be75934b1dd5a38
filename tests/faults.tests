// Double releases, late uses, and acts by one that isn't an owner or has ended.
import ./helpers { classes_of, faults_of, leaks_in, report_of }

test "a released resource may release its part after every scope has closed, but not use it" {
  start = "open s; acquire conn s; acquire buf conn; release conn s; close s"
  tidy = report_of("{start}; release buf conn")
  expect classes_of(tidy) == [:released, :released] and tidy.is_clean()

  late = report_of("{start}; use buf conn; release buf conn")
  expect classes_of(late) == [:released, :released] and faults_of(late) == [(:late_use, 5, 3)]
}

test "a scope that's opened inside a closed one is closed from the start" {
  report = report_of("open s; close s; open i s; acquire x i")
  expect faults_of(report) == [(:owner_ended, 2, 1), (:owner_ended, 3, 1)]
  expect leaks_in(report.origins) == [(:forgotten, "x#3", "", 1)]
}
