// Double releases, late uses, and acts by one that isn't an owner or has ended.
import whoforgot { FaultKind }
import ./helpers { classes_of, faults_after_start, faults_of, leaks_in, report_of }

test "a correct trace has no faults" {
  expect faults_after_start("use x a; transfer x a b; close a; use x b; release x b; close b") == []
}

test "each further release is blamed on the first" {
  expect faults_after_start("release x a; release x a; release x b")
    == [(:double_release, 4, 3), (:double_release, 5, 3)]
}

test "a released resource can't be used or handed over" {
  expect faults_after_start("release x a; use x a; transfer x a b")
    == [(:late_use, 4, 3), (:late_use, 5, 3)]
}

test "a use is late once the user or the owner has ended" {
  expect faults_after_start("close b; use x b") == [(:late_use, 4, 3)]
  expect faults_after_start("close a; use x b") == [(:late_use, 4, 3)]
  expect faults_after_start("open c b; close b; use x c") == [(:late_use, 5, 4)]
}

test "a use is late after handing the resource over, until it comes back" {
  expect faults_after_start("transfer x a b; use x a; transfer x b a; use x a")
    == [(:late_use, 4, 3)]
}

test "a use by one that never had the resource isn't late" {
  expect faults_after_start("open c a; use x c; use x b") == []
}

test "a release or a transfer by another is a fault, and takes effect" {
  expect faults_after_start("release x b; release x a")
    == [(:not_the_owner, 3, 2), (:double_release, 4, 3)]
  expect faults_after_start("transfer x b b; release x a")
    == [(:not_the_owner, 3, 2), (:not_the_owner, 4, 3)]
}

test "after a transfer by another, it's the former owner whose use is late" {
  expect faults_after_start("open c; transfer x b c; use x a; use x b")
    == [(:not_the_owner, 4, 2), (:late_use, 5, 4)]
}

test "a closed scope can't act, or be given anything" {
  late = each("acquire y a", "release x a", "transfer x a b", "open c a", "close a")
  expect faults_after_start("close a; {late}") == [(:owner_ended, 4, 3)]
  expect faults_after_start("close b; transfer x a b") == [(:owner_ended, 4, 3)]
}

test "a released resource may release what it owns, but can't acquire more" {
  expect faults_after_start("acquire y x; release x a; release y x") == []
  expect faults_after_start("release x a; acquire y x") == [(:owner_ended, 4, 3)]
}

test "a released resource may release its part after every scope has closed, but not use it" {
  start = "open s; acquire conn s; acquire buf conn; release conn s; close s"
  tidy = report_of("{start}; release buf conn")
  expect classes_of(tidy) == [:released, :released] and tidy.is_clean()

  late = report_of("{start}; use buf conn; release buf conn")
  expect classes_of(late) == [:released, :released] and faults_of(late) == [(:late_use, 5, 3)]
}

test "a scope that's opened inside a closed one is closed from the start" {
  report = report_of("open s; close s; open i s; acquire x i")
  expect faults_of(report) == [(:owner_ended, 2, 1), (:owner_ended, 3, 1)]
  expect leaks_in(report.origins) == [(:forgotten, "x#3", "", 1)]
}

test "each kind of fault has its own title" {
  expect FaultKind.all.map(kind => "{kind.title}") == [
    "double release",
    "late use",
    "borrow outlives its owner",
    "not the owner",
    "not borrowed",
    "owner had ended",
  ]
}
