// Borrowing and giving back.
import ./helpers { classes_of, faults_after_start, faults_of, leaks_in, report_of }

test "a borrow is in time if it's given back, or its borrower ends first" {
  expect faults_after_start("borrow x b; use x b; give_back x b; release x a; close a") == []
  expect faults_after_start("borrow x b; close b; release x a") == []
  expect faults_after_start("acquire y b; borrow x y; release y b; release x a") == []
}

test "a borrow that ends along with its owner is in time" {
  expect faults_after_start("open c a; borrow x c; close a") == []
  expect faults_after_start("open c b; transfer x a c; borrow x b; close b") == []
}

test "a borrow can't outlive the resource, its scope or the resource that owns it" {
  expect faults_after_start("borrow x b; release x a") == [(:borrow_outlives_owner, 4, 3)]
  expect faults_after_start("borrow x b; close a") == [(:borrow_outlives_owner, 4, 3)]
  expect faults_after_start("acquire y x; borrow y b; release x a")
    == [(:borrow_outlives_owner, 5, 4)]
  expect faults_after_start("open c a; acquire y c; borrow y b; close a")
    == [(:borrow_outlives_owner, 6, 5)]
}

test "a borrow follows the resource to its new owner" {
  expect faults_after_start("open c; borrow x c; transfer x a b; close a; close b")
    == [(:borrow_outlives_owner, 7, 4)]
  expect faults_after_start("open c; borrow x c; close b; transfer x a b")
    == [(:owner_ended, 6, 5), (:borrow_outlives_owner, 6, 4)]
}

test "a borrow is stranded when the last living owner ends, lets go or hands over to an ended one" {
  borrowed = "open c; retain x b; borrow x c; close b"
  expect faults_after_start(borrowed) == []
  expect faults_after_start("{borrowed}; {each("close a", "release x a")}")
    == [(:borrow_outlives_owner, 7, 5)]
  expect faults_after_start("{borrowed}; transfer x a b")
    == [(:owner_ended, 7, 6), (:borrow_outlives_owner, 7, 5)]
}

test "each borrow is reported once, and can still be given back" {
  expect faults_after_start("acquire y x; borrow y b; release x a; release y x; give_back y b")
    == [(:borrow_outlives_owner, 5, 4)]
  expect faults_after_start("release x a; borrow x b; give_back x b; close a")
    == [(:late_use, 4, 3)]
}

test "giving back ends only the latest of several borrows" {
  expect faults_after_start(
    "borrow x b; borrow x b; borrow x b; give_back x b; use x b; release x a"
  ) == [(:borrow_outlives_owner, 8, 3), (:borrow_outlives_owner, 8, 4)]
}

test "a use after giving back is late, until the next borrow" {
  expect faults_after_start("borrow x b; give_back x b; use x b; borrow x b; use x b")
    == [(:late_use, 5, 4)]
}

test "only what's borrowed can be given back" {
  expect faults_after_start("give_back x b") == [(:not_borrowed, 3, 2)]
  expect faults_after_start("borrow x b; give_back x b; give_back x b") == [(:not_borrowed, 5, 4)]
}

test "a borrow keeps nothing alive" {
  report = report_of("open a; open b a; acquire x b; borrow x a; close b")
  expect leaks_in(report.origins) == [(:forgotten, "x#2", "", 4)]
}

test "a borrow lasts as long as any owner does" {
  borrowed = "open s; open t; open u; acquire buf s; retain buf t; borrow buf u; close s; use buf u"
  report = report_of(borrowed)
  expect classes_of(report) == [:owned] and report.is_clean()

  dropped = report_of("{borrowed}; release buf t")
  expect faults_of(dropped) == [(:borrow_outlives_owner, 8, 5)]
  expect leaks_in(dropped.origins) == [(:forgotten, "buf#3", "", 6)]
}

test "a borrower that has ended can give back what it borrowed, but only once" {
  trace = "open s; open t; acquire x s; borrow x t; close t; give_back x t"
  expect report_of(trace).is_clean()
  expect faults_of(report_of("{trace}; give_back x t")) == [(:not_borrowed, 6, 5)]
}
