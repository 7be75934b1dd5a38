// Borrowing and giving back.
import ./helpers { classes_of, faults_of, leaks_in, report_of }

test "a borrow keeps nothing alive" {
  report = report_of("open a; open b a; acquire x b; borrow x a; close b")
  expect leaks_in(report.origins) == [(:forgotten, "x#2", "", 4)]
}

test "a borrow lasts as long as any owner does" {
  borrowed = "open s; open t; open u; acquire buf s; retain buf t; borrow buf u; close s; use buf u"
  report = report_of(borrowed)
  expect classes_of(report) == [:owned] and report.is_clean()

  dropped = report_of("{borrowed}; release buf t")
  expect faults_of(dropped) == [(:borrow_outlives_owner, 8, 5)]
  expect leaks_in(dropped.origins) == [(:forgotten, "buf#3", "", 6)]
}

test "a borrower that has ended can give back what it borrowed, but only once" {
  trace = "open s; open t; acquire x s; borrow x t; close t; give_back x t"
  expect report_of(trace).is_clean()
  expect faults_of(report_of("{trace}; give_back x t")) == [(:not_borrowed, 6, 5)]
}
