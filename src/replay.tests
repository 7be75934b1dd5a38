import /tests/helpers { faults_of, report_of }

// Three events come before those that are given: the scopes a and b open, and then a acquires the
// resource x.
fn faults_after_start(text: Str) -> List<(FaultKind, Size, Size)> {
  faults_of(report_of("open a; open b; acquire x a; {text}"))
}

test "a correct trace has no faults" {
  expect faults_after_start("use x a; transfer x a b; close a; use x b; release x b; close b") == []
}

test "each further release is blamed on the first" {
  expect faults_after_start("release x a; release x a; release x b")
    == [(:double_release, 4, 3), (:double_release, 5, 3)]
}

test "a released resource can't be used or handed over" {
  expect faults_after_start("release x a; use x a; transfer x a b")
    == [(:late_use, 4, 3), (:late_use, 5, 3)]
}

test "a use is late once the user or the owner has ended" {
  expect faults_after_start("close b; use x b") == [(:late_use, 4, 3)]
  expect faults_after_start("close a; use x b") == [(:late_use, 4, 3)]
  expect faults_after_start("open c b; close b; use x c") == [(:late_use, 5, 4)]
}

test "a use is late after handing the resource over, until it comes back" {
  expect faults_after_start("transfer x a b; use x a; transfer x b a; use x a")
    == [(:late_use, 4, 3)]
}

test "a use by one that never had the resource isn't late" {
  expect faults_after_start("open c a; use x c; use x b") == []
}

test "a release or a transfer by another is a fault, and takes effect" {
  expect faults_after_start("release x b; release x a")
    == [(:not_the_owner, 3, 2), (:double_release, 4, 3)]
  expect faults_after_start("transfer x b b; release x a")
    == [(:not_the_owner, 3, 2), (:not_the_owner, 4, 3)]
}

test "after a transfer by another, it's the former owner whose use is late" {
  expect faults_after_start("open c; transfer x b c; use x a; use x b")
    == [(:not_the_owner, 4, 2), (:late_use, 5, 4)]
}

test "a closed scope can't act, or be given anything" {
  late = each("acquire y a", "release x a", "transfer x a b", "open c a", "close a")
  expect faults_after_start("close a; {late}") == [(:owner_ended, 4, 3)]
  expect faults_after_start("close b; transfer x a b") == [(:owner_ended, 4, 3)]
}

test "a released resource may release what it owns, but can't acquire more" {
  expect faults_after_start("acquire y x; release x a; release y x") == []
  expect faults_after_start("release x a; acquire y x") == [(:owner_ended, 4, 3)]
}

test "a name that's used again means the new resource" {
  expect faults_after_start("release x a; acquire x b; use x b; release x b") == []
}

test "a trace that can't be understood is refused, and says where" {
  expect faults_after_start("use y a") fails BadTrace { problem: :unknown("y"), .. }
  expect faults_after_start("transfer x a c") fails BadTrace { problem: :unknown("c"), .. }
  expect faults_after_start("open x") fails BadTrace { problem: :in_use("x"), .. }
  expect faults_after_start("acquire a b") fails BadTrace { problem: :in_use("a"), .. }
  expect faults_after_start("open c x") fails BadTrace { problem: :not_a_scope("x"), .. }
  expect faults_after_start("release b a") fails BadTrace { problem: :not_a_resource("b"), .. }

  message = {
    _ = faults_after_start("close x @ a:9")
    ""
  } catch bad {
    "{bad}"
  }

  expect message == `can't audit "x closes at a:9 (event 3)": x is a resource, and not a scope`
}

test "a borrow is in time if it's given back, or its borrower ends first" {
  expect faults_after_start("borrow x b; use x b; give_back x b; release x a; close a") == []
  expect faults_after_start("borrow x b; close b; release x a") == []
  expect faults_after_start("acquire y b; borrow x y; release y b; release x a") == []
}

test "a borrow that ends along with its owner is in time" {
  expect faults_after_start("open c a; borrow x c; close a") == []
  expect faults_after_start("open c b; transfer x a c; borrow x b; close b") == []
}

test "a borrow can't outlive the resource, its scope or the resource that owns it" {
  expect faults_after_start("borrow x b; release x a") == [(:borrow_outlives_owner, 4, 3)]
  expect faults_after_start("borrow x b; close a") == [(:borrow_outlives_owner, 4, 3)]
  expect faults_after_start("acquire y x; borrow y b; release x a")
    == [(:borrow_outlives_owner, 5, 4)]
  expect faults_after_start("open c a; acquire y c; borrow y b; close a")
    == [(:borrow_outlives_owner, 6, 5)]
}

test "a borrow follows the resource to its new owner" {
  expect faults_after_start("open c; borrow x c; transfer x a b; close a; close b")
    == [(:borrow_outlives_owner, 7, 4)]
  expect faults_after_start("open c; borrow x c; close b; transfer x a b")
    == [(:owner_ended, 6, 5), (:borrow_outlives_owner, 6, 4)]
}

test "each borrow is reported once, and can still be given back" {
  expect faults_after_start("acquire y x; borrow y b; release x a; release y x; give_back y b")
    == [(:borrow_outlives_owner, 5, 4)]
  expect faults_after_start("release x a; borrow x b; give_back x b; close a")
    == [(:late_use, 4, 3)]
}

test "giving back ends only the latest of several borrows" {
  expect faults_after_start(
    "borrow x b; borrow x b; borrow x b; give_back x b; use x b; release x a"
  ) == [(:borrow_outlives_owner, 8, 3), (:borrow_outlives_owner, 8, 4)]
}

test "a use after giving back is late, until the next borrow" {
  expect faults_after_start("borrow x b; give_back x b; use x b; borrow x b; use x b")
    == [(:late_use, 5, 4)]
}

test "only what's borrowed can be given back" {
  expect faults_after_start("give_back x b") == [(:not_borrowed, 3, 2)]
  expect faults_after_start("borrow x b; give_back x b; give_back x b") == [(:not_borrowed, 5, 4)]
}

test "each kind of fault has its own title" {
  expect FaultKind.all.map(kind => "{kind.title}") == [
    "double release",
    "late use",
    "borrow outlives its owner",
    "not the owner",
    "not borrowed",
    "owner had ended",
  ]
}

test "each hold needs its own release, even if one owner has them all" {
  expect faults_after_start("retain x b; release x a; close a; use x b; release x b") == []
  expect faults_after_start("retain x a; release x a; use x a; release x a; release x a")
    == [(:double_release, 7, 6)]
}

test "a retain is late, or refused, just when a borrow is" {
  verb = each("retain", "borrow")
  end = each("release x a", "close a", "close b")
  expect faults_after_start("{end}; {verb} x b") == [(:late_use, 4, 3)]
  expect faults_after_start("transfer x a b; {verb} x a") == []
  expect faults_after_start("{verb} y a") fails BadTrace { problem: :unknown("y"), .. }
  expect faults_after_start("{verb} x c") fails BadTrace { problem: :unknown("c"), .. }
  expect faults_after_start("{verb} b a") fails BadTrace { problem: :not_a_resource("b"), .. }
}

test "a late retain takes effect, unless the resource has been released" {
  expect faults_after_start("close a; retain x b; use x b") == [(:late_use, 4, 3)]
  expect faults_after_start("release x a; retain x b; use x b")
    == [(:late_use, 4, 3), (:late_use, 5, 3)]
}

test "one with no hold releases or hands over the newest, whose owner so parts with it" {
  theft = each("release x c", "transfer x c c")
  expect faults_after_start("open c; retain x b; {theft}; use x a; use x b")
    == [(:not_the_owner, 5, 4), (:late_use, 7, 5)]
}

test "one with no hold that has released before is blamed for its own latest release" {
  shared = "retain x a; retain x a; retain x a; release x b"
  expect faults_after_start("{shared}; release x b; release x b; release x a; release x b") == [
    (:not_the_owner, 6, 5),
    (:double_release, 7, 6),
    (:double_release, 8, 7),
    (:double_release, 10, 9),
  ]
  expect faults_after_start("{shared}; transfer x b b")
    == [(:not_the_owner, 6, 5), (:not_the_owner, 7, 4)]
}

test "a use after letting go is late, without another hold or a borrow" {
  expect faults_after_start("retain x b; borrow x a; release x a; use x a") == []
  expect faults_after_start("retain x b; release x a; use x a; retain x a; use x a")
    == [(:late_use, 5, 4)]
}

test "letting go is only a parting if other holds remain" {
  expect faults_after_start("retain x b; release x a; give_back x a") == [(:not_borrowed, 5, 4)]
  expect faults_after_start("release x a; give_back x a") == [(:not_borrowed, 4, 2)]
}

test "a use is late once all the owners have ended, and the newest one's end is the cause" {
  expect faults_after_start("open c; retain x b; close b; use x c; close a; use x c")
    == [(:late_use, 8, 5)]
}

test "a borrow is stranded when the last living owner ends, lets go or hands over to an ended one" {
  borrowed = "open c; retain x b; borrow x c; close b"
  expect faults_after_start(borrowed) == []
  expect faults_after_start("{borrowed}; {each("close a", "release x a")}")
    == [(:borrow_outlives_owner, 7, 5)]
  expect faults_after_start("{borrowed}; transfer x a b")
    == [(:owner_ended, 7, 6), (:borrow_outlives_owner, 7, 5)]
}
