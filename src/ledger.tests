// The scope "test" owns the resource "file".
fn with_a_file() -> Ledger {
  var ledger = Ledger.new()
  ledger.open("test", none, 0)
  ledger.acquire("file", ledger.names.find_owner("test"), 1)
  ledger
}

test "a name has to be known, and of the right kind" {
  ledger = with_a_file()
  expect ledger.names.find_owner("tset") fails :unknown("tset")
  expect ledger.names.find_scope("file") fails :not_a_scope("file")
  expect ledger.names.find_resource("test") fails :not_a_resource("test")
}

test "only a resource can take a name whose bearer hasn't ended, and only from a resource" {
  var ledger = with_a_file()
  owner = ledger.names.find_owner("test")
  first = ledger.names.find_resource("file")
  expect ledger.acquire("test", owner, 2) fails :in_use("test")
  expect ledger.open("file", none, 2) fails :in_use("file")

  _ = ledger.release(first, owner, 2)
  expect ledger.names.find_resource("file") == first
  ledger.acquire("file", owner, 3)
  second = ledger.names.find_resource("file")
  expect second != first

  ledger.acquire("file", owner, 4)
  expect ledger.names.find_resource("file") != first
    and ledger.names.find_resource("file") != second
}

// The scopes a and b hold a file: a since events 2 and 4, and b since 3 and 5.
fn with_a_shared_file() -> (Ledger, ResourceId, Owner, Owner) {
  var ledger = Ledger.new()
  ledger.open("a", none, 0)
  ledger.open("b", none, 1)
  (a, b) = (ledger.names.find_owner("a"), ledger.names.find_owner("b"))
  ledger.acquire("file", a, 2)
  file = ledger.names.find_resource("file")
  for nth, owner in [b, a, b] { ledger.retain(file, owner, 3 + nth) }
  (ledger, file, a, b)
}

fn Ledger.times(self, file: ResourceId) -> List<Size> { @holds_on(file).map(hold => hold.since) }

test "a release drops its owner's newest hold, and only the last one ends the resource" {
  (start, file, a, b) = with_a_shared_file()
  var ledger = start
  _ = ledger.release(file, a, 6)
  expect ledger.times(file) == [2, 3, 5]
  _ = ledger.release(file, b, 7)
  expect ledger.times(file) == [2, 3]
  _ = ledger.release(file, a, 8)
  expect ledger.is_owner(file, b) and not ledger.is_owner(file, a)
  expect ledger.end_of(:resource(file)) is none
  _ = ledger.release(file, b, 9)
  expect ledger.times(file) == [] and ledger.end_of(:resource(file)) == 9
}

test "a transfer makes the giver's newest hold the resource's newest" {
  (start, file, a, b) = with_a_shared_file()
  var ledger = start
  _ = ledger.transfer(file, a, b, 6)
  expect ledger.times(file) == [2, 3, 5, 6]
  _ = ledger.transfer(file, b, a, 7)
  expect ledger.times(file) == [2, 3, 5, 7]
  expect ledger.holds_on(file).map(hold => hold.owner) == [a, b, b, a]
}

test "a resource is orphaned once each owner has ended or let go" {
  (start, file, a, _) = with_a_shared_file()
  var ledger = start
  _ = ledger.close(ledger.names.find_scope("b"), 6)
  for now in 7..=8 {
    expect ledger.orphaned_at(file) is none
    _ = ledger.release(file, a, now)
  }

  expect ledger.orphaned_at(file) == 6
}

test "a new hold is looked at, even if it takes the place of holds whose owners had ended" {
  (start, file, a, b) = with_a_shared_file()
  var ledger = start
  _ = ledger.close(ledger.names.find_scope("a"), 6)
  _ = ledger.close(ledger.names.find_scope("b"), 7)
  expect ledger.orphaned_at(file) == 7

  for now in 8..=9 { _ = ledger.release(file, b, now) }
  ledger.open("c", none, 10)
  ledger.retain(file, ledger.names.find_owner("c"), 11)
  ledger.retain(file, a, 12)
  expect ledger.orphaned_at(file) is none
}
