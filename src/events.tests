test "a trace keeps each kind of event in order, with its names and its place" {
  var trace = Trace.new()
  trace.open("test", at: "a:1")
  trace.open_inside("request", parent: "test", at: "a:2")
  trace.acquire("file", owner: "request", at: "a:3")
  trace.transfer("file", owner: "request", to: "test", at: "a:4")
  trace.borrow("file", borrower: "request", at: "a:5")
  trace.use("file", user: "request", at: "a:6")
  trace.give_back("file", borrower: "request", at: "a:7")
  trace.release("file", owner: "test", at: "a:8")
  trace.close("test", at: "a:9")
  trace.retain("file", owner: "request", at: "a:10")

  expect trace.events.map(event => "{event}") == [
    "test opens at a:1",
    "request opens inside test at a:2",
    "request acquires file at a:3",
    "request hands file to test at a:4",
    "request borrows file at a:5",
    "request uses file at a:6",
    "request gives back file at a:7",
    "test releases file at a:8",
    "test closes at a:9",
    "request retains file at a:10",
  ]
}
