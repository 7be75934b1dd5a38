// A program that uses the package. It records a session of a careless chat server, and prints the
// audit. In a real test, these calls would be in the fakes that hand out sockets and buffers.
import whoforgot { Trace }

// A guest who's kicked out takes an early return, and nobody closes the connection.
fn serve(edit trace: Trace, guest: Str, is_kicked: Bool) {
  connection = "{guest}'s connection"
  buffer = "{guest}'s buffer"
  trace.open_inside("request", parent: "server", at: "chat.stet:10")
  trace.acquire(connection, owner: "request", at: "chat.stet:11")
  trace.acquire(buffer, owner: connection, at: "net.stet:40")
  trace.borrow("log", borrower: "request", at: "chat.stet:12")
  trace.use("log", user: "request", at: "chat.stet:13")
  if not is_kicked {
    trace.release(buffer, owner: connection, at: "net.stet:55")
    trace.release(connection, owner: "request", at: "chat.stet:19")
  }

  trace.close("request", at: "chat.stet:20")
}

// The room owns a subscription, whose callback then captures the room.
fn make_room(edit trace: Trace) {
  trace.acquire("room", owner: "server", at: "room.stet:5")
  trace.acquire("history", owner: "room", at: "room.stet:6")
  trace.acquire("subscription", owner: "room", at: "room.stet:7")
  trace.transfer("room", owner: "server", to: "subscription", at: "room.stet:8")
}

// The log is closed under a background task, and then closed again.
fn shut_down(edit trace: Trace) {
  trace.open_inside("flusher", parent: "server", at: "log.stet:30")
  trace.borrow("log", borrower: "flusher", at: "log.stet:31")
  trace.release("log", owner: "server", at: "main.stet:21")
  trace.use("log", user: "flusher", at: "log.stet:34")
  trace.release("log", owner: "flusher", at: "log.stet:36")
  trace.close("server", at: "main.stet:22")
}

fn main() {
  var trace = Trace.new()
  trace.open("server", at: "main.stet:3")
  trace.acquire("log", owner: "server", at: "main.stet:4")
  make_room(edit trace)
  serve(edit trace, "ann", is_kicked: false)
  serve(edit trace, "bo", is_kicked: true)
  serve(edit trace, "cy", is_kicked: true)
  shut_down(edit trace)

  Console.print("{whoforgot.audit(trace.events)}")
}
