import system { FakeLog, FakeStdout }

const expected = """
  10 resources: 3 released, 0 still owned, 7 leaked. 3 faults.

  borrow outlives its owner: server releases log at main.stet:21 (event 28)
    after flusher borrows log at log.stet:31 (event 27)

  late use: flusher uses log at log.stet:34 (event 29)
    after server releases log at main.stet:21 (event 28)

  double release: flusher releases log at log.stet:36 (event 30)
    after server releases log at main.stet:21 (event 28)

  2 leaks from chat.stet:11, losing 4 resources
    request forgot bo's connection, which it got at chat.stet:11
      left behind when request closes at chat.stet:20 (event 19)
      keeps alive: bo's buffer from net.stet:40, held by bo's connection
    request forgot cy's connection, which it got at chat.stet:11
      left behind when request closes at chat.stet:20 (event 25)
      keeps alive: cy's buffer from net.stet:40, held by cy's connection

  1 leak from room.stet:5, losing 3 resources
    a ring of 2, formed when server hands room to subscription at room.stet:8 (event 5)
      in the ring: room from room.stet:5, held by subscription
      in the ring: subscription from room.stet:7, held by room
      keeps alive: history from room.stet:6, held by room
  """

test "the demo prints its faults, its forgotten connections and its ring" {
  var stdout = FakeStdout.new()
  code = with Console = edit stdout, Log = FakeLog.new() { main() }
  expect code == 0
  expect stdout.out.utf8_lossy() == "{expected}\n"
}
