// A user's program, for outside_user.sh to release. It audits a log from standard input, so nothing
// is known of its events or its accepted places when it's proved.
//
// A line is "accept PLACE", or else a place, a verb, its subject and then who takes part.
import io
import whoforgot { Action, Event }

data BadLine { line: Text }

fn event_of(line: Str) -> Event {
  words = line.words().list()
  action: Action = match words {
    [_, "open", _] => :open(none)
    [_, "open", _, parent] => :open(parent)
    [_, "close", _] => :close
    [_, "acquire", _, owner] => :acquire(owner)
    [_, "transfer", _, giver, heir] => :transfer(giver, heir)
    [_, "retain", _, owner] => :retain(owner)
    [_, "borrow", _, borrower] => :borrow(borrower)
    [_, "give_back", _, borrower] => :give_back(borrower)
    [_, "use", _, user] => :use(user)
    [_, "release", _, releaser] => :release(releaser)
    else => fail BadLine { line }
  }

  Event { subject: words[2], action, place: words[0] }
}

fn main() -> u8 {
  log = io.read_stdin().utf8_lossy()
  var events = List<Event>(), accepted = List<Str>()
  for line in log.lines() {
    if line.strip_prefix("accept ") is some(place) {
      accepted.push(place)
    } else {
      events.push(event_of(line))
    }
  }

  report = whoforgot.audit(events, accepted) catch refusal {
    Console.print("{refusal}")
    return 2
  }

  Console.print("{report}")
  Console.print(if report.is_clean() { "clean" } else { "not clean" })
  0
}
