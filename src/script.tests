// A short way for tests to write a trace.
import ./events { Action, Event }

// Reads events such as "open a; open b a; acquire file b; transfer file b a". Each has a verb, its
// subject and then who takes part. Its place is what follows an @, or else "here".
pub fn script(text: Str) -> List<Event> { text.split(';').map(line => event_of(line)) }

fn event_of(line: Str) -> Event {
  (sentence, place) = line.cut('@')
  words = sentence.words().list()
  action: Action = match words {
    ["open", _] => :open(none)
    ["open", _, parent] => :open(parent)
    ["close", _] => :close
    ["acquire", _, owner] => :acquire(owner)
    ["transfer", _, giver, heir] => :transfer(giver, heir)
    ["retain", _, owner] => :retain(owner)
    ["borrow", _, borrower] => :borrow(borrower)
    ["give_back", _, borrower] => :give_back(borrower)
    ["use", _, user] => :use(user)
    ["release", _, releaser] => :release(releaser)
    else => panic("not an event: {line}")
  }

  Event { subject: words[1], action, place: (place else "here").trim() }
}
