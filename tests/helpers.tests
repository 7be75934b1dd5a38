// What the example tests share: a short way to write a trace, and short forms of a report's parts.
import whoforgot { Action, Class, Event, FaultKind, LeakKind, Origin, Report, Resource, audit }

// The start of README.md's first example.
pub const request = "open request @ serve.stet:10; acquire connection request @ serve.stet:11; "
  + "acquire buffer connection @ net.stet:40"

// A view whose callback captures it, while the scope s still holds it too.
pub const captured_view =
  "open s; acquire view s @ lib:1; acquire callback view @ app:1; retain view callback"

// Reads events such as "open a; open b a; acquire file b; transfer file b a". Each has a verb, its
// subject and then who takes part. Its place is what follows an @, or else "here".
pub fn script(text: Str) -> List<Event> { text.split(';').map(line => event_of(line)) }

fn event_of(line: Str) -> Event {
  (sentence, place) = line.cut('@')
  words = sentence.words().list()
  action: Action = match words {
    ["open", _] => :open(none)
    ["open", _, parent] => :open(parent)
    ["close", _] => :close
    ["acquire", _, owner] => :acquire(owner)
    ["transfer", _, giver, heir] => :transfer(giver, heir)
    ["retain", _, owner] => :retain(owner)
    ["borrow", _, borrower] => :borrow(borrower)
    ["give_back", _, borrower] => :give_back(borrower)
    ["use", _, user] => :use(user)
    ["release", _, releaser] => :release(releaser)
    else => panic("not an event: {line}")
  }

  Event { subject: words[1], action, place: (place else "here").trim() }
}

pub fn report_of(text: Str, accepted: [Str] = []) -> Report { audit(script(text), accepted) }

// As report_of, but each event's place is p: and its index.
pub fn numbered_report_of(text: Str) -> Report {
  var trace = script(text)
  for at in 0..trace.size { trace[at].place = "p:{at}" }
  audit(trace)
}

pub fn classes_of(report: Report) -> List<Class> {
  report.resources.map(resource => resource.class)
}

// Returns each fault's kind, its index and its cause's index.
pub fn faults_of(report: Report) -> List<(FaultKind, Size, Size)> {
  report.faults.map(fault => (fault.kind, fault.step.index, fault.cause.index))
}

// Three events come before those that are given: the scopes a and b open, and then a acquires the
// resource x.
pub fn faults_after_start(text: Str) -> List<(FaultKind, Size, Size)> {
  faults_of(report_of("open a; open b; acquire x a; {text}"))
}

// Returns the first resource's holds: each one's owner, the event that gave it and the owner's end.
pub fn holds_of(report: Report) -> List<(Text, Size, Size?)> {
  report.resources[0].holds.map(hold => (hold.owner, hold.given.index, hold.owner_ended?.index))
}

// Returns each leak's kind, its roots, what they keep alive and the index of its cause.
pub fn leaks_in(origins: [Origin]) -> List<(LeakKind, Text, Text, Size)> {
  origins
    .flat_map(origin => origin.leaks)
    .map(leak => (leak.kind, labels(leak.roots), labels(leak.keeps_alive), leak.cause.index))
}

// Names can be used again, so x#2 is the resource called x that event 2 acquired.
fn labels(resources: [Resource]) -> Text {
  resources.map(resource => "{resource.name}#{resource.acquired}").join(" ")
}

// Returns each origin's place, the first roots of its leaks, and how many resources it lost.
pub fn outline(origins: [Origin]) -> List<(Text, List<Size>, Int)> {
  origins.map(origin => {
    (origin.place, origin.leaks.map(leak => leak.roots[0].acquired), origin.lost_count())
  })
}
