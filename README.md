# whoforgot

A Stet package that audits a trace of acquiring, sharing, handing over and releasing resources. It
catches double releases, late uses and borrows that outlive their owners, and it separates the root
leaks from what's merely held by one.

Add it to your project with `stet add PATH/TO/THIS/FOLDER local/whoforgot`. Then record what your
code does, usually from the fakes that hand out its handles, and audit the trace:

```stet
import local/whoforgot { Trace }

fn main() {
  var trace = Trace.new()
  trace.open("request", at: "serve.stet:10")
  trace.acquire("connection", owner: "request", at: "serve.stet:11")
  trace.acquire("buffer", owner: "connection", at: "net.stet:40")
  trace.close("request", at: "serve.stet:20")

  report = whoforgot.audit(trace.events)
  Console.print("{report}")  // A test would say: expect report.is_clean()
}
```
```text
2 resources: 0 released, 0 still owned, 2 leaked. 0 faults.

1 leak from serve.stet:11, losing 2 resources
  request forgot connection, which it got at serve.stet:11
    left behind when request closes at serve.stet:20 (event 3)
    keeps alive: buffer from net.stet:40, held by connection
```
[demo/main.stet](demo/main.stet) is a longer example, with faults and a ring.

## Recording
A resource has one owner at a time, which is a scope or another resource. A scope *ends* when it's
closed, and a resource when it's released. Neither releases what it owns.

| Call, with `at:` a place in your code | What it records |
|-|-|
| `open(scope)`, `open_inside(scope, parent)` | A scope begins. Several can be open side by side. |
| `close(scope)` | It ends, along with the scopes inside it. |
| `acquire(resource, owner)` | A resource begins. This place is its *origin*. |
| `transfer(resource, owner, to)` | It's handed over. |
| `borrow(resource, borrower)` | It's shared, until it's given back or the borrower ends. That doesn't keep it alive. |
| `give_back(resource, borrower)` | That borrower's latest borrow of it ends. |
| `use(resource, user)` | It's used. |
| `release(resource, owner)` | It ends. |

You choose the names, and a name means its latest bearer. It can be used again once that one has
ended. An acquisition may also take the name of an unreleased resource, so a leak that happens twice
is reported twice. If it gives that same name as its owner, the owner is the old resource. The old
one loses nothing but its name, which it never gets back, and is reported under the name that it
had.

`audit` fails with a `BadTrace` if a name is unknown, or a scope's where a resource's is needed or
the reverse. It also fails if an event takes a name whose latest bearer is an open scope, or opens a
scope under one whose latest bearer is an unreleased resource, and for a trace of 2^32 events or
more. It takes any list of `Event`s, so you can also build one from a log.

- **Give resources that live at once different names.** A trace can't show that two were meant to
  share one, so it isn't refused, and every later event is taken to be about the newer. If two
  scopes each acquire `c` and then each release it, you get false faults, such as a double release,
  and a false leak once the first scope closes.
- **It's safest never to use a name again,** as with `"socket {serial}"` and not just a file
  descriptor. Otherwise a stale use or release of the old resource counts as one of the new, and may
  go unreported.
- **Record a release after its destructor has run.** A released resource may still release what it
  owns, but using that or handing it over is a fault. So is a borrow, by one of its parts, of it or
  of another part.

## The report
`report.resources` has every resource that was acquired, with its class:
- **released**, even if by the wrong owner or too late.
- **owned**, if a scope that's still open holds it, directly or through unreleased resources. That
  counts as clean, so close your outermost scope before you audit, to have everything accounted for.
- **leaked**, otherwise.

`report.origins` groups the leaks by the origin of their first root, and starts with the origin that
lost the most resources. A leak's `roots` are one resource whose owner ended without releasing it,
or all the members of a ring. Its `keeps_alive` is everything else that they hold.

`report.faults` has each fault's `kind`, its `step`, and the earlier event that's its `cause`:

| Kind | When | Its cause |
|-|-|-|
| `double_release` | A released resource is released. | The first release |
| `late_use` | A released resource is used, borrowed or handed over. | The release |
| | A resource is used or borrowed by one that has ended, or after its owner has. | That end |
| | It's used by a former owner or borrower that doesn't have it again. | The transfer or giving back |
| `not_the_owner` | It's released or handed over by anyone but its owner. | The event that gave it to its owner |
| `owner_ended` | One that has ended acquires, hands over or is handed a resource. A closed scope releases one, is closed again or has a scope opened in it. | That end |
| `not_borrowed` | It's given back by one that has no borrow of it. | When that one last parted with it, or else its acquisition |
| `borrow_outlives_owner` | A borrow goes on after the resource or its owner has ended. | The borrow |

An event gets the first of these that fits, and then a fault for each borrow that it strands. The
audit goes on after a fault, and the event takes effect unless its resource was already released.

Time and memory grow about linearly with the number of events. A million take about a second. Keep
names and places to a short line, since each fault and leak has its own copy of the events that it
quotes, and they're printed as they are.

## What's proved, and what's tested
These are proved of `audit` itself, for every list of events ([whoforgot.stet](whoforgot.stet)):
- **It gives an answer.** It ends, and neither it nor the printing of a report can panic. It fails
  just if a name is wrong or the trace is too long, and then points to the first such event.
- **A leak can't get an acquisition refused.** In a trace that isn't too long, one is never refused
  if its owner is known and no scope has had its name. That's proved apart from the rule for names.
- **Each acquisition is one resource,** with the name, origin and last owner that the trace gave it.
  It's called released just if the trace releases it, and owned just if an open scope holds it,
  however indirectly. The rest are leaked.
- **Each leaked resource is listed once,** and nothing else is listed. Every leak has a root, and
  lists exactly what that root holds. So a ring is reported once, and whole.
- **A leak is called a ring just if it is one.** Otherwise it has a single root, whose owner ended.
  Its cause is that end, or else the last event that handed over one of the ring's members.
- **Each leak is under its first root's origin.** No origin comes twice, and they're in order of how
  many resources they lost.
- **The faults are exactly those of the table above,** in order, each with its cause. So a correct
  trace gets none. It's also proved, without that table, that a second release is always a double
  release, that using, borrowing or handing over what's released is always a late use, and that a
  borrow that goes on after its resource or that one's direct owner has ended always gets a fault.
- **A report is clean just if** it has no fault and no resource is leaked.

The proofs judge a report by what the trace means, which is written down apart from the code:
[src/history.stet](src/history.stet) for names, scopes and owners,
[src/findings.stet](src/findings.stet) for faults, and [src/rules.stet](src/rules.stet) and
[src/harms.stet](src/harms.stet) for the report. There, a name means its latest bearer. The
proofs can't show that those files say what this page does. For that, `audit` is compared with a
plain model after each event of generated traces. The proofs also rely on Stet's standard library,
and don't cover running out of memory.

These are only tested:
- Against that model: which `problem` a `BadTrace` gives, and the order of an origin's leaks, of the
  resources in a leak and of origins that tie.
- On the same traces, and by examples: the printed text, and `Report.count`.
- By an example: that each of `Trace`'s calls records its event.
- By a script: that time grows about linearly, for chains, rings, nests of scopes, crowds of borrows
  or faults and leaks under one name, of 100,000 each. It checks their whole reports too. Memory
  isn't tested.

No rule is left to a check at run time.
