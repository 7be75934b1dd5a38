# whoforgot

Handles, subscriptions and buffers get passed around until nobody is sure who should close them.
This Stet package finds out who forgot. Your test records a *trace* of its code acquiring, sharing,
handing over and releasing resources, and the package audits it. The audit catches double releases,
late uses and borrows that outlive their owners. It also separates the root leaks from what's merely
held by one, so that you know which release to add.

## A first audit
Record what your code does, usually from the fakes that hand out its handles, and pass the events to
`audit`. To try that, make a project and add the package to it:

```sh
stet new first_audit tool empty
cd first_audit
stet add PATH/TO/THIS/FOLDER local/whoforgot
```
Save this program as src/main.stet, and run `stet run src/main.stet`. It prints the text below it.
The other two examples on this page are whole programs too, and run in the same way.

```stet
import local/whoforgot { Trace }

fn main() {
  var trace = Trace.new()
  trace.open("request", at: "serve.stet:10")
  trace.acquire("connection", owner: "request", at: "serve.stet:11")
  trace.acquire("buffer", owner: "connection", at: "net.stet:40")
  trace.close("request", at: "serve.stet:20")

  report = whoforgot.audit(trace.events)
  Console.print("{report}")  // A test would say: expect report.is_clean()
}
```
```text
2 resources: 0 released, 0 still owned, 2 leaked. 0 faults.

1 leak from serve.stet:11, losing 2 resources
  request forgot connection, which it got at serve.stet:11
    left behind when request closes at serve.stet:20 (event 3)
    keeps alive: buffer from net.stet:40, held by connection
```
[demo/main.stet](demo/main.stet) is a longer example, with faults and a ring. To see its report, run
`stet run demo/main.stet` in this package's folder.

A program that audits a trace can be proved and released like any other, even if it says
`must not panic` or `must terminate`. Stet proves again what it relies on from this package, so with
an empty cache, `stet add` and your first `stet prove` or `stet release` take a minute or two each.

## Recording
A resource's *owners* are the scopes and resources that have a *hold* on it. A scope *ends* when
it's closed, and a resource when it's released, which is when its last hold goes. Neither releases
what it owns.

| Call, with `at:` a place in your code | What it records |
|-|-|
| `open(scope)`, `open_inside(scope, parent)` | A scope begins. Several can be open side by side. |
| `close(scope)` | It ends, along with the scopes inside it. |
| `acquire(resource, owner)` | A resource begins, with its first hold. This place is its *origin*. |
| `retain(resource, owner)` | That owner gets a hold on it, even if it has one already. |
| `transfer(resource, owner, to)` | That owner's newest hold is handed over, and dates from now. |
| `borrow(resource, borrower)` | It's lent, until it's given back or the borrower ends. That doesn't keep it alive. |
| `give_back(resource, borrower)` | That borrower's latest borrow of it ends. |
| `use(resource, user)` | It's used. |
| `release(resource, owner)` | That owner's newest hold goes. If no other remains, the resource ends. |

You choose the names, and a name means its latest bearer. It can be used again once that one has
ended. An acquisition may also take the name of an unreleased resource, so a leak that happens twice
is reported twice. If it gives that same name as its owner, the owner is the old resource. The old
one loses nothing but its name, which it never gets back, and is reported under the name that it
had.

`audit` fails with a `BadTrace` if a name is unknown, or a scope's where a resource's is needed or
the reverse. It also fails if an event takes a name whose latest bearer is an open scope, or opens a
scope under one whose latest bearer is an unreleased resource, and for a trace of 2^32 events or
more. It takes any list of `Event`s, so you can also build one from a log.

## The report
A report prints as text, and you can also read its fields. `report.is_clean()` is true if it has no
fault, and no leak that you haven't accepted.

`report.resources` has every resource that was acquired, with its class:
- It's **released** if its last hold has gone, even if that was by the wrong owner or too late.
- It's **owned** if a scope that's still open holds it, directly or through unreleased resources,
  even if another owner forgot its hold. That counts as clean, so close your outermost scope before
  you audit, to have everything accounted for.
- Otherwise it's **leaked**.

A resource's `holds` are those that remain, oldest first. Each has its `owner`, the step at which it
was `given`, and the step at which that `owner_ended`, if it has. The resource's own `owner` is its
*last owner*. That and `received_at` are of its newest hold, or of the last to go.

`report.origins` groups leaks by the origin of their first root, and starts with the origin that
lost the most resources. The leaks that you've [accepted](#accepting-a-known-leak) are left out, and
`report.accepted` groups those in the same way. A leak's `roots` are the resources that are to blame
for it, and its `kind` says why:
- A **forgotten** leak has one root, whose owners have all ended. The `cause` is its last owner's
  end.
- A **ring**'s roots each hold all the others, however indirectly, and no unreleased resource
  outside them holds one. Loops that share a member are one ring. The `cause` is the event that gave
  the newest hold of a member on a member.

A leak's `keeps_alive` is the other leaked resources that its roots hold, which may include loops.
What several leaks hold is listed and counted only under the one whose first root was acquired
first, whichever of them are accepted.

## Faults
A *fault* is an event that was wrong. `report.faults` has each fault's `kind`, its `step`, and the
earlier event that's its `cause`:

| Kind | When | Its cause |
|-|-|-|
| `double_release` | A released resource is released. | The release that ended it |
| | It's released by one that has no hold on it, and has released it before. | That one's latest release |
| `late_use` | A released resource is used, borrowed, retained or handed over. | The release that ended it |
| | A resource is used, borrowed or retained by one that has ended, or after all its owners have. | That one's end, or else its last owner's |
| | It's used by a former owner or borrower that has no hold or borrow now. | The transfer, release or giving back by which that one parted with it |
| `not_the_owner` | It's released or handed over by one that has no hold on it. | The event that gave its newest hold |
| `owner_ended` | One that has ended acquires, hands over or is handed a resource. A closed scope releases one, is closed again or has a scope opened in it. | That end |
| `not_borrowed` | It's given back by one that has no borrow of it. | When that one last parted with it, or else its acquisition |
| `borrow_outlives_owner` | A borrow goes on after the resource or all its owners have ended. | The borrow |

An event gets the first of these that fits, and then a fault for each borrow that it strands. The
audit goes on after a fault, and the event takes effect unless its resource was already released. A
release or a transfer by one that has no hold takes the resource's newest, as a real count would
drop. One *parts with* a resource by giving back a borrow, or by losing a hold to a transfer or a
release. The release that ends the resource doesn't count as parting with it.

## Several owners
Record a `retain` wherever a reference count goes up. Here a view's callback captures the view:

```stet
import local/whoforgot { Trace }

fn main() {
  var trace = Trace.new()
  trace.open("screen", at: "ui.stet:5")
  trace.acquire("view", owner: "screen", at: "ui.stet:6")
  trace.acquire("callback", owner: "view", at: "view.stet:20")
  trace.retain("view", owner: "callback", at: "view.stet:21")
  trace.close("screen", at: "ui.stet:9")

  Console.print("{whoforgot.audit(trace.events)}")
}
```
```text
2 resources: 0 released, 0 still owned, 2 leaked. 0 faults.

1 leak from ui.stet:6, losing 2 resources
  a ring of 2, formed when callback retains view at view.stet:21 (event 3)
    in the ring: view from ui.stet:6, with 2 holds
      screen got a hold at ui.stet:6, and ended without releasing view when screen closes at ui.stet:9 (event 4)
      callback got a hold at view.stet:21
    in the ring: callback from view.stet:20, held by view
```
A leaked resource with several holds gets a line for each, so you see everyone who has to let go.

## Accepting a known leak
If you can't mend a leak, give the place where its root is acquired. Here a library never frees its
logger:

```stet
import local/whoforgot { Trace }

fn main() {
  var trace = Trace.new()
  trace.open("test", at: "app.stet:5")
  trace.acquire("logger", owner: "test", at: "lib.stet:1")
  trace.acquire("buffer", owner: "logger", at: "lib.stet:2")
  trace.close("test", at: "app.stet:9")

  report = whoforgot.audit(trace.events, accepted: ["lib.stet:1"])  // This report is clean.
  Console.print("{report}")
}
```
```text
2 resources: 0 released, 0 still owned, 2 leaked. 0 faults.

1 accepted leak from lib.stet:1, losing 2 resources
```
A leak is *accepted* if every one of its roots was acquired at an accepted place, so a ring needs
the places of all its members. Places match by their exact text, and one that matches nothing or is
given twice does no harm. An accepted leak's resources are still classed as leaked, and a fault is
never accepted.

An accepted leak takes with it what it keeps alive, even a resource of yours that you also forgot to
release. So watch its count to see whether it grows. That count leaves out whatever an earlier leak
holds too, which is counted under the earlier one. Nor is there a fault if another scope goes on
borrowing what it keeps alive, since [only direct owners count](#limits).

## Limits
A trace doesn't always show what you meant, so the audit can miss a mistake or report a false one.

- **Give resources that live at once different names.** A trace can't show that two were meant to
  share one, so it isn't refused, and every later event is taken to be about the newer. If two
  scopes each acquire `c` and then each release it, you get false faults, such as a double release,
  and a false leak once the first scope closes.
- **It's safest never to use a name again,** as with `"socket {serial}"` and not just a file
  descriptor. Otherwise a stale use or release of the old resource counts as one of the new, and may
  go unreported.
- **Record a release after its destructor has run.** A released resource may still release what it
  owns, but using that or handing it over is a fault. So is a borrow, by one of its parts, of it or
  of another part.
- **A use is judged by what the user itself has had.** One that never owned or borrowed a living
  resource gets no fault for using it, so long as neither the user nor all the owners have ended.
  That goes even for an inner scope whose parent has handed it away. One that has parted with it
  gets a late use, even if it still holds it through another resource. Record a borrow to avoid
  that.
- **A borrow is judged by the resource's direct owners.** If a scope closes and leaks a logger,
  another scope can go on borrowing and using the logger's buffer with no fault. If that leak is
  [accepted](#accepting-a-known-leak), the report is clean.
- **A known leak with a borrow inside it is never clean.** If a leaked logger's buffer borrows the
  logger, that borrow outlives its owner, and accepting the leak doesn't remove the fault. To avoid
  that, give the logger to a scope that stays open, such as one for the whole process.

Time and memory grow about linearly with the number of events. A million take about a second. Keep
names and places to a short line, since each fault, leak and hold has its own copy of the events
that it quotes, and they're printed as they are.

## What's proved, and what's tested
These are proved of `audit` itself, for every list of events and of accepted places
([whoforgot.stet](whoforgot.stet)):
- **It always gives an answer.** It ends, and neither it nor the printing of a report can panic. It
  refuses a trace exactly when a name is wrong or the trace is too long, and points to the first
  such event.
- **A leak can't get an acquisition refused.** An acquisition is always allowed if its owner is
  known, no scope has had its name, and the trace isn't too long.
- **Each acquisition is one resource,** with the name, origin, last owner and remaining holds that
  the trace gave it.
- **Each resource is in the right class.** It's released exactly when its last hold goes, which is
  when its releases catch up with its acquisition and retains, whoever makes them. It's owned
  exactly when an open scope holds it, directly or not. The rest are leaked.
- **Each leaked resource is listed once,** as a root or under the earliest leak that holds it. No
  released or owned resource is listed in a leak.
- **Each leak is one forgotten resource or one whole ring,** and has the kind and the cause given
  above. So a ring is reported once, with all its members.
- **Each leak is under its first root's origin.** Among the accepted leaks, and among the others, no
  origin comes twice, and those that lost more resources come first.
- **A leak is accepted exactly when all its roots are from accepted places.** Accepting a place
  never changes a class, a fault, or whether and where a trace is refused.
- **The faults are exactly those of the table above,** in order, each with its cause. Once a
  resource is released, releasing it is always a double release, and using, borrowing, retaining or
  handing it over is always a late use. A borrow always gets a fault if it goes on after the
  resource, or all of the resource's direct owners, have ended.
- **A report is clean exactly when it has no fault and every leak is accepted.** So each leaked
  resource in a clean report is from an accepted place, or is kept alive by one that is.

All of these take a name to mean its latest bearer. If you meant an earlier one, a real fault or
leak can be missed, or a false one reported, as [Limits](#limits) explains.

The proofs judge a report by rules that are written apart from the code:
[src/history.stet](src/history.stet) for names, scopes and holds,
[src/findings.stet](src/findings.stet) for faults, and [src/rules.stet](src/rules.stet) and
[src/harms.stet](src/harms.stet) for the report. They can't show that those files say what this page
does. For that, `audit` is compared with a plain model after each event of generated traces. The
proofs also rely on Stet's standard library, and don't cover running out of memory.

These are only tested:
- The model checks which `problem` a `BadTrace` gives, and the order of an origin's leaks, of the
  resources in a leak and of origins that tie.
- The same traces, and examples, check the printed text and `Report.count`.
- An example checks that each of `Trace`'s calls records its event.
- A script checks that time grows about linearly, for chains, rings, nests of scopes, crowds of
  borrows or faults, leaks under one name, holds on one resource, leaks that share a chain and leaks
  with accepted places, of 100,000 each. It checks their whole reports too. Memory isn't tested.
- Another script checks that an outside user can prove and release a program that audits a trace.

No rule is left to a check at run time.

## Checking the package
`stet prove --thorough` and then `stet test --thorough --scripts` check it from the inside. To try
it as an outside user gets it, run [slow/outside_user.sh](slow/outside_user.sh), which takes up to a
quarter of an hour. It puts three programs in new projects, each with only what `stet add` gives it:
this page's first example, [one that reads a log](slow/audit_log.stet) and
[one that mustn't panic or hang](slow/strict.stet). Each has to be proved and released from an empty
cache, and then print the right text. Run it after a change to src/, or to a new version of Stet.
