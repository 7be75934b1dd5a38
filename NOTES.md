# Notes

## Open questions
None.

## Rules that must always hold
1. Everything that I acquired is in exactly one class: released, still validly owned or leaked. That
   goes for a resource whose name was taken, too.
2. Nothing that an open scope still holds, by any path, is called a leak, even if another owner
   forgot its hold. Nothing else that's unreleased is called validly owned.
3. Each leaked resource is listed and counted once: as a root, or under the earliest leak that holds
   it, whichever leaks are accepted.
4. A ring that nothing unreleased outside it holds is reported once, with all of its members. Loops
   that share a member are one ring, and a loop that another leak holds is merely kept alive.
5. Every double release, late use and borrow that outlives its owner is caught, with the earlier
   event that makes it wrong, and a correct trace gets no complaint. An event is about the latest
   bearer of each of its names, whichever one the caller meant.
6. A trace that can't be understood is refused, and never passes as clean.
7. An acquisition is never refused, or a fault, for taking another resource's name.
8. Time stays about linear in the number of events, however often a name is used, however many holds
   a resource has, and however many leaks share what they hold.
9. A resource is released just when its releases catch up with its acquisition and retains, whoever
   makes them.
10. Accepting a place never changes a fault, a refusal or a resource's class.
11. A leak with a root from a place that I didn't accept always keeps the report from being clean.
12. With no accepted places, no leak is accepted, and the text doesn't mention accepting. A call
    needn't give any.
13. A program that imports the package and audits a trace can be proved and released, from an empty
    cache, with no change to the package by its user. That goes for one that says `must not panic`
    or `must terminate`, too.

## Other rules that a user would notice
- A released resource may release what it owns at any later time, even after every scope has closed.
- Handing a resource to its present owner counts as a transfer. So that's where the owner is said to
  have got it, or a ring to have formed.
- A borrow is reported once at most, and not at all if its borrower ends in the same event as its
  last living owner. Giving it back after it was reported, or after its borrower ended, isn't a
  fault.
- A release by one with no hold counts as its release, so its next one is a double release.
- Once a resource is released, a double release is caused by the release that dropped its last hold,
  even if the releaser made an earlier one.
- A retain after all the owners have ended is late, but gives the resource a living owner again.
  Later uses are then in time.
- A resource that holds itself is one of its own living owners. So when its other owners have ended,
  it's a ring of one and not forgotten, and using or borrowing it isn't late.
- A scope that's opened inside a closed one is closed from the start.
- A resource that's handed to itself is a ring of one. A ring is leaked even while the scope that
  made it is open, but one whose members are later released isn't, even if that scope has closed.
- Events are numbered from 0. Origins that lost equally many resources are in the order in which
  their first roots were acquired.
- A place can be the origin of both accepted leaks and others, if it gave the first root of a ring
  that isn't accepted. It's then in both lists, and each counts and ranks only its own leaks.
