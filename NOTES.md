# Notes

## Rules that must always hold
1. Everything that I acquired is in exactly one class, even if its name was taken. It's released
   just when its releases catch up with its acquisition and retains, whoever makes them. It's still
   validly owned just when an open scope holds it, by any path, even if another owner forgot its
   hold. Otherwise it's leaked.
2. Each leaked resource is listed and counted once, whichever leaks are accepted: as a root, or
   under the earliest leak that holds it. So a ring that nothing unreleased outside it holds is one
   leak, with all of its members. Loops that share a member are one ring, and a loop that another
   leak holds is merely kept alive.
3. Every double release, late use and borrow that outlives its owner is caught, with the earlier
   event that makes it wrong, and a correct trace gets no complaint. An event is about the latest
   bearer of each of its names, whichever one the caller meant.
4. A trace that can't be understood is refused, and never passes as clean. But an acquisition is
   never refused, or a fault, for taking another resource's name.
5. Accepting a place never changes a fault, a refusal or a resource's class, and a leak with a root
   from a place that I didn't accept always keeps the report from being clean. With no accepted
   places, no leak is accepted, and the text doesn't mention accepting.
6. Time stays about linear in the number of events, however often a name is used, however many holds
   a resource has, and however many leaks share what they hold.
7. A program that imports the package and audits a trace can be proved and released, from an empty
   cache, with no change to the package by its user. That goes for one that says `must not panic`
   or `must terminate`, too.

## Other rules that a user would notice
- There's no deadline for a released resource to release what it owns. It may do so even after every
  scope has closed.
- Handing a resource to its present owner counts as a transfer. So that's where the owner is said to
  have got it, or a ring to have formed.
- A borrow is reported once at most, and not at all if its borrower ends in the same event as its
  last living owner. Giving it back after it was reported, or after its borrower ended, isn't a
  fault.
- A retain after all the owners have ended is late, but gives the resource a living owner again.
  Later uses are then in time.
- A resource that retains itself, or is handed to itself, is one of its own living owners. So once
  it has no other, it's a ring of one and not forgotten, and using or borrowing it isn't late.
- A scope that's opened inside a closed one is closed from the start.
- A ring is leaked even while the scope that made it is open, but one whose members are later
  released isn't, even if that scope has closed.
- Events are numbered from 0. Origins that lost equally many resources are in the order in which
  their first roots were acquired.
- A place can be the origin of both accepted leaks and others, if it gave the first root of a ring
  that isn't accepted. It's then in both lists, and each counts and ranks only its own leaks.
