# Notes

## Open questions
None.

## Rules that must always hold
1. Everything that I acquired is in exactly one class: released, still validly owned or leaked. That
   goes for a resource whose name was taken, too.
2. Nothing that an open scope still holds, however indirectly, is called a leak, and nothing else
   that's unreleased is called validly owned.
3. Each leaked resource is listed once: as a root, or under the root that holds it.
4. A ring of resources that only hold each other is reported once, with all of its members.
5. Every double release, late use and borrow that outlives its owner is caught, with the earlier
   event that makes it wrong, and a correct trace gets no complaint. An event is about the latest
   bearer of each of its names, whichever one the caller meant.
6. A trace that can't be understood is refused, and never passes as clean.
7. An acquisition is never refused, or a fault, for taking another resource's name.
8. Time stays about linear in the number of events, however often a name is used.

## Other rules that a user would notice
- Using a living resource without ever having owned or borrowed it isn't a fault, so an inner scope
  can use what an outer one owns. To release it or hand it over, it has to be the owner.
- A borrow or a use is judged by the resource's direct owner of the moment. If a scope closes and
  leaks a connection, a borrow or use of the connection's buffer gets no fault.
- A released resource may release what it owns at any later time, even after every scope has closed.
- Handing a resource to its present owner counts as a transfer. So that's where the owner is said to
  have got it, or a ring to have formed.
- A borrow is reported once at most, and not at all if its borrower ends in the same event as its
  owner. Giving a borrow back after it was reported, or after its borrower ended, isn't a fault.
- A scope that's opened inside a closed one is closed from the start.
- A resource that's handed to itself is a ring of one. A ring is leaked even while the scope that
  made it is open, but one whose members are later released isn't, even if that scope has closed.
- Events are numbered from 0. Origins that lost equally many resources are in the order in which
  their first roots were acquired.
