# Notes

## Open questions
- **Is "sharing" a borrow?** SPEC.md speaks of sharing, and then lists five kinds of event, of which
  a borrow is the only one that shares. It's taken to be one. So a resource has one owner at a time,
  a borrow keeps nothing alive, and "that leak" is always a single leak. Several owners at once, as
  with a reference count, can't be recorded.
- **Does releasing a resource release what it holds?** It's taken not to, since the trace says what
  was really released. What's left behind is a root leak.
- **Is a resource leaked if its scope is still open when the trace ends?** It's taken to be still
  validly owned.

## Rules that must always hold
1. Everything that I acquired is in exactly one class: released, still validly owned or leaked.
2. Nothing that an open scope still holds, however indirectly, is called a leak, and nothing else
   that's unreleased is called validly owned.
3. Each leaked resource is listed once: as a root, or under the root that holds it.
4. A ring of resources that only hold each other is reported once, with all of its members.
5. Every double release, late use and borrow that outlives its owner is caught, with the earlier
   event that makes it wrong, and a correct trace gets no complaint.
6. A trace that can't be understood is refused, and never passes as clean.

## Other rules that a user would notice
- Using a living resource without ever having owned or borrowed it isn't a fault, so an inner scope
  can use what an outer one owns. To release it or hand it over, it has to be the owner.
- A released resource may still release what it owns, as a destructor does. Others' borrows of what
  it owns have to be over by its own release.
- A borrow is judged against the resource's direct owner of the moment. If that owner is itself
  leaked, the leak is reported and the borrow isn't.
- A borrow is reported once at most, and not at all if its borrower ends in the same event as its
  owner. Giving a borrow back after it was reported, or after its borrower ended, isn't a fault.
- A scope that's opened inside a closed one is closed from the start.
- A leaked resource keeps its name for as long as it's unreleased.
- A resource that's handed to itself is a ring of one. A ring is leaked even while the scope that
  made it is open.
- Events are numbered from 0. Origins that lost equally many resources are in the order in which
  their first roots were acquired.
