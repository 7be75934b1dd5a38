# Notes

## Open questions
- **Is "sharing" a borrow?** SPEC.md speaks of sharing, and then lists five kinds of event, of which
  a borrow is the only one that shares. It's taken to be one. So a resource has one owner at a time,
  a borrow keeps nothing alive, and "that leak" is always a single leak. Several owners at once, as
  with a reference count, can't be recorded.
- **Does releasing a resource release what it holds?** It's taken not to, since the trace says what
  was really released. What's left behind is a root leak.
- **Is a resource leaked if its scope is still open when the trace ends?** It's taken to be still
  validly owned.

## Rules that must always hold
1. Everything that I acquired is in exactly one class: released, still validly owned or leaked.
2. Nothing that an open scope still holds, however indirectly, is called a leak, and nothing else
   that's unreleased is called validly owned.
3. Each leaked resource is listed once: as a root, or under the root that holds it.
4. A ring of resources that only hold each other is reported once, with all of its members.
5. Every double release, late use and borrow that outlives its owner is caught, with the earlier
   event that makes it wrong, and a correct trace gets no complaint.
6. A trace that can't be understood is refused, and never passes as clean.
