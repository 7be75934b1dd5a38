# Reviews

## 2027-01-06, at ee66ad4: no bug found

### What was tried
All through callers that aren't committed:
- The ticket's six cases, and an empty trace.
- 30,000 random traces with accepted places, against a new model written in Python. They had reused
  names, ties, rings and shared resources, and places that were empty, repeated, or different only
  by case, a space, a suffix or their Unicode form. The whole text, both lists of leaks, `is_clean`
  and the refused event agreed, apart from the one cause under "README.md's wording" below.
- 15 large shapes of up to a million events: a million accepted places, one given a million times,
  a random web of holds, a hub, a ring with all but one place accepted, deep scopes, and holds
  dropped or handed over in several orders. None took over 1.4 seconds to audit and print.
- Calls as they were before the ticket, including `audit` passed as a function. They still work.

### For the owner to decide
Each was seen, and follows a rule that you gave or that NOTES.md records, but could hurt a user.

1. **An accepted leak can grow while its count stays the same.** Open s; s acquires file at app:1;
   s acquires log at lib:1; log acquires buf; file retains buf; close s. Accept lib:1. The text ends
   "1 accepted leak from lib:1, losing 1 resource", though log holds buf too. It's the same if the
   earlier leak is accepted. This ticket asks that an accepted leak count all it holds, which gives
   2. The last one asks that a shared resource count only under the earliest leak, which gives 1.
   This is the open question in NOTES.md.
2. **An accepted leak can hide your own mistake.** Open s; s acquires log at lib:1; s acquires file
   at app:1; log retains file; close s. Accept lib:1. The report is clean, and its text doesn't name
   file, though s forgot its own hold on it. A ring of your own is hidden in the same way once log
   retains a member. The ticket asks for this, but should a forgotten hold still show?
3. **A borrow of an accepted leak's part goes unreported.** Open s; open t; s acquires log at lib:1;
   log acquires buf; t borrows buf; close s; t uses buf. Only direct owners count, so there's no
   fault. The leak used to be the warning, and with lib:1 accepted the report is clean.
4. **A name that's used again can hide a fault or invent one.** Open s; s acquires fd; s releases
   fd; s acquires a new fd; s releases the old fd again; close s. The report is clean, despite a
   double release and a leak. Two scopes that each acquire c, then each release it, get two false
   faults, and a false leak when the first closes. You settled this, and README.md warns of it.
5. **A caller that takes a whole report apart no longer compiles.** The pattern
   `Report { resources, faults, origins } = audit(events)` now needs `accepted` or `..`. That comes
   with any new field. Building a `Report` from those three fields still works.

### README.md's wording
Open s; s acquires x; s releases x; s gives back x. The `not_borrowed` fault's cause is the
acquisition, though README.md's table reads as if it were the release. The program is right: by the
ticket on several owners, a release is a parting only while other holds remain.
