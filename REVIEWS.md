# Reviews
The second review's bug has since been fixed. The owner has decided that each case that either
review raised stands as it is, so none is open.

## 2027-01-06, at ee66ad4: no bug found

### What was tried
All through callers that aren't committed:
- The ticket's six cases, and an empty trace.
- 30,000 random traces with accepted places, against a new model written in Python. They had reused
  names, ties, rings and shared resources, and places that were empty, repeated, or different only
  by case, a space, a suffix or their Unicode form. The whole text, both lists of leaks, `is_clean`
  and the refused event agreed, apart from the one cause under "README.md's wording" below.
- 15 large shapes of up to a million events: a million accepted places, one given a million times,
  a random web of holds, a hub, a ring with all but one place accepted, deep scopes, and holds
  dropped or handed over in several orders. None took over 1.4 seconds to audit and print.
- Calls as they were before the ticket, including `audit` passed as a function. They still work.

### For the owner to decide
Each was seen, and follows a rule that you gave or that NOTES.md records, but could hurt a user.

1. **An accepted leak can grow while its count stays the same.** Open s; s acquires file at app:1;
   s acquires log at lib:1; log acquires buf; file retains buf; close s. Accept lib:1. The text ends
   "1 accepted leak from lib:1, losing 1 resource", though log holds buf too. It's the same if the
   earlier leak is accepted. This ticket asks that an accepted leak count all it holds, which gives
   2. The last one asks that a shared resource count only under the earliest leak, which gives 1.
   This is the open question in NOTES.md.
2. **An accepted leak can hide your own mistake.** Open s; s acquires log at lib:1; s acquires file
   at app:1; log retains file; close s. Accept lib:1. The report is clean, and its text doesn't name
   file, though s forgot its own hold on it. A ring of your own is hidden in the same way once log
   retains a member. The ticket asks for this, but should a forgotten hold still show?
3. **A borrow of an accepted leak's part goes unreported.** Open s; open t; s acquires log at lib:1;
   log acquires buf; t borrows buf; close s; t uses buf. Only direct owners count, so there's no
   fault. The leak used to be the warning, and with lib:1 accepted the report is clean.
4. **A name that's used again can hide a fault or invent one.** Open s; s acquires fd; s releases
   fd; s acquires a new fd; s releases the old fd again; close s. The report is clean, despite a
   double release and a leak. Two scopes that each acquire c, then each release it, get two false
   faults, and a false leak when the first closes. You settled this, and README.md warns of it.
5. **A caller that takes a whole report apart no longer compiles.** The pattern
   `Report { resources, faults, origins } = audit(events)` now needs `accepted` or `..`. That comes
   with any new field. Building a `Report` from those three fields still works.

### README.md's wording
Open s; s acquires x; s releases x; s gives back x. The `not_borrowed` fault's cause is the
acquisition, though README.md's table reads as if it were the release. The program is right: by the
ticket on several owners, a release is a parting only while other holds remain.

## 2027-01-07, at 44e636a: one bug, and no wrong report

### Bug: a program that calls `audit` can't be released
- **Input.** In an empty folder, run `stet new . tool`, and empty src/ and test/. Add this package
  with README.md's `stet add` command, and save README.md's first example as src/main.stet. Commit,
  and run `stet release`.
- **The right answer.** It's released. SPEC.md asks for a package that other programs import, and
  this is README.md's own example, which has no claim or `must` line of its own.
- **What happened.** With Stet 55 and an empty cache, it exits with 1 after nearly two minutes, and
  builds nothing. `stet prove` fails on the same two claims, with or without `--thorough`.

  ```text
  release: FAILED: 2 claims aren't proved (deps/local.whoforgot/src/leaks.stet:73, deps/local.whoforgot/src/proofs/leaks.stet:145).
  ```
- **How far it goes.** That program still runs and builds, and `stet prove deps` passes in a caller.
  A program is released if only its tests call `audit`, or if it only records a `Trace`. This
  package's own release passes, and so does demo/main.stet's, so nothing here shows the failure.
  It's older than the last two tickets: the package at 1b3a9b8 fails too, on two other claims. I
  didn't work out whether the package or the toolchain is at fault.

### What was tried
All from separate projects that got the package by `stet add`, and that aren't committed:
- README.md's three examples, whose text matched exactly. Also events built by hand, each kind of
  wrong name, empty and odd names, and 100 tasks recording into one trace.
- 20,000 simulated programs with real reference counts and destructors, some of which forgot
  releases or made cycles. Each got the classes and roots that its heap had, and no fault. One stale
  release, use, borrow or retain was then planted in 18,686 of them. It was always the only fault,
  with the right cause, and accepting every place never hid it.
- 5,000 pairs of programs interleaved, 5,000 programs nested in another scope, and 3,510 run twice
  under the same names. Each kept the leaks that it had alone.
- 13 large shapes, each at two sizes, of up to a million events. They had grids of borrows and
  holds, 1,000 resources that all hold each other, one huge origin among 500,000 small ones, and
  long names that differ only in the middle. Time and memory grew about linearly. A million events
  took 0.2 to 2.1 seconds to audit and print, and 0.25 to 1.8 GB with the caller's input.

### For the owner to decide
Each was seen, and follows a rule that you gave or that README.md or NOTES.md records.

1. **A known leak with a borrow inside it can never give a clean report.** Open s; s acquires log at
   lib:1; log acquires buf at lib:2; buf borrows log; close s. Accept lib:1 and lib:2. The leak is
   accepted, but the close is a borrow that outlives its owner, just because the leaked buf never
   ends. So a library's logger with a pointer back to it still spoils every report. Your rule that
   accepting never changes a fault requires this.
2. **A stale use from an inner scope is missed.** Open s; open t; open i inside s; s acquires buf;
   s hands buf to t; i uses buf. The report is clean, since i never had buf. The same use by s is
   a late use.
3. **A valid use can be called late.** Open s; s acquires conn; conn acquires buf; s uses buf;
   s borrows buf; s gives back buf; s uses buf. The first use is fine and the second is late, though
   s holds buf through conn all along. So is s's use of a buffer that it has handed to its own conn.
4. **A scope that's left open hides a forgotten hold.** Open s; open r inside s; r acquires file;
   s retains file; close r. The report is clean, though r ended without releasing file. You settled
   this, and README.md says to close the outermost scope.
5. **A long place is costly.** If one close with a 4 KB place, such as a stack trace, leaves 100,000
   leaks behind, the audit takes 2.1 GB and its text is 409 MB. README.md says to keep places short.
