# Notes

## Rules that must always hold
1. Firmware is blamed only after the same test fails on two sets that share no equipment.
2. A component is withdrawn only after replacing it alone turned the same test's failure into a pass
   three times, and the failure returned each time.
3. No component is assigned to two running tests.
4. Withdrawn equipment is never handed out, and the results that depended on it are requeued. A run
   is discarded only for a withdrawn component that it used.
5. A result is its operator's own, and is recorded against the equipment that was really used. A run
   is claimed in their name, on the models that its test names, and isn't altered. Only they report
   it, and the report is never lost or rewritten. Only they substitute a part, in a `first_run` or an
   `exchange_all` alone, and that makes a new run, so the old id can't be reported.
6. No run starts for a shelved build or with a parked part, whether by a claim or by a substitution.
7. A test keeps the name, firmware and models that it was queued with, and a component its kind and
   model.
8. A test is never `passed` while it owes a pass with a model.
9. A build is never `passed` while a test of it is unfinished, faulty or unsettled, or rests on
   withdrawn equipment, even for a moment. Abandoning a run accuses nothing, but leaves its test
   unsettled until it's cleared.
10. A suite or a substitution happens whole or not at all, so one that's refused changes nothing.
11. Later tests in line can't keep a test waiting by taking turns with its equipment.

## Other rules

### Verdicts
- The bench is equipment. Two sets on one bench share it, so a lab with one bench can never blame
  firmware.
- "The same test" is one entry in the queue. Queueing a name again, even within a suite, makes a test
  of its own, with no evidence.
- A test is only cleared by tests that were queued after it, whenever they ran. Happening to run on
  its models doesn't count as naming them.
- A canceled test "has ever failed" even if that failure is discarded.

### Withdrawals
- A component that has passed a test isn't withdrawn on that test's evidence.
- A withdrawal's evidence is the test's last seven runs that counted on the two sets. One that an
  early version of the server saved shows three.
- A withdrawal discards passes too, however old, and a test is judged by the runs that are left. So
  it can take back the blame on firmware. A test with only passes left has passed unless it owes one,
  even if it was `inconclusive`. It isn't run again, even if the model that it owes is in service.
- A withdrawal stands until an admin returns the component, even if its evidence is later discarded.
- A withdrawal requeues 200 tests at once, and any others in the next few seconds. Until then those
  show their old verdicts, which a build's `counts` and `unsettled` go by, and the component shows
  `is_requeueing`.

### The line
- A retry, a released test and a requeued test all keep their places in the queue, so requeued
  history goes ahead of new tests of the same priority.
- A test that can't run is passed over. Equipment may stand idle for one that's waiting, so a
  forgotten claim can idle several sets until an admin releases it.
- Urgent tests can keep normal ones waiting for ever, since a priority stays until it's changed.
- A new test or suite gets 409 if it would leave over 10,000 queued that have never been run. Retries,
  requeued tests and shelved tests don't count toward that. Taking a build off the shelf can leave
  more, and then nothing new fits until enough have run. That still works when the store is too full
  for new tests, though not if the disk takes no writes at all.

### Choosing equipment
- First runs take the equipment that has rested longest. `exchange_all` takes what passed most
  recently, and waits for the same model as the one that failed if the lab has another in service.
- If some kind has no spare, `exchange_all` exchanges the rest. If that fails too, the test stays
  queued until there's a spare, or a set that shares nothing with a later failure. That set has the
  models of that failure where the lab has twins in service.
- A retry that needs a parked component waits for it, even if other equipment could stand in.

### Runs
- An operator may hold many claims. They never expire, since their equipment may still be on the
  bench, and they outlast the operator's removal.
- A run that's released, abandoned or replaced by a substitution leaves no record. Once a run has
  ended in any way, its id gets 404.
- Abandoning a retry cancels its test even if its build is shelved, or a withdrawal has discarded its
  failures since the claim.
- A run with one parked part can have that part substituted, and then others. With two it takes no
  substitute, but can still be reported or released.
- After a substitution, `claimed_at` is the time of the substitution.

### People and data
- Everyone who is signed in sees all tests and equipment. Any engineer may cancel any test, and set
  any build's priority.
- An admin chooses a new member's first password, and so can act as them until they change it. An
  admin can remove anyone but themselves.
- A tag is 1 to 40 capital letters, digits or hyphens. A model has up to 80 characters, a test's name
  or firmware 200, and remarks 2,000. Models are compared exactly as they're spelled.
- Zero-width spaces count as white space. A stored build whose firmware is blank can be listed and
  prioritized, but takes no new tests.
