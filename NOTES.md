# Notes

## Open questions
None.

## Rules that must always hold
1. Firmware is blamed only after the same test fails on two sets that share no equipment.
2. A component is withdrawn only after replacing it alone turned the same test's failure into a pass
   three times, and the failure returned each time.
3. No component is assigned to two running tests.
4. Withdrawn equipment is never handed out, and the results that depended on it are requeued.
5. Only the operator who claimed a run reports it, and what they reported is never lost or rewritten.
6. A run is discarded only for a withdrawn component that it used.
7. A run is claimed in its operator's own name, on the models that its test names, and isn't altered.
8. A test keeps the name, firmware and models that it was queued with, and a component its kind and
   model.
9. A test is never `passed` while it owes a pass with a model.
10. A build is never `passed` while a test of it is unfinished, faulty or unsettled, or rests on
    withdrawn equipment, even for a moment.
11. No run starts for a shelved build.
12. A suite is queued whole or not at all.
13. A result is recorded against the equipment that was really used. So a substitution replaces the
    run with one that has a new id, and the old id can't be reported.
14. Only a run's operator substitutes a part, and only in a `first_run` or an `exchange_all`.
15. A refused substitution changes nothing.
16. A substitution starts a run, so it gets 409 if its build is shelved or a part that stays is parked.
17. Abandoning a run accuses nothing, and its test holds the build back until it's cleared.
18. Later tests in line can't keep a test waiting by taking turns with its equipment.

## Other rules
- The bench is equipment. Two sets on one bench share it, so a lab with one bench can never blame
  firmware.
- "The same test" is one entry in the queue. Queueing a name again starts with no evidence.
- A test is only cleared by tests that were queued after it, whenever they ran. They have to name
  its models: happening to run on them isn't enough.
- A canceled test "has ever failed" even if that failure is discarded.
- A component that has passed a test isn't withdrawn on that test's evidence.
- A withdrawal's evidence is the test's last seven runs that count on the two sets. One from before
  the swap had to work three times stands, with its three runs.
- A withdrawal discards every run with the component, passes included, however old.
- A test is judged by its runs that aren't discarded. So a withdrawal can take back the blame on
  firmware, and a test with only passes left has passed unless it owes one, even if it was
  `inconclusive`.
- A test with only passes left isn't run again, even if it owes one and that model is in service.
- If the pass that paid for a model is discarded, the model is owed again.
- A component may be withdrawn though its replacement was another model, if it has no twin in service
  or an operator substituted that model.
- A withdrawal stands until an admin returns the component, even if its evidence is later discarded.
  Discarded runs stay discarded after that.
- A withdrawal requeues 200 tests at once, and any others in the next few seconds. Until then those
  show their old verdicts, and the component shows `is_requeueing` and can't be returned. Their
  builds are `incomplete` at once, unless `faulty`, but `counts` and `unsettled` go by what the tests
  show.
- A retry, a released test and a requeued test all keep their places in the queue, so requeued
  history goes ahead of new tests of the same priority.
- A test that can't run is passed over. An `exchange_one` or `put_back` that's waiting for busy
  equipment keeps the rest of its set from the tests behind it in line. A waiting `first_run` or
  `exchange_all` also keeps the particular components that it needs, unless one of the same purpose
  ahead of it is doing so, and is waiting for equipment that it's waiting for too.
  The line is the urgent tests and then the normal ones, each oldest first.
- Urgent tests can keep normal ones waiting for ever. A priority stays until an engineer changes it,
  and any engineer may.
- Equipment may stand idle for a retry, so a forgotten claim can idle several sets until an admin
  releases it.
- First runs take the equipment that has rested longest. `exchange_all` takes what passed most
  recently, and waits for the same model as the one that failed if the lab has another in service.
- If some kind has no spare, `exchange_all` exchanges the rest. If that fails too, the test stays
  queued until there's a spare, or a set that shares nothing with a later failure. That set has the
  models of that failure where the lab has twins in service.
- An admin can park a component that's lost or on loan. That accuses nothing and requeues nothing.
- A retry that needs a parked component waits for it, even if other equipment could stand in. An
  engineer can cancel the test instead.
- An operator may hold many claims, and they outlast the operator's removal.
- A claim never expires, since its equipment may still be on the bench. A released run leaves no
  record, and nor does one that was abandoned or that a substitution replaced. Those, and a reported
  run, get 404.
- Abandoning a retry cancels its test even if its build is shelved, or a withdrawal has discarded its
  failures since the claim.
- A run with one parked part can have that part substituted, and then others. With two it takes no
  substitute, but can still be reported or released.
- After a substitution, `claimed_at` is the time of the substitution.
- An `exchange_one` or `put_back` refuses even a tag that's already in its set, with 409.
- A substitute needn't be of a model that the test owes, though a pass then leaves it `inconclusive`.
- An `exchange_all` may be given a part of the set that failed. If it fails, those two failures don't
  blame the firmware, and the test stays queued unless another pair does.
- Everyone who is signed in sees all tests and equipment, and any engineer may cancel any test.
- An admin chooses a new member's first password, and so can act as them until they change it. An
  admin can remove anyone but themselves.
- A tag is 1 to 40 capital letters, digits or hyphens. A model has up to 80 characters, a test's name
  or firmware 200, and remarks 2,000. Models and firmware are compared exactly as they're spelled.
- A new test's name, firmware and models, and a new component's model, can't be only white space,
  which includes zero-width spaces. A blank build that's already stored can be listed and prioritized,
  but takes no new tests.
- The lab has at most 2,000 components. Neither components nor tests are ever deleted.
- A new test or suite gets 409 if it would leave over 10,000 queued that have never been run. Retries,
  requeued tests and shelved tests don't count toward that. Taking a build off the shelf can leave
  more, and then nothing new fits until enough have run. That still works when the store is too full
  for new tests, though not if the disk takes no writes at all.
- A request's body has up to 64 KiB, so a suite with long names may get 413 with under 500 tests.
- A suite may repeat a name, and each entry is a test of its own.
