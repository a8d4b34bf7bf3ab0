# Reviews

## 2027-01-08, at 3160f6f

One bug, which delays a verdict. I found no wrong verdict beyond the gaps below, and no panic.

### Bug: an urgent test's retry is starved by normal tests
**Input.** Register BENCH-1 to 8 and CARD-1 to 8, all of model A. LENS-1 and 2 are of model A, and
LENS-3 to 8 of B. BODY-1 to 6 are of A, A, B, B, C and C.
1. For build 2.0, queue `x` and `soak`, each naming body C and lens B, and then `y`, naming body A and
   lens A. Make 2.0 `urgent`.
2. For 1.0, queue a suite of 500 that by turns name body A with lens B, and body B with lens A.
3. Claim five runs. Report `x` and `y` as failed. Leave `soak` running, so `x` waits for its body.
4. Claim until 204, pass the oldest running test of 1.0, and repeat.

**Right answer.** `y` gets its `exchange_all` once the two runs that have BODY-2 and LENS-2 end. It
needs nothing that `x` or `soak` has. README.md says that later tests don't starve a retry, and the
ticket on builds says that a waiting urgent test keeps equipment from normal tests. If `x` passes in
step 3, `y` does start after just two more tests.

**What it did.** All 498 remaining normal tests started before `y`, taking turns with BODY-2 and
LENS-2. Meanwhile `y` showed `queued`, with no `lacks`. NOTES.md does say that only the first waiting
`exchange_all` keeps equipment, but not that the others may wait for as long as new tests come.

### Gaps for the owner to decide
Each follows from README.md or NOTES.md, and I saw each happen. 2211 means BENCH-2, BODY-2, LENS-1
and CARD-1.
1. **A build can pass with a fault in it.** A test fails because of lens model A, and another test
   gets its bench withdrawn. The rerun was given lens model B, and the build was `passed`. So was a
   build whose failed test was canceled, queued again, and passed with a substitute of model B.
2. **A retry can prescribe parts that don't fit, and can't be substituted.** After a failure on 1111,
   a pass on 2222 and a failure on 2111, the test needs 2211. If LENS-1 doesn't fit BODY-2, a
   substitution gets `exact_set`, and each release and claim gives 2211 again, ahead of later tests.
   That's the last ticket's complaint, and it lasts until an engineer or an admin steps in.
3. **A substitution can cost a sound component.** With firmware that fails on lens model A, using a
   model B in the `exchange_all` got LENS-1 withdrawn, though its twin was free. The build was
   `inconclusive`, where the twin would have shown it `faulty`.
4. **A retry can repeat without end.** A test fails on 1111, and again with LENS-1 substituted into
   2222. It was offered 2222 again all 1,000 times that I did so, ahead of a later test. Likewise, a
   card that's substituted out keeps being prescribed. Only an admin can park such a part.
5. **Two lost parts can't be replaced, though the run can be reported on them** (the open question
   in NOTES.md). With a run's lens and card both parked as lost, replacing either gets 409, yet a pass
   on the lost parts is accepted. A shelved build's run also gets 409.
6. **Two broken parts get the firmware blamed.** With LENS-1 and CARD-2 broken, the build was `faulty`
   after two runs.

### What I tried, on the built server
- 120 random labs of 500 steps, with substitutions, parking, shelving, withdrawals and kills. A separate
  model checked about 7,000 substitutions, the tests' verdicts, the builds' counts and the paged lists.
- Six operators who claim, substitute and report at once, through a withdrawal, and then a kill.
- A stranger, another operator, an admin, and a removed operator and their namesake. Malformed tags,
  stale run ids, and an `Idempotency-Key` repeated after a kill, by someone else and with another body.
- Firmware names with NUL, a newline, 200 emoji or a long shared prefix, among shelved builds.
- 2,000 components with a full queue (9 ms a claim), and a withdrawal that requeues 200,000 tests (6 s,
  and then 0.25 s for a claim that passes them all). A kill while requeueing, and a full store.
- A second server on the same data, which is refused. A journal cut in half by hand: the store logs
  the torn line and starts without the later reports, and the build goes back to `incomplete`.

## 2027-01-08, second review, at 10b144e

Two bugs in handing out runs. The first is another case of the bug above, and the second takes a very
long history. I found no lost data, no panic, and no wrong verdict beyond the gaps.

### Bug 1: an urgent test's first run is starved by normal tests
**Input.** Register BENCH-1 to 8 and CARD-1 to 8, all of model A. LENS-1 is of model A, and LENS-2 to 8
of B. BODY-1 to 3 are of A, B and C. No test has to fail.
1. For build 2.0, queue `soak`, naming body C and lens B.
2. For 1.0, queue a suite of 500 that by turns name body A with lens B, and body B with lens A.
3. Claim three runs, and leave `soak` running.
4. For 2.0, queue `x`, naming body C, and then `y`, naming body A and lens A. Make 2.0 `urgent`.
5. Claim until 204, pass the oldest running test of 1.0, and repeat.

**Right answer.** `y` starts once the two runs that have BODY-1 and LENS-1 end, as it does if `x` is
left out. It needs nothing that `x` is waiting for, and the ticket on builds says that a waiting urgent
test keeps equipment from normal tests.

**What it did.** All 498 remaining normal tests started before `y`, which showed `queued` with no
`lacks`. NOTES.md gives the rule that leads to this, but README.md only warns of it for `exchange_all`.

### Bug 2: every claim gets 422 behind 1.5 million requeued tests that can't run
**Input.** Register eight of each kind, all of model A.
1. Pass 300 builds of 5,000 tests that name body A, each with 200 characters of remarks.
2. Retire that camera: park its eight bodies, and register two of model B.
3. Register new cards, and get each card that those tests used withdrawn, by a test that fails with it.
4. With those builds `normal`, queue a test that names no model, and claim.

**Right answer.** 201, with that test, since its equipment is free. NOTES.md says that a test that
can't run is passed over, and puts no limit on history or on requeued tests.

**What it did.** Six claims in a row each took a second and got 422 `over_cpu`, which tells the operator
to "ask for less at once". Short of that, every claim is slow: 0.07 s behind 100,000 such tests, 0.7 s
behind a million and 0.99 s behind 1.4 million. README.md's limits don't mention it. An urgent test
still starts, and shelving the old builds takes a claim behind a million down to 4 ms.

### More gaps for the owner to decide
Each follows from README.md or NOTES.md, or goes unmentioned there, and I saw each happen.
1. **An unrelated withdrawal can pass an `inconclusive` build, with no new run.** A flaky test failed
   on 1111, passed on 2222 and 2111, and failed on 1111 and 2111, so its runs had ruled out CARD-1.
   Another build's test then got CARD-1 withdrawn. The flaky test and its build were at once `passed`,
   though it had failed three runs of five.
2. **A twin that's parked for one claim costs a sound component.** The firmware fails with lens model
   A, which LENS-1 and LENS-3 are. LENS-3 was returned just after the `exchange_all` was claimed with a
   model B. It stood free for eight more runs, and LENS-1 was withdrawn. The build was `inconclusive`,
   where one run with the twin would have shown it `faulty`.
3. **A test can wait for a spare that it doesn't need.** With two of each kind, it fails on 1111, and on
   1222 while BENCH-2 is parked. That's returned and LENS-2 is parked, and it fails on 2212. It then
   stays queued and `lacks` a lens, though 2111 is free and shares nothing with 1222.
4. **Returning a component drops its `evidence`.** It then looks like one that was never withdrawn, so
   a part that keeps breaking is only found by reading the tests' discarded runs.

### What I tried, on the built server
- Data saved by four earlier versions (009a05e, fa50e12, eea7d4f and 98534fd), in 32 labs with open
  claims and retries, some stopped while requeueing. Tests, evidence and sessions carried over, and
  the retries finished with the right verdicts.
- 600 random labs with known faults, and about 32,000 tests. Parts broke one at a time and were
  repaired, and firmware failed always, with a model or with a pair of models. Sound firmware was never
  blamed, every diagnosis ended or showed `lacks`, and no sound part was withdrawn if it had a twin in
  service throughout.
- Japanese and look-alike names of members, and the sessions that a new password ends.
- 26 odd or nearly equal firmware names through the filters, a page of one at a time. Bad cursors,
  repeated and misspelled JSON fields, Shift JIS, and a near-largest suite repeated after a restart.
- The list of builds over 250,000 tests (0.3 s), and a restart with a million (9 s).
