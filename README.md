# Blaming the Test Rig

When a camera's firmware fails a test, the fault may be in the firmware or in the equipment that it
ran on. This HTTP service finds out which. Engineers queue tests. Operators claim them, are told which
bench, body, lens and memory card to use, and report a pass or a failure. After a failure, the service
asks for retries on other equipment. It then reports a likely firmware fault with its evidence, or
withdraws the faulty component and requeues the results that depended on it, or says that the runs
were inconclusive.

## Trying it

Build the server, and start it with a name and a password for its first admin:

```sh
stet build
ADMIN_NAME=admin ADMIN_PASSWORD='a long password' tmp/main
```

It listens on 127.0.0.1:8080 and keeps its data in the folder `data`, unless you set `HOST`, `PORT` or
`DATA`. Run this in another shell. It registers two of each kind of equipment, queues a test, and
reports that it failed twice.

```sh
field() { python3 -c "import json, sys; print(json.load(sys.stdin)['$1'])"; }
token=$(curl -s 127.0.0.1:8080/login --json '{"name": "admin", "password": "a long password"}' | field token)
api() { curl -s -w '\n' -H "Authorization: Bearer $token" "127.0.0.1:8080$@"; }

for kind in bench body lens card; do for n in 1 2; do
  tag=$(echo "$kind-$n" | tr a-z A-Z)
  api /components --json '{"tag": "'$tag'", "kind": "'$kind'", "model": "A"}' > /dev/null
done; done

api /tests --json '{"name": "連写", "firmware": "2.1.0"}' > /dev/null
for try in 1 2; do
  run=$(api /runs -X POST | field id)
  api /runs/$run/report --json '{"outcome": "fail", "remarks": "Freezes at frame 40"}' | field status
done
api /faults
```

It prints this, where the last answer is shortened and laid out for reading:

```text
queued
firmware_fault
{"items": [{"name": "連写", "firmware": "2.1.0", …, "evidence": [
  {"equipment": {"bench": "BENCH-1", "body": "BODY-1", "lens": "LENS-1", "card": "CARD-1"},
   "purpose": "first_run", "outcome": "fail", …},
  {"equipment": {"bench": "BENCH-2", "body": "BODY-2", "lens": "LENS-2", "card": "CARD-2"},
   "purpose": "exchange_all", "outcome": "fail", …}
]}], "next": null}
```

The first failure could have been the equipment's, so the test was `queued` for a retry. It then failed
on wholly different equipment. No one component can explain both failures, so the service blames
firmware 2.1.0, and gives the two runs as its `evidence`.

## Words used here

- A **component**, or part, is one bench, body, lens or card, which are the four **kinds**. It has a
  **tag** of its own, such as LENS-1, and a **model**. A **set** is one component of each kind.
- A component is **in service** unless an admin has **parked** it, because it's lost or on loan, or the
  service has **withdrawn** it as faulty.
- A **spare** for a component is another of its kind that's in service, and that the test can use. A
  **twin** is another of the same kind and model.
- A **test** is one entry in the queue, with a name and a firmware version. It may name the models
  that it needs, and then all of its runs have those. A **build** is all the tests with exactly the
  same firmware.
- A **run** is one try of a test on one set. An operator starts it with a **claim**, which gets the
  first test in line that can run.
- A reported run **counts** until a component that it used is withdrawn. It's then **discarded**, which
  means that it stays on record but is no longer evidence. A test that's left without a verdict is
  **requeued**.

## How a failure is diagnosed

Each run shows its `purpose`. A test starts with a `first_run`, and if that fails, it goes on like this:

1. The test is retried on a set that shares nothing with the first (`exchange_all`). If it fails
   there too, it's a **`firmware_fault`**, and the two runs are the evidence. Where a part has no
   spare, the test may fail several times on sets that overlap. It then gets a set that shares nothing
   with one of those later failures, the earliest that has a spare for every part.
2. If it passes, that set's components are moved into the failing set one after another, until the
   test passes (`exchange_one`).
3. The component that came out last is put back (`put_back`). If the failure returns, the set that
   passed runs again (`exchange_one`), and then the failing set (`put_back`).
4. Once the runs on those two sets have gone fail, pass, fail, pass, fail, pass, fail, the component
   is **withdrawn**, with those seven as its evidence. Every run that used it is discarded, and tests
   left without a verdict are requeued.
5. If no one component explains the runs, as when a repeat has any other outcome, the test is
   **`inconclusive`**. But it's a `firmware_fault` whenever two of its failures share no equipment.

The runs can't tell a broken component from firmware that fails with its model. So when a test's
failure is discarded for a component, the test **owes a pass** with that kind and model. Any pass that
still counts will do, earlier or later. A discarded pass leaves nothing owed.

- A test that has only passes left, and still owes one, is `inconclusive`. It shows `unverified`,
  such as `[{"kind": "lens", "model": "A"}]`, with each owed model once, in the order of the failures.
  No other test shows that field.
- A requeued test with no run that counts gets the owed model for its `first_run`, and waits if those
  are all busy. Of several of one kind, it gets the first that has one in service. If none has, it
  runs like any other test.

## Substituting a part

If a part of a `first_run` or an `exchange_all` doesn't fit or isn't at hand, its operator can name
another component, even one that a waiting test is keeping. That takes the place of the one of its
kind, which is free again. The answer is the run on the new set. **It has a new `id`,** and the old one
gets 404 from then on. A tag that's already in the set changes nothing.

| It gets 409, with this `error` | If |
|-|-|
| `exact_set` | The run is an `exchange_one` or a `put_back` |
| `shelved` | The build has been shelved since the claim |
| `wrong_model` | The test names another model of that kind |
| `in_use` | The component is in another run |
| `parked`, `withdrawn` | The component is out of service, or so is one of the three that stay |

The diagnosis goes by the sets that were used. So an `exchange_all` that's given a part of the first
failure can't blame the firmware with it, and a pass with another model doesn't pay for one that's owed.

## Abandoning a retry

A released retry goes back to its place in line, so the next claim gets it again. If it can't be run,
its operator or an admin can **abandon** it, which releases it and cancels its test in one step. That
accuses nothing. The test has failed, so it's unsettled until it's cleared (see "Builds"). A
`first_run` gets 409, with the `error` `first_run`.

## Builds

A build's verdict is the first of these that applies:

1. It's `faulty` if a test is a `firmware_fault`. No later pass clears that.
2. It's `incomplete` if a test is `queued` or `running`, or has a run that a withdrawal has yet to
   discard.
3. It's `inconclusive` if a test is unsettled, or none is `passed`.
4. Otherwise it's `passed`.

A test is **unsettled** if it's `inconclusive`, or is `canceled` and has ever failed. To clear it,
queue its name again for that build, naming at least the models that it names. One such test has to
pass, and each model that it owes has to be named by one that passes. That changes nothing in the
test itself, and lasts only while they're `passed`.

A `canceled` test that has never failed doesn't hold its build back, since an engineer chose to go
without it. `counts` shows how many were canceled.

A build's **priority** starts as `normal`, and covers all of its tests, including retries and those
queued later. Claims go through the `urgent` builds' tests and then the `normal` ones', each oldest
first. A waiting test only keeps equipment from those behind it in that line.

A `shelved` build's queued tests are never handed out, keep no equipment waiting and take no room in
the queue, and a new test for it gets 409. They resume in their old places when its priority changes.
A run that's already claimed goes on, and a withdrawal still discards its runs.

## Routes

The roles are `operator`, `engineer` and `admin`, and each may do all that those before it may.

| Route | Who | What it does |
|-|-|-|
| `POST /login`, `POST /logout` | | Logs in with `name` and `password`, for a bearer `token` |
| `POST /password` | operator | Replaces `password` with `new_password`, and sends a new `token` |
| `POST /members`, `GET /members`, `DELETE /members/:id` | admin | Adds (`name`, `password`, `role`), lists or removes people |
| `POST /components` | admin | Registers a component's `tag`, `kind` and `model` |
| `GET /components?standing=`, `GET /components/:tag` | operator | Shows equipment as `in_service`, `parked` or `withdrawn`, with a withdrawal's `evidence` |
| `POST /components/:tag/park` | admin | Marks it as away. Its results still count |
| `POST /components/:tag/return` | admin | Puts a parked or repaired component back in service |
| `POST /tests` | engineer | Queues a test's `name` and `firmware`. `models` may name the model that it needs of any kind |
| `POST /suites` | engineer | Queues 1 to 500 `tests` of one `firmware`, each with a `name` and optional `models`, in order. It queues all or none |
| `GET /tests?status=&firmware=`, `GET /tests/:id` | operator | Shows tests and their runs. `lacks` names any kinds of equipment that a queued test can't get |
| `POST /tests/:id/cancel` | engineer | Cancels a queued test |
| `POST /runs` | operator | Claims the first test in line that can run, with its `equipment`, or gets 204 |
| `GET /runs` | operator | Lists what's running |
| `POST /runs/:id/substitute` | its operator | Puts the component with this `tag` in place of the one of its kind, and returns the run to go on with |
| `POST /runs/:id/report` | its operator | Reports an `outcome` of `pass` or `fail`, with optional `remarks` |
| `POST /runs/:id/release` | its operator, admin | Gives a run up, with no outcome |
| `POST /runs/:id/abandon` | its operator, admin | Gives a retry up and cancels its test, and returns the test |
| `GET /faults?firmware=` | operator | Lists likely firmware faults, with their `evidence` |
| `GET /builds?firmware=` | operator | Lists builds in the order of their first tests, with their `priority`, `verdict`, `counts` by status and oldest 200 `unsettled` tests |
| `POST /builds/priority` | engineer | Sets the `priority` of the build with this `firmware` |
| `GET /healthz` | | Says whether the server is up |

A test's status is `queued`, `running`, `passed`, `firmware_fault`, `inconclusive` or `canceled`.
A list is `{"items": […], "next": …}`. Pass `next` as `from` for the following page, and `limit` for
up to 200 items. An empty `firmware` gets 400, so leave it out to list every build's. A new test or
component gets 400 if its name, firmware or a model is only white space. Send an `Idempotency-Key`
header to make a suite, a claim, a substitution or a report safe to repeat. NOTES.md has the smaller
rules.

## Limits

### Limits that can give a wrong verdict

Sound firmware can be blamed if each of two sets has a broken part.

A sound component can be withdrawn, which is said below to *cost* it, or a faulty one can be missed:
- Chance can still, rarely, withdraw a sound component, and equipment that only fails now and then is
  seldom withdrawn.
- Firmware that fails with a model that has no twin costs that component. To settle it, queue the test
  again, naming the model, once there are two. The same can happen if an operator substitutes another
  model for the twin in an `exchange_all`.
- A twin that's out of service when the `exchange_all` is claimed can cost a sound component.

Faulty firmware can pass:
- A discarded failure owes only the model of the withdrawn component. Say that a test fails because of
  lens model A, on a bench that another test then gets withdrawn. It owes that bench's model alone, so
  a pass with lens model B makes it `passed`, and its build may pass too. Where a model matters, name
  it in the test's `models`.
- A test that failed because of a model, and was canceled, can be cleared by a pass with another.
- A withdrawal that discards all of a flaky test's failures can pass it, with no new run.

### Limits that can hold a test up

- The service doesn't know which parts fit together, so a retry may prescribe some that don't. It can
  be abandoned, but its test then gets no verdict. Naming `models` that fit avoids this, since every
  run of a test has the models that it names.
- A part that's substituted out can be prescribed again until an admin parks it. An `exchange_all`
  repeats for as long as its operator gives it a part of the first failure, and it fails.
- A waiting test keeps a component of each model or tag that it needs, so a test behind it that needs
  that very component waits too. Of first runs that wait for the same equipment, only the first keeps
  any, and likewise for `exchange_all`. Every waiting `exchange_one` or `put_back` keeps its set.

### Limits on speed

- A claim jumps over shelved tests a build at a time. Behind 10,000, it takes under 1 ms if they're
  in 100 builds, about 2 ms in 1,000, and 5 to 9 ms if each is a build of its own. Every build that's
  left `urgent` adds a little too.
- A claim is about as quick however many tests name a model that's out of service, or lack or wait
  for equipment in just the same way. Behind a million, it takes under 1 ms. Its time grows with the
  number of *different* needs in the queue: each mix of named models is one, and so is each different
  history of failures. Behind 10,000 tests that all differ, it takes 10 to 20 ms, so some hundreds of
  thousands could still get 422 `over_cpu`. While tests of another priority are in the way, each build
  with queued tests also adds a little, as above.
- Showing a build reads all of its tests, which takes about 2 ms for each thousand.

### Limits on what's stored

- The lab has at most 2,000 components, and the queue has room for 10,000 new tests.
- A request's body has up to 64 KiB, so a suite with long names may get 413 with under 500 tests.
- Returning a component drops its `evidence`, though the tests keep those runs.

## What's proved, and what's tested

`stet prove` checks the proofs, which cover every input. `stet test --scripts` runs the tests, which
try only some.

**The three rules in SPEC.md are proved:**
1. Firmware is blamed only after the same test fails on two sets that share no equipment. A test is a
   `firmware_fault` only while it has two such failures that count.
2. A component is withdrawn only when replacing it alone turned a failure into a pass. It takes a
   report that ends one test's fail, pass, fail, pass, fail, pass, fail. The failures are on one set,
   and the passes on a set that differs by that component alone. None of the six earlier runs was
   discarded, or used equipment that was withdrawn by then.
3. No component is assigned to two running tests.

The first is proved for any runs, and the other two of every route and job.

**These are also proved of every route and job.** The store checks them on each change too, along with
rules 2 and 3, and saves no change that breaks one (src/state/rules.stet):
- A run starts only with one component of each kind, all in service, and never for a shelved build.
- A run is discarded only for a withdrawn component that it used, and never counts again.
- Until all of a withdrawn component's runs are discarded, requeueing stays scheduled, and it can't be
  returned to service.
- A run is claimed in its operator's own name, and only they report it. No claim is altered, and no
  report is changed or removed.
- A report is recorded on its run's set. Only a run's operator replaces it, and only if it's a
  `first_run` or an `exchange_all`. The new run has another id, the same operator and purpose, and at
  most one other part.
- A test keeps its name, firmware and models, and a component its kind and model. Neither is removed.

Two more are proved in the same way, with no check as the server runs: no running test has a
withdrawn component, and every run has the models that its test names (src/invariants.stet).

**These are proved of the verdicts,** for any runs:
- If two runs that count failed on sets that share no equipment, their test is always a
  `firmware_fault`, unless it's running or canceled.
- A test is `passed` only if some run of it still counts, no failure does, and it owes no pass. If it
  only has passes left and owes one, it's `inconclusive`, unless it's running or canceled.
- Discarding a component's runs from a test discards all of those, and no others.

**These are proved of the retries.** A *suspect* is a component that's in all of a test's failures
and none of its passes.
- Once replacing a suspect alone has cured a failure, the retries take those two sets by turns, unless
  the firmware is blamed.
- If just one pair of sets shows such a cure, the failure's third return withdraws the suspect, and
  nothing else. Runs that are discarded, or used withdrawn equipment, play no part in that.
- The retries give up only if there's no suspect. A set that has both passed and failed always ends
  them.
- If tests fail just when their set has a broken component, no sound one is withdrawn. If only one is
  broken, the firmware is never blamed.

**These are proved of builds,** for any tests and equipment:
- A build's verdict, and which of its tests are unsettled, are just as "Builds" above has them.
- While a build is `passed`, no run of it that still counts used a withdrawn component, and any that
  failed belongs to a test that has been cleared.
- Queueing a list of tests adds all of them, or fails and changes nothing.
- Setting a priority fails only if the build has no tests, and changes no other build's.

**These are proved of a substitution,** when a running run's own operator asks for it:
- It's accepted just when the tag is registered and none of the reasons under "Substituting a part"
  applies. Only `exact_set` applies to a tag that's already in the set.
- If it's refused, or the tag is already in the set, nothing changes.
- Otherwise the test runs with that component and the other three. Nothing else changes but the run's
  id and `claimed_at`, so nothing is held against the part that came out.

**Abandoning a run is proved** to be refused just for a `first_run`, and then nothing changes.
Otherwise the run ends and its test is canceled, and nothing else changes. That the test of a retry
has always failed, and so holds its build back, is only tested.

**These are proved of the dispatcher,** for any equipment. It chooses what a claim is given, before
any substitution:
- It chooses from all of the lab's components, and knows which are free, busy or out of service.
- `exchange_one` and `put_back` run on the very set that the diagnosis asked for.
- The set that it works out for `exchange_all` replaces each part of the first failure that has a
  spare in service that the test can use. The one exception is a test that lacks equipment for that,
  whose set may instead replace all of the earliest later failure that has a spare for every part.
- It never finds that an `exchange_all` lacks equipment while one of the failures that it's given has
  a spare for every part. That it's given all the failures that count, and that the operator then gets
  the very set that it worked out, is only tested.
- A first run gets an owed model of each kind for which one is in service and the test names none.
- A claim starts the first test in line if its equipment, including those models, is free. That's the
  oldest queued urgent test, or if there's none, the oldest normal one. For `exchange_all`, it's proved
  only where each component has a free spare of the same model, and no retry has exchanged them all.

**Where the proofs stop:**
- They take Stet's store on trust, with its indexes and its word for who is signed in. A full store or
  a failing disk can still refuse a change that's proved to be accepted.
- They cover calls that return. They don't rule out a panic, which gets 500 and saves nothing.
- They start from a new lab, and cover each change to it. Data that an earlier version of the server
  saved isn't checked again.
- They don't cover how a request is read, or what a reply shows. So it's only tested that a report, a
  substitution or an abandonment reaches the run whose id it names.

**Some things are checked as the server runs, but not proved.** The store checks the limit of 2,000
components on every change. A claim that jumps over shelved tests checks that the builds it has found
add up to the whole queue, and one that skips tests with the same need checks that each test it tries
is queued, at that priority. A substitution checks that its id is a new one, and that the parts that
stay are of their kinds.

**These are only tested:**
- Retries find a broken component and come to an end, and the requeueing that's due is run and
  finishes.
- A test that fails by chance, at any rate from 5% to 95%, costs a component less than one time in a
  hundred.
- Withdrawals that earlier versions saved keep their evidence.
- The right one of several free components is chosen, and the right test runs while the first in line
  has to wait.
- Later tests can't keep a test waiting by taking turns with its equipment, and a backlog of first
  runs or `exchange_all`s for the same equipment doesn't idle the lab.
- A claim is quick behind tests that lack the same equipment, and skipping them changes nothing about
  which test starts.
- A test that owes several models gets the right one. Tests show the right `lacks` and `unverified`,
  and a list by status has the right tests.
- The list of builds is right, with their `counts` and their oldest 200 `unsettled` tests in order.
- A suite's entries become its tests, in order, and a shelved build takes no new ones.
- A replaced run's id gets 404, a refused substitution gives the right reason, and a repeat with its
  `Idempotency-Key` gets the same answer.
- Blank texts and an empty `firmware` are refused, and the queue keeps to its limit.
- The routes accept valid requests, give the right replies and refuse the wrong roles. Only a run's
  operator or an admin may release or abandon it, and only a queued test may be canceled.
- Each of the store's checks refuses a bad change.
- Saved changes survive crashes, disk faults and races. test/run.stet runs the built server with 2,000
  components, a full queue and the largest suites.
