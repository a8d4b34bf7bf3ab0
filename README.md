# Blaming the Test Rig

An HTTP service that dispatches camera tests, and swaps equipment between retries to tell faulty
equipment from faulty firmware. Engineers queue tests. Operators claim them, each with a prescribed
set of one bench, body, lens and card, and report a pass or a failure. After a failure:

1. The test is retried on a set that shares nothing with the first (`exchange_all`). If it fails
   there too, it's a **`firmware_fault`**, and the two runs are the evidence.
2. If it passes, that set's components are moved into the failing set one after another, until the
   test passes (`exchange_one`).
3. The component that came out last is put back (`put_back`). If the failure returns, it's
   **withdrawn**. Every run that used it is discarded, and tests left without a verdict are requeued.
4. If no one component explains the runs, as when a failure never returns, the test is
   **`inconclusive`**.

## Running it

    stet build
    ADMIN_NAME=admin ADMIN_PASSWORD='a long password' tmp/main

It listens on `HOST` and `PORT` (127.0.0.1:8080), and keeps its data in the folder `DATA` (data).
In another shell, this registers two sets, and fails a test on both:

```sh
field() { python3 -c "import json, sys; print(json.load(sys.stdin)['$1'])"; }
token=$(curl -s 127.0.0.1:8080/login --json '{"name": "admin", "password": "a long password"}' | field token)
api() { curl -s -w '\n' -H "Authorization: Bearer $token" "127.0.0.1:8080$@"; }

for kind in bench body lens card; do for n in 1 2; do
  tag=$(echo "$kind-$n" | tr a-z A-Z)
  api /components --json '{"tag": "'$tag'", "kind": "'$kind'", "model": "A"}'
done; done

api /tests --json '{"name": "連写", "firmware": "2.1.0", "models": {"body": "A"}}'
for try in 1 2; do
  run=$(api /runs -X POST | field id)
  api /runs/$run/report --json '{"outcome": "fail", "remarks": "Freezes at frame 40"}'
done
api /faults
```

## Routes

The roles are `operator`, `engineer` and `admin`, and each may do all that those before it may.

| Route | Who | What it does |
|-|-|-|
| `POST /login`, `POST /logout` | | Logs in with `name` and `password`, for a bearer `token` |
| `POST /password` | operator | Replaces `password` with `new_password`, and sends a new `token` |
| `POST /members`, `GET /members`, `DELETE /members/:id` | admin | Adds (`name`, `password`, `role`), lists or removes people |
| `POST /components` | admin | Registers a component's `tag`, `kind` and `model` |
| `GET /components?standing=`, `GET /components/:tag` | operator | Shows equipment as `in_service`, `parked` or `withdrawn`, with a withdrawal's `evidence` |
| `POST /components/:tag/park` | admin | Marks it as away. Its results still count |
| `POST /components/:tag/return` | admin | Puts a parked or repaired component back in service |
| `POST /tests` | engineer | Queues a test's `name` and `firmware`. `models` may name the model that it needs of any kind |
| `GET /tests?status=&firmware=`, `GET /tests/:id` | operator | Shows tests and their runs. `lacks` names any kinds of equipment that a queued test can't get |
| `POST /tests/:id/cancel` | engineer | Cancels a queued test |
| `POST /runs` | operator | Claims the oldest test that can run, with its `equipment`, or gets 204 |
| `GET /runs` | operator | Lists what's running |
| `POST /runs/:id/report` | its operator | Reports an `outcome` of `pass` or `fail`, with optional `remarks` |
| `POST /runs/:id/release` | its operator, admin | Gives a run up, with no outcome |
| `GET /faults?firmware=` | operator | Lists likely firmware faults, with their `evidence` |
| `GET /healthz` | | Says whether the server is up |

A test's status is `queued`, `running`, `passed`, `firmware_fault`, `inconclusive` or `canceled`.
A list is `{"items": […], "next": …}`. Pass `next` as `from` for the following page, and `limit` for
up to 200 items. Send an `Idempotency-Key` header to make a claim or a report safe to repeat.
NOTES.md has the smaller rules, and the open questions.

## What's proved, and what's tested

**Proved,** for any runs and any equipment:
- A test's status is `firmware_fault` only if two of its runs that still count failed on sets that
  share no equipment. Given such runs, the diagnosis always blames the firmware. It says "passed"
  just when it's given some runs and none failed.
- The diagnosis convicts a component only if replacing it alone turned a failure into a later pass,
  and the failing set then failed again.
- If tests fail just when their set has a broken component, a sound component is never convicted.
  If only one is broken, the firmware is never blamed.
- The dispatcher prescribes only components that it's told are free, each as its own kind.
- Discarding a component's runs from a test discards all of those, and no others.

**Checked on every change,** which isn't saved if it fails:
- No component is in two running tests, and a run starts only with equipment that's in service.
- A withdrawal has a failure and a later pass on record, whose sets differ by that component alone.
- Requeueing doesn't stop while a run with the withdrawn component still counts.
- Only the operator who claimed a run reports it, and no report is changed or removed.

**Only tested:** that retries find a broken component and come to an end, the choice of equipment
and the order of the queue, the routes and their roles, and what survives crashes, disk faults and
races. test/run.stet runs the built server with 2,000 components and a full queue.
