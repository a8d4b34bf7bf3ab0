// What people do in the lab. Each public function here is the whole of one change.
import error
import ./camera_test { Assignment, Person, Report, Run, Test }
import ./component { Component, Withdrawal }
import ./diagnosis { Swap, Trial }
import ./equipment { Kind, Rig, Tag }
import ./next_run { is_ready_and_first, next_to_run }
import ./state { Priority, State, Status, convicts, is_history_kept, is_on_record, last_seven }
import ./turn

// This only limits and counts new tests, since one withdrawal can requeue any number of others.
// Shelved tests aren't counted either.
pub const max_queued = 10_000

// How many tests one change requeues. Everyone else's changes wait for it.
const requeue_batch = 200

// Queues all of these tests under their ids, or none of them.
pub fn queue(edit state: State, tests: [(Text, Test)], limit: Int = max_queued) {
  require every (_, test) in tests { test.runs.is_empty() and test.running is none }
  claim if succeeds {
    every (id, test) in tests { state.tests.row(id) == test }
  }

  claim if fails { identical(state, old state) }
  claim only_adds_new_tests(old state, state)

  if tests.any(((_, test)) => state.priority_of(test.firmware) is :shelved) {
    fail error.conflict("That build is shelved.", code: "shelved")
  }

  if not has_room(state, tests.size, limit) {
    fail error.conflict("The queue is full.", code: "queue_full")
  }

  for (id, test) in tests { state.tests.insert(id, test) }
}

// This only goes through as many shelved builds as it takes to find the room.
fn has_room(state: State, needed: Int, limit: Int) -> Bool {
  var used = state.tests.count_by(it => it.status_if_new, Status.queued.name)
  for row in state.priorities.all_with_key(it => it.priority, Priority.shelved.name) {
    if used + needed <= limit { break }
    used -= state.tests.count_by(it => it.firmware_if_new_and_queued, row.key())
  }

  used + needed <= limit
}

spec fn only_adds_new_tests(before: State, after: State) -> Bool {
  every id: Text {
    match (before.tests.row(id), after.tests.row(id)) {
      (none, some(test)) => test.runs.is_empty() and test.running is none
      (was, test) => was == test
    }
  }
}

pub fn cancel(edit state: State, id: Str) {
  var test = error.found(state.tests.get(id))
  if state.status_of(test) is not (:queued | :canceled) {
    fail error.conflict("Only a queued test can be canceled.", code: "not_queued")
  }

  test.is_canceled = true
  state.tests.put(id, test)
}

pub fn set_priority(edit state: State, firmware: Text, priority: Priority) {
  claim succeeds == any id: Text { (old state).tests.row(id)?.firmware == firmware }
  claim if succeeds { state.priority_of(firmware) == priority }
  claim every other: Text {
    other == firmware or state.priority_of(other) == (old state).priority_of(other)
  }

  if state.tests.count_by(it => it.firmware, firmware) == 0 {
    fail error.not_found("That build has no tests.")
  }

  if priority is :normal {
    state.priorities.remove(firmware)
  } else {
    state.priorities.put(firmware, priority)
  }
}

// Starts the first test in line whose equipment is free, and returns the test's id.
pub fn start_run(edit state: State, run_id: Str, operator: Person, now: Moment) -> Text? {
  // The run is the one that its test needs next, on equipment that was free.
  claim if result is some(id) {
    state.tests.row(id)?.running is some(run)
      and (old state).is_free(run.rig)
      and (old state).tests.row(id) is some(test)
      and test.calls_for(run.rig, run.purpose)
      and state.priority_of(test.firmware) is not :shelved
      and if (old state).has_run_on_its_models(test) {
        (old state).has_models(run.rig, test.models)
      }
  }

  claim if result is some(id)
      and state.tests.row(id)?.running is some(run)
      and run.purpose is :first_run {
    (old state).tests.row(id) is some(test) and turn.has_owed_models(old state, test, run.rig)
  }

  // The first test in line always starts if its equipment is free.
  claim every id: Text {
    if is_ready_and_first(old state, id) { result == id }
  }

  (id, rig, purpose) = try next_to_run(state)
  _ = state.tests.update(id, test => {
    test.running = Assignment { id: run_id, rig, purpose, operator, claimed_at: now }
  })

  id
}

// Ends a test's run with no outcome. The test keeps its place in the queue.
pub fn release(edit state: State, test_id: Str) {
  _ = state.tests.update(test_id, test => { test.running = none })
}

// Ends a retry with no outcome, and cancels its test so that the retry isn't handed out again.
pub fn abandon(edit state: State, test_id: Str) {
  spec before = old state
  claim fails == (before.tests.row(test_id)?.running?.purpose == :first_run)
  claim if fails { identical(state, before) }

  // The test keeps its runs, nothing is held against the equipment, and no other test is touched.
  claim if succeeds {
    before.tests.row(test_id) is some(was)
      and state.tests.row(test_id) == Test { ..was, running: none, is_canceled: true }
  }

  claim identical(state, State { ..before, tests: state.tests })
  claim every id: Text { id == test_id or state.tests.row(id) == before.tests.row(id) }

  test = state.tests.get(test_id) else panic("the caller has found this test")
  run = test.running else panic("the caller has found this run")
  if run.purpose is :first_run {
    fail error.conflict("Only a retry can be abandoned.", code: "first_run")
  }

  state.tests.put(test_id, Test { ..test, running: none, is_canceled: true })
}

// Replaces a test's run with one that has this component in place of the one of its kind. That
// starts a run, so it's refused wherever no claim could be given the new set.
pub fn substitute(edit state: State, test_id: Str, tag: Tag, run_id: Str, now: Moment) {
  require state.tests.get(test_id)?.running?.id != run_id
  spec before = old state
  claim succeeds == may_substitute(before, test_id, tag)
  claim if fails or before.tests.row(test_id) is some(was) and was.is_running_with(tag) {
    identical(state, before)
  }

  // The new run has this component and the other three, and the test is otherwise as it was.
  claim if succeeds and before.tests.row(test_id) is some(was) and not was.is_running_with(tag) {
    was.running is some(claimed)
      and before.components.row(tag) is some(part)
      and state.tests.row(test_id) is some(later)
      and later.running is some(started)
      and later == Test { ..was, running: started }
      and started == Assignment { ..claimed, id: run_id, rig: started.rig, claimed_at: now }
      and equipment.tag_of(started.rig, part.kind) == tag
      and equipment.differ_only_in(part.kind, claimed.rig, started.rig)
      and state.can_assemble(started.rig)
  }

  // Nothing is held against the part that comes out, and no other test is touched.
  claim identical(state, State { ..before, tests: state.tests })
  claim every id: Text { id == test_id or state.tests.row(id) == before.tests.row(id) }

  var test = state.tests.get(test_id) else panic("the caller has found this test")
  run = test.running else panic("the caller has found this run")
  part = state.components.get(tag) else fail error.not_found("No such component is registered.")
  if run.purpose is :exchange_one | :put_back {
    fail error.conflict("This retry has to run on exactly its set.", code: "exact_set")
  }

  if run.rig.has(tag) { return }
  if state.priority_of(test.firmware) is :shelved {
    fail error.conflict("That build is shelved.", code: "shelved")
  }

  if test.models.of_kind(part.kind) is some(named) and named != part.model {
    fail error.conflict("The test names another model.", code: "wrong_model")
  }

  if state.tests.count_by(it => it.running_with, tag) > 0 {
    fail error.conflict("That component is in another run.", code: "in_use")
  }

  rig = run.rig.replacing(part.kind, tag)
  for kind in Kind.all { check_in_service(state, rig, kind) }
  test.running = Assignment { ..run, id: run_id, rig, claimed_at: now }
  state.tests.put(test_id, test)
}

spec fn may_substitute(state: State, test_id: Str, tag: Tag) -> Bool {
  test = state.tests.row(test_id) else return false
  run = test.running else return false
  part = state.components.row(tag) else return false
  if run.purpose is not (:first_run | :exchange_all) { return false }
  if test.is_running_with(tag) { return true }
  state.priority_of(test.firmware) is not :shelved
    and equipment.allows_model(test.models, part.kind, part.model)
    and not state.is_in_use(tag)
    and every kind in Kind.all {
      used = if kind == part.kind { tag } else { equipment.tag_of(run.rig, kind) }
      state.components.row(used)?.standing == :in_service
    }
}

fn check_in_service(state: State, rig: Rig, kind: Kind) {
  part = state.components.get(rig.part(kind)) else panic("a component is never removed")
  if part.kind != kind { panic("a set has one component of each kind") }
  match part.standing {
    :in_service => {}
    :parked => fail error.conflict("The {kind} is parked.", code: "parked")
    :withdrawn(_) => fail error.conflict("The {kind} is withdrawn.", code: "withdrawn")
  }
}

// Ends a test's run with its outcome, and withdraws the component that this convicts, if any.
pub fn record(edit state: State, test_id: Str, report: Report) {
  spec before = old state
  spec was = before.tests.row(test_id)

  // The report goes on record as it was given. Beyond that, tests only lose runs that used
  // withdrawn equipment.
  claim was is some(earlier)
    and state.tests.row(test_id) is some(later)
    and state.only_adds_report(earlier, later, report)
  claim every id: Text {
    id == test_id or match (before.tests.row(id), state.tests.row(id)) {
      (some(earlier), some(later)) => state.only_discards(earlier, later)
      (earlier, later) => earlier is none and later is none
    }
  }

  claim every id: Text {
    if state.tests.row(id) is some(later) { state.justifies_discards(before.tests.row(id), later) }
  }

  claim every id: Text {
    if state.tests.row(id) is some(later) and was?.running is some(run) {
      is_history_kept(before.tests.row(id), later, run.operator.id)
    }
  }

  // The component that it convicts is withdrawn, with a batch due if it has results left to
  // requeue. Every other keeps its standing.
  claim every tag: Tag {
    if was is some(earlier) and culprit(before, earlier, report) == tag {
      state.components.row(tag)?.standing is some(:withdrawn(why))
        and convicts(why, tag)
        and is_on_record(why, before, state)
        and (state.components.row(tag)?.requeue_at is not none) == state.is_relied_on(tag)
    } else {
      state.components.row(tag)?.standing == before.components.row(tag)?.standing
        and state.components.row(tag)?.requeue_at == before.components.row(tag)?.requeue_at
    }
  }

  var test = state.tests.get(test_id) else panic("the caller has found this test")
  assignment = test.running.take() else panic("the caller has found this run")
  discard_untrusted(state, edit test)

  (earlier, latest) = (test.counted_runs(), Run { assignment, report })
  conviction = diagnosis.conviction(test.trials(), latest.trial())
  test.runs.push(latest)
  state.tests.put(test_id, test)
  note_use(edit state, assignment.rig, report)

  if conviction is some(swap) {
    why = evidence_for(test_id, earlier, latest, swap)
    withdraw(edit state, assignment.rig.part(swap.kind), why, report.at)
    prove is_on_record(why, before, state)
    prove every tag: Tag {
      if before.is_withdrawn(tag) { state.is_withdrawn(tag) }
    }
  }
}

fn evidence_for(test_id: Str, earlier: [Run], latest: Run, swap: Swap) -> Withdrawal {
  proved require diagnosis.conviction(earlier.map(run => run.trial()), latest.trial()) == swap
  claim convicts(result, latest.assignment.rig.part(swap.kind))
  claim result.test_id == test_id
  claim result.runs
    == last_seven(earlier, latest, result.runs[0].assignment.rig, result.runs[1].assignment.rig)

  (failing, passing) = (latest.assignment.rig, earlier[swap.pass].assignment.rig)
  proof selects_the_same_trials(earlier, failing, passing)
  Withdrawal { test_id, runs: last_seven(earlier, latest, failing, passing) }
}

proof fn selects_the_same_trials(runs: [Run], one: Rig, other: Rig) {
  claim diagnosis.on_either_set(runs.map(run => run.trial()), one, other)
    == runs
      .filter(run => run.assignment.rig == one or run.assignment.rig == other)
      .map(run => run.trial())

  if runs.size > 0 { selects_the_same_trials(runs[..runs.size - 1], one, other) }
}

spec fn culprit(state: State, test: Test, report: Report) -> Tag? {
  opaque  // The proofs of the store's rules get lost if they look inside the diagnosis.

  rig = try test.running?.rig
  trials = state.trusted_runs(test)
    .map(run => Trial { rig: run.assignment.rig, outcome: run.report.outcome })
  swap = try diagnosis.conviction(trials, Trial { rig, outcome: report.outcome })
  equipment.tag_of(trials[swap.failure].rig, swap.kind)
}

// A withdrawal may not have got to this test yet, and nothing may be concluded from such runs.
fn discard_untrusted(state: State, edit test: Test) {
  claim state.only_discards(old test, test)
  claim test.counted_runs() == state.trusted_runs(old test)

  spec was = test
  relied_on = test.relies_on()
  for tag in relied_on {
    invariant state.only_discards(was, test)
    invariant every other: Tag {
      if test.counts_on(other) and state.is_withdrawn(other) { _rest.has(other) }
    }

    if state.is_withdrawn(tag) { test.discard_runs_with(tag) }
  }

  proof counts_just_the_trusted(state, was.runs, test.runs)
}

proof fn counts_just_the_trusted(state: State, was: [Run], runs: [Run]) {
  require runs.size == was.size
  require every at, run in was {
    if state.trusts(run) { runs[at] == run } else { runs[at].discarded_for is not none }
  }

  claim runs.filter(run => run.discarded_for is none) == was.filter(run => state.trusts(run))

  if was.size > 0 {
    counts_just_the_trusted(state, was[..was.size - 1], runs[..was.size - 1])
  }
}

fn note_use(edit state: State, rig: Rig, report: Report) {
  claim every tag: Tag {
    match ((old state).components.row(tag), state.components.row(tag)) {
      (some(was), some(part)) => part
        == Component { ..was, last_used: part.last_used, last_passed: part.last_passed }
      (was, part) => was is none and part is none
    }
  }

  for tag in rig.tags() {
    _ = state.components.update(tag, part => {
      part.last_used = report.at
      if report.outcome is :pass { part.last_passed = report.at }
    })
  }
}

// The component was in the run that has just ended, so no running test has it.
fn withdraw(edit state: State, tag: Tag, why: Withdrawal, now: Moment) {
  claim state.components.row(tag)?.standing == :withdrawn(why)
  claim has_requeued(old state, state, tag)

  _ = state.components.update(tag, part => { part.standing = :withdrawn(why) })
  _ = state.tests.update(why.test_id, test => test.discard_runs_with(tag))
  requeue_some(edit state, tag, now)
}

// Discards the runs that used a withdrawn component from a batch of tests, and schedules the next
// batch if there are more.
pub fn requeue_some(edit state: State, tag: Tag, now: Moment) {
  require state.is_withdrawn(tag)
  claim state.components.row(tag)?.standing == (old state).components.row(tag)?.standing
  claim has_requeued(old state, state, tag)

  for id in state.tests.all_with_key(it => it.relies_on, tag).limit(requeue_batch).keys() {
    invariant discards_only_for(old state, state, tag)

    _ = state.tests.update(id, test => test.discard_runs_with(tag))
  }

  is_done = state.tests.count_by(it => it.relies_on, tag) == 0
  _ = state.components.update(tag, part => {
    part.requeue_at = if is_done { none } else { (part.requeue_at else now) + 1ms }
  })
}

// No other component and no other run has changed, and another batch is due if any are left.
spec fn has_requeued(before: State, after: State, tag: Tag) -> Bool {
  discards_only_for(before, after, tag)
    and (every other: Tag {
      other == tag or after.components.row(other) == before.components.row(other)
    })
    and before.components.row(tag) is some(was)
    and after.components.row(tag) is some(part)
    and part == Component { ..was, standing: part.standing, requeue_at: part.requeue_at }
    and (part.requeue_at is not none) == after.is_relied_on(tag)
}

spec fn discards_only_for(before: State, after: State, tag: Tag) -> Bool {
  every id: Text {
    match (before.tests.row(id), after.tests.row(id)) {
      (some(was), some(test)) => test == was or test.is_after_discarding(tag, was)
      (was, test) => was is none and test is none
    }
  }
}

// A run that already has the component goes on.
pub fn park(edit state: State, tag: Tag) {
  var part = error.found(state.components.get(tag))
  if part.standing is :withdrawn(_) {
    fail error.conflict("That component is withdrawn.", code: "withdrawn")
  }

  part.standing = :parked
  state.components.put(tag, part)
}

// Runs from before a repair stay discarded.
pub fn return_to_service(edit state: State, tag: Tag) {
  var part = error.found(state.components.get(tag))
  if part.requeue_at is not none {
    fail error.conflict("Its results are still being requeued. Try again soon.", code: "requeueing")
  }

  part.standing = :in_service
  state.components.put(tag, part)
}
