// What clients are sent. These are apart from the stored types, so that either can change alone.
import json { Json }
import ./build { Counts, Verdict }
import ./camera_test { Assignment, Purpose, Run, Test }
import ./component { Withdrawal }
import ./diagnosis { Outcome }
import ./dispatch { Stock }
import ./equipment { Kind, Models, Owed, Rig, Tag }
import ./state { Priority, ShownStatus, State, Status }

pub data RunView is Json {
  id: Text,
  test_id: Text,
  name: Text,
  firmware: Text,
  equipment: Rig,
  purpose: Purpose,
  operator: Text,
  claimed_at: Moment,
  outcome: Outcome? = none,
  remarks: Text? = none,
  reported_at: Moment? = none,
  discarded_for: Text? = none,
}

fn of_assignment(test_id: Str, test: Test, assignment: Assignment) -> RunView {
  RunView {
    id: assignment.id,
    test_id,
    name: test.name,
    firmware: test.firmware,
    equipment: assignment.rig,
    purpose: assignment.purpose,
    operator: assignment.operator.name,
    claimed_at: assignment.claimed_at,
  }
}

fn of_run(test_id: Str, test: Test, run: Run) -> RunView {
  RunView {
    ..of_assignment(test_id, test, run.assignment),
    outcome: run.report.outcome,
    remarks: run.report.remarks,
    reported_at: run.report.at,
    discarded_for: run.discarded_for,
  }
}

// Returns none unless the test is running.
pub fn of_running(test_id: Str, test: Test) -> RunView? {
  of_assignment(test_id, test, try test.running)
}

pub data TestView is Json {
  id: Text,
  name: Text,
  firmware: Text,
  models: Models,
  queued_by: Text,
  queued_at: Moment,
  status: Status,
  running: RunView?,
  runs: List<RunView>,
  unverified: List<Owed>?,
  lacks: List<Kind>? = none,
}

pub fn of_test(state: State, id: Str) -> TestView {
  test = state.tests.get(id) else panic("the caller has found this test")
  ShownStatus { status, unverified } = state.shown_status(test)
  TestView {
    id,
    name: test.name,
    firmware: test.firmware,
    models: test.models,
    queued_by: test.queued_by.name,
    queued_at: test.queued_at,
    status,
    running: of_running(id, test),
    runs: test.runs.map(run => of_run(id, test, run)),
    unverified,
  }
}

// Also says which kinds of equipment a queued test can't get, however long it waits.
pub fn of_test_in_stock(state: State, stock: Stock, id: Str, test: Test) -> TestView {
  var view = of_test(state, id)
  if view.status is :queued and test.finding() is :unsettled(step) {
    kinds = stock.lacks(step, test.models)
    if not kinds.is_empty() { view.lacks = kinds }
  }

  view
}

pub data FaultView is Json { test_id: Text, name: Text, firmware: Text, evidence: List<RunView> }

pub fn of_fault(test_id: Str, test: Test) -> FaultView? {
  (first, second) = try test.fault_evidence()
  evidence = [first, second].map(run => of_run(test_id, test, run))
  FaultView { test_id, name: test.name, firmware: test.firmware, evidence }
}

pub data BuildView is Json {
  firmware: Text,
  priority: Priority,
  verdict: Verdict,
  counts: Counts,
  unsettled: List<Text>,
}

const max_unsettled = 200

pub fn of_build(state: State, firmware: Text) -> BuildView {
  judged = build.judge(state, firmware)
  BuildView {
    firmware,
    priority: state.priority_of(firmware),
    verdict: judged.verdict,
    counts: judged.counts,
    unsettled: judged.unsettled.first_items(max_unsettled),
  }
}

pub type StandingName = in_service | parked | withdrawn

pub data ComponentView is Json {
  tag: Text,
  kind: Kind,
  model: Text,
  standing: StandingName,
  evidence: List<RunView>?,
  is_requeueing: Bool,
}

pub fn of_component(state: State, tag: Tag) -> ComponentView {
  part = state.components.get(tag) else panic("the caller has found this component")
  ComponentView {
    tag,
    kind: part.kind,
    model: part.model,
    standing: match part.standing {
      :in_service => :in_service
      :parked => :parked
      :withdrawn(_) => :withdrawn
    },
    evidence: if part.standing is :withdrawn(why) { of_withdrawal(state, why) } else { none },
    is_requeueing: part.requeue_at is not none,
  }
}

fn of_withdrawal(state: State, why: Withdrawal) -> List<RunView> {
  test = state.tests.get(why.test_id) else panic("a test is never removed")
  why.runs.map(run => of_run(why.test_id, test, run))
}
