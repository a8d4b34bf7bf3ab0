// What clients are sent. These are apart from the stored types, so that either can change alone.
import json { Json }
import ./camera_test { Assignment, Status, Test }
import ./equipment { Models, Rig }
import ./state { State }

pub data RunView is Json {
  id: Text,
  test_id: Text,
  name: Text,
  firmware: Text,
  equipment: Rig,
  operator: Text,
  claimed_at: Moment,
}

pub fn of_assignment(test_id: Str, test: Test, assignment: Assignment) -> RunView {
  RunView {
    id: assignment.id,
    test_id,
    name: test.name,
    firmware: test.firmware,
    equipment: assignment.rig,
    operator: assignment.operator.name,
    claimed_at: assignment.claimed_at,
  }
}

// Returns none unless the test is running.
pub fn of_running(test_id: Str, test: Test) -> RunView? {
  of_assignment(test_id, test, try test.running)
}

pub data TestView is Json {
  id: Text,
  name: Text,
  firmware: Text,
  models: Models,
  queued_by: Text,
  queued_at: Moment,
  status: Status,
  running: RunView?,
}

pub fn of_test(state: State, id: Str) -> TestView {
  test = state.tests.get(id) else panic("the caller has found this test")
  TestView {
    id,
    name: test.name,
    firmware: test.firmware,
    models: test.models,
    queued_by: test.queued_by.name,
    queued_at: test.queued_at,
    status: test.status(),
    running: of_running(id, test),
  }
}
