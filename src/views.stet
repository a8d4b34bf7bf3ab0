// What clients are sent. These are apart from the stored types, so that either can change alone.
import json { Json }
import ./camera_test { Status }
import ./equipment { Models }
import ./state { State }

pub data TestView is Json {
  id: Text,
  name: Text,
  firmware: Text,
  models: Models,
  queued_by: Text,
  queued_at: Moment,
  status: Status,
}

pub fn of_test(state: State, id: Str) -> TestView {
  test = state.tests.get(id) else panic("the caller has found this test")
  TestView {
    id,
    name: test.name,
    firmware: test.firmware,
    models: test.models,
    queued_by: test.queued_by.name,
    queued_at: test.queued_at,
    status: test.status(),
  }
}
