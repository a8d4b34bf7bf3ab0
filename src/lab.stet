// What people do in the lab. Each of these functions is the whole of one change.
import error
import ./camera_test { Status, Test }
import ./state { State }

// This only limits new tests. A retry or a requeued test always has room.
pub const max_queued = 10_000

pub fn queue(edit state: State, id: Str, take test: Test) {
  if state.tests.count_by(it => it.status, Status.queued.name) >= max_queued {
    fail error.conflict("The queue is full.", code: "queue_full")
  }

  state.tests.insert(id, test)
}

pub fn cancel(edit state: State, id: Str) {
  var test = error.found(state.tests.get(id))
  test.is_canceled = true
  state.tests.put(id, test)
}
