// Finds the queued tests of one priority among the others. A priority belongs to a build, so the
// index of queued tests can't be split by it, and any number of shelved tests may be in the way.
import ./camera_test { Status }
import ./state { Priority, State }

// Looking up a build costs as much as reading several tests, so smaller builds aren't worth it.
const min_tests_per_build = 10

// Returns the builds that may have queued tests of this priority, or none if it's quicker to go
// through the whole queue.
pub fn builds_with(state: State, priority: Priority) -> List<Text>? {
  if priority is not :normal {
    return state.priorities.all_with_key(it => it.priority, priority.name).keys()
  }

  builds = try builds_in_queue(state)
  builds.filter(firmware => state.priority_of(firmware) is :normal)
}

fn builds_in_queue(state: State) -> List<Text>? {
  total = state.tests.count_by(it => it.status, Status.queued.name)
  var builds = List<Text>(), found = 0, last = ""
  while found < total {
    if builds.size > total / min_tests_per_build { return none }
    following = state.tests.all_by(it => it.firmware_if_queued).after(last).limit(1)
    [firmware] = following.map(row => row.walk_key()) else panic("each queued test has a build")
    found += state.tests.count_by(it => it.firmware_if_queued, firmware)
    builds.push(firmware)
    last = firmware
  }

  builds
}

// Returns the id of these builds' oldest queued test after this one.
pub fn next_of(state: State, builds: [Text], after: Text) -> Text? {
  var next: Text? = none
  for firmware in builds {
    for row in state.tests.all_with_key(it => it.firmware_if_queued, firmware).after(after) {
      if next is not some(id) or row.key() < id { next = row.key() }
      break
    }
  }

  next
}
