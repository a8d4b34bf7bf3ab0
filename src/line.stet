// Finds the queued tests of one priority among the others. A priority belongs to a build, so the
// index of queued tests can't be split by it, and any number of shelved tests may be in the way.
import ./camera_test { Status, Test }
import ./state { Priority, State }

// Looking up a build costs as much as reading several tests, so smaller builds aren't worth it.
const min_tests_per_build = 10

// Returns the builds that may have queued tests of this priority, or none if it's quicker to go
// through the whole queue.
pub fn builds_with(state: State, priority: Priority) -> List<Text>? {
  claim if result is some(builds) { is_within(state, priority, builds) }

  if priority is not :normal {
    return state.priorities.all_with_key(it => it.priority, priority.name).keys()
  }

  builds = try builds_in_queue(state)
  builds.filter(firmware => state.priority_of(firmware) is :normal)
}

fn builds_in_queue(state: State) -> List<Text>? {
  claim every id: Text {
    if result is some(builds) and queued_build(state, id) is some(firmware) { builds.has(firmware) }
  }

  total = state.tests.count_by(it => it.status, Status.queued.name)
  if total >= 1 << 50 { panic("a count is only exact below this") }
  var builds = Set<Text>(), found = 0, last = ""

  // A proof can't follow a walk in an index's order, but the counts show that no build is missed.
  spec var unfound = state.tests.rows_with(it => it.status, Status.queued.name)
  while found < total {
    invariant unfound.size() == total - found
    invariant every id: Text {
      unfound.has(id) == (queued_build(state, id) is some(firmware) and not builds.has(firmware))
    }

    if builds.size > total / min_tests_per_build { return none }
    following = state.tests.all_by(it => it.firmware_if_queued).after(last).limit(1)
    [firmware] = following.map(row => row.walk_key()) else panic("each queued test has a build")
    if not builds.add(firmware) { panic("the walk only goes forward") }
    found += state.tests.count_by(it => it.firmware_if_queued, firmware)
    spec unfound =
      without_all(unfound, state.tests.rows_with(it => it.firmware_if_queued, firmware))
    last = firmware
  }

  builds.keys()
}

spec fn without_all(all: SpecMap<Text, Test>, part: SpecMap<Text, Test>) -> SpecMap<Text, Test> {
  decreases part.size()
  claim every id: Text { result.has(id) == (all.has(id) and not part.has(id)) }
  claim if every id: Text { all.has(id) or not part.has(id) } {
    result.size() == all.size() - part.size()
  }

  first = part.keys().first() else return all
  without_all(all.without(first), part.without(first))
}

// Returns the id of these builds' oldest queued test after this one.
pub fn next_of(state: State, builds: [Text], after: Text) -> Text? {
  claim every id: Text {
    if id > after and queued_build(state, id) is some(firmware) and builds.has(firmware) {
      result is some(next) and next <= id
    }
  }

  var next: Text? = none
  for at, firmware in builds {
    invariant every id: Text {
      if id > after and queued_build(state, id) is some(done) and builds[..at].has(done) {
        next is some(oldest) and oldest <= id
      }
    }

    for row in state.tests.all_with_key(it => it.firmware_if_queued, firmware).after(after) {
      if next is not some(id) or row.key() < id { next = row.key() }
      break
    }
  }

  next
}

// The test's firmware, if it's queued.
spec fn queued_build(state: State, id: Text) -> Text? {
  test = try state.tests.row(id)
  if test.provisional_status() is :queued { test.firmware } else { none }
}

// The test is queued, and its build has this priority.
pub spec fn has(state: State, priority: Priority, id: Text) -> Bool {
  queued_build(state, id) is some(firmware) and state.priority_of(firmware) == priority
}

// These builds have all of the queued tests of this priority.
pub spec fn is_within(state: State, priority: Priority, builds: [Text]) -> Bool {
  every id: Text {
    if has(state, priority, id) {
      queued_build(state, id) is some(firmware) and builds.has(firmware)
    }
  }
}

// The prover loses track of this inside the dispatcher's loops.
pub proof fn walk_has_the_rest(state: State, start: Text) {
  claim every id: Text {
    state.tests.all_with_key(it => it.status, Status.queued.name).from(start).rows_left().has(id)
      == (start <= id and queued_build(state, id) is not none)
  }
}
