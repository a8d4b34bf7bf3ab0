// Walks through the queued tests of one priority, oldest first. A priority belongs to a build, so
// the index of queued tests can't be split by it, and any number of shelved tests may be in the
// way. The walk steps over a few of those, and jumps over a long stretch.
import server/store
import ./camera_test { Test }
import ./state { Priority, State, Status, provisional_status }

// Looking up a build costs as much as reading several tests, so smaller builds aren't worth it.
const min_tests_per_build = 10

// The builds that may have queued tests of a priority. If there are too many, it's quicker to go
// through the whole queue.
type Builds = not_listed_yet | listed(List<Text>) | too_many

pub type Line {
  state: read State,
  priority: Priority,
  queued: store.Iter<Text, Test, store.InMemory, store.ByIndex<Text>>,
  builds: Builds = :not_listed_yet,
  steps_since_jump: Int = 0,
}

pub fn Line.new(state: State, priority: Priority) -> Line {
  claim result.walks(state, priority)
  claim every id: Text {
    if has(state, priority, id) { result.has_left(id) }
  }

  proof walk_has_the_rest(state, "")
  Line {
    state,
    priority,
    queued: state.tests.all_with_key(it => it.status, Status.queued.name).from(""),
  }
}

// Returns the next test in line, and its id.
pub fn Line.next(edit self) -> (Text, Test)? {
  proved require @walks(@state, @priority)
  claim @walks(old @state, old @priority)
  claim if result is some((id, test)) {
    has(@state, @priority, id) and identical(@state.tests.row(id), some(test))
  }

  // It's the oldest that was left, and no jump loses any of the others.
  claim every id: Text {
    if (old self).has_left(id) {
      result is some((oldest, _)) and (oldest == id or (oldest < id and @has_left(id)))
    }
  }

  loop {
    invariant @walks(old @state, old @priority)
    invariant every id: Text {
      if (old self).has_left(id) { @has_left(id) }
    }

    row = try @queued.next()
    test = row.value()
    if @state.priority_of(test.firmware) == @priority { return (row.key(), test) }

    // A jump takes a lookup for each build, so it's only worth it after as many steps.
    if @builds is :not_listed_yet { @builds = builds_with(@state, @priority) }
    @steps_since_jump += 1
    if @builds is :listed(builds) and @steps_since_jump > builds.size {
      landing = try next_of(@state, builds, after: row.key())
      proof walk_has_the_rest(@state, landing)
      @queued = @state.tests.all_with_key(it => it.status, Status.queued.name).from(landing)
      @steps_since_jump = 0
    }
  }
}

fn builds_with(state: State, priority: Priority) -> Builds {
  claim if result is :listed(builds) { is_within(state, priority, builds) }

  if priority is not :normal {
    return :listed(state.priorities.all_with_key(it => it.priority, priority.name).keys())
  }

  builds = builds_in_queue(state) else return :too_many
  :listed(builds.filter(firmware => state.priority_of(firmware) is :normal))
}

fn builds_in_queue(state: State) -> List<Text>? {
  claim every id: Text {
    if result is some(builds) and queued_build(state, id) is some(firmware) { builds.has(firmware) }
  }

  total = state.tests.count_by(it => it.status, Status.queued.name)
  if total >= 1 << 50 { panic("a count is only exact below this") }
  var builds = Set<Text>(), found = 0, last = ""

  // A proof can't follow a walk in an index's order, but the counts show that no build is missed.
  spec var unfound = state.tests.rows_with(it => it.status, Status.queued.name)
  while found < total {
    invariant unfound.size() == total - found
    invariant every id: Text {
      unfound.has(id) == (queued_build(state, id) is some(firmware) and not builds.has(firmware))
    }

    if builds.size > total / min_tests_per_build { return none }
    following = state.tests.all_by(it => it.firmware_if_queued).after(last).limit(1)
    [firmware] = following.map(row => row.walk_key()) else panic("each queued test has a build")
    if not builds.add(firmware) { panic("the walk only goes forward") }
    found += state.tests.count_by(it => it.firmware_if_queued, firmware)
    spec unfound =
      without_all(unfound, state.tests.rows_with(it => it.firmware_if_queued, firmware))
    last = firmware
  }

  builds.keys()
}

spec fn without_all(all: SpecMap<Text, Test>, part: SpecMap<Text, Test>) -> SpecMap<Text, Test> {
  decreases part.size()
  claim every id: Text { result.has(id) == (all.has(id) and not part.has(id)) }
  claim if every id: Text { all.has(id) or not part.has(id) } {
    result.size() == all.size() - part.size()
  }

  first = part.keys().first() else return all
  without_all(all.without(first), part.without(first))
}

// Returns the id of these builds' oldest queued test after this one.
fn next_of(state: State, builds: [Text], after: Text) -> Text? {
  claim every id: Text {
    if id > after and queued_build(state, id) is some(firmware) and builds.has(firmware) {
      result is some(next) and next <= id
    }
  }

  var next: Text? = none
  for at, firmware in builds {
    invariant every id: Text {
      if id > after and queued_build(state, id) is some(done) and builds[..at].has(done) {
        next is some(oldest) and oldest <= id
      }
    }

    for row in state.tests.all_with_key(it => it.firmware_if_queued, firmware).after(after) {
      if next is not some(id) or row.key() < id { next = row.key() }
      break
    }
  }

  next
}

// The test's firmware, if it's queued.
spec fn queued_build(state: State, id: Text) -> Text? {
  test = try state.tests.row(id)
  if provisional_status(test) is :queued { test.firmware } else { none }
}

// The test is queued, and its build has this priority.
pub spec fn has(state: State, priority: Priority, id: Text) -> Bool {
  queued_build(state, id) is some(firmware) and state.priority_of(firmware) == priority
}

// These builds have all of the queued tests of this priority.
spec fn is_within(state: State, priority: Priority, builds: [Text]) -> Bool {
  every id: Text {
    if has(state, priority, id) {
      queued_build(state, id) is some(firmware) and builds.has(firmware)
    }
  }
}

// This is a walk through that lab's queue, in order, for that priority.
pub spec fn Line.walks(self, state: State, priority: Priority) -> Bool {
  identical(@state, state)
    and @priority == priority
    and @queued.plan.is_exact
    and not @queued.plan.is_reversed
    and not @queued.plan.is_limited
    and (every id: Text {
      if @queued.plan.rows.get(id) is some(test) {
        identical(state.tests.row(id), some(test)) and provisional_status(test) is :queued
      }
    })
    and if @builds is :listed(builds) { is_within(state, priority, builds) }
}

pub spec fn Line.has_left(self, id: Text) -> Bool {
  has(@state, @priority, id) and @queued.rows_left().has(id)
}

// The prover loses track of this inside the walk's loop.
proof fn walk_has_the_rest(state: State, start: Text) {
  claim every id: Text {
    state.tests.all_with_key(it => it.status, Status.queued.name).from(start).rows_left().has(id)
      == (start <= id and queued_build(state, id) is not none)
  }
}
