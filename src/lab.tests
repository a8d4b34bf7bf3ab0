import random
import ./build
import ./diagnosis { Outcome }
import ./equipment { Models }
import ./fixtures { lab_of_sets, numbered, test_with }
import ./world { OneToFour, World, parts }

// The rules hold under any mix of changes.

// Runs up to `count` runs, several at a time, and returns whether that left nothing to start.
fn World.work(edit self, count: Int, is_failure: fn(Test, Set<Tag>) -> Bool) -> Bool {
  for _ in 0..count {
    while @start() is not none {}
    id = @running().first() else return true
    test = @test(id)
    run = test.running else panic("it's running")
    @report(id, if is_failure(test, parts(run.rig)) { :fail } else { :pass })
    @expect_rules_hold()
  }

  false
}

// The queue's room is used up by the tests that engineers have added, and nobody has run or
// shelved, and by nothing that the service does itself.
fn World.expect_only_new_tests_take_room(self) {
  used = @state.tests.all().values().count(test => {
    test.runs.is_empty()
      and test.running is none
      and not test.is_canceled
      and @state.priority_of(test.firmware) is not :shelved
  })

  next = Test { ..test_with([]), firmware: "next" }
  for size in 1..=2 {
    var state = copy @state
    suite = List.filled_by(size, i => ("next-{i}", copy next))
    expect queue(edit state, suite, limit: used + size - 1) fails error.Error { status: 409, .. }
    queue(edit state, suite, limit: used + size)
  }
}

fn World.try_to_abandon(edit self, id: Str) {
  @change((state, _, _) => {
    abandon(edit state, id) catch error.Error { status: 409, .. } { return }
    test = state.tests.get(id) else panic("no such test")

    // A later test of the same name may have cleared it already.
    expect build.judge(state, test.firmware).unsettled.has(id)
      or state.tests.all().after(id).values().any(later => {
        later.name == test.name
          and later.firmware == test.firmware
          and state.status_of(later) is :passed
      })
  })
}

fn nth(ids: [Text], n: u8) -> Text? {
  if ids.is_empty() { none } else { ids[n % ids.size] }
}

type Event =
  | queue_test(needs_model_b: Bool, build: OneToFour)
  | prioritize(build: OneToFour, Priority)
  | start_one
  | report_one(u8, Outcome)
  | release_one(u8)
  | abandon_one(u8)
  | substitute_one(u8, Kind, OneToFour)
  | cancel_one(u8)
  | park_part(Kind, OneToFour)
  | return_part(Kind, OneToFour)
  | work_with_broken(Kind, OneToFour)

test "the rules hold whatever people do, in whatever order" (events: [Event; 24]) {
  set_time_limit(120s)
  var world = World(lab_of_sets("AABB"))
  for number in 1..=4 { world.queue("focus", firmware: "{number}") }

  for event in events {
    match event {
      :queue_test(needs_b, number) => {
        if world.state.priority_of("{number}") is :shelved {
          world.set_priority("{number}", :normal)
        }

        world.queue("focus", Models { body: if needs_b { "B" } else { none } }, "{number}")
      }
      :prioritize(number, priority) => world.set_priority("{number}", priority)
      :start_one => _ = world.start()
      :report_one(n, outcome) => if nth(world.running(), n) is some(id) {
        world.report(id, outcome)
      }
      :release_one(n) => if nth(world.running(), n) is some(id) { world.release(id) }
      :abandon_one(n) => if nth(world.running(), n) is some(id) { world.try_to_abandon(id) }
      :substitute_one(n, kind, number) => if nth(world.running(), n) is some(id) {
        _ = world.substitute(id, numbered(kind, number))
      }
      :cancel_one(n) => if nth(world.state.tests.all().keys(), n) is some(id) {
        world.change(
          (state, _, _) => cancel(edit state, id) catch error.Error { status: 409, .. } {}
        )
      }
      :park_part(kind, number) => world.change((state, _, _) => {
        park(edit state, numbered(kind, number)) catch error.Error { status: 409, .. } {}
      })
      :return_part(kind, number) => world.return_to_service(numbered(kind, number))
      :work_with_broken(kind, number) => {
        world.queue("burst")
        _ = world.work(12, (_, used) => used.has(numbered(kind, number)))
      }
    }

    world.expect_rules_hold()
    world.expect_only_new_tests_take_room()
  }
}

test "whatever operators substitute, results are on what they used, and only what's broken is blamed" (
  broken_kind: Kind,
  seed: u64,
) {
  var world = World(lab_of_sets("AABB")), rng = random.new(seed)
  broken = numbered(broken_kind, 1)
  for _ in 0..3 { world.queue("focus") }

  // What's on the bench of each running test, as its operator knows it.
  var benches = Map<Text, Rig>()
  for _ in 0..200 {
    while world.start() is some(id) {
      benches[id] = world.test(id).running?.rig else panic("it's running")
    }

    id = rng.choice(world.running()) else break
    kind = Kind.all[rng.below(4)]
    tag = numbered(kind, 1 + rng.below(4))
    if world.substitute(id, tag) { benches[id] = benches[id].replacing(kind, tag) }
    if rng.below(2) == 0 { continue }

    world.report(id, if benches[id].has(broken) { :fail } else { :pass })
    expect world.test(id).runs.last()?.assignment.rig == benches[id]
    expect world.status(id) is not :firmware_fault
    expect world.withdrawn().all(withdrawn => withdrawn == broken)
    world.expect_rules_hold()
  }

  expect world.running().is_empty()
}

// Broken equipment is withdrawn, and sound equipment seldom is.

test "in a busy lab, just the broken component and the real bug are blamed" {
  broken = numbered(each(Kind.all), each(1..=4))
  var world = World(lab_of_sets("AABB"))
  for name in ["a", "b", "bug", "c", "d", "e", "f", "g"] { world.queue(name) }

  expect world.work(100, (test, used) => test.name == "bug" or used.has(broken))
  expect world.withdrawn() == [broken]
  for test in world.state.tests.all().values() {
    expect world.state.status_of(test)
      == if test.name == "bug" { Status.firmware_fault } else { Status.passed }
  }
}

test "a shelved build's report can withdraw a component" {
  var world = World(lab_of_sets("AA"))
  world.queue("focus")
  for outcome in [Outcome.fail, :pass, :pass, :fail, :pass, :fail, :pass, :fail] {
    world.set_priority("1.0", :normal)
    id = world.start_named("focus")
    world.set_priority("1.0", :shelved)
    world.report(id, outcome)
    expect world.start() is none
  }

  expect world.withdrawn() == ["BENCH-1"] and world.verdict("1.0") is :passed
}

test "a hundred tests that fail three times in ten leave nearly all of the equipment in service" {
  var world = World(lab_of_sets("AABBBB")), rng = random.new(1)
  for _ in 0..100 { world.queue("flaky") }
  while world.start() is some(id) {
    world.report(id, if rng.below(10) < 3 { :fail } else { :pass })
  }

  expect world.withdrawn().size <= 2
  expect world.state.tests.count_by(it => it.status, "queued") == 0
}

// Follows both outcomes of every run from here on, and returns how likely it is that something is
// withdrawn if each run fails with this chance.
fn World.chance_of_withdrawal(take self, failure_chance: F64) -> F64 {
  @expect_rules_hold()
  if not @withdrawn().is_empty() { return 1.0 }
  id = @start() else return 0.0

  var if_failed = copy self
  if_failed.report(id, :fail)
  @report(id, :pass)
  failure_chance * if_failed.chance_of_withdrawal(failure_chance)
    + (1.0 - failure_chance) * @chance_of_withdrawal(failure_chance)
}

test "however often tests fail by chance, fewer than one in a hundred costs a component" {
  var world = World(lab_of_sets(each("AA", "AAB")))
  world.queue("flaky")
  expect world.chance_of_withdrawal(F64(each(1..20)) / 20.0) < 0.01
}

// A withdrawal requeues a long history in batches.

test "a long history is requeued in batches, and nothing is concluded from it meanwhile" {
  var world = World(lab_of_sets("AA"))
  for _ in 0..2 {
    world.queue("old")
    id = world.start() else panic("the lab is idle")
    world.report(id, :pass)
    for i in 0..2 * requeue_batch { world.state.tests.insert("copy-{id}-{i}", world.test(id)) }
  }

  // Both of these fail on the first set. The earlier one then convicts its bench.
  world.queue("convicts")
  convicts = world.start() else panic("the lab is idle")
  world.report(convicts, :fail)
  failure = world.test(convicts).runs[0]
  world.state.tests.insert("late", Test { ..world.test(convicts), name: "late", runs: [failure] })
  for outcome in [Outcome.pass, :pass, :fail, :pass, :fail, :pass, :fail] {
    expect world.start() == convicts
    world.report(convicts, outcome)
  }

  expect world.withdrawn() == ["BENCH-1"] and world.status(convicts) is :passed
  expect return_to_service(edit world.state, "BENCH-1") fails error.Error { status: 409, .. }

  // The later one fails on the second set too, before the requeueing has got to it.
  second_set = world.test(convicts).runs[1].assignment.rig
  _ = world.state.tests.update("late", test => {
    test.running = Assignment { ..failure.assignment, id: "retry", rig: second_set }
  })

  world.report("late", :fail)
  expect world.status("late") is :queued

  for _ in 0..2 { world.requeue_some("BENCH-1") }

  world.expect_rules_hold()
  expect world.state.tests.count_by(it => it.status, "queued") == 2 * requeue_batch + 2
  world.return_to_service("BENCH-1")
}

test "a withdrawal that requeues a long history leaves room for new tests" {
  set_time_limit(120s)
  var world = World(lab_of_sets("AA"))
  world.queue("old")
  id = world.start() else panic("the lab is idle")
  world.report(id, :pass)
  for i in 0..max_queued { world.state.tests.insert("copy-{i}", world.test(id)) }

  for _ in 0..2 { world.queue("focus") }
  while world.withdrawn().is_empty() {
    next = world.start() else panic("the lab is idle")
    world.report(next, if world.test(next).running?.rig.body == "BODY-1" { :fail } else { :pass })
  }

  while world.state.components.get("BODY-1")?.requeue_at is not none {
    world.requeue_some("BODY-1")
  }

  expect world.state.tests.count_by(it => it.status, "queued") == max_queued + 1
  world.queue("new")
}

test "a build is incomplete from the moment of a withdrawal, before its tests are requeued" {
  var world = World(lab_of_sets("A"))
  for _ in 0..300 { world.queue("old") }
  world.queue("only", firmware: "1.1")
  world.queue("fails", firmware: "2.0")
  while world.start() is some(id) {
    world.report(id, if world.test(id).name == "fails" { :fail } else { :pass })
  }

  for kind in Kind.all { world.register(kind, 2, "A") }
  while world.withdrawn().is_empty() {
    expect world.verdict("1.1") is :passed
    id = world.start() else panic("the lab is idle")
    world.report(id, if world.test(id).running?.rig.lens == "LENS-1" { :fail } else { :pass })
  }

  expect world.withdrawn() == ["LENS-1"] and world.verdict("2.0") is :passed
  expect world.verdict("1.1") is :incomplete and build.judge(world.state, "1.1").counts.passed == 1
  world.requeue_some("LENS-1")
  expect world.verdict("1.1") is :incomplete and build.judge(world.state, "1.1").counts.queued == 1
}
