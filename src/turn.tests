import random
import ./camera_test { Assignment }
import ./dispatch { Item, with_only }
import ./equipment { Model }
import ./fixtures { lab_by, lab_of, lab_of_sets, numbered, rig }
import ./inventory { stock }
import ./world { OneToFour, World, parts }

// Eight components of model A.
const eight = "AAAAAAAA"

// Later tests can't keep a test waiting by taking turns with its equipment.

test "a retry isn't starved by later tests that take turns with its equipment" {
  var world = World(lab_of_sets("AA"))
  world.queue("focus")
  id = world.start() else panic("the lab is idle")
  world.report(id, :fail)
  expect world.start() == id
  for _ in 0..9 { world.queue("later") }

  // Its next retry needs parts of both sets, and a later test has one of those.
  later = world.start() else panic("a set is free")
  world.report(id, :pass)
  expect world.start() is none
  world.report(later, :pass)
  expect world.start() == id
}

test "a retry isn't starved because an older test is waiting for other equipment" {
  var world = World(lab_of_sets("AAB"))
  for _ in 0..2 {
    world.queue("backlog", Models { bench: "B", body: "B", lens: "B", card: "B" })
  }

  _ = world.start()

  world.queue("focus")
  id = world.start() else panic("two sets are free")
  world.report(id, :fail)
  expect world.start() == id
  for _ in 0..9 { world.queue("later") }

  later = world.start() else panic("a set is free")
  world.report(id, :pass)
  expect world.start() is none
  world.report(later, :pass)
  expect world.start() == id
}

test "a waiting urgent test keeps equipment from older normal tests" {
  var world = World(lab_of_sets("AA"))
  for _ in 0..3 { world.queue("old") }
  world.queue("new", firmware: "2.0")
  world.set_priority("2.0", :urgent)
  world.report(world.start_named("new"), :fail)
  (retry, other) = (world.start_named("new"), world.start_named("old"))
  world.report(retry, :pass)
  expect world.start() is none
  world.report(other, :pass)
  expect world.start() == retry
}

fn World.queue_tests_that_take_turns(edit self) {
  for _ in 0..250 {
    @queue("turn", Models { body: "A", lens: "B" })
    @queue("turn", Models { body: "B", lens: "A" })
  }
}

// Starts all that can, passes the oldest running test of 1.0, and repeats until y starts. Returns
// how many started before it, and its run.
fn World.work_until_y(edit self) -> (Int, Assignment) {
  var started = 0
  loop {
    while @start() is some(id) {
      test = @test(id)
      if test.name == "y" { return (started, test.running else panic("it's running")) }
      started += 1
    }

    oldest = @running().first_where(id => @test(id).firmware == "1.0") else panic("y is stuck")
    @report(oldest, :pass)
  }
}

test "normal tests don't starve an urgent exchange_all that waits behind another" {
  var world = World(lab_of(eight, "AABBCC", "AABBBBBB", eight))
  for name in ["x", "soak"] { world.queue(name, Models { body: "C", lens: "B" }, "2.0") }
  world.queue("y", Models { body: "A", lens: "A" }, "2.0")
  world.set_priority("2.0", :urgent)
  world.queue_tests_that_take_turns()
  ids = ["x", "soak", "y", "turn", "turn"].map(name => world.start_named(name))
  for at in [0, 2] { world.report(ids[at], :fail) }

  (started, run) = world.work_until_y()
  expect started <= 2
  expect run.purpose is :exchange_all and run.rig.body == "BODY-2" and run.rig.lens == "LENS-2"
}

test "normal tests don't starve an urgent first run that waits behind another" {
  var world = World(lab_of(eight, "ABC", "ABBBBBBB", eight))
  world.queue("soak", Models { body: "C", lens: "B" }, "2.0")
  world.queue_tests_that_take_turns()
  for name in ["soak", "turn", "turn"] { _ = world.start_named(name) }
  world.queue("x", Models { body: "C" }, "2.0")
  world.queue("y", Models { body: "A", lens: "A" }, "2.0")
  world.set_priority("2.0", :urgent)
  expect world.work_until_y().0 == 0
}

// Ends each run that's running now, in a random order, and starts all that can after each.
fn World.work_one_round(edit self, edit rng: random.Rng, broken: Tag) {
  while @start() is not none {}
  var ending = @running()
  rng.shuffle(edit ending)
  for id in ending {
    run = @test(id).running else panic("it's running")
    @report(id, if parts(run.rig).has(broken) { :fail } else { :pass })
    while @start() is not none {}
  }
}

test "however much else is queued, a broken component is soon withdrawn" (
  broken_kind: Kind,
  broken_number: OneToFour,
  has_backlog: Bool,
  seed: u64,
) {
  set_time_limit(120s)
  var rng = random.new(seed)
  var world = World(lab_by(_ => List.filled_by(4, _ => ["A", "B"][rng.below(2)]).join("") + "X"))

  // After the first run come at most ten retries, and each may wait a round for its equipment.
  rounds = 1 + 10 * 2
  if has_backlog {
    fifth_set = Models { bench: "X", body: "X", lens: "X", card: "X" }
    for _ in 0..=rounds { world.queue("backlog", fifth_set) }
  }

  broken = numbered(broken_kind, broken_number)
  for _ in 0..5 { world.queue("first") }
  for _ in 0..rounds {
    for _ in 0..5 { world.queue("later") }
    world.work_one_round(edit rng, broken)
  }

  expect world.withdrawn() == [broken]
}

// The models of one of the lab's first eight bodies, and of one of its first eight lenses.
fn World.draw_models(self, edit rng: random.Rng) -> Models {
  Models {
    body: @state.components.get(numbered(:body, 1 + rng.below(8)))?.model,
    lens: @state.components.get(numbered(:lens, 1 + rng.below(8)))?.model,
  }
}

// Passes each running test that's named "later", in a random order. Another just like it is queued,
// and all that can are started. Returns the components that such tests were given.
fn World.turn_later_tests_over(edit self, edit rng: random.Rng) -> Set<Tag> {
  var ending = @running().filter(id => @test(id).name == "later"), given = Set<Tag>()
  rng.shuffle(edit ending)
  for id in ending {
    @report(id, :pass)
    @queue("later", @test(id).models)
    while @start() is some(next) {
      test = @test(next)
      if test.name == "later" and test.running is some(run) { given.add_all(parts(run.rig)) }
    }
  }

  given
}

test "no test goes on waiting while later ones take turns with all that it needs" (
  is_urgent: Bool,
  seed: u64,
) {
  set_time_limit(120s)
  var rng = random.new(seed)
  [bodies, lenses] = List.filled_by(2, _ => List.filled_by(8, _ => "{rng.below(6)}").join(""))
    else panic("there are two")
  var world = World(lab_of(eight.repeat(3), bodies + eight, lenses + eight, eight.repeat(3)))

  // The runs of these tests that aren't reported here never end.
  ahead = 6
  for _ in 0..ahead { world.queue("ahead", world.draw_models(edit rng), "2.0") }
  for _ in 0..rng.below(8) {
    id = world.start() else break
    if rng.below(3) > 0 {
      world.report(id, if world.test(id).runs.is_empty() { :fail } else { :pass })
    }
  }

  // Later tests get the rest of their equipment first, each with a common part of the other kind.
  world.set_priority("2.0", :shelved)
  for test in world.state.tests.all().values() {
    world.queue("later", Models { ..test.models, lens: "A" })
    world.queue("later", Models { ..test.models, body: "A" })
  }

  while world.start() is not none {}
  world.set_priority("2.0", if is_urgent { :urgent } else { :normal })

  for _ in 0..ahead { _ = world.turn_later_tests_over(edit rng) }
  given = world.turn_later_tests_over(edit rng)
  var theirs = Stock()
  for tag, item in stock(world.state).items {
    theirs.put(Item { ..item, availability: if given.has(tag) { :free } else { :busy } })
  }

  for test in world.state.tests.all_with_key(it => it.firmware_if_queued, "2.0").values() {
    expect test.finding() is :unsettled(step) and theirs.offer(step, test.models) is not :ready(_)
  }
}

// Tests that wait for the same equipment don't idle the rest of the lab.

test "a backlog for one busy model doesn't hold up a test for another" {
  var world = World(lab_of_sets("AAB"))
  for _ in 0..5 { world.queue("backlog", Models { body: "B", lens: "A" }) }
  world.queue("other")
  _ = world.start()
  expect world.start() is some(id) and world.test(id).name == "other"
}

test "failures that wait for one busy spare don't hold up a test for another model" {
  var world = World(lab_of_sets("AABB"))
  world.queue("soak", Models { body: "B" })
  _ = world.start()
  for _ in 0..5 {
    world.queue("bug", Models { body: "B" })
    world.report(world.start() else panic("the other body of that model is free"), :fail)
  }

  world.queue("other", Models { body: "A" })
  expect world.start() is some(id) and world.test(id).name == "other"
}

test "a hundred tests that wait for one body leave the other bodies their lenses" {
  var world = World(lab_of(eight, "ABC", "ABBBBBBB", eight))
  for _ in 0..101 { world.queue("backlog", Models { body: "C", lens: "B" }) }
  _ = world.start_named("backlog")
  world.queue("a", Models { body: "A", lens: "B" })
  world.queue("b", Models { body: "B", lens: "B" })
  for name in ["a", "b"] { _ = world.start_named(name) }
}

test "whatever else they need, tests that wait for one body keep no more than the first does" (
  have_failed: Bool,
  seed: u64,
) {
  var world = World(lab_of(eight, "CCAAAAAA", "11223344", "11223344")), rng = random.new(seed)
  world.queue("soak", Models { body: "C" })
  _ = world.start_named("soak")
  for _ in 0..20 {
    lens: Model = "{1 + rng.below(4)}"
    card: Model = "{1 + rng.below(4)}"
    world.queue("backlog", Models { body: "C", lens, card })
    if have_failed { world.report(world.start_named("backlog"), :fail) }
  }

  for _ in 0..6 { world.queue("other", Models { body: "A" }) }
  while world.start() is not none {}
  expect world.running().size >= 7
}

fn waiting_plan(available: Stock, step: Step, models: Models = Models {}) -> Plan {
  :wait(plan) = available.offer(step, models) else panic("it has to wait")
  plan
}

test "a retry only waits behind others if they await every spare that would do for it" {
  available = with_only(["BODY-1", "BODY-2", "BODY-3"], :busy)
  var awaited = Awaited()
  for (failed, is_added) in [("1111", true), ("2122", false), ("1211", true), ("1311", false)] {
    expect awaited.add(available, waiting_plan(available, :exchange_all(rig(failed), [])))
      == is_added
  }

  for is_added in [true, false] {
    expect awaited.add(available, waiting_plan(available, :first_run, Models { body: "A" }))
      == is_added
  }
}
