import random
import tasks
import ./camera_test { Run, Test, Title }
import ./equipment { Kind, Model, Models }
import ./fixtures { lab_of, lab_of_sets, numbered, reported_run, rig, test_with }
import ./world { World }

// The order of the line.

test "a normal test runs if no urgent one can, and a priority covers tests that are queued later" {
  var world = World(lab_of_sets("AA"))
  for _ in 0..2 { world.queue("old") }
  world.queue("lacks a lens", Models { lens: "B" }, firmware: "2.0")
  world.set_priority("2.0", :urgent)
  world.report(world.start_named("old"), :pass)

  for _ in 0..2 { world.queue("new", firmware: "2.0") }
  _ = world.start_named("new")
  world.set_priority("2.0", :normal)
  _ = world.start_named("old")
}

test "a shelved build's tests keep their places" {
  var world = World(lab_of_sets("AA"))
  for (name, firmware) in [("a", "2.0"), ("b", "2.0"), ("c", "1.0"), ("d", "2.0"), ("e", "1.0")] {
    world.queue(name, firmware: Title(firmware))
  }

  world.set_priority("2.0", :shelved)
  world.report(world.start_named("c"), :pass)
  world.set_priority("2.0", :normal)
  for name in ["a", "b", "d", "e"] { world.report(world.start_named(name), :pass) }
}

// Neither shortcut changes which test starts.

// One walk through the whole queue, sorted as the line is.
fn next_to_run_slowly(state: State) -> (Text, Rig, Purpose)? {
  var available = stock(state), awaited = Awaited()
  queued = state.tests.all().to_list().filter(((_, test)) => state.status_of(test) is :queued)
  for priority in [Priority.urgent, Priority.normal] {
    for (id, test) in queued.filter(row => state.priority_of(row.1.firmware) == priority) {
      if take_turn(state, edit available, edit awaited, test) is some((set, purpose)) {
        return (id, set, purpose)
      }
    }
  }

  none
}

test "jumping over other priorities' tests misses none of the line" (
  priorities: [Priority; 4],
  seed: u64,
) {
  var world = World(lab_of_sets("AAB")), rng = random.new(seed)
  for number in 0..4 { world.queue("first", firmware: "{number}") }

  // The builds' tests come in stretches, of which many need a lens that's scarce or missing.
  for _ in 0..1 + rng.below(12) {
    firmware: Title = "{rng.below(4)}"
    lens: Model = ["A", "B", "C", "C"][rng.below(4)]
    for _ in 0..[1, 2, 30][rng.below(3)] { world.queue("then", Models { lens }, firmware) }
  }

  for number, priority in priorities { world.set_priority("{number}", priority) }
  for _ in 0..20 {
    expect next_to_run(world.state) == next_to_run_slowly(world.state)
    if world.start() is none and rng.choice(world.running()) is some(id) {
      world.report(id, if rng.below(4) == 0 { :fail } else { :pass })
    }
  }
}

// Puts a test that already has these runs at the end of the queue.
fn World.add_old(edit self, name: Str, models: Models, firmware: Title, runs: List<Run>) {
  @ticks += 1
  @state.tests.insert(@ticks.zero_pad(6), Test { ..test_with(runs), name, firmware, models })
}

fn models_by(model_of: fn(Kind) -> Model?) -> Models {
  Models {
    bench: model_of(:bench),
    body: model_of(:body),
    lens: model_of(:lens),
    card: model_of(:card),
  }
}

fn firsts_slowly(state: State, priority: Priority) -> List<Text> {
  available = stock(state)
  var seen = Set<Text>(), firsts = List<Text>()
  for (id, test) in state.tests.all_with_key(it => it.status, "queued").to_list() {
    if state.priority_of(test.firmware) == priority
        and seen.add(needs.of_test(id, test))
        and test.finding() is :unsettled(step)
        and available.offer(step, test.models) is not :lacks(_) {
      firsts.push(id)
    }
  }

  firsts
}

test "trying just the first test of each need misses none of the line" (
  priorities: [Priority; 4],
  seed: u64,
) {
  set_time_limit(120s)
  var world = World(lab_of_sets("AAB")), rng = random.new(seed)

  // There are few different needs, and some differ only in what they owe or in a later failure.
  var histories: List<List<Run>> = [[]]
  for _ in 0..4 {
    set = rig(Kind.all.map(_ => "{1 + rng.below(3)}").join(""))
    run = reported_run(set, if rng.below(4) == 0 { :pass } else { :fail })
    discarded_for = if rng.below(2) == 0 { some(set.lens) } else { none }
    histories.push(histories[rng.below(histories.size)] + [Run { ..run, discarded_for }])
  }

  for number in 0..4 { world.queue("first", Models { body: "A~" }, "{number}") }
  for _ in 0..12 {
    (runs, build) = (histories[rng.below(histories.size)], rng.below(4))
    models = models_by(_ => {
      if runs.is_empty() and rng.below(3) == 0 {
        Model(["A", "B", "0"][rng.below(3)])
      } else {
        none
      }
    })

    for _ in 0..[1, 2, 70][rng.below(3)] {
      world.add_old("then", models, "{(build + rng.below(2)) % 4}", runs)
    }
  }

  for number, priority in priorities { world.set_priority("{number}", priority) }
  for _ in 0..12 {
    (moved, is_leaving) = (numbered(Kind.all[rng.below(4)], 1 + rng.below(3)), rng.below(3) == 0)
    if is_leaving { world.park(moved) } else { world.return_to_service(moved) }
    expect next_to_run(world.state) == next_to_run_slowly(world.state)
    if world.start() is none and rng.choice(world.running()) is some(id) { world.release(id) }
  }

  // With too few lookups, there's no list rather than a part of one.
  available = stock(world.state)
  for priority in [Priority.urgent, Priority.normal] {
    expected = firsts_slowly(world.state, priority)
    for lookups in 0..=60 {
      firsts = needs.first_of_each(world.state, available, priority, lookups)
      expect firsts == expected or (firsts is none and lookups < 60)
    }
  }
}

test "a test that has failed a thousand times keeps its place behind tests that can't run" {
  set_time_limit(120s)
  var world = World(lab_of_sets("AA"))
  for _ in 0..100 { world.queue("lacks a lens", Models { lens: "B" }) }
  world.add_old("old", Models {}, "1.0", List.filled(1_000, reported_run(rig("1111"), :fail)))
  world.queue("new")
  _ = world.start_named("old")
}

// A claim is quick behind tests that can't run.

// Returns the name of the test that a claim would start. Finding it mustn't take longer than giving
// about 2,000 tests their turns. A test counts CPU time in steps, so it's the same anywhere.
fn World.quickly_find_next(self) -> Text? {
  next = tasks.isolated(limits: tasks.Limits { cpu: :total(2ms) }, () => next_to_run(@state))
  @test((try next).0).name
}

test "a claim is quick behind 100,000 tests of a retired camera, which resume when it's back" {
  set_time_limit(120s)
  var world = World(lab_of("A", "AAB", "AA", "A"))
  for tag in ["BODY-1", "BODY-2"] { world.park(tag) }
  discarded = reported_run(rig("1111"), :pass, discarded_for: "LENS-1")
  for i in 0..each(1_000, 100_000) {
    world.add_old("old {i}", Models { body: "A" }, "0.{i / 5_000}", [discarded])
  }

  world.queue("new")
  expect world.quickly_find_next() == "new"
  world.report(world.start_named("new"), :pass)
  expect world.quickly_find_next() is none
  world.return_to_service("BODY-2")
  expect world.quickly_find_next() == "old 0"
}

type Lack = its_model | its_model_for_a_retry | a_spare | a_part_of_its_set

test "a claim is quick behind any tests that lack the same equipment" {
  set_time_limit(120s)
  var world = World(lab_of("ABC", "ABC", "ABC", "ABC")), rng = random.new(1)
  (lacked, lack) = (each(Kind.all), each(Lack.all))
  for number in [1, 3] { world.park(numbered(lacked, number)) }

  count = 4_000
  (builds, priority) = each((count, Priority.normal), (1, Priority.urgent), (3, Priority.shelved))
  for i in 0..count {
    models = models_by(kind => match lack {
      :a_spare | :a_part_of_its_set => none
      else => if kind == lacked { "A" } else { Model(["A", "B", "C"][rng.below(3)]) }
    })

    runs: List<Run> = match lack {
      :its_model => []
      :its_model_for_a_retry => {
        numbers = Kind.all.map(kind => match (models.of_kind(kind) else "")[..] {
          "A" => "1"
          "B" => "2"
          else => "3"
        })

        [reported_run(rig(numbers.join("")), :fail)]
      }
      :a_spare => [
        reported_run(rig("2222"), :fail),
        reported_run(rig("3333").replacing(lacked, numbered(lacked, 2)), :fail),
      ]
      :a_part_of_its_set => [
        reported_run(rig("2222").replacing(lacked, numbered(lacked, 1)), :fail),
        reported_run(rig("2222"), :pass),
      ]
    }

    world.add_old("old", models, "0.{i % builds}", runs)
  }

  world.set_priority("0.0", priority)
  world.queue("new")
  expect world.quickly_find_next() == "new"
}
