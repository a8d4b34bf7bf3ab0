import random
import ../fixtures { lab_by, lab_of_sets, numbered, reported_run, rig, test_with }
import ../world { OneToFour, World }

// Two sets of model A and two of B, and one test, whose id is "stored".
fn world_with(runs: List<Run>) -> World {
  var world = World(lab_of_sets("AABB"))
  world.state.tests.insert("stored", test_with(runs))
  world
}

test "each owed model is listed once, in the order of the failures" {
  world = world_with([
    reported_run(rig("1111"), :fail, discarded_for: "CARD-1"),
    reported_run(rig("1131"), :fail, discarded_for: "LENS-3"),
    reported_run(rig("1111"), :pass, discarded_for: "BODY-1"),
    reported_run(rig("1111"), :fail, discarded_for: "LENS-1"),
    reported_run(rig("1141"), :fail, discarded_for: "LENS-4"),
  ])

  owed = world.state.owed_by(world.test("stored"))
  expect owed.map(one => "{one.kind} {one.model}") == ["card A", "lens B", "lens A"]
}

test "an earlier or a later pass with the model will do, while it counts" {
  is_discarded = each(false, true)
  runs: List<Run> = [
    reported_run(rig("1111"), :fail, discarded_for: "LENS-1"),
    reported_run(rig("1121"), :pass, discarded_for: if is_discarded { "LENS-2" } else { none }),
    reported_run(rig("1131"), :pass),
  ]

  expect world_with(each(runs, runs.reversed())).status("stored")
    == if is_discarded { Status.inconclusive } else { Status.passed }
}

test "a requeued test gets the first model that it owes with one in service" {
  var world = world_with([
    reported_run(rig("1131"), :fail, discarded_for: "LENS-3"),
    reported_run(rig("1111"), :fail, discarded_for: "LENS-1"),
  ])

  world.register(:lens, 0, "C")
  for lens in ["LENS-3", "LENS-4", "LENS-1", "LENS-2", "LENS-0"] {
    expect world.start() == "stored" and world.test("stored").running?.rig.lens == lens
    world.release("stored")
    world.park(lens)
  }
}

test "a requeued test waits for the models that it owes, and later tests don't take turns with them" {
  var world = world_with([
    reported_run(rig("1131"), :fail, discarded_for: "LENS-3"),
    reported_run(rig("1111"), :fail, discarded_for: "CARD-1"),
  ])

  for tag in ["LENS-3", "CARD-1"] { world.park(tag) }

  // Ids that are numbers come before "stored" in the queue, and "then" comes after it.
  world.queue("earlier", Models { lens: "B", card: "B" })
  earlier = world.start() else panic("the lab is idle")
  world.state.tests.insert("then", Test {
    ..world.test("stored"),
    models: Models { card: "A" },
    runs: [],
  })

  expect world.start() is none

  world.report(earlier, :pass)
  expect world.start() == "stored"
  expect world.test("stored").running is some(run)
    and run.rig.lens == "LENS-4"
    and run.rig.card == "CARD-2"
}

test "firmware that has failed because of a model is never called passed" (
  faulty_kind: Kind,
  test_count: OneToFour,
  seed: u64,
) {
  var rng = random.new(seed)
  var world = World(lab_by(_ => List.filled_by(3, _ => ["A", "B", "C"][rng.below(3)]).join("")))

  // Runs end in any order, and the components of that kind come and go.
  for _ in 0..test_count { world.queue("focus") }
  for _ in 0..40 {
    (moved, is_leaving) = (numbered(faulty_kind, 1 + rng.below(3)), rng.below(4) == 0)
    if is_leaving and not world.state.is_withdrawn(moved) {
      world.park(moved)
    } else {
      world.return_to_service(moved)
    }

    while world.start() is not none {}
    id = rng.choice(world.running()) else continue
    run = world.test(id).running else panic("it's running")
    has_model = world.are_alike(run.rig.part(faulty_kind), numbered(faulty_kind, 1))
    world.report(id, if has_model { :fail } else { :pass })
    for test in world.state.tests.all().values() {
      if test.runs.any(done => done.report.outcome is :fail) {
        expect world.state.status_of(test) is not :passed
      }
    }
  }
}
