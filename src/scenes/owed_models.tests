// A test whose failure was discarded owes a pass with the model that it was put down to.
import server/scenarios { kill, start }
import ../main { with_server }
import ./steps {
  People, lens_a, open_lab, park, queue, requeue_after_failing, run_on, run_once, work,
}

test "a test that has only passed without the model that it failed with is inconclusive"
    with scenarios {
  with_server(() => {
    People { engineer, operator, .. } = open_lab(2, of_model_b: "LENS-2")
    id = queue(engineer, "focus")
    work(operator, ["LENS-1"])
    if each(false, true) {
      kill()
      start([])
    }

    expect engineer.get("/components/LENS-1").text_at("standing") == "withdrawn"
    shown = engineer.get("/tests/{id}")
    expect shown.int_at("runs.size") == 10
    expect shown.text_at("status") == "inconclusive" and shown.json_at("unverified") == lens_a
    for filter in ["", "&firmware=1.0"] {
      listed = engineer.get("/tests?status=inconclusive{filter}")
      expect listed.text_at("items.0.id") == id and listed.json_at("items.0.unverified") == lens_a
      expect engineer.get("/tests?status=passed{filter}").int_at("items.size") == 0
    }
  })
}

test "a discarded pass leaves nothing owed" with scenarios {
  with_server(() => {
    People { engineer, operator, .. } = open_lab(2, of_model_b: "LENS-2")
    first = queue(engineer, "flash")
    for name in ["burst", "focus"] { _ = queue(engineer, name) }
    for numbers in ["1111", "2222"] { run_on(operator, "first_run", numbers, "pass") }
    work(operator, ["LENS-1"])

    shown = engineer.get("/tests/{first}")
    expect shown.text_at("runs.0.discarded_for") == "LENS-1"
    expect shown.text_at("runs.1.equipment.lens") == "LENS-2"
    expect shown.text_at("status") == "passed" and not shown.contains("unverified")
  })
}

test "a requeued test gets the model that it failed with" with scenarios {
  with_server(() => {
    people = open_lab(2)
    id = requeue_after_failing(people)
    shown = run_once(people.operator, "pass")
    expect shown.text_at("id") == id and shown.text_at("runs.1.purpose") == "first_run"
    expect shown.text_at("runs.1.equipment.lens") == "LENS-2"
    expect shown.text_at("status") == "passed" and not shown.contains("unverified")
    expect people.engineer.get("/tests?status=passed").int_at("items.size") == 2
    expect people.engineer.get("/tests?status=inconclusive&limit=1").body
      == `{"items":[],"next":null}`
  })
}

test "a requeued test runs without its owed model if none is in service" with scenarios {
  with_server(() => {
    people = open_lab(2)
    id = requeue_after_failing(people)
    _ = park(people.admin, "LENS-2")
    expect not people.engineer.get("/tests/{id}").contains("lacks")
    shown = run_once(people.operator, "pass")
    expect shown.text_at("id") == id and shown.text_at("runs.1.equipment.lens") == "LENS-3"
    expect shown.text_at("status") == "inconclusive" and shown.json_at("unverified") == lens_a
  })
}

test "a test that owes a pass shows nothing as unverified while a failure of it counts"
    with scenarios {
  with_server(() => {
    people = open_lab(2)
    id = requeue_after_failing(people)
    _ = park(people.admin, "LENS-2")
    for outcome in ["fail", "pass", "pass", "pass"] { _ = run_once(people.operator, outcome) }

    shown = people.engineer.get("/tests/{id}")
    expect shown.text_at("status") == "inconclusive" and not shown.contains("unverified")
  })
}
