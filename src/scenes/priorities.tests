// Urgent and shelved builds.
import tasks
import server/scenarios { kill, start }
import ../fixtures { rig }
import ../main { with_server }
import ./steps {
  People, cancel, claim_run, counts_of, leave_a_retry_waiting, open_lab, queue, queue_suite, report,
  rig_in, run_on, run_once, set_priority, show_build, verdict_of, work,
}

test "urgent builds' tests go first, oldest first, even after a restart" with scenarios {
  with_server(() => {
    People { engineer, operator, .. } = open_lab(2)
    prototype = "試作 0.9/rc1"
    for (name, firmware) in [("a", "1.0"), ("b", "2.0"), ("c", prototype), ("d", "2.0")] {
      _ = queue(engineer, name, firmware)
    }

    for firmware in ["2.0", prototype] {
      expect show_build(operator, firmware).text_at("items.0.priority") == "normal"
      changed = set_priority(engineer, firmware, "urgent")
      expect changed.status() == 200 and changed.text_at("priority") == "urgent"
      expect changed.body == show_build(operator, firmware).json_at("items.0")
    }

    kill()
    start([])
    for name in ["b", "c", "d", "a"] { expect run_once(operator, "pass").text_at("name") == name }
    for i, firmware in ["1.0", "2.0", prototype] {
      expect operator.get("/builds").text_at("items.{i}.firmware") == firmware
    }

    expect set_priority(engineer, "9.9", "urgent").status() == 404
    expect set_priority(engineer, "1.0", "high").status() == 400
    expect set_priority(operator, "1.0", "urgent").status() == 403
  })
}

test "a waiting normal test keeps no equipment from an urgent one" with scenarios {
  with_server(() => {
    people = open_lab(2)
    _ = leave_a_retry_waiting(people)
    _ = set_priority(people.engineer, "2.0", "urgent")
    run = claim_run(people.operator)
    expect run.text_at("name") == "c"
    expect rig_in(run) == rig("2222")
  })
}

test "a shelved retry keeps no equipment waiting, and a claimed run goes on" with scenarios {
  with_server(() => {
    people = open_lab(2)
    People { engineer, operator, .. } = people
    claimed = leave_a_retry_waiting(people)
    expect set_priority(engineer, "1.0", "shelved").text_at("priority") == "shelved"
    run = claim_run(operator)
    expect run.text_at("name") == "c"
    expect rig_in(run) == rig("2222")
    for ended in [claimed, run] {
      expect report(operator, ended, "pass").text_at("status") == "passed"
    }

    expect claim_run(operator).status() == 204
    cancel(engineer, engineer.get("/tests?status=queued").text_at("items.0.id"))
    expect counts_of(operator, "1.0") == "1 passed, 1 canceled"
  })
}

test "a withdrawal reaches a shelved build, whose rerun waits until it's back" with scenarios {
  with_server(() => {
    People { engineer, operator, .. } = open_lab(2)
    _ = queue_suite(engineer, "1.0", ["a", "b"])
    for numbers in ["1111", "2222"] { run_on(operator, "first_run", numbers, "pass") }
    expect set_priority(engineer, "1.0", "shelved").text_at("verdict") == "passed"

    _ = queue(engineer, "c", firmware: "2.0")
    work(operator, ["LENS-1"])
    expect verdict_of(operator, "1.0") == "incomplete"
    expect counts_of(operator, "1.0") == "1 queued, 1 passed"
    expect claim_run(operator).status() == 204
    expect engineer.post("/tests", `{"name":"d","firmware":"1.0"}`).status() == 409
    expect queue_suite(engineer, "1.0", ["d"]).status() == 409

    _ = set_priority(engineer, "1.0", "normal")
    shown = run_once(operator, "pass")
    expect shown.text_at("name") == "a" and shown.text_at("runs.1.equipment.lens") == "LENS-2"
    expect verdict_of(operator, "1.0") == "passed"
  })
}

test "when shelving races a claim and a suite, neither gets in after it" with scenarios {
  with_server(() => {
    People { admin, engineer, operator } = open_lab(1)
    _ = queue(engineer, "a")
    replies = simulate(only: [], () => tasks.map_index(3, i => match i {
      0 => set_priority(admin, "1.0", "shelved")
      1 => claim_run(operator)
      else => queue_suite(engineer, "1.0", ["b", "c"])
    }))

    running = if replies[1].status() == 201 { 1 } else { 0 }
    added = if replies[2].status() == 201 { 2 } else { 0 }
    expect replies[0].int_at("counts.running") == running
    expect replies[0].int_at("counts.queued") == 1 - running + added
    expect replies[0].body == show_build(operator, "1.0").json_at("items.0")
  })
}
