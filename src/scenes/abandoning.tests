// Abandoning a retry.
import tasks
import server/scenarios { kill, start }
import ../fixtures { rig }
import ../main { with_server }
import ./steps {
  People, abandon, claim_run, hire, open_lab, queue, queue_suite, report, rig_in, run_on, run_once,
  set_priority, unsettled_of, verdict_of, withdrawn_count, work,
}

test "an abandoned retry accuses nothing, and holds its build back until it's cleared"
    with scenarios {
  with_server(() => {
    People { admin, engineer, operator } = open_lab(2)
    id = queue(engineer, "a")
    run_on(operator, "first_run", "1111", "fail")
    run_on(operator, "exchange_all", "2222", "pass")
    run_on(operator, "exchange_one", "2111", "fail")
    _ = queue(engineer, "b")
    run = claim_run(operator)
    expect rig_in(run) == rig("2211")
    for other in [hire(admin, "kato", "operator"), engineer] {
      expect abandon(other, run).status() == 403
    }

    shown = abandon(operator, run)
    expect shown.status() == 200 and shown.text_at("id") == id
    expect shown.text_at("status") == "canceled" and shown.int_at("runs.size") == 3
    expect abandon(operator, run).status() == 404 and report(operator, run, "pass").status() == 404

    next = claim_run(operator)
    expect next.text_at("name") == "b" and abandon(engineer, next).status() == 403
    refusal = abandon(operator, next)
    expect refusal.status() == 409 and refusal.text_at("error") == "first_run"
    expect report(operator, next, "pass").text_at("status") == "passed"

    kill()
    start([])
    expect withdrawn_count(operator) == 0
    expect verdict_of(operator, "1.0") == "inconclusive" and unsettled_of(operator, "1.0") == [id]
    _ = queue(engineer, "a")
    _ = run_once(operator, "pass")
    expect verdict_of(operator, "1.0") == "passed"
  })
}

test "an admin can abandon another's exchange_all" with scenarios {
  with_server(() => {
    People { admin, engineer, operator } = open_lab(2)
    _ = queue(engineer, "a")
    run_on(operator, "first_run", "1111", "fail")
    run = claim_run(operator)
    expect run.text_at("purpose") == "exchange_all" and rig_in(run) == rig("2222")

    shown = abandon(admin, run)
    expect shown.status() == 200
    expect shown.text_at("status") == "canceled" and shown.int_at("runs.size") == 1
    expect operator.get("/runs").int_at("items.size") == 0
    expect claim_run(operator).status() == 204
  })
}

test "an abandoned retry holds its build back even if its failure was discarded meanwhile"
    with scenarios {
  with_server(() => {
    People { engineer, operator, .. } = open_lab(3)
    id = queue(engineer, "a")
    run_on(operator, "first_run", "1111", "fail")
    run_on(operator, "exchange_all", "2222", "pass")
    run = claim_run(operator)
    _ = queue_suite(engineer, "1.0", ["b", "c"])
    work(operator, ["BENCH-1"])

    shown = abandon(operator, run)
    expect shown.text_at("status") == "canceled"
    expect shown.text_at("runs.0.discarded_for") == "BENCH-1"
    expect verdict_of(operator, "1.0") == "inconclusive" and unsettled_of(operator, "1.0") == [id]
  })
}

test "a shelved build's retry can be abandoned, and holds the build back later" with scenarios {
  with_server(() => {
    People { engineer, operator, .. } = open_lab(2)
    id = queue(engineer, "a")
    _ = run_once(operator, "fail")
    retry = claim_run(operator)
    expect set_priority(engineer, "1.0", "shelved").status() == 200
    shown = abandon(operator, retry)
    expect shown.status() == 200 and shown.text_at("status") == "canceled"

    expect set_priority(engineer, "1.0", "normal").status() == 200
    expect verdict_of(operator, "1.0") == "inconclusive" and unsettled_of(operator, "1.0") == [id]
    expect claim_run(operator).status() == 204
  })
}

test "when a retry is reported and abandoned at once, only one of them happens" with scenarios {
  with_server(() => {
    People { admin, engineer, operator } = open_lab(2)
    id = queue(engineer, "a")
    run_on(operator, "first_run", "1111", "fail")
    run = claim_run(operator)
    statuses = simulate(only: [], () => tasks.map_index(2, i => {
      if i == 0 { report(operator, run, "fail").status() } else { abandon(admin, run).status() }
    }))

    status = engineer.get("/tests/{id}").text_at("status")
    expect (statuses == [200, 404] and status == "firmware_fault")
      or (statuses == [404, 200] and status == "canceled")
  })
}
