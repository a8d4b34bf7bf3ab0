// Claiming, releasing and reporting a run.
import tasks
import server/scenarios { day, kill, start, wait }
import ../fixtures { rig }
import ../main { with_server }
import ./steps {
  People, add_member, claim_run, hire, log_in, open_lab, queue, release, report, rig_in, run_on,
}

test "a claim starts the oldest test, whose equipment is taken until it's released" with scenarios {
  with_server(() => {
    People { admin, engineer, operator } = open_lab(1)
    expect claim_run(operator).status() == 204
    first = queue(engineer, "focus")
    _ = queue(engineer, "burst")

    run = claim_run(operator)
    expect run.text_at("test_id") == first
    expect rig_in(run) == rig("1111")
    expect engineer.post("/tests/{first}/cancel", "").status() == 409

    kill()
    start([])
    wait(day)
    expect claim_run(operator).status() == 204
    expect operator.get("/runs").text_at("items.0.id") == run.text_at("id")

    expect release(engineer, run).status() == 403
    expect release(each(operator, admin), run).status() == 204
    expect release(operator, run).status() == 404
    expect claim_run(operator).text_at("test_id") == first
  })
}

test "a test that's canceled, or has no equipment, doesn't hold up the next" with scenarios {
  with_server(() => {
    People { engineer, operator, .. } = open_lab(1)
    _ = engineer.post("/tests", `{"name":"tilt","firmware":"1.0","models":{"lens":"tilt-shift"}}`)
    _ = engineer.post("/tests/{queue(engineer, "burst")}/cancel", "")
    _ = queue(engineer, "focus")
    expect claim_run(operator).text_at("name") == "focus"
  })
}

test "operators who claim at the same time get different tests and equipment" with scenarios {
  with_server(() => {
    People { admin, engineer, operator } = open_lab(2)
    for name in ["focus", "burst", "flash"] { _ = queue(engineer, name) }

    clients = [admin, engineer, operator]
    replies = simulate(only: [], () => tasks.map_index(3, i => claim_run(clients[i])))
    runs = replies.filter(reply => reply.status() == 201)
    expect runs.size == 2 and runs[0].text_at("test_id") != runs[1].text_at("test_id")
    expect Set.of(runs.flat_map(run => rig_in(run).tags())).size == 8
  })
}

test "a run is reported once, by the operator who claimed it" with scenarios {
  with_server(() => {
    People { admin, engineer, operator } = open_lab(1)
    id = queue(engineer, "focus")
    run = claim_run(operator)
    expect report(admin, run, "fail").status() == 403
    expect report(operator, run, "maybe").status() == 400

    body = `{"outcome":"pass","remarks":"問題なし"}`
    expect operator.post("/runs/{run.text_at("id")}/report", body).text_at("status") == "passed"
    expect report(operator, run, "fail").status() == 404
    expect engineer.get("/tests/{id}").text_at("runs.0.remarks") == "問題なし"
    expect engineer.post("/tests/{id}/cancel", "").status() == 409
    expect claim_run(operator).status() == 204
  })
}

test "a claim outlasts its operator's removal, until an admin releases it" with scenarios {
  with_server(() => {
    People { admin, engineer, .. } = open_lab(2)
    leaver_id = add_member(admin, "kato", "operator").text_at("id")
    leaver = log_in("kato")
    id = queue(engineer, "a")
    run_on(leaver, "first_run", "1111", "fail")
    retry = claim_run(leaver)
    expect admin.delete("/members/{leaver_id}").status() == 204

    expect admin.get("/runs").json_at("items") == "[{retry.body}]"
    expect admin.get("/tests/{id}").text_at("runs.0.operator") == "kato"
    expect report(leaver, retry, "pass").status() == 401
    for other in [admin, hire(admin, "kato", "operator")] {
      expect report(other, retry, "pass").status() == 403
    }

    expect release(admin, retry).status() == 204
    next = claim_run(admin)
    expect next.text_at("purpose") == "exchange_all" and rig_in(next) == rig("2222")
  })
}

test "when a report and a release race, only one of them happens" with scenarios {
  with_server(() => {
    People { admin, engineer, operator } = open_lab(1)
    id = queue(engineer, "focus")
    run = claim_run(operator)
    statuses = simulate(only: [], () => tasks.map_index(2, i => {
      if i == 0 { return report(operator, run, "pass").status() }
      release(admin, run).status()
    }))

    status = engineer.get("/tests/{id}").text_at("status")
    expect (statuses == [200, 404] and status == "passed")
      or (statuses == [404, 204] and status == "queued")
  })
}
