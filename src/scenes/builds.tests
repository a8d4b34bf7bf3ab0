// A build's verdict and unsettled tests, and the list of builds.
import json
import server/scenarios
import ../main { with_server }
import ./steps {
  People, cancel, claim_run, counts_of, log_in, open_lab, queue, queue_suite, register, report,
  run_on, run_once, show_build, unsettled_of, verdict_of, work,
}

test "a build is incomplete until all of its tests have passed" with scenarios {
  with_server(() => {
    People { engineer, operator, .. } = open_lab(2)
    expect queue_suite(engineer, "2.0", ["a", "b", "c"]).status() == 201
    expect verdict_of(operator, "2.0") == "incomplete" and counts_of(operator, "2.0") == "3 queued"
    for _ in 0..2 { _ = run_once(operator, "pass") }
    last = claim_run(operator)
    expect verdict_of(operator, "2.0") == "incomplete"
    expect counts_of(operator, "2.0") == "1 running, 2 passed"
    _ = report(operator, last, "pass")
    expect verdict_of(operator, "2.0") == "passed"

    expect queue_suite(engineer, "2.1", ["a", ""]).status() == 400
    expect show_build(operator, "2.1").body == `{"items":[],"next":null}`
    expect operator.get("/builds").int_at("items.size") == 1
  })
}

test "a build is faulty at once, and no later pass clears that" with scenarios {
  with_server(() => {
    People { engineer, operator, .. } = open_lab(2)
    _ = queue_suite(engineer, "1.0", ["a", "b"])
    run_on(operator, "first_run", "1111", "fail")
    run_on(operator, "exchange_all", "2222", "fail")
    expect verdict_of(operator, "1.0") == "faulty"

    _ = queue(engineer, "a")
    work(operator, [])
    expect verdict_of(operator, "1.0") == "faulty"
    expect counts_of(operator, "1.0") == "2 passed, 1 firmware_fault"
  })
}

test "a test that owes a model is only cleared by a pass that names it" with scenarios {
  with_server(() => {
    People { admin, engineer, operator } = open_lab(2, of_model_b: "LENS-2")
    id = queue(engineer, "af")
    work(operator, ["LENS-1"])
    expect verdict_of(operator, "1.0") == "inconclusive" and unsettled_of(operator, "1.0") == [id]

    _ = queue(engineer, "af")
    work(operator, [])
    expect verdict_of(operator, "1.0") == "inconclusive" and unsettled_of(operator, "1.0") == [id]

    _ = register(admin, "LENS-3", "lens")
    _ = engineer.post("/tests", `{"name":"af","firmware":"1.0","models":{"lens":"A"}}`)
    work(operator, [])
    expect verdict_of(operator, "1.0") == "passed" and unsettled_of(operator, "1.0").is_empty()
    expect counts_of(operator, "1.0") == "2 passed, 1 inconclusive"
  })
}

test "canceling a test doesn't hide its failure from the build" with scenarios {
  with_server(() => {
    People { engineer, operator, .. } = open_lab(2)
    ids = ["a", "b", "c"].map(name => queue(engineer, name))
    for outcome in ["pass", "fail"] { _ = run_once(operator, outcome) }
    for id in ids[1..] { cancel(engineer, id) }
    expect verdict_of(operator, "1.0") == "inconclusive"
    expect unsettled_of(operator, "1.0") == [ids[1]]

    _ = engineer.post("/tests", `{"name":"b","firmware":"1.0","models":{"body":"A"}}`)
    work(operator, [])
    expect verdict_of(operator, "1.0") == "passed"

    cancel(engineer, queue(engineer, "a", firmware: "2.0"))
    expect verdict_of(operator, "2.0") == "inconclusive"
    expect unsettled_of(operator, "2.0").is_empty()
  })
}

test "a canceled test that has never failed doesn't hold its build back, and is counted"
    with scenarios {
  with_server(() => {
    People { engineer, operator, .. } = open_lab(1)
    _ = queue(engineer, "a")
    cancel(engineer, queue(engineer, "b"))
    _ = run_once(operator, "pass")
    expect verdict_of(operator, "1.0") == "passed"
    expect counts_of(operator, "1.0") == "1 passed, 1 canceled"
  })
}

test "a build shows its oldest 200 unsettled tests" with scenarios {
  with_server(() => {
    People { engineer, operator, .. } = open_lab(1)
    suite = queue_suite(engineer, "1.0", List<Str>.filled(201, "a"))
    ids = json.parse(suite.body).at("items").items().map(item => copy item.at("id").text())
    for id in ids {
      _ = run_once(operator, "fail")
      cancel(engineer, id)
    }

    expect unsettled_of(operator, "1.0") == ids[..200]
  })
}

test "each build is listed once, in the order of their first tests, in pages" with scenarios {
  with_server(() => {
    admin = log_in("admin")
    for firmware in ["2.0", "1.0", "2.0", "2.0 ", "1.0", "1.0.1", "2.0"] {
      _ = queue(admin, "a", firmware)
    }

    limit = each(1..=4)
    var listed = List<Text>(), from = ""
    for _ in 0..Int(4).ceil_div(limit) {
      page = admin.get("/builds?limit={limit}&from={from}")
      for i in 0..page.int_at("items.size") { listed.push(page.text_at("items.{i}.firmware")) }
      expect (page.json_at("next") == "null") == (listed.size == 4)
      if listed.size < 4 { from = page.text_at("next") }
    }

    expect listed == ["2.0", "1.0", "2.0 ", "1.0.1"]
    narrowed = admin.get("/builds?firmware=1.0&limit=1")
    expect narrowed.int_at("items.size") == 1 and narrowed.json_at("next") == "null"
    expect counts_of(admin, "1.0") == "2 queued"
  })
}
