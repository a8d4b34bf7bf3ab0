// Queueing tests, one at a time or as a suite, and canceling them.
import tasks
import server/scenarios
import ../main { with_server }
import ./steps {
  People, counts_of, hire, log_in, open_lab, queue, queue_suite, run_once, set_priority,
}

test "engineers queue and cancel tests, and everyone can list them" with scenarios {
  with_server(() => {
    admin = log_in("admin")
    (sato, ito) = (hire(admin, "sato", "engineer"), hire(admin, "ito", "operator"))
    first = queue(sato, "連写")
    _ = queue(sato, "focus")
    _ = queue(sato, "focus", firmware: "1.1")
    expect ito.post("/tests", `{"name":"focus","firmware":"1.0"}`).status() == 403
    expect sato.post("/tests", `{"name":"","firmware":"1.0"}`).status() == 400
    expect ito.post("/tests/{first}/cancel", "").status() == 403
    expect sato.post("/tests/{first}/cancel", "").text_at("status") == "canceled"

    expect ito.get("/tests/{first}").text_at("queued_by") == "sato"
    expect ito.get("/tests/nothing").status() == 404
    expect ito.get("/tests?status=canceled").text_at("items.0.name") == "連写"
    expect ito.get("/tests?firmware=1.0").int_at("items.size") == 2
    expect ito.get("/tests?firmware=1.0&status=queued").int_at("items.size") == 1
    next = ito.get("/tests?limit=2").text_at("next")
    expect ito.get("/tests?from={next}").text_at("items.0.firmware") == "1.1"
  })
}

test "a suite is queued in order, as ordinary tests" with scenarios {
  with_server(() => {
    People { engineer, operator, .. } = open_lab(2, of_model_b: "LENS-2")
    tests = `[{"name":"a","models":{"lens":"B"}},{"name":"b"},{"name":"a"}]`
    body = `{"firmware":"2.0","tests":` + tests + "}"
    expect operator.post("/suites", body).status() == 403
    suite = engineer.post("/suites", body)
    expect suite.status() == 201 and suite.int_at("items.size") == 3
    expect suite.json_at("items") == operator.get("/tests?firmware=2.0").json_at("items")
    expect suite.json_at("items.0.models") == `{"lens":"B"}`
    for i, name in ["a", "b", "a"] {
      shown = run_once(operator, "pass")
      expect shown.text_at("name") == name and shown.text_at("id") == suite.text_at("items.{i}.id")
    }
  })
}

test "a suite has 1 to 500 entries, and one bad entry keeps them all out" with scenarios {
  with_server(() => {
    admin = log_in("admin")
    expect queue_suite(admin, "2.1", ["a", "", "c"]).status() == 400
    expect queue_suite(admin, "", ["a"]).status() == 400
    for size in [0, 501] {
      expect queue_suite(admin, "2.1", List<Str>.filled(size, "a")).status() == 400
    }

    long_name = "a".repeat(200)
    expect queue_suite(admin, "2.1", List<Str>.filled(500, long_name)).status() == 413
    expect admin.get("/tests").int_at("items.size") == 0
    expect queue_suite(admin, "2.1", List<Str>.filled(500, "a")).int_at("items.size") == 500
  })
}

test "a suite has to fit in the queue, where shelved tests take no room" with scenarios {
  set_time_limit(120s)
  with_server(() => {
    admin = log_in("admin")
    for batch in 0..20 {
      size = if batch == 0 { 499 } else { 500 }
      expect queue_suite(admin, "3.0", List<Str>.filled(size, "a")).status() == 201
    }

    expect queue_suite(admin, "3.1", ["a", "b"]).status() == 409
    expect queue_suite(admin, "3.1", ["a"]).status() == 201
    expect set_priority(admin, "3.0", "shelved").status() == 200
    expect queue_suite(admin, "3.1", ["a", "b"]).status() == 201
    expect set_priority(admin, "3.0", "normal").status() == 200
    expect counts_of(admin, "3.0") == "9999 queued" and counts_of(admin, "3.1") == "3 queued"
    expect queue_suite(admin, "3.1", ["a"]).status() == 409
  })
}

test "suites that are sent at the same time aren't mixed" with scenarios {
  with_server(() => {
    admin = log_in("admin")
    _ = simulate(only: [], () => tasks.map_index(2, i => queue_suite(admin, "{i}", ["a", "b"])))
    listed = admin.get("/tests")
    order = List.filled_by(4, i => listed.text_at("items.{i}.firmware")).join("")
    expect order == "0011" or order == "1100"
  })
}

test "whatever fails, a suite is saved whole or not at all, and once" with scenarios {
  with_server(() => {
    People { admin, .. } = open_lab(1)
    with_key = admin.with_header("idempotency-key", "suite")

    reply = simulate(() => queue_suite(with_key, "2.0", ["a", "b", "c"]))
    saved = admin.get("/tests").int_at("items.size")
    expect saved == 3 or (saved == 0 and reply.end is not :status(201))

    repeat = queue_suite(with_key, "2.0", ["a", "b", "c"])
    expect repeat.status() == 201 and repeat.int_at("items.size") == 3
    expect admin.get("/tests").json_at("items") == repeat.json_at("items")
  })
}
