// Withdrawing a component, and requeueing the results that depended on it.
import server/scenarios { becomes_true, kill, start }
import ../main { with_server }
import ./steps {
  People, claim_run, open_lab, park, queue, register, report, return_to_service, rig_in, run_on,
  run_once, swap_bench_once, withdrawn_count, work,
}

test "a component is withdrawn only once the swap has worked three times" with scenarios {
  with_server(() => {
    People { engineer, operator, .. } = open_lab(2)
    id = queue(engineer, "focus")
    swap_bench_once(operator)
    for _ in 0..2 {
      expect engineer.get("/tests/{id}").text_at("status") == "queued"
      run_on(operator, "exchange_one", "2111", "pass")
      expect withdrawn_count(engineer) == 0
      run_on(operator, "put_back", "1111", "fail")
    }

    (shown, bench) = (engineer.get("/tests/{id}"), engineer.get("/components/BENCH-1"))
    expect shown.text_at("status") == "passed" and not shown.contains("unverified")
    expect bench.text_at("standing") == "withdrawn" and bench.int_at("evidence.size") == 7
    for i, run in [0, 2, 3, 4, 5, 6, 7] {
      expect bench.text_at("evidence.{i}.id") == shown.text_at("runs.{run}.id")
    }
  })
}

test "a faulty component is withdrawn with evidence, and an earlier pass on it is run again"
    with scenarios {
  with_server(() => {
    People { engineer, operator, .. } = open_lab(2)
    kind = each("bench", "body", "lens", "card")
    faulty = "{kind.upper_ascii()}-1"
    (on_first_set, on_second_set) = (queue(engineer, "flash"), queue(engineer, "burst"))
    work(operator, [])
    failing = queue(engineer, "focus")
    work(operator, [faulty])

    withdrawn = engineer.get("/components?standing=withdrawn")
    expect withdrawn.int_at("items.size") == 1 and withdrawn.text_at("items.0.tag") == faulty
    shown = engineer.get("/components/{faulty}")
    for i, outcome in ["fail", "pass", "fail", "pass", "fail", "pass", "fail"] {
      expect shown.text_at("evidence.{i}.outcome") == outcome
      expect (shown.text_at("evidence.{i}.equipment.{kind}") == faulty) == (outcome == "fail")
    }

    expect engineer.get("/tests/{failing}").text_at("status") == "passed"
    expect engineer.get("/tests/{on_second_set}").int_at("runs.size") == 1
    again = engineer.get("/tests/{on_first_set}")
    expect again.text_at("runs.0.discarded_for") == faulty
    expect again.text_at("runs.1.equipment.{kind}") != faulty
      and again.text_at("status") == "passed"
  })
}

test "firmware that was blamed for two faulty components is cleared once they're found"
    with scenarios {
  with_server(() => {
    People { engineer, operator, .. } = open_lab(3)
    broken: List<Text> = ["LENS-1", "CARD-2"]
    blamed = queue(engineer, "focus")
    work(operator, broken)
    expect engineer.get("/faults").text_at("items.0.test_id") == blamed

    for name in ["burst", "flash"] { _ = queue(engineer, name) }
    work(operator, broken)
    expect engineer.get("/faults").int_at("items.size") == 0
    expect engineer.get("/tests?status=passed").int_at("items.size") == 3
    for tag in broken {
      expect engineer.get("/components/{tag}").text_at("standing") == "withdrawn"
    }
  })
}

test "a withdrawal stands though its evidence is discarded, until the component is returned"
    with scenarios {
  with_server(() => {
    People { admin, engineer, operator } = open_lab(2)
    id = queue(engineer, "a")
    work(operator, ["BENCH-1"])
    expect engineer.get("/tests/{id}").int_at("runs.size") == 8
    _ = queue(engineer, "b")
    expect rig_in(run_once(operator, "fail"), "runs.0.").bench == "BENCH-2"
    _ = register(admin, "BENCH-3", "bench")
    work(operator, ["BENCH-2"])

    for tag in ["BENCH-1", "BENCH-2"] {
      expect engineer.get("/components/{tag}").text_at("standing") == "withdrawn"
    }

    expect engineer.get("/components/BENCH-1").int_at("evidence.size") == 7
    shown = engineer.get("/tests/{id}")
    for i in 0..8 {
      expect shown.text_at("runs.{i}.discarded_for") == rig_in(shown, "runs.{i}.").bench
    }

    expect shown.text_at("status") == "passed" and shown.int_at("runs.size") == 9
    expect rig_in(shown, "runs.8.").bench == "BENCH-3"

    expect return_to_service(admin, "BENCH-1").status() == 200
    expect not engineer.get("/components/BENCH-1").contains("evidence")
    expect engineer.get("/tests/{id}").body == shown.body
  })
}

// This runs many times, with a crash, a power loss or a disk fault at each point in turn.
test "whatever fails, a report and its withdrawal are saved together, and once" with scenarios {
  with_server(() => {
    People { engineer, operator, .. } = open_lab(2)
    id = queue(engineer, "focus")
    for outcome in ["fail", "pass", "pass", "fail", "pass", "fail", "pass"] {
      _ = run_once(operator, outcome)
    }

    run = claim_run(operator)
    with_key = operator.with_header("idempotency-key", "last-run")

    reply = simulate(() => report(with_key, run, "fail"))
    is_saved = engineer.get("/tests/{id}").int_at("runs.size") == 8
    if reply.end is :status(200) { expect is_saved }
    expect (engineer.get("/components/BENCH-1").text_at("standing") == "withdrawn") == is_saved

    expect report(with_key, run, "fail").status() == 200
    expect engineer.get("/tests/{id}").int_at("runs.size") == 8
    expect engineer.get("/components/BENCH-1").text_at("standing") == "withdrawn"
  })
}

test "requeueing a long history carries on after a crash" with scenarios {
  with_server(() => {
    People { admin, engineer, operator } = open_lab(2)
    _ = park(admin, "BENCH-2")
    for _ in 0..210 { _ = queue(engineer, "flash", firmware: "0.9") }
    work(operator, [])

    _ = queue(engineer, "focus")
    _ = run_once(operator, "fail")
    _ = return_to_service(admin, "BENCH-2")
    for outcome in ["pass", "pass", "fail", "pass", "fail", "pass", "fail"] {
      _ = run_once(operator, outcome)
    }

    kill()
    start([])

    expect becomes_true(
      1m,
      () => engineer.get("/components/BENCH-1").contains(`"is_requeueing":false`),
    )
    expect engineer.get("/tests?firmware=0.9&status=passed").int_at("items.size") == 0
  })
}
