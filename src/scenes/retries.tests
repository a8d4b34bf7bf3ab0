// The retries after a failure, and the verdicts that they reach without a withdrawal.
import server/scenarios
import ../fixtures { rig }
import ../main { with_server }
import ./steps {
  People, claim_run, open_lab, park, queue, register, release, return_to_service, rig_in, run_on,
  run_once, swap_bench_once, withdrawn_count, work,
}

test "firmware that fails on two separate sets is reported, with both runs" with scenarios {
  with_server(() => {
    People { engineer, operator, .. } = open_lab(2)
    id = queue(engineer, "focus")
    expect run_once(operator, "fail").text_at("status") == "queued"
    expect engineer.get("/faults").int_at("items.size") == 0
    expect run_once(operator, "fail").text_at("status") == "firmware_fault"
    expect engineer.post("/tests/{id}/cancel", "").status() == 409

    faults = engineer.get("/faults?firmware=1.0")
    expect faults.text_at("items.0.test_id") == id
    for i, numbers in ["1111", "2222"] {
      expect faults.text_at("items.0.evidence.{i}.outcome") == "fail"
      expect rig_in(faults, "items.0.evidence.{i}.") == rig(numbers)
    }

    expect engineer.get("/faults?firmware=1.1").int_at("items.size") == 0
  })
}

test "a repeat that fails apart from an earlier failure blames the firmware" with scenarios {
  with_server(() => {
    People { engineer, operator, .. } = open_lab(2)
    id = queue(engineer, "focus")
    run_on(operator, "first_run", "1111", "fail")
    run_on(operator, "exchange_all", "2222", "pass")
    for numbers in ["2111", "2211", "2221"] { run_on(operator, "exchange_one", numbers, "fail") }
    run_on(operator, "exchange_one", "2222", "pass")
    run_on(operator, "put_back", "2221", "fail")
    run_on(operator, "exchange_one", "2222", "fail")

    (shown, faults) = (engineer.get("/tests/{id}"), engineer.get("/faults"))
    expect shown.text_at("status") == "firmware_fault" and withdrawn_count(engineer) == 0
    for i, run in [0, 7] {
      expect faults.text_at("items.0.evidence.{i}.id") == shown.text_at("runs.{run}.id")
    }
  })
}

test "with one bench a lens is still found out, but firmware isn't blamed" with scenarios {
  with_server(() => {
    People { admin, engineer, operator } = open_lab(2)
    _ = park(admin, "BENCH-2")
    id = queue(engineer, "focus")
    for _ in 0..2 {
      expect run_once(operator, "fail").text_at("status") == "queued"
    }

    expect engineer.get("/tests?status=queued").json_at("items.0.lacks") == `["bench"]`

    _ = queue(engineer, "burst")
    work(operator, ["LENS-1"], finds_bug: "focus")
    expect engineer.get("/components/LENS-1").text_at("standing") == "withdrawn"
    expect engineer.get("/tests/{id}").text_at("status") == "queued"
  })
}

// Leaves a test with three failures that all share parts, and with no spare for the lens of the
// first. Returns its id.
fn fail_as_spares_come_and_go(people: People) -> Text {
  People { admin, engineer, operator } = people
  id = queue(engineer, "a")
  run_on(operator, "first_run", "1111", "fail")
  _ = park(admin, "BENCH-2")
  run_on(operator, "exchange_all", "1222", "fail")
  _ = return_to_service(admin, "BENCH-2")
  _ = park(admin, "LENS-2")
  run_on(operator, "exchange_all", "2212", "fail")
  id
}

test "a test that lacks a spare gets a set that shares nothing with a later failure"
    with scenarios {
  with_server(() => {
    people = open_lab(2)
    People { engineer, operator, .. } = people
    id = fail_as_spares_come_and_go(people)
    expect not engineer.get("/tests/{id}").contains("lacks")

    (outcome, status) = each(("fail", "firmware_fault"), ("pass", "inconclusive"))
    run_on(operator, "exchange_all", "2111", outcome)
    expect engineer.get("/tests/{id}").text_at("status") == status
    if outcome == "fail" {
      faults = engineer.get("/faults")
      expect [0, 1].map(i => rig_in(faults, "items.0.evidence.{i}.")) == [rig("1222"), rig("2111")]
    }
  })
}

test "if no failure has a spare for every part, a test shows what the first one lacks"
    with scenarios {
  with_server(() => {
    people = open_lab(2)
    People { admin, engineer, operator } = people
    id = fail_as_spares_come_and_go(people)
    _ = park(admin, "CARD-1")
    expect engineer.get("/tests/{id}").json_at("lacks") == `["lens"]`
    expect claim_run(operator).status() == 204

    _ = register(admin, "CARD-3", "card", "B")
    expect not engineer.get("/tests/{id}").contains("lacks")
    run = claim_run(operator)
    expect rig_in(run) == rig("2113")

    _ = release(operator, run)
    _ = return_to_service(admin, "CARD-1")
    expect rig_in(claim_run(operator)) == rig("2111")
  })
}

test "a failure that never returns leaves the test inconclusive" with scenarios {
  with_server(() => {
    People { engineer, operator, .. } = open_lab(2)
    id = queue(engineer, "focus")
    for outcome in ["fail", "pass", "pass", "pass"] { _ = run_once(operator, outcome) }

    shown = engineer.get("/tests/{id}")
    expect shown.text_at("status") == "inconclusive"
    for i, purpose in ["first_run", "exchange_all", "exchange_one", "put_back"] {
      expect shown.text_at("runs.{i}.purpose") == purpose
    }
  })
}

test "if the last put_back passes, the test is inconclusive" with scenarios {
  with_server(() => {
    People { engineer, operator, .. } = open_lab(2)
    id = queue(engineer, "focus")
    swap_bench_once(operator)
    for outcome in ["fail", "pass"] {
      run_on(operator, "exchange_one", "2111", "pass")
      run_on(operator, "put_back", "1111", outcome)
    }

    shown = engineer.get("/tests/{id}")
    expect shown.text_at("status") == "inconclusive" and not shown.contains("unverified")
    expect withdrawn_count(engineer) == 0 and not shown.contains("discarded_for")
    expect claim_run(operator).status() == 204
  })
}

test "if the set that passed fails in a repeat, the test is inconclusive at once" with scenarios {
  with_server(() => {
    People { engineer, operator, .. } = open_lab(2)
    id = queue(engineer, "focus")
    swap_bench_once(operator)
    run_on(operator, "exchange_one", "2111", "fail")
    expect engineer.get("/tests/{id}").text_at("status") == "inconclusive"
    expect withdrawn_count(engineer) == 0
  })
}
