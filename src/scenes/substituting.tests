// Substituting a part of a claimed run.
import tasks
import server/scenarios { Reply, TestClient, kill, start, wait }
import ../fixtures { rig }
import ../main { with_server }
import ./steps {
  People, claim_run, hire, leave_a_retry_waiting, lens_a, open_lab, park, queue, queue_suite,
  register, report, requeue_after_failing, rig_in, run_on, set_priority, substitute, work,
}

// The substitution gets 409 with this code, and leaves the lab as it was.
fn expect_refused(operator: TestClient, run: Reply, tag: Str, code: Str) {
  before = (operator.get("/tests").body, operator.get("/components").body)
  refusal = substitute(operator, run, tag)
  expect refusal.status() == 409 and refusal.text_at("error") == code
  expect (operator.get("/tests").body, operator.get("/components").body) == before
}

test "a substitution is safe to repeat, survives a restart and is what the result is recorded on"
    with scenarios {
  with_server(() => {
    People { engineer, operator, .. } = open_lab(2)
    id = queue(engineer, "a")
    claimed = claim_run(operator)
    expect rig_in(claimed) == rig("1111")

    wait(1m)
    with_key = operator.with_header("idempotency-key", "lens")
    run = substitute(with_key, claimed, "LENS-2")
    expect run.status() == 200 and rig_in(run) == rig("1121")
    expect run.text_at("test_id") == id and run.text_at("purpose") == "first_run"
    expect run.text_at("operator") == "ito"
    expect run.text_at("claimed_at") > claimed.text_at("claimed_at")
    repeat = substitute(with_key, claimed, "LENS-2")
    expect repeat.status() == 200 and repeat.body == run.body

    kill()
    start([])
    expect operator.get("/runs").json_at("items") == "[{run.body}]"
    expect report(operator, claimed, "fail").status() == 404
    shown = report(operator, run, "pass")
    expect shown.text_at("status") == "passed" and shown.int_at("runs.size") == 1
    expect rig_in(shown, "runs.0.") == rig("1121")
  })
}

test "the part that comes out is free for the next claim" with scenarios {
  with_server(() => {
    People { engineer, operator, .. } = open_lab(2)
    _ = queue_suite(engineer, "1.0", ["a", "b"])
    expect rig_in(substitute(operator, claim_run(operator), "LENS-2")) == rig("1121")
    next = claim_run(operator)
    expect next.text_at("name") == "b" and rig_in(next) == rig("2212")
  })
}

test "a failure after several substitutions is retried apart from the set that was used"
    with scenarios {
  with_server(() => {
    People { engineer, operator, .. } = open_lab(2)
    id = queue(engineer, "a")
    run = substitute(operator, substitute(operator, claim_run(operator), "BENCH-2"), "CARD-2")
    expect rig_in(run) == rig("2112")
    wait(1m)
    again = substitute(operator, run, "CARD-2")
    expect again.status() == 200 and again.body == run.body

    expect report(operator, run, "fail").status() == 200
    run_on(operator, "exchange_all", "1221", "fail")
    expect engineer.get("/tests/{id}").text_at("status") == "firmware_fault"
    faults = engineer.get("/faults")
    expect [0, 1].map(i => rig_in(faults, "items.0.evidence.{i}.")) == [rig("2112"), rig("1221")]
  })
}

test "an exchange_all takes a substitute, and the retries on exact sets don't" with scenarios {
  with_server(() => {
    People { admin, engineer, operator } = open_lab(2)
    _ = register(admin, "CARD-3", "card", "B")
    _ = queue(engineer, "a")
    run_on(operator, "first_run", "1111", "fail")
    claimed = claim_run(operator)
    expect rig_in(claimed) == rig("2222")
    run = substitute(operator, claimed, "CARD-3")
    expect rig_in(run) == rig("2223") and run.text_at("purpose") == "exchange_all"
    expect report(operator, run, "pass").status() == 200

    for (purpose, numbers, outcome) in [
      ("exchange_one", "2111", "pass"),
      ("put_back", "1111", "fail"),
    ] {
      exact = claim_run(operator)
      expect exact.text_at("purpose") == purpose and rig_in(exact) == rig(numbers)
      for tag in ["CARD-3", "CARD-1"] { expect_refused(operator, exact, tag, "exact_set") }
      expect report(operator, exact, outcome).status() == 200
    }
  })
}

test "a pass stands when the part that came out is withdrawn" with scenarios {
  with_server(() => {
    People { engineer, operator, .. } = open_lab(2)
    id = queue(engineer, "a")
    _ = report(operator, substitute(operator, claim_run(operator), "LENS-2"), "pass")
    _ = queue(engineer, "b")
    work(operator, ["LENS-1"])
    expect engineer.get("/components/LENS-1").text_at("standing") == "withdrawn"
    shown = engineer.get("/tests/{id}")
    expect shown.text_at("status") == "passed" and shown.int_at("runs.size") == 1
    expect not shown.contains("discarded_for")
  })
}

test "a substitution needs the run's own operator, a registered tag and a running run"
    with scenarios {
  with_server(() => {
    People { admin, engineer, operator } = open_lab(2)
    _ = queue(engineer, "a")
    run = claim_run(operator)
    for other in [hire(admin, "kato", "operator"), admin] {
      for tag in ["LENS-2", "LENS-1"] { expect substitute(other, run, tag).status() == 403 }
    }

    expect substitute(operator, run, "LENS-9").status() == 404
    expect substitute(operator, run, "lens 2").status() == 400
    expect operator.post("/runs/{run.text_at("id")}/substitute", `{}`).status() == 400
    expect operator.get("/runs").json_at("items") == "[{run.body}]"
    expect report(operator, run, "pass").status() == 200
    expect substitute(operator, run, "LENS-2").status() == 404
  })
}

test "a substitute has to be free, in service and of the model that the test names" with scenarios {
  with_server(() => {
    People { admin, engineer, operator } = open_lab(3, of_model_b: "CARD-3")
    _ = queue(engineer, "finds the lens")
    work(operator, ["LENS-1"])
    _ = park(admin, "BODY-3")
    _ = engineer.post("/tests", `{"name":"a","firmware":"1.0","models":{"card":"A"}}`)
    _ = queue(engineer, "b")
    (run, other) = (claim_run(operator), claim_run(operator))
    expect_refused(operator, run, other.text_at("equipment.bench"), "in_use")
    expect_refused(operator, run, "LENS-1", "withdrawn")
    expect_refused(operator, run, "BODY-3", "parked")
    _ = report(operator, other, "pass")
    expect_refused(operator, run, "CARD-3", "wrong_model")
  })
}

test "a part that has been parked since the claim has to be substituted first" with scenarios {
  with_server(() => {
    People { admin, engineer, operator } = open_lab(2)
    _ = queue(engineer, "a")
    run = claim_run(operator)
    _ = park(admin, "CARD-1")
    expect_refused(operator, run, "LENS-2", "parked")
    expect substitute(operator, run, "LENS-2").text_at("message") == "The card is parked."
    expect substitute(operator, run, "CARD-1").body == run.body
    expect rig_in(substitute(operator, substitute(operator, run, "CARD-2"), "LENS-2"))
      == rig("1122")
  })
}

test "a run with two parked parts takes no substitute, but can be reported" with scenarios {
  with_server(() => {
    People { admin, engineer, operator } = open_lab(2)
    _ = queue(engineer, "a")
    run = claim_run(operator)
    for tag in ["LENS-1", "CARD-1"] { _ = park(admin, tag) }
    for tag in ["LENS-2", "CARD-2"] { expect_refused(operator, run, tag, "parked") }

    shown = report(operator, run, "pass")
    expect shown.text_at("status") == "passed" and rig_in(shown, "runs.0.") == rig("1111")
    parked = operator.get("/components?standing=parked")
    expect parked.int_at("items.size") == 2
    for i, tag in ["CARD-1", "LENS-1"] { expect parked.text_at("items.{i}.tag") == tag }
  })
}

test "a shelved build's run goes on, but takes no substitute" with scenarios {
  with_server(() => {
    People { engineer, operator, .. } = open_lab(2)
    _ = queue(engineer, "a")
    run = claim_run(operator)
    _ = set_priority(engineer, "1.0", "shelved")
    expect_refused(operator, run, "LENS-2", "shelved")
    expect substitute(operator, run, "LENS-1").body == run.body
    expect report(operator, run, "pass").text_at("status") == "passed"
  })
}

test "an operator may take a part that a waiting retry is keeping" with scenarios {
  with_server(() => {
    people = open_lab(2)
    run = substitute(people.operator, leave_a_retry_waiting(people), "BENCH-2")
    expect rig_in(run) == rig("2111")
    expect report(people.operator, run, "pass").text_at("status") == "passed"
    run_on(people.operator, "exchange_one", "2111", "pass")
  })
}

test "an exchange_all that fails with a part of the first failure doesn't blame the firmware"
    with scenarios {
  with_server(() => {
    People { engineer, operator, .. } = open_lab(2)
    id = queue(engineer, "a")
    run_on(operator, "first_run", "1111", "fail")
    run = substitute(operator, claim_run(operator), "LENS-1")
    expect rig_in(run) == rig("2212")
      and report(operator, run, "fail").text_at("status") == "queued"

    work(operator, ["LENS-1"])
    expect engineer.get("/tests/{id}").text_at("status") == "passed"
    expect engineer.get("/components/LENS-1").text_at("standing") == "withdrawn"
  })
}

test "a substitute of another model doesn't pay for the model that a test owes" with scenarios {
  with_server(() => {
    people = open_lab(2)
    id = requeue_after_failing(people)
    run = substitute(people.operator, claim_run(people.operator), "LENS-3")
    shown = report(people.operator, run, "pass")
    expect shown.text_at("id") == id
    expect shown.text_at("status") == "inconclusive" and shown.json_at("unverified") == lens_a
  })
}

test "when two substitutions and a claim race for a part, just one gets it" with scenarios {
  with_server(() => {
    People { engineer, operator, .. } = open_lab(3)
    _ = queue_suite(engineer, "1.0", ["a", "b", "c"])
    runs = [claim_run(operator), claim_run(operator)]
    replies = simulate(only: [], () => tasks.map_index(3, i => {
      if i < 2 { substitute(operator, runs[i], "LENS-3") } else { claim_run(operator) }
    }))

    expect replies[2].status() == 201
    expect replies.count(reply => reply.contains("LENS-3")) == 1
    expect replies[..2].all(reply => reply.status() == 200 or reply.text_at("error") == "in_use")
    running = operator.get("/runs")
    expect Set.of([0, 1, 2].map(i => running.text_at("items.{i}.equipment.lens"))).size == 3
  })
}

test "when a report and a substitution race, only one of them happens" with scenarios {
  with_server(() => {
    People { engineer, operator, .. } = open_lab(2)
    id = queue(engineer, "a")
    run = claim_run(operator)
    statuses = simulate(only: [], () => tasks.map_index(2, i => {
      if i == 0 { return report(operator, run, "pass").status() }
      substitute(operator, run, "LENS-2").status()
    }))

    shown = engineer.get("/tests/{id}")
    expect (statuses == [200, 404] and rig_in(shown, "runs.0.") == rig("1111"))
      or (statuses == [404, 200] and rig_in(shown, "running.") == rig("1121"))
  })
}

test "whatever fails, a test keeps running through a substitution, which happens once"
    with scenarios {
  with_server(() => {
    People { engineer, operator, .. } = open_lab(2)
    _ = queue(engineer, "a")
    claimed = claim_run(operator)
    with_key = operator.with_header("idempotency-key", "lens")

    reply = simulate(() => substitute(with_key, claimed, "LENS-2"))
    running = operator.get("/runs")
    is_saved = rig_in(running, "items.0.") == rig("1121")
    expect is_saved
      or (running.json_at("items.0") == claimed.body and reply.end is not :status(200))

    repeat = substitute(with_key, claimed, "LENS-2")
    expect repeat.status() == 200 and rig_in(repeat) == rig("1121")
    if is_saved { expect running.json_at("items.0") == repeat.body }
    expect operator.get("/runs").json_at("items") == "[{repeat.body}]"
  })
}
