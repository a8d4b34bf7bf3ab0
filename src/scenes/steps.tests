// The steps that scenes share. A scene runs the real server on a simulated network, disk and clock,
// and each of the other files here has the scenes for one subject.
import json
import server/scenarios { Reply, TestClient, anonymous, as_user, wait }
import ../equipment { Rig }
import ../fixtures { rig }

// People.

pub fn log_in(name: Str) -> TestClient {
  body = json.object().put("name", name).put("password", "{name} password").finish()
  as_user(name).with_login(anonymous().post("/login", body))
}

pub fn add_member(admin: TestClient, name: Str, role: Str) -> Reply {
  body = json.object().put("name", name).put("password", "{name} password").put("role", role)
  admin.post("/members", body.finish())
}

pub fn hire(admin: TestClient, name: Str, role: Str) -> TestClient {
  expect add_member(admin, name, role).status() == 201
  log_in(name)
}

// Equipment.

pub const kinds = ["bench", "body", "lens", "card"]

pub fn register(client: TestClient, tag: Str, kind: Str, model: Str = "A") -> Reply {
  body = json.object().put("tag", tag).put("kind", kind).put("model", model).finish()
  client.post("/components", body)
}

// Registers BENCH-1, BODY-1, LENS-1, CARD-1 and so on, all of model A apart from `of_model_b`.
pub fn register_sets(admin: TestClient, sets: Int, of_model_b: Str = "") {
  for number in 1..=sets {
    for kind in kinds {
      tag = "{kind.upper_ascii()}-{number}"
      model = if tag == of_model_b { "B" } else { "A" }
      expect register(admin, tag, kind, model).status() == 201
    }
  }
}

pub data People { admin: TestClient, engineer: TestClient, operator: TestClient }

// Registers the sets, and hires two people.
pub fn open_lab(sets: Int, of_model_b: Str = "") -> People {
  admin = log_in("admin")
  register_sets(admin, sets, of_model_b)
  People {
    admin,
    engineer: hire(admin, "sato", "engineer"),
    operator: hire(admin, "ito", "operator"),
  }
}

pub fn park(admin: TestClient, tag: Str) -> Reply { admin.post("/components/{tag}/park", "") }

pub fn return_to_service(admin: TestClient, tag: Str) -> Reply {
  admin.post("/components/{tag}/return", "")
}

pub fn withdrawn_count(client: TestClient) -> Int {
  client.get("/components?standing=withdrawn").int_at("items.size")
}

// Tests and builds.

// Returns the new test's id.
pub fn queue(engineer: TestClient, name: Str, firmware: Str = "1.0") -> Text {
  reply =
    engineer.post("/tests", json.object().put("name", name).put("firmware", firmware).finish())
  expect reply.status() == 201
  reply.text_at("id")
}

pub fn queue_suite(engineer: TestClient, firmware: Str, names: [Str]) -> Reply {
  tests = names.map(name => json.object().put("name", name).finish()).join(",")
  engineer.post("/suites", "\{\"firmware\":{json.quote(firmware)},\"tests\":[{tests}]}")
}

pub fn cancel(engineer: TestClient, id: Str) {
  expect engineer.post("/tests/{id}/cancel", "").status() == 200
}

pub fn set_priority(engineer: TestClient, firmware: Str, priority: Str) -> Reply {
  body = json.object().put("firmware", firmware).put("priority", priority).finish()
  engineer.post("/builds/priority", body)
}

pub fn show_build(client: TestClient, firmware: Str) -> Reply {
  client.get("/builds?firmware={firmware.percent_encode()}")
}

pub fn verdict_of(client: TestClient, firmware: Str) -> Text {
  show_build(client, firmware).text_at("items.0.verdict")
}

const all_statuses = ["queued", "running", "passed", "firmware_fault", "inconclusive", "canceled"]

// Returns the counts that aren't 0, as in "1 queued, 2 passed". All six have to be shown.
pub fn counts_of(client: TestClient, firmware: Str) -> Text {
  shown = show_build(client, firmware)
  counts = all_statuses.filter_map(status => {
    count = shown.int_at("items.0.counts.{status}")
    if count == 0 { none } else { "{count} {status}" }
  })

  counts.join(", ")
}

pub fn unsettled_of(client: TestClient, firmware: Str) -> List<Text> {
  json.decode<List<Text>>(show_build(client, firmware).json_at("items.0.unsettled"))
}

// Runs.

pub fn claim_run(operator: TestClient) -> Reply { operator.post("/runs", "") }

// Reads a run's set. `path` leads to the run, as "runs.0." does.
pub fn rig_in(reply: Reply, path: Str = "") -> Rig {
  Rig {
    bench: reply.text_at("{path}equipment.bench"),
    body: reply.text_at("{path}equipment.body"),
    lens: reply.text_at("{path}equipment.lens"),
    card: reply.text_at("{path}equipment.card"),
  }
}

pub fn report(operator: TestClient, run: Reply, outcome: Str) -> Reply {
  operator.post("/runs/{run.text_at("id")}/report", json.object().put("outcome", outcome).finish())
}

pub fn release(operator: TestClient, run: Reply) -> Reply {
  operator.post("/runs/{run.text_at("id")}/release", "")
}

pub fn abandon(operator: TestClient, run: Reply) -> Reply {
  operator.post("/runs/{run.text_at("id")}/abandon", "")
}

pub fn substitute(operator: TestClient, run: Reply, tag: Str) -> Reply {
  operator.post("/runs/{run.text_at("id")}/substitute", json.object().put("tag", tag).finish())
}

// Claims the next run and reports this outcome, and returns the reply, which shows the test.
pub fn run_once(operator: TestClient, outcome: Str) -> Reply {
  report(operator, claim_run(operator), outcome)
}

// Claims the next run, which has to have this purpose and set, and reports this outcome.
pub fn run_on(operator: TestClient, purpose: Str, numbers: Str, outcome: Str) {
  run = claim_run(operator)
  expect run.text_at("purpose") == purpose and rig_in(run) == rig(numbers)
  expect report(operator, run, outcome).status() == 200
}

// Works through the queue, failing each run that has a broken component, or whose test finds a bug.
pub fn work(operator: TestClient, broken: [Text], finds_bug: Str = "") {
  loop {
    run = claim_run(operator)
    if run.status() == 204 { return }
    has_failed = run.text_at("name") == finds_bug or rig_in(run).tags().any(tag => broken.has(tag))
    outcome = if has_failed { "fail" } else { "pass" }
    expect report(operator, run, outcome).status() == 200
    wait(1m)
  }
}

// Situations that several subjects start from.

pub fn swap_bench_once(operator: TestClient) {
  run_on(operator, "first_run", "1111", "fail")
  run_on(operator, "exchange_all", "2222", "pass")
  run_on(operator, "exchange_one", "2111", "pass")
  run_on(operator, "put_back", "1111", "fail")
}

// The `unverified` of a test that owes a pass with the model of LENS-1.
pub const lens_a = `[{"kind":"lens","model":"A"}]`

// Two tests fail on the first set, and the first of them gets LENS-1 withdrawn. LENS-3, of model B,
// is then registered. Returns the second test's id.
pub fn requeue_after_failing(people: People) -> Text {
  People { admin, engineer, operator } = people
  _ = queue(engineer, "focus")
  second = queue(engineer, "burst")
  run_on(operator, "first_run", "1111", "fail")
  retry = claim_run(operator)
  run_on(operator, "first_run", "1111", "fail")
  expect report(operator, retry, "pass").status() == 200
  for numbers in ["2111", "2211"] { run_on(operator, "exchange_one", numbers, "fail") }
  for _ in 0..3 {
    run_on(operator, "exchange_one", "2221", "pass")
    run_on(operator, "put_back", "2211", "fail")
  }

  expect register(admin, "LENS-3", "lens", "B").status() == 201
  shown = engineer.get("/tests/{second}")
  expect shown.text_at("status") == "queued" and not shown.contains("unverified")
  second
}

// Test a, of 1.0, is left waiting for 2111 while b has 1111, and so keeps BENCH-2 from c, of 2.0.
// Returns b's run.
pub fn leave_a_retry_waiting(people: People) -> Reply {
  People { engineer, operator, .. } = people
  _ = queue_suite(engineer, "1.0", ["a", "b"])
  _ = queue(engineer, "c", firmware: "2.0")
  run_on(operator, "first_run", "1111", "fail")
  (retry, other) = (claim_run(operator), claim_run(operator))
  expect other.text_at("name") == "b" and other.text_at("equipment.bench") == "BENCH-1"
  _ = report(operator, retry, "pass")
  expect claim_run(operator).status() == 204
  other
}
