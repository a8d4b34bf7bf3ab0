// The scenes that go through every route. Those about one subject are in scenes/.
import json
import server/access_test { Customer }
import server/request_search
import server/scenarios
import ./scenes/steps {
  abandon, add_member, claim_run, hire, kinds, log_in, park, queue_suite, register, release,
  return_to_service, run_once, set_priority, substitute,
}

pub fn with_server(scene: fn()) {
  scenarios.run(main, settings: ["ADMIN_NAME=admin", "ADMIN_PASSWORD=admin password"], scene)
}

// There's only one lab, so each "customer" is a team in it, whose tests use its own two sets. It's
// left with a firmware fault, a parked bench, a running test and a queued one.
fn set_up_team(name: Str) -> Customer {
  admin = log_in("admin")
  for number in 1..=2 {
    for kind in kinds {
      _ = register(admin, "{name}-{kind}-{number}".upper_ascii(), kind, name)
    }
  }

  engineer = hire(admin, "{name}-engineer", "engineer")
  operator = hire(admin, "{name}-operator", "operator")
  leaver_id = add_member(admin, "{name}-leaver", "engineer").text_at("id")
  leaver = log_in("{name}-leaver")
  expect admin.delete("/members/{leaver_id}").status() == 204

  models = json.object().put("bench", name).put("body", name).put("lens", name).put("card", name)
  new_test =
    json.object().put("name", name).put("firmware", "1.0").object("models", models).finish()
  _ = engineer.post("/tests", new_test)
  for outcome in ["fail", "pass"] { _ = run_once(operator, outcome) }
  expect abandon(operator, claim_run(operator)).status() == 200

  bench = "{name.upper_ascii()}-BENCH-1"
  _ = engineer.post("/tests", new_test)
  for outcome in ["fail", "pass", "pass", "fail", "pass", "fail", "pass", "fail"] {
    _ = run_once(operator, outcome)
  }

  expect admin.get("/components/{bench}").text_at("standing") == "withdrawn"
  _ = return_to_service(admin, bench)

  for _ in 0..3 { _ = engineer.post("/tests", new_test) }
  for _ in 0..2 { _ = run_once(operator, "fail") }
  _ = park(admin, bench)
  _ = queue_suite(engineer, "{name} 2.0", [name])
  _ = set_priority(engineer, "{name} 2.0", "urgent")
  _ = engineer.post("/tests/{engineer.post("/tests", new_test).text_at("id")}/cancel", "")
  _ = release(admin, claim_run(operator))
  var run = claim_run(operator)
  for number in 1..=2 {
    run = substitute(operator, run, "{name.upper_ascii()}-LENS-{number}")
  }

  expect run.status() == 200

  admin_only = "POST DELETE /components/* /members/*"
  Customer {
    people: [admin, engineer, operator],
    refused: [
      (engineer, admin_only),
      (operator, admin_only),
      (operator, "POST /tests/* /suites /builds/*"),
      (leaver, "/* except /login /healthz"),
    ],
  }
}

test "each route refuses strangers, and the roles that may not use it" with scenarios {
  set_time_limit(5m)
  access_test.run(with_server, set_up_team, [:shared("/*")])
}

test "no sequence of requests breaks a rule or gets a 500" (seed: request_search.Seed)
    with scenarios {
  set_time_limit(5m)
  request_search.run(with_server, seed, set_up_team)
}
