// Registering, parking and returning equipment.
import server/scenarios { anonymous, kill, start }
import ../fixtures { rig }
import ../main { with_server }
import ./steps {
  People, claim_run, log_in, open_lab, park, queue, register, return_to_service, rig_in, run_on,
  run_once, work,
}

test "a tag is registered once, in one spelling, and survives a crash" with scenarios {
  with_server(() => {
    admin = log_in("admin")
    expect register(anonymous(), "LENS-1", "lens").status() == 401
    expect register(admin, "LENS-1", "lens", "標準ズーム").status() == 201
    expect register(admin, "lens-1", "lens").status() == 400
    expect register(admin, "TRIPOD-1", "tripod").status() == 400

    kill()
    start([])
    expect register(admin, "LENS-1", "body").status() == 409
  })
}

test "a parked component isn't handed out, and its results stand" with scenarios {
  with_server(() => {
    People { admin, engineer, operator } = open_lab(1)
    done = queue(engineer, "flash")
    work(operator, [])
    expect park(engineer, "LENS-1").status() == 403
    expect park(admin, "LENS-9").status() == 404
    expect park(admin, "LENS-1").text_at("standing") == "parked"

    next = queue(engineer, "focus")
    expect claim_run(operator).status() == 204
    expect engineer.get("/tests/{next}").json_at("lacks") == `["lens"]`
    expect engineer.get("/tests/{done}").text_at("status") == "passed"

    expect return_to_service(admin, "LENS-1").text_at("standing") == "in_service"
    expect claim_run(operator).text_at("test_id") == next
  })
}

test "a retry on an exact set waits for its parked part, and is passed over" with scenarios {
  with_server(() => {
    People { admin, engineer, operator } = open_lab(2)
    id = queue(engineer, "a")
    run_on(operator, "first_run", "1111", "fail")
    run_on(operator, "exchange_all", "2222", "pass")
    _ = park(admin, "CARD-1")
    _ = queue(engineer, "b")
    expect engineer.get("/tests/{id}").json_at("lacks") == `["card"]`
    other = run_once(operator, "pass")
    expect other.text_at("name") == "b" and other.text_at("status") == "passed"
    expect claim_run(operator).status() == 204

    _ = return_to_service(admin, "CARD-1")
    retry = claim_run(operator)
    expect retry.text_at("test_id") == id
    expect retry.text_at("purpose") == "exchange_one" and rig_in(retry) == rig("2111")
  })
}

test "a repaired component is used again, and its old failures stay discarded" with scenarios {
  with_server(() => {
    People { admin, engineer, operator } = open_lab(2)
    id = queue(engineer, "focus")
    work(operator, ["LENS-1"])
    expect park(admin, "LENS-1").status() == 409
    expect return_to_service(engineer, "LENS-1").status() == 403
    expect return_to_service(admin, "LENS-1").status() == 200
    expect engineer.get("/tests/{id}").text_at("status") == "passed"

    _ = park(admin, "LENS-2")
    _ = queue(engineer, "burst")
    expect run_once(operator, "pass").text_at("runs.0.equipment.lens") == "LENS-1"
  })
}
