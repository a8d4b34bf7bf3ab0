// These tests run the real server on a simulated network, disk and clock.
import json
import server/scenarios { Reply, TestClient, anonymous, as_user, kill, start }

fn with_server(scene: fn()) {
  scenarios.run(main, settings: ["ADMIN_NAME=admin", "ADMIN_PASSWORD=admin password"], scene)
}

fn log_in(name: Str) -> TestClient {
  body = json.object().put("name", name).put("password", "{name} password").finish()
  as_user(name).with_login(anonymous().post("/login", body))
}

fn register(client: TestClient, tag: Str, kind: Str, model: Str = "standard") -> Reply {
  body = json.object().put("tag", tag).put("kind", kind).put("model", model).finish()
  client.post("/components", body)
}

test "a tag is registered once, in one spelling, and survives a crash" with scenarios {
  with_server(() => {
    admin = log_in("admin")
    expect register(anonymous(), "LENS-1", "lens").status() == 401
    expect register(admin, "LENS-1", "lens", "標準ズーム").status() == 201
    expect register(admin, "lens-1", "lens").status() == 400
    expect register(admin, "TRIPOD-1", "tripod").status() == 400

    kill()
    start([])
    expect register(admin, "LENS-1", "body").status() == 409
  })
}
