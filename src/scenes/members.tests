// Adding and removing people, and their passwords.
import tasks
import server/scenarios { anonymous }
import ../main { with_server }
import ./steps { add_member, hire, log_in, register }

test "only an admin adds and removes people" with scenarios {
  with_server(() => {
    admin = log_in("admin")
    id = add_member(admin, "佐藤", "engineer").text_at("id")
    sato = log_in("佐藤")
    expect add_member(admin, "佐藤", "operator").status() == 409
    expect add_member(sato, "mole", "admin").status() == 403
    expect register(sato, "LENS-1", "lens").status() == 403
    expect sato.delete("/members/{id}").status() == 403
    expect admin.get("/members").contains(`"name":"佐藤","role":"engineer"`)

    expect admin.delete("/members/{id}").status() == 204
    expect sato.post("/logout", "").status() == 401
    expect admin.get("/members").int_at("items.size") == 1
  })
}

test "admins can remove each other, but one is always left" with scenarios {
  with_server(() => {
    first = log_in("admin")
    first_id = first.get("/members").text_at("items.0.id")
    second_id = add_member(first, "mori", "admin").text_at("id")
    expect first.delete("/members/{first_id}").status() == 409

    removals = [(first, second_id), (log_in("mori"), first_id)]
    statuses = simulate(only: [], () => {
      tasks.map(removals, ((admin, id)) => admin.delete("/members/{id}").status())
    })

    expect statuses.count(status => status == 204) == 1
  })
}

test "a member replaces the password that the admin gave them" with scenarios {
  with_server(() => {
    ito = hire(log_in("admin"), "ito", "operator")
    expect ito.post("/password", `{"password":"a guess","new_password":"ito's own"}`).status()
      == 403
    changed = ito.post("/password", `{"password":"ito password","new_password":"ito's own"}`)
    expect changed.status() == 200
    expect anonymous().post("/login", `{"name":"ito","password":"ito password"}`).status() == 401
    expect anonymous().post("/login", `{"name":"ito","password":"ito's own"}`).status() == 200
  })
}
