// Which texts and parameters a request may have.
import json
import server/scenarios
import ../main { with_server }
import ./steps {
  People, claim_run, hire, kinds, log_in, open_lab, queue, queue_suite, register, register_sets,
  run_once, work,
}

test "every list is sent in pages, of 50 unless its limit says otherwise" with scenarios {
  with_server(() => {
    admin = log_in("admin")
    _ = hire(admin, "ito", "operator")
    register_sets(admin, 2)
    for firmware in ["1.0", "2.0"] { _ = queue(admin, "bug", firmware) }
    work(admin, [], finds_bug: "bug")
    _ = queue_suite(admin, "1.0", List<Str>.filled(49, "a"))
    for _ in 0..2 { _ = claim_run(admin) }

    for list in ["/members", "/components", "/tests", "/runs", "/faults", "/builds"] {
      (whole, first) = (admin.get(list), admin.get("{list}?limit=1"))
      second = admin.get("{list}?limit=1&from={first.text_at("next")}")
      for i, page in [first, second] {
        expect page.json_at("items") == "[{whole.json_at("items.{i}")}]"
      }

      for limit in ["0", "201", ""] { expect admin.get("{list}?limit={limit}").status() == 400 }
    }

    tests = admin.get("/tests")
    expect tests.int_at("items.size") == 50
    expect admin.get("/tests?from={tests.text_at("next")}").int_at("items.size") == 1
  })
}

test "a parameter that can't be decoded is reported ahead of a filter's wrong value"
    with scenarios {
  with_server(() => {
    path = each("/components?standing=lost&from=%ff", "/tests?status=lost&from=%ff")
    expect log_in("admin").get(path).text_at("field") == "from"
  })
}

test "an empty firmware is refused, and isn't taken for every build" with scenarios {
  with_server(() => {
    People { engineer, operator, .. } = open_lab(1)
    for firmware in ["1.0", "2.0"] { _ = queue(engineer, "a", firmware) }
    _ = run_once(operator, "pass")
    for list in ["/builds", "/tests", "/faults"] {
      for query in ["firmware=", "firmware", "limit=1&firmware=&from="] {
        expect operator.get("{list}?{query}").status() == 400
      }
    }

    for path in ["/builds", "/builds?from=", "/tests", "/tests?status=&from="] {
      expect operator.get(path).int_at("items.size") == 2
    }
  })
}

test "each text may be as long as its limit in characters, and no longer" with scenarios {
  with_server(() => {
    People { admin, engineer, operator } = open_lab(2)
    _ = queue(engineer, "a")
    run = claim_run(operator)
    for (extra, if_added, if_reported) in [(1, 400, 400), (0, 201, 200)] {
      expect register(admin, "T".repeat(40 + extra), "lens").status() == if_added
      expect register(admin, "LENS-3", "lens", "𠮷".repeat(80 + extra)).status() == if_added

      title = "𠮷".repeat(200 + extra)
      for (long, short) in [("name", "firmware"), ("firmware", "name")] {
        body = json.object().put(long, title).put(short, "a").finish()
        expect engineer.post("/tests", body).status() == if_added
      }

      pass =
        json.object().put("outcome", "pass").put("remarks", "𠮷".repeat(2_000 + extra)).finish()
      expect operator.post("/runs/{run.text_at("id")}/report", pass).status() == if_reported
    }
  })
}

test "a name, firmware or model that's only white space is refused" with scenarios {
  with_server(() => {
    admin = log_in("admin")
    expect admin.post("/tests", `{"name":" ","firmware":"2.0"}`).status() == 400
    expect admin.post("/tests", `{"name":"a","firmware":"\u3000"}`).status() == 400
    suite = `{"firmware":"2.0","tests":[{"name":"a"},{"name":"b","models":{"lens":" "}}]}`
    expect admin.post("/suites", suite).status() == 400
    expect register(admin, "LENS-1", "lens", " ").status() == 400
    for list in ["/tests", "/components"] { expect admin.get(list).int_at("items.size") == 0 }

    for i, firmware in ["2.0", " 2.0"] {
      _ = queue(admin, "a", firmware)
      expect admin.get("/builds").text_at("items.{i}.firmware") == firmware
    }
  })
}

// Each text that can be given to a new test or component is a % in one of these.
fn bodies_with_a_gap() -> List<(Text, Text)> {
  var bodies: List<(Text, Text)> = [
    ("/components", `{"tag":"LENS-1","kind":"lens","model":%}`),
    ("/tests", `{"name":%,"firmware":"1.0"}`),
    ("/tests", `{"name":"a","firmware":%}`),
    ("/suites", `{"firmware":%,"tests":[{"name":"a"}]}`),
    ("/suites", `{"firmware":"1.0","tests":[{"name":"a"},{"name":%}]}`),
  ]

  for kind in kinds {
    entry = `"name":"a","models":{"KIND":%}`.replace("KIND", kind)
    bodies.push(("/tests", `{"firmware":"1.0",` + entry + "}"))
    bodies.push(("/suites", `{"firmware":"1.0","tests":[{` + entry + "}]}"))
  }

  bodies
}

const spaces = [
  " ",
  "\t",
  "\n",
  "\r",
  "\u{b}",
  "\u{85}",
  "\u{a0}",
  "\u{2003}",
  "\u{200b}",
  "\u{3000}",
]

type Space = Int where 0 <= it < 10
type Spaces = List<Space> where it.size <= 3

test "any text is refused if it's blank, and otherwise kept as it's spelled and listed alone" (
  before: Spaces,
  is_blank: Bool,
  after: Spaces,
) with scenarios {
  text = before.map(at => spaces[at]).join("")
    + (if is_blank { "" } else { "2.0" })
    + after.map(at => spaces[at]).join("")

  with_server(() => {
    admin = log_in("admin")
    _ = queue(admin, "a")
    for (path, body) in bodies_with_a_gap() {
      reply = admin.post(path, body.replace("%", json.quote(text)))
      expect reply.status() == if is_blank { 400 } else { 201 }
      expect is_blank or reply.body.contains(json.quote(text))
    }

    for list in ["/builds", "/tests", "/faults"] {
      listed = admin.get("{list}?firmware={text.percent_encode()}")
      expect listed.status() == if text.is_empty() { 400 } else { 200 }
      if text.is_empty() { continue }
      for i in 0..listed.int_at("items.size") {
        expect listed.text_at("items.{i}.firmware") == text
      }
    }
  })
}
