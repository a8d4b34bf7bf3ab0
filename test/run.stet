// Runs the built server at its limits, with real sockets and files: 2,000 components, a full queue,
// the longest texts, and eight operators at once. One lens is broken, and one test finds a real
// bug. Then the full queue is shelved, and filled again by the largest suites.
//
// This starts in an empty folder, with the program's path in PROGRAM and its address in URL.
import exec
import json { Json }
import settings
import tasks
import web

data Login is Json { name: Text, password: Text }
data Session is Json { token: Text }
data Component is Json { tag: Text, kind: Text, model: Text }
data NewTest is Json { name: Text, firmware: Text }
data Entry { name: Text }
data NewSuite is Json { firmware: Text, tests: List<Entry> }
data NewPriority is Json { firmware: Text, priority: Text }
data Build is Json { verdict: Text }
data Rig { lens: Text }
data Run is Json { id: Text, name: Text, equipment: Rig }
data Substitute is Json { tag: Text }
data Report is Json { outcome: Text, remarks: Text }
data Page is Json { items: List<json.RawJson>, next: Text? }

const sets = 500
const full_queue = 10_000
const suite_size = 500
const operators = 8
const runs_each = 150  // Together they go round all of the equipment twice.
const broken_lens = "LENS-7"
const finds_bug = "𠮷".repeat(200)

// Starts the server, and waits until it says that it's ready.
fn start() -> exec.Child {
  program = settings.program("PROGRAM") else panic("PROGRAM isn't set")
  options = exec.Start {
    output: :pipe,
    settings: [
      exec.EnvVar { name: "ADMIN_NAME", value: "admin" },
      exec.EnvVar { name: "ADMIN_PASSWORD", value: "a long password" },
    ],
    overrides: exec.any_environment(),
  }

  :started(server) = exec.start(program, options) else panic("the server didn't start")
  if Exec.stream(server, :output)?.next() is none { panic("the server didn't start") }
  server
}

fn post(api: web.Client, path: Url, body: Text) -> web.Response { api.post(path, :json(body)) }

fn expect_conflict(api: web.Client, path: Url, body: Text) {
  if api.send(path, web.Request { method: "POST", body: :json(body) }).status() != some(409) {
    panic("a limit wasn't enforced")
  }
}

fn fill_lab(api: web.Client) {
  _ = tasks.map(["bench", "body", "lens", "card"], kind => {
    for number in 0..sets {
      tag = "{kind.upper_ascii()}-{number}"
      _ = post(api, "/components", json.encode(Component { tag, kind, model: "𠮷".repeat(80) }))
    }
  })

  expect_conflict(api, "/components", json.encode(Component { tag: "X", kind: "card", model: "A" }))

  _ = post(api, "/tests", json.encode(NewTest { name: finds_bug, firmware: finds_bug }))
  ordinary = json.encode(NewTest { name: "focus", firmware: "1.0" })
  _ = tasks.map_index(
    9,
    _ => for _ in 0..(full_queue - 1) / 9 { _ = post(api, "/tests", ordinary) },
  )
  expect_conflict(api, "/tests", ordinary)
}

// Takes one run through every lens in the lab, and then releases it.
fn try_every_lens(api: web.Client) {
  var run = json.decode<Run>(post(api, "/runs", "\{}").body)
  for number in 0..sets {
    tag = "LENS-{number}"
    reply = post(api, "/runs/{run.id}/substitute", json.encode(Substitute { tag }))
    run = json.decode<Run>(reply.body)
    if run.equipment.lens != tag { panic("a lens wasn't substituted") }
  }

  _ = post(api, "/runs/{run.id}/release", "\{}")
}

fn work(api: web.Client) {
  for _ in 0..runs_each {
    claimed = post(api, "/runs", "\{}")
    if claimed.status == 204 { continue }
    run = json.decode<Run>(claimed.body)
    report = if run.name == finds_bug or run.equipment.lens == broken_lens {
      Report { outcome: "fail", remarks: "𠮷".repeat(2_000) }
    } else {
      Report { outcome: "pass", remarks: "" }
    }

    _ = post(api, "/runs/{run.id}/report", json.encode(report))
  }
}

fn count_tests(api: web.Client, status: Str) -> Int {
  var count = 0, from = ""
  loop {
    page = api.get_json<Page>("/tests?status={status}&limit=200&from={from}")
    count += page.items.size
    from = page.next else return count
  }
}

fn set_priority(api: web.Client, firmware: Text, priority: Text) {
  _ = post(api, "/builds/priority", json.encode(NewPriority { firmware, priority }))
}

fn replace_the_queue(api: web.Client) {
  set_priority(api, "1.0", "shelved")
  name = "n".repeat(117)  // Any longer, and the body would be too large.
  tests = List.filled(suite_size, Entry { name })
  suite = json.encode(NewSuite { firmware: "𠮟".repeat(200), tests })
  for _ in 0..full_queue / suite_size { _ = post(api, "/suites", suite) }
  expect_conflict(api, "/suites", suite)
  if json.decode<Run>(post(api, "/runs", "\{}").body).name != name { panic("a shelved test ran") }

  set_priority(api, "1.0", "urgent")
  if json.decode<Run>(post(api, "/runs", "\{}").body).name == name { panic("a normal test ran") }
  verdicts = api.get_json<Page>("/builds").items.map(build => copy build.decode<Build>().verdict)
  if verdicts != ["faulty", "incomplete", "incomplete"] { panic("a build was misjudged") }
}

fn abandon_a_retry(api: web.Client) {
  first = json.decode<Run>(post(api, "/runs", "\{}").body)
  failure = Report { outcome: "fail", remarks: "𠮷".repeat(2_000) }
  _ = post(api, "/runs/{first.id}/report", json.encode(failure))
  retry = json.decode<Run>(post(api, "/runs", "\{}").body)
  _ = post(api, "/runs/{retry.id}/abandon", "\{}")
  if count_tests(api, "canceled") != 1 { panic("a retry wasn't abandoned") }
}

fn main() {
  url = settings.url("URL") else panic("URL isn't set")
  var api = web.Client { site: web.site(url) }, server = start()
  login = json.encode(Login { name: "admin", password: "a long password" })
  api.auth = web.bearer_from_secret(copy api.post_json<Session>("/login", login).token, url)
  fill_lab(api)
  try_every_lens(api)
  _ = tasks.map_index(operators, _ => work(api))

  _ = exec.stop(server, :kill, 0s)
  server = start()

  [withdrawn] = api.get_json<Page>("/components?standing=withdrawn").items else {
    panic("not just one component was withdrawn")
  }

  if withdrawn.decode<Component>().tag != broken_lens { panic("a sound component was withdrawn") }
  [fault] = api.get_json<Page>("/faults").items else panic("not just one fault was reported")
  if fault.decode<NewTest>().name != finds_bug { panic("the wrong test was blamed") }
  passed = count_tests(api, "passed")
  if passed < 2 * sets { panic("too few tests have passed") }
  if passed + count_tests(api, "queued") != full_queue - 1 { panic("a test is missing") }
  replace_the_queue(api)
  set_priority(api, "1.0", "shelved")
  abandon_a_retry(api)
  if exec.stop(server, :term, 10s) is not :exited(0) { panic("the server didn't stop cleanly") }
}
