import ./component { Withdrawal }
import ./equipment { Model }
import ./fixtures { claimed_run, lab_of_sets, reported_run, rig, test_with }

type History =
  | passed
  | flaky
  | owes_lens_b
  | owes_body_b_and_lens_b
  | canceled_unrun
  | canceled_after_pass
  | canceled_after_failure
  | canceled_owing_lens_b
  | queued
  | running
  | faulty

// Sets 1 and 2 are of model A, and set 3 is of model B.
fn runs_of(history: History) -> List<Run> {
  match history {
    :passed => [reported_run(rig("1111"), :pass)]
    :flaky => [reported_run(rig("1111"), :fail), reported_run(rig("1111"), :pass)]
    :owes_lens_b => [reported_run(rig("3333"), :fail, "LENS-3"), reported_run(rig("1111"), :pass)]
    :owes_body_b_and_lens_b => [
      reported_run(rig("3333"), :fail, "BODY-3"),
      reported_run(rig("3333"), :fail, "LENS-3"),
      reported_run(rig("1111"), :pass),
    ]
    :canceled_unrun | :queued | :running => []
    :canceled_after_pass => [reported_run(rig("3333"), :pass, "LENS-3")]
    :canceled_after_failure => [reported_run(rig("2222"), :fail)]
    :canceled_owing_lens_b => [reported_run(rig("3333"), :fail, "LENS-3")]
    :faulty => [reported_run(rig("1111"), :fail), reported_run(rig("2222"), :fail)]
  }
}

fn test_after(history: History, models: Models = Models {}) -> Test {
  Test {
    ..test_with(runs_of(history)),
    name: "af",
    models,
    is_canceled: history.name.starts_with("canceled"),
    running: if history is :running { claimed_run(rig("2222")) } else { none },
  }
}

// The tests' ids are "00", "01" and so on.
fn lab_holding(tests: [Test]) -> State {
  var state = lab_of_sets("AAB")
  for at, test in tests { state.tests.insert(at.zero_pad(2), test) }
  state
}

fn is_first_cleared(tests: [Test]) -> Bool {
  not judge(lab_holding(tests), "1.0").unsettled.has("00")
}

test "only a later pass of the same build and name clears a test" {
  (flaky, pass) = (test_after(:flaky), test_after(:passed))
  expect is_first_cleared([flaky, pass])
  expect judge(lab_holding([pass, flaky]), "1.0").unsettled == ["01"]
  expect not is_first_cleared([flaky, Test { ..pass, name: "AF" }])
  expect not is_first_cleared([flaky, Test { ..pass, firmware: "1.1" }])
  expect not is_first_cleared([
    flaky,
    test_after(each(:owes_lens_b, :canceled_after_pass, :queued)),
  ])
}

test "each pass names all that the test names, and together they name all that it owes" {
  owing = test_after(:owes_body_b_and_lens_b, Models { card: "A" })
  body = test_after(:passed, Models { body: "B", card: "A" })
  lens = test_after(:passed, Models { lens: "B", card: "A" })
  expect is_first_cleared([owing, body, lens])
  expect not is_first_cleared([owing, each(body, lens)])
  expect not is_first_cleared([owing, body, test_after(:passed, Models { lens: "B" })])
}

test "a test is unsettled again once the pass that cleared it is discarded" {
  var state = lab_holding([test_after(:canceled_after_failure), test_after(:passed)])
  expect judge(state, "1.0").verdict is :passed
  _ = state.tests.update("01", test => test.discard_runs_with("LENS-1"))
  expect judge(state, "1.0").unsettled == ["00"]
}

fn named_by(test: Test) -> Set<Owed> {
  Set.of(Kind.all.filter_map(kind => Owed { kind, model: try test.models.of_kind(kind) }))
}

// The rules as README.md words them, with every test compared to every other.
fn judge_slowly(state: State, firmware: Text) -> Judgment {
  rows = state.tests.all().to_list().filter(((_, test)) => test.firmware == firmware)
  tests = rows.map(row => copy row.1)
  shown = tests.map(test => state.status_of(test))
  unsettled = rows.filter_map(((id, test)) => {
    has_failed = test.runs.any(run => run.report.outcome is :fail)
    status = state.status_of(test)
    clearers = rows.filter(((later_id, later)) => {
      later_id > id
        and state.status_of(later) is :passed
        and later.name == test.name
        and named_by(later).has_all(named_by(test))
    })

    is_paid = state.owed_by(test).all(owed => clearers.any(row => named_by(row.1).has(owed)))
    is_settled = status is not (:inconclusive | :canceled)
      or (status is :canceled and not has_failed)
      or (is_paid and not clearers.is_empty())
    if is_settled { none } else { copy id }
  })

  is_stale = tests.any(test => test.relies_on().any(tag => state.is_withdrawn(tag)))
  applying = [
    (Verdict.faulty, shown.has(:firmware_fault)),
    (Verdict.incomplete, shown.has(:queued) or shown.has(:running) or is_stale),
    (Verdict.inconclusive, unsettled.size > 0 or not shown.has(:passed)),
  ]

  counts = Counts {
    queued: shown.count(status => status is :queued),
    running: shown.count(status => status is :running),
    passed: shown.count(status => status is :passed),
    firmware_fault: shown.count(status => status is :firmware_fault),
    inconclusive: shown.count(status => status is :inconclusive),
    canceled: shown.count(status => status is :canceled),
  }

  Judgment { verdict: applying.first_where(rule => rule.1)?.0 else :passed, counts, unsettled }
}

data Drawn { history: History, has_passed: Bool, variety: u8 }

fn model_for(number: Int) -> Model? {
  match number % 4 {
    0 => "A"
    1 => "B"
    else => none
  }
}

test "the judgment of any tests matches a slow model" (drawn: [Drawn; 6], lost_set: u8) {
  tests = drawn.map(one => Test {
    ..test_after(if one.has_passed { :passed } else { one.history }),
    name: if one.variety % 4 == 3 { "burst" } else { "af" },
    firmware: if one.variety / 4 % 4 == 3 { "1.1" } else { "1.0" },
    models: Models { body: model_for(one.variety / 16), lens: model_for(one.variety / 64) },
  })

  for size in 0..=tests.size {
    var state = lab_holding(tests[..size])
    _ = state.components.update("CARD-{lost_set % 8}", part => {
      part.standing = :withdrawn(Withdrawal { test_id: "", runs: [] })
    })

    for firmware in ["1.0", "1.1"] {
      expect judge(state, firmware) == judge_slowly(state, firmware)
    }
  }
}
