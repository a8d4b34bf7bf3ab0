// These tests break each rule on purpose. The routes never do, so nothing else would notice if a
// rule were weakened.
import ../camera_test { Person, Purpose }
import ../equipment { Models }
import ../fixtures { claimed_run, lab_of_sets, reported_run, rig, test_with }

const first_set = rig("1111")
const second_set = rig("2222")
const other_lens = rig("1121")

// Two sets of equipment, and one test, whose id is "t".
fn lab_with(test: Test) -> State {
  var state = lab_of_sets("AA")
  state.tests.insert("t", test)
  state
}

fn is_allowed(before: State, user_id: Str, make_edit: fn(edit State)) -> Bool {
  var after = copy before, tx = saved_state.fake_tx(user_id, Moment.epoch())
  make_edit(edit after)
  saved_state.run_rules(before, after, edit tx)
  tx.broken_rule is none
}

test "the store won't assign a component to two running tests" {
  state = lab_with(test_with([], claimed_run(first_set, id: "1")))
  kind = each(Kind.all)
  overlapping = second_set.replacing(kind, first_set.part(kind))
  expect state.tests.has_conflict("u", test_with([], claimed_run(overlapping, id: "2")))
  expect not state.tests.has_conflict("u", test_with([], claimed_run(second_set, id: "2")))
}

fn may_start(state: State, set: Rig) -> Bool {
  is_allowed(state, "ito", after => after.tests.put("t", test_with([], claimed_run(set, id: "1"))))
}

test "a run is given one component of each kind, all in service" {
  var state = lab_with(test_with([]))
  expect may_start(state, first_set)
  expect not may_start(state, Rig { ..first_set, lens: "LENS-9" })
  expect not may_start(state, Rig { ..first_set, lens: "BODY-2" })
  _ = state.components.update("LENS-1", part => { part.standing = :parked })
  expect not may_start(state, first_set)
}

test "only its operator reports a run, and no report is changed" {
  (earlier, latest) =
    (reported_run(first_set, :fail, id: "1"), reported_run(second_set, :pass, id: "2"))
  state = lab_with(test_with([earlier], latest.assignment))
  expect is_allowed(state, "ito", after => after.tests.put("t", test_with([earlier, latest])))
  expect not is_allowed(state, "sato", after => after.tests.put("t", test_with([earlier, latest])))
  expect not is_allowed(state, "ito", after => after.tests.remove("t"))
  expect not is_allowed(state, "ito", after => after.tests.put("u", test_with([latest])))

  forgeries: List<List<Run>> = [
    [],
    [reported_run(first_set, :pass, id: "1")],
    [earlier, reported_run(other_lens, :pass, id: "2")],
    [earlier, latest, latest],
  ]

  for runs in forgeries {
    expect not is_allowed(state, "ito", after => after.tests.put("t", test_with(runs)))
  }
}

test "a discarded run never counts again" {
  counted = reported_run(first_set, :fail, id: "1")
  state = lab_with(test_with([Run { ..counted, discarded_for: "LENS-1" }]))
  expect not is_allowed(state, "ito", after => after.tests.put("t", test_with([counted])))
}

test "a run is claimed in its operator's own name, and no claim is changed" {
  claimed = claimed_run(first_set, id: "1")
  expect not is_allowed(
    lab_with(test_with([])),
    "sato",
    after => after.tests.put("t", test_with([], claimed)),
  )

  changed = each(
    Assignment { ..claimed, operator: Person { id: "sato", name: "Sato" } },
    Assignment { ..claimed, rig: other_lens },
  )
  expect not is_allowed(lab_with(test_with([], claimed)), each("ito", "sato"), after => {
    after.tests.put("t", test_with([], changed))
  })
}

fn may_replace(claimed: Assignment, replacement: Assignment, user_id: Str = "ito") -> Bool {
  is_allowed(lab_with(test_with([], claimed)), user_id, after => {
    after.tests.put("t", test_with([], replacement))
  })
}

test "only its operator replaces a run, with one that differs by its id and one part" {
  (claimed, replacement) = (claimed_run(first_set, id: "1"), claimed_run(other_lens, id: "2"))
  expect may_replace(claimed, replacement)
  expect not may_replace(claimed, replacement, "sato")

  forged = each(
    Assignment { ..replacement, id: "1" },
    Assignment { ..replacement, operator: Person { id: "sato", name: "Sato" } },
    Assignment { ..replacement, purpose: :exchange_all },
    Assignment { ..replacement, rig: Rig { ..other_lens, card: "CARD-2" } },
    Assignment { ..replacement, rig: Rig { ..first_set, lens: "BODY-2" } },
  )

  expect not may_replace(claimed, forged, each("ito", "sato"))
}

test "a run on an exact set is never replaced" {
  purpose = each(Purpose.all)
  claimed = Assignment { ..claimed_run(first_set, id: "1"), purpose }
  expect may_replace(claimed, Assignment { ..claimed, id: "2", rig: other_lens })
    == (purpose is :first_run | :exchange_all)
}

test "a test stays what its engineer queued" {
  queued = test_with([reported_run(first_set, :fail, id: "1")])
  state = lab_with(queued)
  expect is_allowed(state, "ito", after => after.tests.put("t", Test {
    ..queued,
    is_canceled: true,
  }))

  rewritten = each(
    Test { ..queued, name: "burst" },
    Test { ..queued, firmware: "1.1" },
    Test { ..queued, models: Models { lens: "A" } },
    Test { ..queued, queued_by: Person { id: "sato", name: "Sato" } },
    Test { ..queued, queued_at: Moment.from_ms(1) },
  )

  expect not is_allowed(state, "ito", after => after.tests.put("t", rewritten))
}

test "a component stays what it was registered as" {
  state = lab_with(test_with([]))
  rewritten = each(Component { kind: :body, model: "A" }, Component { kind: :lens, model: "B" })
  expect not is_allowed(state, "admin", after => after.components.put("LENS-1", rewritten))
  expect not is_allowed(state, "admin", after => after.components.remove("LENS-1"))
}

// Leaves the component with its requeueing still to do.
fn withdraw(edit state: State, tag: Tag, runs: List<Run>) {
  _ = state.components.update(tag, part => {
    part.standing = :withdrawn(Withdrawal { test_id: "t", runs })
    part.requeue_at = Moment.epoch()
  })
}

test "a run is discarded only for a withdrawn component that it used" {
  failure = reported_run(first_set, :fail, id: "1")

  // It's either on record already, or is reported by the change that discards it.
  var state = lab_with(each(test_with([failure]), test_with([], failure.assignment)))
  for lens in ["LENS-1", "LENS-2"] { withdraw(edit state, lens, []) }
  _ = state.components.update("CARD-1", part => { part.standing = :parked })

  tag: Tag = each("LENS-1", "LENS-2", "BODY-1", "CARD-1", "LENS-9")
  discarded = test_with([Run { ..failure, discarded_for: tag }])
  expect is_allowed(state, "ito", after => after.tests.put("t", discarded)) == (tag == "LENS-1")
}

// Reports a run, and in the same change withdraws a component on this evidence.
fn may_withdraw(state: State, reported: Run, tag: Tag, evidence: List<Run>) -> Bool {
  var before = copy state
  _ = before.tests.update("t", test => { test.running = reported.assignment })
  is_allowed(before, "ito", after => {
    _ = after.tests.update("t", test => {
      test.running = none
      test.runs.push(reported)
    })

    withdraw(edit after, tag, evidence)
  })
}

// The seven runs that convict LENS-1, if `passing` differs from the first set by its lens alone.
fn against_lens(passing: Rig = other_lens) -> List<Run> {
  List.filled_by(7, i => {
    if i % 2 == 0 {
      reported_run(first_set, :fail, id: "{i}")
    } else {
      reported_run(passing, :pass, id: "{i}")
    }
  })
}

// Reports the last run of the evidence, after those that are on record.
fn is_cure(tag: Tag, evidence: List<Run>, on_record: List<Run>) -> Bool {
  may_withdraw(lab_with(test_with(on_record)), evidence[evidence.size - 1], tag, evidence)
}

test "a component is withdrawn only if replacing it alone cured a failure three times" {
  runs = against_lens()
  expect is_cure("LENS-1", runs, runs[..6])
  expect not is_cure(each("LENS-2", "BODY-1"), runs, runs[..6])
  for size in 1..7 { expect not is_cure("LENS-1", runs[..size], runs[..size - 1]) }

  two_replaced = against_lens(Rig { ..other_lens, card: "CARD-2" })
  expect not is_cure("LENS-1", two_replaced, two_replaced[..6])
}

test "a component is withdrawn only if each of the seven runs had the right set and outcome" {
  var runs = against_lens()
  edit odd_one = runs[each(0..7)]
  if each(false, true) {
    odd_one.assignment.rig.card = "CARD-2"
  } else {
    odd_one.report.outcome = if odd_one.report.outcome is :pass { :fail } else { :pass }
  }

  expect not is_cure("LENS-1", runs, runs[..6])
  expect not may_withdraw(lab_with(test_with(runs[..6])), runs[6], "LENS-1", against_lens())
}

test "a withdrawal's evidence is on record, in order, with nothing on its sets left out" {
  runs = against_lens()
  state = lab_with(test_with(runs[..6]))
  expect not is_allowed(state, "ito", after => withdraw(edit after, "LENS-1", runs))

  at = each(1..6)
  var reordered = copy runs[..6]
  reordered.swap(at - 1, at)
  missing = runs[..at] + runs[at + 1..6]
  contradicted = runs[..at] + [reported_run(first_set, :pass, id: "9")] + runs[at..6]
  expect not is_cure("LENS-1", runs, each(reordered, missing, contradicted))

  one_cure_thrice = runs[..2] + runs[..2] + runs[..3]
  expect not is_cure("LENS-1", one_cure_thrice, runs[..2])
}

test "a run that's discarded, or is about to be, is no evidence" {
  runs = against_lens()
  var before_repair = copy runs
  before_repair[0].discarded_for = "LENS-1"
  expect not is_cure("LENS-1", each(runs, before_repair), before_repair[..6])

  var state = lab_with(test_with(runs[..6]))
  withdraw(edit state, "LENS-2", [])
  expect not may_withdraw(state, runs[6], "LENS-1", runs)
}

test "every result that relied on a withdrawn component is requeued" {
  (failure, pass) =
    (reported_run(first_set, :fail, id: "1"), reported_run(other_lens, :pass, id: "2"))
  var state = lab_with(test_with([failure, pass]))
  withdraw(edit state, "LENS-1", [])

  is_discarded = each(false, true)
  if is_discarded {
    _ = state.tests.update("t", test => test.discard_runs_with("LENS-1"))
  }

  may_stop = is_allowed(state, "", after => {
    _ = after.components.update("LENS-1", part => { part.requeue_at = none })
  })

  may_return = is_allowed(state, "admin", after => {
    _ = after.components.update("LENS-1", part => { part.standing = :in_service })
  })

  expect may_stop == is_discarded and may_return == is_discarded
}

fn add_cards(edit state: State, count: Int) {
  for i in 0..count {
    state.components.insert("CARD-{i}", Component { kind: :card, model: "A" })
  }
}

test "the lab has at most 2,000 components" {
  expect is_allowed(State {}, "admin", after => add_cards(edit after, 2_000))
  expect not is_allowed(State {}, "admin", after => add_cards(edit after, 2_001))
}

test "no run starts for a shelved build, but one that has started goes on" {
  var state = lab_with(test_with([]))
  state.priorities.put("1.1", :shelved)
  expect may_start(state, first_set)
  state.priorities.put("1.0", :shelved)
  expect not may_start(state, first_set)

  pass = reported_run(first_set, :pass, id: "1")
  state.tests.put("t", test_with([], pass.assignment))
  expect is_allowed(state, "ito", after => after.tests.put("t", test_with([pass])))
}
