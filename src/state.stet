// The stored data, and the rules that every change to it has to pass.
import server/saved_state { Tx }
import server/store
import ./camera_test { Assignment, Report, Run, Status, Test }
import ./component { Component, Withdrawal }
import ./equipment { Kind, Models, Owed, Rig, Tag, allows_model, is_part_of, tag_of }
import ./invariants {
  models_are_respected, nothing_is_shared, withdrawn_is_idle, withdrawn_is_requeued,
}
import ./needs

pub const max_components = 2_000

pub data TestIndexes {
  status: store.Index<Text>,
  status_if_new: store.Index<Text>,  // A test is new until a run of it is reported.
  firmware: store.Index<Text>,
  firmware_if_queued: store.Index<Text>,
  firmware_if_new_and_queued: store.Index<Text>,
  firmware_and_status: store.Index<(Text, Text)>,
  need: store.Index<Text>,  // Only a queued test has one.
  need_and_firmware: store.Index<(Text, Text)>,
  running_run: store.Index<Text>,
  running_with: store.Index<Text>,
  relies_on: store.Index<Text>,
}

pub TestIndexes is store.Indexes<Text, Test> {
  fn add_keys(edit self, test_id: Text, test: Test) {
    claim every key: Text {
      @status.has(key) == ((old self).status.has(key) or is_indexed_as(test, key))
    }

    claim every key: Text {
      @firmware.has(key) == ((old self).firmware.has(key) or test.firmware == key)
    }

    claim every key: Text {
      @firmware_if_queued.has(key)
        == ((old self).firmware_if_queued.has(key)
          or (test.firmware == key and test.provisional_status() is :queued))
    }

    claim every id: Text {
      @running_run.has(id) == ((old self).running_run.has(id) or test.running?.id == id)
    }

    claim every tag: Text {
      @running_with.has(tag) == ((old self).running_with.has(tag) or test.is_running_with(tag))
    }

    claim every tag: Tag {
      @relies_on.has(tag) == ((old self).relies_on.has(tag) or test.counts_on(tag))
    }

    status = test.provisional_status()
    @status.add(status.name)
    if test.runs.is_empty() { @status_if_new.add(status.name) }
    @firmware.add(test.firmware)
    if status is :queued {
      @firmware_if_queued.add(test.firmware)
      if test.runs.is_empty() { @firmware_if_new_and_queued.add(test.firmware) }
      need = needs.of_test(test_id, test)
      @need.add(need)
      @need_and_firmware.add((need, test.firmware))
    }

    @firmware_and_status.add((test.firmware, status.name))

    // An index can't read the components' models. So a test that may owe a pass is under both of
    // the statuses that it could have, and a list has to check which is right.
    if status is :passed and test.runs.any(run => run.excused_by() is not none) {
      @status.add(Status.inconclusive.name)
      @firmware_and_status.add((test.firmware, Status.inconclusive.name))
    }

    relied_on = test.relies_on()
    for tag in relied_on {
      invariant every other: Tag {
        @relies_on.has(other)
          == ((old self).relies_on.has(other) or (relied_on.has(other) and not _rest.has(other)))
      }

      @relies_on.add(tag)
    }

    if test.running is some(run) {
      @running_run.add_unique(run.id)
      prove every tag: Text {
        (any part in run.rig.tags() { part == tag }) == test.is_running_with(tag)
      }

      // So the store refuses any change that would assign a component to two running tests.
      for tag in run.rig.tags() { @running_with.add_unique(tag) }
    }
  }
}

spec fn is_indexed_as(test: Test, status: Text) -> Bool {
  status == test.provisional_status().name
    or (status == Status.inconclusive.name
      and test.provisional_status() is :passed
      and any run in test.runs { run.excused_by() is not none })
}

pub data ComponentIndexes { requeues: store.Due }

pub ComponentIndexes is store.Indexes<Tag, Component> {
  fn add_keys(edit self, _tag: Tag, part: Component) { @requeues.add(part.requeue_at) }
}

pub type Priority = urgent | normal | shelved

pub data PriorityIndexes { priority: store.Index<Text> }

pub PriorityIndexes is store.Indexes<Text, Priority> {
  fn add_keys(edit self, _firmware: Text, priority: Priority) { @priority.add(priority.name) }
}

// Components are kept by tag. Tests are kept by id, which is the order that they were queued in.
// Priorities are kept by firmware, so changing one rewrites no tests. A normal build has no row.
pub type State {
  pub components: store.Table<Tag, Component, store.InMemory, ComponentIndexes> = store.Table(),
  pub tests: store.Table<Text, Test, store.InMemory, TestIndexes> = store.Table(),
  pub priorities: store.Table<Text, Priority, store.InMemory, PriorityIndexes> = store.Table(),
}

pub State is store.Tables

pub const database = saved_state.Database<State>.new()

pub fn State.is_withdrawn(self, tag: Tag) -> Bool {
  // The rules and the code both call this, so only this claim would notice a slip in it.
  claim result == (@components.row(tag) is some(part) and part.standing is :withdrawn(_))

  @components.get(tag)?.standing is some(:withdrawn(_))
}

pub fn State.priority_of(self, firmware: Text) -> Priority {
  // The rules and the code both call this, so only this claim would notice a slip in it.
  claim result == (@priorities.row(firmware) else :normal)

  @priorities.get(firmware) else :normal
}

pub fn State.status_of(self, test: Test) -> Status {
  // A test is never passed while it owes a pass with a model. Owing changes no other status.
  claim if test.provisional_status() is :passed and any owed: Owed { @owes(test, owed) } {
    result is :inconclusive
  } else {
    result == test.provisional_status()
  }

  claim is_indexed_as(test, result.name)

  status = test.provisional_status()
  if status is :passed and not @owed_by(test).is_empty() { :inconclusive } else { status }
}

// A failure that was put down to a component may have been the firmware's, with that model. So the
// test owes a pass with it. Each model is listed once, in the order of the failures.
pub fn State.owed_by(self, test: Test) -> List<Owed> {
  claim every owed: Owed { result.has(owed) == @owes(test, owed) }

  var unpaid = List<Owed>()
  for at, run in test.runs {
    invariant every owed: Owed {
      unpaid.has(owed)
        == (@has_failed_for(test.runs[..at], owed) and not @has_passed_with(test, owed))
    }

    tag = run.excused_by() else continue
    part = @components.get(tag) else panic("a component is never removed")
    owed = Owed { kind: part.kind, model: part.model }
    if not @has_passed_with(test, owed) { unpaid.push_unique(owed) }
  }

  unpaid
}

fn State.has_passed_with(self, test: Test, owed: Owed) -> Bool {
  test.runs.any(run => {
    run.report.outcome is :pass
      and run.discarded_for is none
      and @components.get(run.assignment.rig.part(owed.kind))?.model == owed.model
  })
}

// A failure was discarded for a component of this kind and model, and no pass with one counts.
pub spec fn State.owes(self, test: Test, owed: Owed) -> Bool {
  @has_failed_for(test.runs, owed) and every run in test.runs {
    if run.report.outcome is :pass and run.discarded_for is none {
      @components.row(tag_of(run.assignment.rig, owed.kind))?.model != owed.model
    }
  }
}

spec fn State.has_failed_for(self, runs: [Run], owed: Owed) -> Bool {
  any run in runs {
    run.report.outcome is :fail
      and run.discarded_for is some(tag)
      and @components.row(tag) is some(part)
      and part.kind == owed.kind
      and part.model == owed.model
  }
}

pub spec fn State.is_in_use(self, tag: Text) -> Bool {
  any id: Text { @tests.row(id) is some(test) and test.is_running_with(tag) }
}

pub spec fn State.is_relied_on(self, tag: Text) -> Bool {
  any id: Text { @tests.row(id) is some(test) and test.counts_on(tag) }
}

fn State.has_results_from(self, tag: Tag) -> Bool {
  claim result == @is_relied_on(tag)

  @tests.count_by(it => it.relies_on, tag) > 0
}

// Each component of the set is of its kind, is in service, and is in no running test.
pub spec fn State.is_free(self, rig: Rig) -> Bool {
  every kind in Kind.all {
    @components.row(tag_of(rig, kind)) is some(part)
      and part.kind == kind
      and part.standing is :in_service
      and not @is_in_use(tag_of(rig, kind))
  }
}

pub spec fn State.has_models(self, rig: Rig, models: Models) -> Bool {
  every kind in Kind.all {
    @components.row(tag_of(rig, kind)) is some(part) and allows_model(models, kind, part.model)
  }
}

pub spec fn State.has_run_on_its_models(self, test: Test) -> Bool {
  every run in test.runs { @has_models(run.assignment.rig, test.models) }
}

// The test is as it was, except that some runs may be discarded for components that are withdrawn.
pub spec fn State.only_discards(self, was: Test, test: Test) -> Bool {
  test == Test { ..was, runs: test.runs }
    and test.runs.size == was.runs.size
    and every at, run in was.runs { @may_become(run, test.runs[at]) }
}

// The same, once the test's running run has ended with this report.
pub spec fn State.only_adds_report(self, was: Test, test: Test, report: Report) -> Bool {
  test == Test { ..was, running: none, runs: test.runs }
    and test.runs.size == was.runs.size + 1
    and was.running is some(assignment)
    and @may_become(Run { assignment, report }, test.runs[was.runs.size])
    and every at, run in was.runs { @may_become(run, test.runs[at]) }
}

spec fn State.may_become(self, was: Run, run: Run) -> Bool {
  run == was
    or (run.discarded_for is some(tag)
      and @is_withdrawn(tag)
      and was.counts_on(tag)
      and run == Run { ..was, discarded_for: tag })
}

// A change may add one report to a test, of the run that its author had claimed.
pub fn is_history_kept(earlier: Test?, later: Test, author_id: Str) -> Bool {
  test = earlier else return later.runs.is_empty()
  if later.runs.size < test.runs.size { return false }
  is_kept = every at, run in test.runs {
    later.runs[at]
      == Run { ..run, discarded_for: run.discarded_for else later.runs[at].discarded_for }
  }

  if not is_kept { return false }
  match later.runs[test.runs.size..] {
    [] => true
    [added] => test.running == added.assignment and added.assignment.operator.id == author_id
    else => false
  }
}

// A run's equipment and operator stay as they were claimed. Otherwise anyone could report a run, by
// first putting their own name on it. Its operator may only replace it with another run.
fn is_claim_kept(earlier: Test?, later: Test, author_id: Str) -> Bool {
  run = later.running else return true
  claimed = earlier?.running else return run.operator.id == author_id
  run == claimed or (claimed.operator.id == author_id and is_substitution(claimed, run))
}

// The new run has an id of its own, so a report that was meant for the old set can't land on it.
fn is_substitution(claimed: Assignment, run: Assignment) -> Bool {
  run.id != claimed.id
    and run.operator == claimed.operator
    and run.purpose == claimed.purpose
    and run.purpose is :first_run | :exchange_all
    and Kind.all.any(kind => claimed.rig.replacing(kind, run.rig.part(kind)) == run.rig)
}

pub fn State.justifies_discards(self, earlier: Test?, later: Test) -> Bool {
  every at, run in later.runs { @justifies_discard(earlier?.runs.get(at), run) }
}

// A run that has just stopped counting names a component that it used, and that's withdrawn.
fn State.justifies_discard(self, earlier: Run?, later: Run) -> Bool {
  tag = later.discarded_for else return true
  earlier?.discarded_for == tag or (later.assignment.rig.has(tag) and @is_withdrawn(tag))
}

pub fn State.can_assemble(self, rig: Rig) -> Bool {
  Kind.all.all(kind => {
    @components.get(rig.part(kind)) is some(part)
      and part.kind == kind
      and part.standing is :in_service
  })
}

// The runs that anything may be concluded from. A withdrawal may not have discarded the others yet.
pub fn State.trusted_runs(self, test: Test) -> List<Run> { test.runs.filter(run => @trusts(run)) }

pub fn State.trusts(self, run: Run) -> Bool {
  run.discarded_for is none
    and Kind.all.all(kind => not @is_withdrawn(run.assignment.rig.part(kind)))
}

// Checks a withdrawal's evidence without help from src/diagnosis.
pub fn convicts(evidence: Withdrawal, tag: Tag) -> Bool {
  if evidence.runs.size != 7 { return false }
  (failing, passing) = (evidence.runs[0].assignment.rig, evidence.runs[1].assignment.rig)
  takes_turns = every at, run in evidence.runs {
    if at % 2 == 0 {
      run.assignment.rig == failing and run.report.outcome is :fail
    } else {
      run.assignment.rig == passing and run.report.outcome is :pass
    }
  }

  takes_turns and Kind.all.any(replaced => {
    failing.part(replaced) == tag
      and Kind.all.all(kind => (failing.part(kind) != passing.part(kind)) == (kind == replaced))
  })
}

// The evidence is the test's latest runs on its two sets, and this change reports the last of them.
pub fn is_on_record(evidence: Withdrawal, before: State, after: State) -> Bool {
  test = before.tests.get(evidence.test_id) else return false
  runs = after.tests.get(evidence.test_id)?.runs else return false
  added = runs.get(test.runs.size) else return false
  [failure, pass, ..] = evidence.runs else return false
  evidence.runs == last_seven(
    before.trusted_runs(test),
    Run { ..added, discarded_for: none },
    failure.assignment.rig,
    pass.assignment.rig,
  )
}

// The last six of the earlier runs on two sets, and then the latest.
pub fn last_seven(earlier: [Run], latest: Run, one: Rig, other: Rig) -> List<Run> {
  // The rules and the code both call this, so only this claim would notice a slip in it.
  spec on_record = earlier.filter(run => run.assignment.rig == one or run.assignment.rig == other)
  claim result == on_record[max(on_record.size - 6, 0)..] + [latest]

  on_either = earlier.filter(run => run.assignment.rig == one or run.assignment.rig == other)
  on_either.last_items(6) + [latest]
}

pub State is saved_state.Stored {
  keeps_members = true

  fn rules(before: State, after: State, edit tx: Tx) {
    State { components, tests, .. } = after

    keeps_reports = tests.all_changes(before.tests, (_, earlier, later) => {
      later is some(test) and is_history_kept(earlier, test, tx.user_id)
    })

    kept_reports =
      tx.keeps_rule("only its operator reports a run, and no report is changed", keeps_reports)
    proved require kept_reports

    keeps_claims = tests.all_changes(before.tests, (_, earlier, later) => {
      later is some(test) and is_claim_kept(earlier, test, tx.user_id)
    })

    kept_claims = tx.keeps_rule(
      "a run is claimed in its operator's own name, and no claim is changed",
      keeps_claims,
    )
    proved require kept_claims

    discards_fairly = tests.all_changes(before.tests, (_, earlier, later) => {
      later is some(test) and after.justifies_discards(earlier, test)
    })

    kept_discards = tx.keeps_rule(
      "a run is discarded only for a withdrawn component that it used",
      discards_fairly,
    )
    proved require kept_discards

    keeps_tests = tests.all_changes(before.tests, (_, earlier, later) => {
      was = earlier else return true
      later is some(test)
        and test
          == Test { ..was, is_canceled: test.is_canceled, running: test.running, runs: test.runs }
    })

    kept_tests = tx.keeps_rule("a test stays what its engineer queued", keeps_tests)
    proved require kept_tests

    keeps_components = components.all_changes(before.components, (_, earlier, later) => {
      was = earlier else return true
      later is some(part) and part.kind == was.kind and part.model == was.model
    })

    kept_components = tx.keeps_rule("a component stays what it was registered as", keeps_components)
    proved require kept_components

    is_equipped = tests.all_new_values(
      before.tests,
      test => test.running?.rig,
      rig => {
        if rig is some(prescribed) { after.can_assemble(prescribed) } else { true }
      },
    )
    kept_equipment =
      tx.keeps_rule("a run is given one component of each kind, all in service", is_equipped)
    proved require kept_equipment

    spares_shelved = tests.all_changes(before.tests, (_, earlier, later) => {
      test = later else return true
      test.running is none
        or test.running == earlier?.running
        or after.priority_of(test.firmware) is not :shelved
    })

    kept_shelved = tx.keeps_rule("no run starts for a shelved build", spares_shelved)
    proved require kept_shelved

    has_evidence = components.all_changes(before.components, (tag, earlier, later) => {
      some(:withdrawn(withdrawal)) = later?.standing else return true
      earlier?.standing == later?.standing
        or (convicts(withdrawal, tag) and is_on_record(withdrawal, before, after))
    })

    kept_evidence = tx.keeps_rule(
      "a component is withdrawn only if replacing it alone cured a failure three times",
      has_evidence,
    )
    proved require kept_evidence

    is_requeued = components.all_changes(before.components, (tag, earlier, later) => {
      is_relied_on = after.has_results_from(tag)
      if later?.standing is some(:withdrawn(_)) {
        return not is_relied_on or later?.requeue_at is not none
      }

      not is_relied_on or earlier?.standing is not some(:withdrawn(_))
    })

    tx.guard_rule("every result that relied on a withdrawn component is requeued", is_requeued)

    tx.guard_rule(
      "the lab has at most 2,000 components",
      components.size() <= max(max_components, before.components.size()),
      message: "The lab has too many components.",
    )

    // These proofs depend on rows that the change may not have read.
    if not tx.skips_proof {
      proved require if nothing_is_shared(before) { nothing_is_shared(after) }
      proved require if nothing_is_shared(before) and withdrawn_is_idle(before) {
        withdrawn_is_idle(after)
      }

      proved require if withdrawn_is_idle(before) and withdrawn_is_requeued(before) {
        withdrawn_is_requeued(after)
      }

      proved require if withdrawn_is_idle(before) and withdrawn_is_requeued(before) { is_requeued }

      proved require if models_are_respected(before) { models_are_respected(after) }
    }
  }
}
