// The stored data, and the rules that every change to it has to pass.
part state/evidence, state/indexes, state/owed

import server/saved_state { Tx }
import server/store
import ./camera_test { Assignment, Report, Run, Status, Test }
import ./component { Component, Withdrawal }
import ./equipment { Kind, Models, Owed, Rig, Tag, allows_model, is_part_of, tag_of }
import ./invariants {
  models_are_respected, nothing_is_shared, withdrawn_is_idle, withdrawn_is_requeued,
}
import ./needs

pub const max_components = 2_000

pub type Priority = urgent | normal | shelved

// Components are kept by tag. Tests are kept by id, which is the order that they were queued in.
// Priorities are kept by firmware, so changing one rewrites no tests. A normal build has no row.
pub type State {
  pub components: store.Table<Tag, Component, store.InMemory, ComponentIndexes> = store.Table(),
  pub tests: store.Table<Text, Test, store.InMemory, TestIndexes> = store.Table(),
  pub priorities: store.Table<Text, Priority, store.InMemory, PriorityIndexes> = store.Table(),
}

pub State is store.Tables

pub const database = saved_state.Database<State>.new()

pub fn State.is_withdrawn(self, tag: Tag) -> Bool {
  // The rules and the code both call this, so only this claim would notice a slip in it.
  claim result == (@components.row(tag) is some(part) and part.standing is :withdrawn(_))

  @components.get(tag)?.standing is some(:withdrawn(_))
}

pub fn State.priority_of(self, firmware: Text) -> Priority {
  // The rules and the code both call this, so only this claim would notice a slip in it.
  claim result == (@priorities.row(firmware) else :normal)

  @priorities.get(firmware) else :normal
}

pub fn State.status_of(self, test: Test) -> Status {
  // A test is never passed while it owes a pass with a model. Owing changes no other status.
  claim if test.provisional_status() is :passed and any owed: Owed { @owes(test, owed) } {
    result is :inconclusive
  } else {
    result == test.provisional_status()
  }

  claim is_indexed_as(test, result.name)

  status = test.provisional_status()
  if status is :passed and not @owed_by(test).is_empty() { :inconclusive } else { status }
}

pub spec fn State.is_in_use(self, tag: Text) -> Bool {
  any id: Text { @tests.row(id) is some(test) and test.is_running_with(tag) }
}

pub spec fn State.is_relied_on(self, tag: Text) -> Bool {
  any id: Text { @tests.row(id) is some(test) and test.counts_on(tag) }
}

fn State.has_results_from(self, tag: Tag) -> Bool {
  claim result == @is_relied_on(tag)

  @tests.count_by(it => it.relies_on, tag) > 0
}

// Each component of the set is of its kind, is in service, and is in no running test.
pub spec fn State.is_free(self, rig: Rig) -> Bool {
  every kind in Kind.all {
    @components.row(tag_of(rig, kind)) is some(part)
      and part.kind == kind
      and part.standing is :in_service
      and not @is_in_use(tag_of(rig, kind))
  }
}

pub spec fn State.has_models(self, rig: Rig, models: Models) -> Bool {
  every kind in Kind.all {
    @components.row(tag_of(rig, kind)) is some(part) and allows_model(models, kind, part.model)
  }
}

pub spec fn State.has_run_on_its_models(self, test: Test) -> Bool {
  every run in test.runs { @has_models(run.assignment.rig, test.models) }
}

// The test is as it was, except that some runs may be discarded for components that are withdrawn.
pub spec fn State.only_discards(self, was: Test, test: Test) -> Bool {
  test == Test { ..was, runs: test.runs }
    and test.runs.size == was.runs.size
    and every at, run in was.runs { @may_become(run, test.runs[at]) }
}

// The same, once the test's running run has ended with this report.
pub spec fn State.only_adds_report(self, was: Test, test: Test, report: Report) -> Bool {
  test == Test { ..was, running: none, runs: test.runs }
    and test.runs.size == was.runs.size + 1
    and was.running is some(assignment)
    and @may_become(Run { assignment, report }, test.runs[was.runs.size])
    and every at, run in was.runs { @may_become(run, test.runs[at]) }
}

spec fn State.may_become(self, was: Run, run: Run) -> Bool {
  run == was
    or (run.discarded_for is some(tag)
      and @is_withdrawn(tag)
      and was.counts_on(tag)
      and run == Run { ..was, discarded_for: tag })
}

// A change may add one report to a test, of the run that its author had claimed.
pub fn is_history_kept(earlier: Test?, later: Test, author_id: Str) -> Bool {
  test = earlier else return later.runs.is_empty()
  if later.runs.size < test.runs.size { return false }
  is_kept = every at, run in test.runs {
    later.runs[at]
      == Run { ..run, discarded_for: run.discarded_for else later.runs[at].discarded_for }
  }

  if not is_kept { return false }
  match later.runs[test.runs.size..] {
    [] => true
    [added] => test.running == added.assignment and added.assignment.operator.id == author_id
    else => false
  }
}

// A run's equipment and operator stay as they were claimed. Otherwise anyone could report a run, by
// first putting their own name on it. Its operator may only replace it with another run.
fn is_claim_kept(earlier: Test?, later: Test, author_id: Str) -> Bool {
  run = later.running else return true
  claimed = earlier?.running else return run.operator.id == author_id
  run == claimed or (claimed.operator.id == author_id and is_substitution(claimed, run))
}

// The new run has an id of its own, so a report that was meant for the old set can't land on it.
fn is_substitution(claimed: Assignment, run: Assignment) -> Bool {
  run.id != claimed.id
    and run.operator == claimed.operator
    and run.purpose == claimed.purpose
    and run.purpose is :first_run | :exchange_all
    and Kind.all.any(kind => claimed.rig.replacing(kind, run.rig.part(kind)) == run.rig)
}

pub fn State.justifies_discards(self, earlier: Test?, later: Test) -> Bool {
  every at, run in later.runs { @justifies_discard(earlier?.runs.get(at), run) }
}

// A run that has just stopped counting names a component that it used, and that's withdrawn.
fn State.justifies_discard(self, earlier: Run?, later: Run) -> Bool {
  tag = later.discarded_for else return true
  earlier?.discarded_for == tag or (later.assignment.rig.has(tag) and @is_withdrawn(tag))
}

pub fn State.can_assemble(self, rig: Rig) -> Bool {
  Kind.all.all(kind => {
    @components.get(rig.part(kind)) is some(part)
      and part.kind == kind
      and part.standing is :in_service
  })
}

pub State is saved_state.Stored {
  keeps_members = true

  fn rules(before: State, after: State, edit tx: Tx) {
    State { components, tests, .. } = after

    keeps_reports = tests.all_changes(before.tests, (_, earlier, later) => {
      later is some(test) and is_history_kept(earlier, test, tx.user_id)
    })

    kept_reports =
      tx.keeps_rule("only its operator reports a run, and no report is changed", keeps_reports)
    proved require kept_reports

    keeps_claims = tests.all_changes(before.tests, (_, earlier, later) => {
      later is some(test) and is_claim_kept(earlier, test, tx.user_id)
    })

    kept_claims = tx.keeps_rule(
      "a run is claimed in its operator's own name, and no claim is changed",
      keeps_claims,
    )
    proved require kept_claims

    discards_fairly = tests.all_changes(before.tests, (_, earlier, later) => {
      later is some(test) and after.justifies_discards(earlier, test)
    })

    kept_discards = tx.keeps_rule(
      "a run is discarded only for a withdrawn component that it used",
      discards_fairly,
    )
    proved require kept_discards

    keeps_tests = tests.all_changes(before.tests, (_, earlier, later) => {
      was = earlier else return true
      later is some(test)
        and test
          == Test { ..was, is_canceled: test.is_canceled, running: test.running, runs: test.runs }
    })

    kept_tests = tx.keeps_rule("a test stays what its engineer queued", keeps_tests)
    proved require kept_tests

    keeps_components = components.all_changes(before.components, (_, earlier, later) => {
      was = earlier else return true
      later is some(part) and part.kind == was.kind and part.model == was.model
    })

    kept_components = tx.keeps_rule("a component stays what it was registered as", keeps_components)
    proved require kept_components

    is_equipped = tests.all_new_values(
      before.tests,
      test => test.running?.rig,
      rig => {
        if rig is some(prescribed) { after.can_assemble(prescribed) } else { true }
      },
    )
    kept_equipment =
      tx.keeps_rule("a run is given one component of each kind, all in service", is_equipped)
    proved require kept_equipment

    spares_shelved = tests.all_changes(before.tests, (_, earlier, later) => {
      test = later else return true
      test.running is none
        or test.running == earlier?.running
        or after.priority_of(test.firmware) is not :shelved
    })

    kept_shelved = tx.keeps_rule("no run starts for a shelved build", spares_shelved)
    proved require kept_shelved

    has_evidence = components.all_changes(before.components, (tag, earlier, later) => {
      some(:withdrawn(withdrawal)) = later?.standing else return true
      earlier?.standing == later?.standing
        or (convicts(withdrawal, tag) and is_on_record(withdrawal, before, after))
    })

    kept_evidence = tx.keeps_rule(
      "a component is withdrawn only if replacing it alone cured a failure three times",
      has_evidence,
    )
    proved require kept_evidence

    is_requeued = components.all_changes(before.components, (tag, earlier, later) => {
      is_relied_on = after.has_results_from(tag)
      if later?.standing is some(:withdrawn(_)) {
        return not is_relied_on or later?.requeue_at is not none
      }

      not is_relied_on or earlier?.standing is not some(:withdrawn(_))
    })

    tx.guard_rule("every result that relied on a withdrawn component is requeued", is_requeued)

    tx.guard_rule(
      "the lab has at most 2,000 components",
      components.size() <= max(max_components, before.components.size()),
      message: "The lab has too many components.",
    )

    // These proofs depend on rows that the change may not have read.
    if not tx.skips_proof {
      proved require if nothing_is_shared(before) { nothing_is_shared(after) }
      proved require if nothing_is_shared(before) and withdrawn_is_idle(before) {
        withdrawn_is_idle(after)
      }

      proved require if withdrawn_is_idle(before) and withdrawn_is_requeued(before) {
        withdrawn_is_requeued(after)
      }

      proved require if withdrawn_is_idle(before) and withdrawn_is_requeued(before) { is_requeued }

      proved require if models_are_respected(before) { models_are_respected(after) }
    }
  }
}
