// The rules that every change has to pass. The store saves no change that breaks one.
part of state

pub const max_components = 2_000

pub State is saved_state.Stored {
  keeps_members = true

  fn rules(before: State, after: State, edit tx: Tx) {
    reports_rule = tx.keeps_rule(
      "only its operator reports a run, and no report is changed",
      keeps_reports(before, after, tx.user_id),
    )
    proved require reports_rule

    claims_rule = tx.keeps_rule(
      "a run is claimed in its operator's own name, and no claim is changed",
      keeps_claims(before, after, tx.user_id),
    )
    proved require claims_rule

    discards_rule = tx.keeps_rule(
      "a run is discarded only for a withdrawn component that it used",
      discards_fairly(before, after),
    )
    proved require discards_rule

    tests_rule = tx.keeps_rule("a test stays what its engineer queued", keeps_tests(before, after))
    proved require tests_rule

    components_rule =
      tx.keeps_rule("a component stays what it was registered as", keeps_components(before, after))
    proved require components_rule

    sets_rule = tx.keeps_rule(
      "a run is given one component of each kind, all in service",
      equips_new_runs(before, after),
    )
    proved require sets_rule

    shelf_rule =
      tx.keeps_rule("no run starts for a shelved build", spares_shelved_builds(before, after))
    proved require shelf_rule

    evidence_rule = tx.keeps_rule(
      "a component is withdrawn only if replacing it alone cured a failure three times",
      withdraws_on_evidence(before, after),
    )
    proved require evidence_rule

    is_requeued = requeues_results(before, after)
    tx.guard_rule("every result that relied on a withdrawn component is requeued", is_requeued)

    tx.guard_rule(
      "the lab has at most 2,000 components",
      after.components.size() <= max(max_components, before.components.size()),
      message: "The lab has too many components.",
    )

    // These proofs depend on rows that the change may not have read.
    if not tx.skips_proof {
      proved require if nothing_is_shared(before) { nothing_is_shared(after) }
      proved require if nothing_is_shared(before) and withdrawn_is_idle(before) {
        withdrawn_is_idle(after)
      }

      proved require if withdrawn_is_idle(before) and withdrawn_is_requeued(before) {
        withdrawn_is_requeued(after)
      }

      proved require if withdrawn_is_idle(before) and withdrawn_is_requeued(before) { is_requeued }

      proved require if models_are_respected(before) { models_are_respected(after) }
    }
  }
}

fn keeps_reports(before: State, after: State, author_id: Str) -> Bool {
  after.tests.all_changes(before.tests, (_, earlier, later) => {
    later is some(test) and is_history_kept(earlier, test, author_id)
  })
}

// A change may add one report to a test, of the run that its author had claimed.
pub fn is_history_kept(earlier: Test?, later: Test, author_id: Str) -> Bool {
  test = earlier else return later.runs.is_empty()
  if later.runs.size < test.runs.size { return false }
  is_kept = every at, run in test.runs {
    later.runs[at]
      == Run { ..run, discarded_for: run.discarded_for else later.runs[at].discarded_for }
  }

  if not is_kept { return false }
  match later.runs[test.runs.size..] {
    [] => true
    [added] => test.running == added.assignment and added.assignment.operator.id == author_id
    else => false
  }
}

fn keeps_claims(before: State, after: State, author_id: Str) -> Bool {
  after.tests.all_changes(before.tests, (_, earlier, later) => {
    later is some(test) and is_claim_kept(earlier, test, author_id)
  })
}

// A run's equipment and operator stay as they were claimed. Otherwise anyone could report a run, by
// first putting their own name on it. Its operator may only replace it with another run.
fn is_claim_kept(earlier: Test?, later: Test, author_id: Str) -> Bool {
  run = later.running else return true
  claimed = earlier?.running else return run.operator.id == author_id
  run == claimed or (claimed.operator.id == author_id and is_substitution(claimed, run))
}

// The new run has an id of its own, so a report that was meant for the old set can't land on it.
fn is_substitution(claimed: Assignment, run: Assignment) -> Bool {
  run.id != claimed.id
    and run.operator == claimed.operator
    and run.purpose == claimed.purpose
    and run.purpose is :first_run | :exchange_all
    and Kind.all.any(kind => claimed.rig.replacing(kind, run.rig.part(kind)) == run.rig)
}

fn discards_fairly(before: State, after: State) -> Bool {
  after.tests.all_changes(before.tests, (_, earlier, later) => {
    later is some(test) and after.justifies_discards(earlier, test)
  })
}

pub fn State.justifies_discards(self, earlier: Test?, later: Test) -> Bool {
  every at, run in later.runs { @justifies_discard(earlier?.runs.get(at), run) }
}

// A run that has just stopped counting names a component that it used, and that's withdrawn.
fn State.justifies_discard(self, earlier: Run?, later: Run) -> Bool {
  tag = later.discarded_for else return true
  earlier?.discarded_for == tag or (later.assignment.rig.has(tag) and @is_withdrawn(tag))
}

fn keeps_tests(before: State, after: State) -> Bool {
  after.tests.all_changes(before.tests, (_, earlier, later) => {
    was = earlier else return true
    later is some(test)
      and test
        == Test { ..was, is_canceled: test.is_canceled, running: test.running, runs: test.runs }
  })
}

fn keeps_components(before: State, after: State) -> Bool {
  after.components.all_changes(before.components, (_, earlier, later) => {
    was = earlier else return true
    later is some(part) and part.kind == was.kind and part.model == was.model
  })
}

fn equips_new_runs(before: State, after: State) -> Bool {
  after.tests.all_new_values(
    before.tests,
    test => test.running?.rig,
    rig => if rig is some(given) { after.can_assemble(given) } else { true },
  )
}

pub fn State.can_assemble(self, rig: Rig) -> Bool {
  Kind.all.all(kind => {
    @components.get(rig.part(kind)) is some(part)
      and part.kind == kind
      and part.standing is :in_service
  })
}

fn spares_shelved_builds(before: State, after: State) -> Bool {
  after.tests.all_changes(before.tests, (_, earlier, later) => {
    test = later else return true
    test.running is none
      or test.running == earlier?.running
      or after.priority_of(test.firmware) is not :shelved
  })
}

fn withdraws_on_evidence(before: State, after: State) -> Bool {
  after.components.all_changes(before.components, (tag, earlier, later) => {
    some(:withdrawn(withdrawal)) = later?.standing else return true
    earlier?.standing == later?.standing
      or (convicts(withdrawal, tag) and is_on_record(withdrawal, before, after))
  })
}

fn requeues_results(before: State, after: State) -> Bool {
  after.components.all_changes(before.components, (tag, earlier, later) => {
    is_relied_on = after.has_results_from(tag)
    if later?.standing is some(:withdrawn(_)) {
      return not is_relied_on or later?.requeue_at is not none
    }

    not is_relied_on or earlier?.standing is not some(:withdrawn(_))
  })
}

fn State.has_results_from(self, tag: Tag) -> Bool {
  claim result == @is_relied_on(tag)

  @tests.count_by(it => it.relies_on, tag) > 0
}
