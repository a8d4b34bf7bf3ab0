// Which runs a withdrawal may rest on, and what they have to show.
part of state

// The runs that anything may be concluded from. A withdrawal may not have discarded the others yet.
pub fn State.trusted_runs(self, test: Test) -> List<Run> { test.runs.filter(run => @trusts(run)) }

pub fn State.trusts(self, run: Run) -> Bool {
  run.discarded_for is none
    and Kind.all.all(kind => not @is_withdrawn(run.assignment.rig.part(kind)))
}

// Checks a withdrawal's evidence without help from src/diagnosis.
pub fn convicts(evidence: Withdrawal, tag: Tag) -> Bool {
  if evidence.runs.size != 7 { return false }
  (failing, passing) = (evidence.runs[0].assignment.rig, evidence.runs[1].assignment.rig)
  takes_turns = every at, run in evidence.runs {
    if at % 2 == 0 {
      run.assignment.rig == failing and run.report.outcome is :fail
    } else {
      run.assignment.rig == passing and run.report.outcome is :pass
    }
  }

  takes_turns and Kind.all.any(replaced => {
    failing.part(replaced) == tag
      and Kind.all.all(kind => (failing.part(kind) != passing.part(kind)) == (kind == replaced))
  })
}

// The evidence is the test's latest runs on its two sets, and this change reports the last of them.
pub fn is_on_record(evidence: Withdrawal, before: State, after: State) -> Bool {
  test = before.tests.get(evidence.test_id) else return false
  runs = after.tests.get(evidence.test_id)?.runs else return false
  added = runs.get(test.runs.size) else return false
  [failure, pass, ..] = evidence.runs else return false
  evidence.runs == last_seven(
    before.trusted_runs(test),
    Run { ..added, discarded_for: none },
    failure.assignment.rig,
    pass.assignment.rig,
  )
}

// The last six of the earlier runs on two sets, and then the latest.
pub fn last_seven(earlier: [Run], latest: Run, one: Rig, other: Rig) -> List<Run> {
  // The rules and the code both call this, so only this claim would notice a slip in it.
  spec on_record = earlier.filter(run => run.assignment.rig == one or run.assignment.rig == other)
  claim result == on_record[max(on_record.size - 6, 0)..] + [latest]

  on_either = earlier.filter(run => run.assignment.rig == one or run.assignment.rig == other)
  on_either.last_items(6) + [latest]
}
