// The models that a test has yet to pass with.
part of state

// A failure that was put down to a component may have been the firmware's, with that model. So the
// test owes a pass with it. Each model is listed once, in the order of the failures.
pub fn State.owed_by(self, test: Test) -> List<Owed> {
  claim every owed: Owed { result.has(owed) == @owes(test, owed) }

  var unpaid = List<Owed>()
  for at, run in test.runs {
    invariant every owed: Owed {
      unpaid.has(owed)
        == (@has_failed_for(test.runs[..at], owed) and not @has_passed_with(test, owed))
    }

    tag = run.excused_by() else continue
    part = @components.get(tag) else panic("a component is never removed")
    owed = Owed { kind: part.kind, model: part.model }
    if not @has_passed_with(test, owed) { unpaid.push_unique(owed) }
  }

  unpaid
}

fn State.has_passed_with(self, test: Test, owed: Owed) -> Bool {
  test.runs.any(run => {
    run.report.outcome is :pass
      and run.discarded_for is none
      and @components.get(run.assignment.rig.part(owed.kind))?.model == owed.model
  })
}

// A failure was discarded for a component of this kind and model, and no pass with one counts.
pub spec fn State.owes(self, test: Test, owed: Owed) -> Bool {
  @has_failed_for(test.runs, owed) and every run in test.runs {
    if run.report.outcome is :pass and run.discarded_for is none {
      @components.row(tag_of(run.assignment.rig, owed.kind))?.model != owed.model
    }
  }
}

spec fn State.has_failed_for(self, runs: [Run], owed: Owed) -> Bool {
  any run in runs {
    run.report.outcome is :fail
      and run.discarded_for is some(tag)
      and @components.row(tag) is some(part)
      and part.kind == owed.kind
      and part.model == owed.model
  }
}
