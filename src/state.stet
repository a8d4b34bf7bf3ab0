// The stored data. Its parts in state/ have what's worked out from it, and its rules.
part state/evidence, state/indexes, state/owed, state/rules, state/status

import server/saved_state { Tx }
import server/store
import ./camera_test { Assignment, Report, Run, Test }
import ./component { Component, Withdrawal }
import ./equipment { Kind, Models, Owed, Rig, Tag, allows_model, tag_of }
import ./invariants {
  models_are_respected, nothing_is_shared, withdrawn_is_idle, withdrawn_is_requeued,
}
import ./needs
import ./paging { Listing, Paging }

pub type Priority = urgent | normal | shelved

// Components are kept by tag. Tests are kept by id, which is the order that they were queued in.
// Priorities are kept by firmware, so changing one rewrites no tests. A normal build has no row.
pub type State {
  pub components: store.Table<Tag, Component, store.InMemory, ComponentIndexes> = store.Table(),
  pub tests: store.Table<Text, Test, store.InMemory, TestIndexes> = store.Table(),
  pub priorities: store.Table<Text, Priority, store.InMemory, PriorityIndexes> = store.Table(),
}

pub State is store.Tables

pub const database = saved_state.Database<State>.new()

pub fn State.is_withdrawn(self, tag: Tag) -> Bool {
  // The rules and the code both call this, so only this claim would notice a slip in it.
  claim result == (@components.row(tag) is some(part) and part.standing is :withdrawn(_))

  @components.get(tag)?.standing is some(:withdrawn(_))
}

pub fn State.priority_of(self, firmware: Text) -> Priority {
  // The rules and the code both call this, so only this claim would notice a slip in it.
  claim result == (@priorities.row(firmware) else :normal)

  @priorities.get(firmware) else :normal
}

pub spec fn State.is_in_use(self, tag: Text) -> Bool {
  any id: Text { @tests.row(id) is some(test) and test.is_running_with(tag) }
}

pub spec fn State.is_relied_on(self, tag: Text) -> Bool {
  any id: Text { @tests.row(id) is some(test) and test.counts_on(tag) }
}

// Each component of the set is of its kind, is in service, and is in no running test.
pub spec fn State.is_free(self, rig: Rig) -> Bool {
  every kind in Kind.all {
    @components.row(tag_of(rig, kind)) is some(part)
      and part.kind == kind
      and part.standing is :in_service
      and not @is_in_use(tag_of(rig, kind))
  }
}

pub spec fn State.has_models(self, rig: Rig, models: Models) -> Bool {
  every kind in Kind.all {
    @components.row(tag_of(rig, kind)) is some(part) and allows_model(models, kind, part.model)
  }
}

pub spec fn State.has_run_on_its_models(self, test: Test) -> Bool {
  every run in test.runs { @has_models(run.assignment.rig, test.models) }
}

// The test is as it was, except that some runs may be discarded for components that are withdrawn.
pub spec fn State.only_discards(self, was: Test, test: Test) -> Bool {
  test == Test { ..was, runs: test.runs }
    and test.runs.size == was.runs.size
    and every at, run in was.runs { @may_become(run, test.runs[at]) }
}

// The same, once the test's running run has ended with this report.
pub spec fn State.only_adds_report(self, was: Test, test: Test, report: Report) -> Bool {
  test == Test { ..was, running: none, runs: test.runs }
    and test.runs.size == was.runs.size + 1
    and was.running is some(assignment)
    and @may_become(Run { assignment, report }, test.runs[was.runs.size])
    and every at, run in was.runs { @may_become(run, test.runs[at]) }
}

spec fn State.may_become(self, was: Run, run: Run) -> Bool {
  run == was
    or (run.discarded_for is some(tag)
      and @is_withdrawn(tag)
      and was.counts_on(tag)
      and run == Run { ..was, discarded_for: tag })
}
