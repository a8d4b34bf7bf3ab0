// The stored data, and the rules that every change to it has to pass.
import server/saved_state { Tx }
import server/store
import ./camera_test { Test }
import ./equipment { Component, Kind, Rig, Tag }

pub const max_components = 2_000

pub data TestIndexes {
  status: store.Index<Text>,
  firmware: store.Index<Text>,
  firmware_and_status: store.Index<(Text, Text)>,
  running_run: store.Index<Text>,
  running_with: store.Index<Text>,
}

pub TestIndexes is store.Indexes<Text, Test> {
  fn add_keys(edit self, _id: Text, test: Test) {
    status = test.status()
    @status.add(status.name)
    @firmware.add(test.firmware)
    @firmware_and_status.add((test.firmware, status.name))
    if test.running is some(run) {
      @running_run.add_unique(run.id)

      // So the store refuses any change that would assign a component to two running tests.
      for tag in run.rig.tags() { @running_with.add_unique(tag) }
    }
  }
}

// Components are kept by tag. Tests are kept by id, which is the order that they were queued in.
pub type State {
  pub components: store.Table<Tag, Component> = store.Table(),
  pub tests: store.Table<Text, Test, store.InMemory, TestIndexes> = store.Table(),
}

pub State is store.Tables

pub const database = saved_state.Database<State>.new()

// A change may add one report to a test, of the run that its author had claimed.
fn is_history_kept(earlier: Test?, later: Test, author_id: Str) -> Bool {
  test = earlier else return later.runs.is_empty()
  if later.runs.first_items(test.runs.size) != test.runs { return false }
  match later.runs[test.runs.size..] {
    [] => true
    [added] => test.running == added.assignment and added.assignment.operator.id == author_id
    else => false
  }
}

fn State.can_assemble(self, rig: Rig) -> Bool {
  Kind.all.all(kind => @components.get(rig.part(kind))?.kind == kind)
}

pub State is saved_state.Stored {
  keeps_members = true

  fn rules(before: State, after: State, edit tx: Tx) {
    State { components, tests } = after

    keeps_reports = tests.all_changes(before.tests, (_, earlier, later) => {
      later is some(test) and is_history_kept(earlier, test, tx.user_id)
    })

    tx.guard_rule("only its operator reports a run, and no report is changed", keeps_reports)

    is_equipped = tests.all_new_values(
      before.tests,
      test => test.running?.rig,
      rig => {
        if rig is some(prescribed) { after.can_assemble(prescribed) } else { true }
      },
    )
    tx.guard_rule("a run is given one registered component of each kind", is_equipped)

    tx.guard_rule(
      "the lab has at most 2,000 components",
      components.size() <= max(max_components, before.components.size()),
      message: "The lab has too many components.",
    )
  }
}
