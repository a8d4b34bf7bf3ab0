// The stored data, and the rules that every change to it has to pass.
import server/saved_state { Tx }
import server/store
import ./camera_test { Test }
import ./equipment { Component }

pub const max_components = 2_000

pub data TestIndexes {
  status: store.Index<Text>,
  firmware: store.Index<Text>,
  firmware_and_status: store.Index<(Text, Text)>,
}

pub TestIndexes is store.Indexes<Text, Test> {
  fn add_keys(edit self, _id: Text, test: Test) {
    status = test.status()
    @status.add(status.name)
    @firmware.add(test.firmware)
    @firmware_and_status.add((test.firmware, status.name))
  }
}

// Components are kept by tag. Tests are kept by id, which is the order that they were queued in.
pub type State {
  pub components: store.Table<Text, Component> = store.Table(),
  pub tests: store.Table<Text, Test, store.InMemory, TestIndexes> = store.Table(),
}

pub State is store.Tables

pub const database = saved_state.Database<State>.new()

pub State is saved_state.Stored {
  keeps_members = true

  fn rules(before: State, after: State, edit tx: Tx) {
    State { components, tests: _ } = after

    tx.guard_rule(
      "the lab has at most 2,000 components",
      components.size() <= max(max_components, before.components.size()),
      message: "The lab has too many components.",
    )
  }
}
