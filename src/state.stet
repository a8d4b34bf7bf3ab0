// The stored data, and the rules that every change to it has to pass.
import server/saved_state { Tx }
import server/store
import ./equipment { Component }

pub const max_components = 2_000

pub type State { pub components: store.Table<Text, Component> = store.Table() }
pub State is store.Tables

pub const database = saved_state.Database<State>.new()

pub State is saved_state.Stored {
  keeps_members = true

  fn rules(before: State, after: State, edit tx: Tx) {
    State { components } = after

    tx.guard_rule(
      "the lab has at most 2,000 components",
      components.size() <= max(max_components, before.components.size()),
      message: "The lab has too many components.",
    )
  }
}
