// What's true of the whole lab at every moment. A new lab starts out so, and `State.rules` has each
// change prove that it stays so. None of this runs.
import ./equipment { Tag, are_apart }
import ./state { State }

pub proof fn a_new_lab_is_valid() {
  claim nothing_is_shared(State {})
  claim withdrawn_is_idle(State {})
  claim withdrawn_is_requeued(State {})
  claim models_are_respected(State {})
}

// No component is assigned to two running tests.
pub spec fn nothing_is_shared(state: State) -> Bool {
  every id: Text {
    every other_id: Text {
      if id != other_id
          and state.tests.row(id)?.running is some(run)
          and state.tests.row(other_id)?.running is some(other) {
        are_apart(run.rig, other.rig)
      }
    }
  }
}

// No running test has a withdrawn component.
pub spec fn withdrawn_is_idle(state: State) -> Bool {
  every tag: Tag {
    if state.components.row(tag)?.standing is some(:withdrawn(_)) { not state.is_in_use(tag) }
  }
}

// If a run with a withdrawn component still counts, a batch of requeueing is due.
pub spec fn withdrawn_is_requeued(state: State) -> Bool {
  every tag: Tag {
    if state.components.row(tag) is some(part)
        and part.standing is :withdrawn(_)
        and state.is_relied_on(tag) {
      part.requeue_at is not none
    }
  }
}

// Every run of a test, reported or running, has the models that the test names.
pub spec fn models_are_respected(state: State) -> Bool {
  every id: Text {
    if state.tests.row(id) is some(test) {
      state.has_run_on_its_models(test)
        and if test.running is some(run) { state.has_models(run.rig, test.models) }
    }
  }
}
