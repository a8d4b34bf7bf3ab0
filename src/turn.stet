// One test's turn in a claim. It starts if its equipment is free. If some of that is busy, it may
// keep the rest from the tests behind it. Nothing of that is stored, so each claim begins afresh.
import ./camera_test { Purpose, Test }
import ./diagnosis { Step }
import ./dispatch { Plan, Stock, Want }
import ./equipment { Kind, Models, Owed, Rig, Tag }
import ./inventory { is_held_stock }
import ./state { State, provisional_status }

// Returns a queued test's next run if it can start now. Otherwise, it may keep equipment from the
// tests behind it. `awaited` has what the tests ahead of it are waiting for.
pub fn take_turn(
  state: State,
  edit available: Stock,
  edit awaited: Awaited,
  test: Test,
) -> (Rig, Purpose)? {
  proved require is_held_stock(state, available)
  claim is_held_stock(state, available)
  claim if result is some((rig, purpose)) and provisional_status(test) is :queued {
    is_fit_for(state, test, rig, purpose)
  }

  claim if is_ready(state, old available, test) { result is not none }

  :unsettled(step) = test.finding() else panic("a queued test is unsettled")
  proof retry_has_models(state, test, step)
  purpose = camera_test.purpose_of(step)
  models = models_for(state, available, test, step)
  match available.offer(step, models) {
    :ready(rig) => return (rig, purpose)
    :lacks(_) => {}
    // An exact set is always held. Other runs could each hold a different set, and a backlog of
    // them would idle the whole lab, so of those that wait for the same equipment, only the first
    // holds one. The others couldn't start before it has that equipment anyway.
    :wait(plan) => if purpose is :exchange_one | :put_back or awaited.add(available, plan) {
      available.hold(plan)
    }
  }

  none
}

fn models_for(state: State, available: Stock, test: Test, step: Step) -> Models {
  if step is :first_run {
    available.with_owed(test.models, state.owed_by(test))
  } else {
    test.models
  }
}

// The busy equipment that tests in line are keeping the rest of a set for. Wants that differ only
// in the component that they leave out are under one key.
pub type Awaited { wants: Map<(Purpose, Kind, Want), Set<Want>> }

pub fn Awaited.new() -> Awaited { Awaited { wants: Map() } }

// Adds what a test is waiting for, unless some of that is already awaited for the same purpose.
// Returns whether it did.
fn Awaited.add(edit self, stock: Stock, plan: Plan) -> Bool {
  busy = stock.busy_wants(plan)
  if busy.any(((kind, want)) => @has(plan.purpose, kind, want)) { return false }
  for (kind, want) in busy {
    @wants.get_or_insert((plan.purpose, kind, widened(want)), Set()).add(want)
  }

  true
}

// Returns whether every component that would do for this want is already awaited.
fn Awaited.has(self, purpose: Purpose, kind: Kind, want: Want) -> Bool {
  // The wants under one key accept the same components, except that each may leave one out. No two
  // leave out the same one, so any two cover them all, and with them every other want of that key.
  // "Any body but BODY-1" and "any body but BODY-2" together cover "any body but BODY-3".
  @wants.get((purpose, kind, widened(want))) is some(alike) and (alike.has(want) or alike.size > 1)
}

fn widened(want: Want) -> Want {
  if want is :any_of(model, _) { :any_of(model, none) } else { want }
}

// The terms of the claims above.

pub spec fn is_ready(state: State, available: Stock, test: Test) -> Bool {
  opaque

  test.finding() is :unsettled(step)
    and available.can_equip(step, models_for(state, available, test, step))
}

// This is the run that the test needs next, on equipment that's free and of the right models.
pub spec fn is_fit_for(state: State, test: Test, rig: Rig, purpose: Purpose) -> Bool {
  opaque

  state.is_free(rig)
    and test.calls_for(rig, purpose)
    and (if state.has_run_on_its_models(test) { state.has_models(rig, test.models) })
    and if purpose is :first_run { has_owed_models(state, test, rig) }
}

// Of each kind where the test names no model, and owes one that's in service, the set has one that
// it owes.
pub spec fn has_owed_models(state: State, test: Test, rig: Rig) -> Bool {
  every tag: Tag {
    if state.components.row(tag) is some(spare)
        and spare.standing is :in_service
        and state.owes(test, Owed { kind: spare.kind, model: spare.model })
        and test.models.of_kind(spare.kind) is none {
      state.components.row(equipment.tag_of(rig, spare.kind)) is some(given)
        and state.owes(test, Owed { kind: spare.kind, model: given.model })
    }
  }
}

// A retry names only components from earlier runs, so it has the right models if those had.
proof fn retry_has_models(state: State, test: Test, step: Step) {
  require test.finding() == :unsettled(step)
  claim if state.has_run_on_its_models(test)
      and step is :exchange_all(rig, _) | :exchange_one(rig) | :put_back(rig) {
    state.has_models(rig, test.models)
  }

  claim if state.has_run_on_its_models(test) and step is :exchange_all(_, failed_since) {
    every rig in failed_since { state.has_models(rig, test.models) }
  }

  if state.has_run_on_its_models(test) {
    prove every trial in test.trials() { state.has_models(trial.rig, test.models) }
  }
}
