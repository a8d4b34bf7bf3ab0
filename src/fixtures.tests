// Sets, runs, tests and labs for the other test files to build on.
import ./camera_test { Assignment, Person, Report, Run, Test }
import ./component { Component }
import ./diagnosis { Outcome }
import ./equipment { Kind, Models, Rig, Tag }
import ./state { State }

pub const ito = Person { id: "ito", name: "Ito" }

// `numbered(:lens, 2)` is LENS-2.
pub fn numbered(kind: Kind, number: Int) -> Tag { "{kind.name.upper_ascii()}-{number}" }

// "1211" is BENCH-1, BODY-2, LENS-1 and CARD-1.
pub fn rig(numbers: Str) -> Rig {
  Rig {
    bench: "BENCH-{numbers[0..1]}",
    body: "BODY-{numbers[1..2]}",
    lens: "LENS-{numbers[2..3]}",
    card: "CARD-{numbers[3..4]}",
  }
}

// A first run that Ito has claimed.
pub fn claimed_run(set: Rig, id: Str = "run") -> Assignment {
  Assignment { id, rig: set, purpose: :first_run, operator: ito, claimed_at: Moment.epoch() }
}

pub fn reported_run(
  set: Rig,
  outcome: Outcome,
  discarded_for: Tag? = none,
  id: Str = "run",
) -> Run {
  Run {
    assignment: claimed_run(set, id),
    report: Report { outcome, remarks: "", at: Moment.epoch() },
    discarded_for,
  }
}

// A test of build 1.0 that names no models.
pub fn test_with(runs: List<Run>, running: Assignment? = none) -> Test {
  Test {
    name: "focus",
    firmware: "1.0",
    models: Models {},
    queued_by: ito,
    queued_at: Moment.epoch(),
    running,
    runs,
  }
}

// Each letter is the model of one component, so "AAB" is numbers 1 and 2 of model A, and 3 of B.
pub fn lab_by(models_of: fn(Kind) -> Text) -> State {
  var state = State {}
  for kind in Kind.all {
    models = models_of(kind)
    for i in 0..models.size {
      state.components.insert(numbered(kind, i + 1), Component { kind, model: models[i..i + 1] })
    }
  }

  state
}

pub fn lab_of(benches: Str, bodies: Str, lenses: Str, cards: Str) -> State {
  lab_by(kind => [benches, bodies, lenses, cards][Int(kind)])
}

// A lab that has these models of every kind.
pub fn lab_of_sets(models: Str) -> State { lab_by(_ => models) }
