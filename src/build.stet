// Judges a build, which is all of the tests with one firmware. Like a test's status, a verdict is
// never stored, so it can't lag behind the tests or the equipment.
import ./camera_test { Run, Test }
import ./equipment { Kind, Models, Owed }
import ./state { State, Status }

pub type Verdict = faulty | incomplete | inconclusive | passed

// How many tests show each status.
pub data Counts {
  queued: Int = 0,
  running: Int = 0,
  passed: Int = 0,
  firmware_fault: Int = 0,
  inconclusive: Int = 0,
  canceled: Int = 0,
}

fn Counts.add(edit self, status: Status) {
  match status {
    :queued => @queued += 1
    :running => @running += 1
    :passed => @passed += 1
    :firmware_fault => @firmware_fault += 1
    :inconclusive => @inconclusive += 1
    :canceled => @canceled += 1
  }
}

// `unsettled` has the ids of all such tests, oldest first.
pub data Judgment { verdict: Verdict, counts: Counts, unsettled: List<Text> }

pub fn judge(state: State, firmware: Text) -> Judgment {
  claim (result.verdict is :faulty) == has_status(state, firmware, :firmware_fault)
  claim if result.verdict is not :faulty {
    (result.verdict is :incomplete) == is_unfinished(state, firmware)
  }

  claim if result.verdict is :inconclusive | :passed {
    (result.verdict is :passed)
      == (result.unsettled.is_empty() and has_status(state, firmware, :passed))
  }

  claim every id: Text {
    result.unsettled.has(id) == is_unsettled(state, firmware, id)
  }

  // Nothing ships with a failure that counts and hasn't been cleared, or on withdrawn equipment.
  claim every id: Text {
    if result.verdict is :passed and test_of(state, firmware, id) is some(test) {
      test.running is none and every run in test.runs {
        if run.discarded_for is none {
          not uses_withdrawn(state, run)
            and (run.report.outcome is :pass or is_cleared_later(state, id, test))
        }
      }
    }
  }

  var counts = Counts {}, unsettled = List<Text>(), awaits_discard = false

  // The newest test comes first, so the passes that could clear a test have been seen by then.
  var later_passes = Map<Text, Set<Models>>()
  for row in state.tests.all_with_key(it => it.firmware, firmware).reversed() {
    invariant every id: Text {
      every older: Text {
        if _rest.rows_left().has(older)
            and not _rest.rows_left().has(id)
            and test_of(state, firmware, id) is not none {
          older < id
        }
      }
    }

    invariant every status: Status {
      counts.of(status) >= 0
        and (counts.of(status) > 0) == any id: Text {
          not _rest.rows_left().has(id) and shows(state, firmware, id, status)
        }
    }

    invariant awaits_discard == any id: Text {
      not _rest.rows_left().has(id) and rests_on_withdrawn(state, firmware, id)
    }

    invariant every id: Text {
      unsettled.has(id) == (not _rest.rows_left().has(id) and is_unsettled(state, firmware, id))
    }

    invariant every name: Text {
      every models: Models {
        is_among(later_passes, name, models) == any id: Text {
          not _rest.rows_left().has(id) and is_pass(state, firmware, id, name, models)
        }
      }
    }

    test = row.value()
    status = state.status_of(test)
    prove shows(state, firmware, row.key(), status)
    counts.add(status)
    if has_run_to_discard(state, test) { awaits_discard = true }
    proof passes_are_the_later(state, row.key(), test, later_passes)
    if status is :passed {
      add_pass(edit later_passes, test)
    } else if is_in_doubt(test, status) and not is_cleared(state, test, later_passes) {
      unsettled.push(row.key())
    }
  }

  verdict: Verdict = if counts.firmware_fault > 0 {
    :faulty
  } else if counts.queued > 0 or counts.running > 0 or awaits_discard {
    :incomplete
  } else if not unsettled.is_empty() or counts.passed == 0 {
    :inconclusive
  } else {
    :passed
  }

  Judgment { verdict, counts, unsettled: unsettled.reversed() }
}

fn has_run_to_discard(state: State, test: Test) -> Bool {
  claim result == any run in test.runs { run.discarded_for is none and uses_withdrawn(state, run) }

  test.runs.any(run => run.discarded_for is none and not state.trusts(run))
}

fn is_in_doubt(test: Test, status: Status) -> Bool {
  status is :inconclusive
    or (status is :canceled and test.runs.any(run => run.report.outcome is :fail))
}

fn add_pass(edit passes: Map<Text, Set<Models>>, test: Test) {
  claim every name: Text {
    every models: Models {
      is_among(passes, name, models)
        == (is_among(old passes, name, models) or (name == test.name and models == test.models))
    }
  }

  passes.get_or_insert(test.name, Set()).add(test.models)
}

// `later_passes` has, for each name, the models that the later passed tests name.
fn is_cleared(state: State, test: Test, later_passes: Map<Text, Set<Models>>) -> Bool {
  claim result == is_cleared_among(state, test, later_passes)

  passes = later_passes.get(test.name) else return false
  passes.any(named => names_at_least(named, test.models)) and state.owed_by(test).all(owed => {
    passes.any(named => {
      names_at_least(named, test.models) and named.of_kind(owed.kind) == owed.model
    })
  })
}

fn names_at_least(named: Models, wanted: Models) -> Bool {
  claim result == covers(named, wanted)

  Kind.all.all(kind => wanted.of_kind(kind) is none or named.of_kind(kind) == wanted.of_kind(kind))
}

// README.md's rules for builds, in terms that share no helper with the code above.

spec fn test_of(state: State, firmware: Text, id: Text) -> Test? {
  test = try state.tests.row(id)
  if test.firmware == firmware { test } else { none }
}

spec fn shows(state: State, firmware: Text, id: Text, status: Status) -> Bool {
  test_of(state, firmware, id) is some(test) and state.status_of(test) == status
}

spec fn has_status(state: State, firmware: Text, status: Status) -> Bool {
  any id: Text { shows(state, firmware, id, status) }
}

spec fn uses_withdrawn(state: State, run: Run) -> Bool {
  any kind in Kind.all {
    state.components.row(equipment.tag_of(run.assignment.rig, kind))?.standing
      is some(:withdrawn(_))
  }
}

spec fn rests_on_withdrawn(state: State, firmware: Text, id: Text) -> Bool {
  test_of(state, firmware, id) is some(test)
    and any run in test.runs { run.discarded_for is none and uses_withdrawn(state, run) }
}

spec fn is_unfinished(state: State, firmware: Text) -> Bool {
  has_status(state, firmware, :queued)
    or has_status(state, firmware, :running)
    or any id: Text { rests_on_withdrawn(state, firmware, id) }
}

spec fn is_unsettled(state: State, firmware: Text, id: Text) -> Bool {
  test_of(state, firmware, id) is some(test)
    and (state.status_of(test) is :inconclusive
      or (state.status_of(test) is :canceled
        and any run in test.runs { run.report.outcome is :fail }))
    and not is_cleared_later(state, id, test)
}

spec fn is_cleared_later(state: State, id: Text, test: Test) -> Bool {
  opaque

  (any later: Text { clears(state, id, test, later) }) and every owed: Owed {
    if state.owes(test, owed) {
      any later: Text {
        clears(state, id, test, later)
          and state.tests.row(later) is some(pass)
          and pass.models.of_kind(owed.kind) == owed.model
      }
    }
  }
}

spec fn clears(state: State, id: Text, test: Test, later: Text) -> Bool {
  id < later
    and state.tests.row(later) is some(pass)
    and is_pass(state, test.firmware, later, test.name, pass.models)
    and covers(pass.models, test.models)
}

spec fn is_pass(state: State, firmware: Text, id: Text, name: Text, models: Models) -> Bool {
  shows(state, firmware, id, :passed)
    and state.tests.row(id) is some(test)
    and test.name == name
    and test.models == models
}

spec fn covers(named: Models, wanted: Models) -> Bool {
  (wanted.bench is none or wanted.bench == named.bench)
    and (wanted.body is none or wanted.body == named.body)
    and (wanted.lens is none or wanted.lens == named.lens)
    and (wanted.card is none or wanted.card == named.card)
}

spec fn is_among(passes: Map<Text, Set<Models>>, name: Text, models: Models) -> Bool {
  passes.get(name) is some(named) and named.has(models)
}

spec fn Counts.of(self, status: Status) -> Int {
  match status {
    :queued => @queued
    :running => @running
    :passed => @passed
    :firmware_fault => @firmware_fault
    :inconclusive => @inconclusive
    :canceled => @canceled
  }
}

spec fn is_cleared_among(state: State, test: Test, passes: Map<Text, Set<Models>>) -> Bool {
  opaque

  (any named: Models {
    is_among(passes, test.name, named) and covers(named, test.models)
  })
    and every owed: Owed {
      if state.owes(test, owed) {
        any named: Models {
          is_among(passes, test.name, named)
            and covers(named, test.models)
            and named.of_kind(owed.kind) == owed.model
        }
      }
    }
}

proof fn passes_are_the_later(state: State, id: Text, test: Test, passes: Map<Text, Set<Models>>) {
  require every models: Models {
    is_among(passes, test.name, models) == any later: Text {
      id < later and is_pass(state, test.firmware, later, test.name, models)
    }
  }

  claim is_cleared_among(state, test, passes) == is_cleared_later(state, id, test)
}
