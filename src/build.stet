// Judges a build, which is all of the tests with one firmware. Like a test's status, a verdict is
// never stored, so it can't lag behind the tests or the equipment.
import ./camera_test { Status, Test }
import ./equipment { Kind, Models, Owed, Tag }
import ./state { State }

pub type Verdict = faulty | incomplete | inconclusive | passed

// How many tests show each status.
pub data Counts {
  queued: Int = 0,
  running: Int = 0,
  passed: Int = 0,
  firmware_fault: Int = 0,
  inconclusive: Int = 0,
  canceled: Int = 0,
}

fn Counts.add(edit self, status: Status) {
  match status {
    :queued => @queued += 1
    :running => @running += 1
    :passed => @passed += 1
    :firmware_fault => @firmware_fault += 1
    :inconclusive => @inconclusive += 1
    :canceled => @canceled += 1
  }
}

// `unsettled` has the ids of all such tests, oldest first.
pub data Judgment { verdict: Verdict, counts: Counts, unsettled: List<Text> }

pub fn judge(state: State, firmware: Text) -> Judgment {
  var counts = Counts {}, unsettled = List<Text>(), awaits_discard = false

  // The newest test comes first, so the passes that could clear a test have been seen by then.
  var later_passes = Map<Text, Set<Models>>()
  for row in state.tests.all_with_key(it => it.firmware, firmware).reversed() {
    test = row.value()
    status = state.status_of(test)
    counts.add(status)
    if has_run_to_discard(state, test) { awaits_discard = true }
    if status is :passed {
      later_passes.get_or_insert(test.name, Set()).add(test.models)
    } else if is_in_doubt(test, status) and not is_cleared(state, test, later_passes) {
      unsettled.push(row.key())
    }
  }

  verdict: Verdict = if counts.firmware_fault > 0 {
    :faulty
  } else if counts.queued > 0 or counts.running > 0 or awaits_discard {
    :incomplete
  } else if not unsettled.is_empty() or counts.passed == 0 {
    :inconclusive
  } else {
    :passed
  }

  Judgment { verdict, counts, unsettled: unsettled.reversed() }
}

fn has_run_to_discard(state: State, test: Test) -> Bool {
  test.runs.any(run => run.discarded_for is none and not state.trusts(run))
}

fn is_in_doubt(test: Test, status: Status) -> Bool {
  status is :inconclusive
    or (status is :canceled and test.runs.any(run => run.report.outcome is :fail))
}

// `later_passes` has, for each name, the models that the later passed tests name.
fn is_cleared(state: State, test: Test, later_passes: Map<Text, Set<Models>>) -> Bool {
  passes = later_passes.get(test.name) else return false
  passes.any(named => names_at_least(named, test.models)) and state.owed_by(test).all(owed => {
    passes.any(named => {
      names_at_least(named, test.models) and named.of_kind(owed.kind) == owed.model
    })
  })
}

fn names_at_least(named: Models, wanted: Models) -> Bool {
  Kind.all.all(kind => wanted.of_kind(kind) is none or named.of_kind(kind) == wanted.of_kind(kind))
}
