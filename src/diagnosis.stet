// What a test's runs show, and which retry would show more.
//
// A failure is retried on other equipment altogether. If that fails too, the firmware is blamed. If
// it passes, its components are moved into the failing set one after another, until that passes.
// The component that came out last is then put back. It's the culprit once replacing it has cured
// the failure three times, and the failure has returned each time.
//
// Nothing here remembers how far that has got. It's worked out from the runs each time, so it
// carries on from whatever is left when some of them are discarded.
import ./equipment { Kind, Rig, Tag, are_apart, differ_only_in, is_part_of, tag_of }

pub type Outcome = pass | fail

// A run whose outcome still counts. Lists of them are in the order that they were reported.
pub data Trial { rig: Rig, outcome: Outcome }

// The next run that a test needs.
pub type Step =
  | first_run
  | exchange_all(failed: Rig, failed_since: List<Rig>)
  | exchange_one(Rig)
  | put_back(Rig)

pub type Finding =
  | unsettled(Step)
  | passed
  | firmware_fault(first: Size, second: Size)  // the positions of the two failures
  | inconclusive

// Replacing only the `kind` of the trial at `failure` led to the trial at `pass`.
pub data Swap { kind: Kind, failure: Size, pass: Size }

pub fn finding(trials: [Trial]) -> Finding {
  // Firmware is blamed only after failures on two sets that share no equipment, and then always.
  claim if result is :firmware_fault(first, second) { fail_apart(trials, first, second) }
  claim if result is not :firmware_fault(_, _) { none_fail_apart(trials, trials.size) }

  // No failure is passed over, and nothing passes without being run.
  claim (result is :passed)
    == (trials.size > 0 and every trial in trials { trial.outcome is :pass })

  // Every retry follows from the runs so far, and a cure is always followed up.
  claim if result is :unsettled(step) { follows_from(trials, step) }
  claim if any swap: Swap { is_telling(trials, swap) } {
    result is :firmware_fault(_, _) or any swap: Swap {
      is_telling(trials, swap) and takes_turns(trials, swap, result)
    }
  }

  // A set that has both passed and failed ends the retries.
  claim if any trial in trials { is_contradicted(trial, trials) } {
    result is :inconclusive | :firmware_fault(_, _)
  }

  // It gives up only when no one component explains the runs.
  claim if result is :inconclusive {
    every tag: Tag { not fits_pattern(tag, trials) }
  }

  if separate_failures(trials) is some((first, second)) { return :firmware_fault(first, second) }
  if trials.is_empty() { return :unsettled(:first_run) }
  last_failure = trials.last_where(trial => trial.outcome is :fail) else return :passed
  last_pass = trials.last_where(trial => trial.outcome is :pass)
    else return :unsettled(:exchange_all(trials[0].rig, trials[1..].map(trial => trial.rig)))

  if telling_swap(trials) is some(swap) { return :unsettled(next_repeat(trials, swap)) }
  kind = Kind.all.first_where(kind => explains(last_failure.rig.part(kind), trials))
    else return :inconclusive

  :unsettled(:exchange_one(last_failure.rig.replacing(kind, last_pass.rig.part(kind))))
}

// The trials on a swap's two sets.
fn repeats(trials: [Trial], swap: Swap) -> List<Trial> {
  (failing, passing) = (trials[swap.failure].rig, trials[swap.pass].rig)
  trials.filter(trial => trial.rig == failing or trial.rig == passing)
}

fn next_repeat(trials: [Trial], swap: Swap) -> Step {
  if repeats(trials, swap).last()?.outcome == :fail {
    :exchange_one(trials[swap.pass].rig)
  } else {
    :put_back(trials[swap.failure].rig)
  }
}

// Returns the swap that convicts a component, if `latest` is the failure's third return. With fewer
// repeats, a test that fails now and then by itself would often cost a sound component.
pub fn conviction(earlier: [Trial], latest: Trial) -> Swap? {
  // A component is convicted only when replacing it alone turned a failure into a pass three times,
  // and the failure returned each time.
  claim if result is some(swap) {
    is_telling(earlier, swap) and works_three_times(earlier, latest, swap)
  }

  // The third return of the failure, on the set that was asked for, always convicts.
  claim if finding(earlier) == :unsettled(:put_back(latest.rig)) and every swap: Swap {
    if is_telling(earlier, swap) and earlier[swap.failure].rig == latest.rig {
      works_three_times(earlier, latest, swap)
    }
  } {
    result is not none
  }

  swap = try telling_swap(earlier)
  (failure, pass) = (earlier[swap.failure], earlier[swap.pass])
  three_cures = [failure, pass, failure, pass, failure, pass]
  if repeats(earlier, swap).last_items(6) == three_cures and latest == failure {
    swap
  } else {
    none
  }
}

fn separate_failures(trials: [Trial]) -> (Size, Size)? {
  claim match result {
    some((first, second)) => fail_apart(trials, first, second)
    none => none_fail_apart(trials, trials.size)
  }

  for second, later in trials {
    if later.outcome is :pass { continue }
    for first, earlier in trials[..second] {
      invariant every done in 0..first { not fail_apart(trials, done, second) }

      if earlier.outcome is :fail and not earlier.rig.shares_with(later.rig) {
        return (first, second)
      }
    }
  }

  none
}

// Finds a swap that turned a failure into a pass, of a component that explains every other run too.
fn telling_swap(trials: [Trial]) -> Swap? {
  claim match result {
    some(swap) => is_telling(trials, swap)
    none => every swap: Swap { not is_telling(trials, swap) }
  }

  for pass, later in trials {
    invariant every swap: Swap {
      if is_telling(trials, swap) { swap.pass >= pass }
    }

    if later.outcome is :fail { continue }
    for failure, earlier in trials[..pass] {
      invariant every swap: Swap {
        if is_telling(trials, swap) and swap.pass == pass { swap.failure >= failure }
      }

      if earlier.outcome is :pass { continue }
      for kind in Kind.all {
        is_only_change = earlier.rig.replacing(kind, later.rig.part(kind)) == later.rig
        if is_only_change and explains(earlier.rig.part(kind), trials) {
          return Swap { kind, failure, pass }
        }
      }
    }
  }

  none
}

// A component explains the pattern if it's in every failure and in no pass.
fn explains(tag: Tag, trials: [Trial]) -> Bool {
  claim result == fits_pattern(tag, trials)

  trials.all(trial => trial.rig.has(tag) == (trial.outcome is :fail))
}

// The spec's rules, in terms that share no helper with the code above.

spec fn fail_apart(trials: [Trial], first: Int, second: Int) -> Bool {
  0 <= first < second < trials.size
    and trials[first].outcome is :fail
    and trials[second].outcome is :fail
    and are_apart(trials[first].rig, trials[second].rig)
}

spec fn none_fail_apart(trials: [Trial], end: Int) -> Bool {
  every second in 0..end {
    every first in 0..second { not fail_apart(trials, first, second) }
  }
}

spec fn cures(trials: [Trial], swap: Swap) -> Bool {
  swap.failure < swap.pass < trials.size
    and trials[swap.failure].outcome is :fail
    and trials[swap.pass].outcome is :pass
    and differ_only_in(swap.kind, trials[swap.failure].rig, trials[swap.pass].rig)
}

// The component is in every failure and in no pass.
spec fn fits_pattern(tag: Tag, trials: [Trial]) -> Bool {
  every trial in trials { is_part_of(tag, trial.rig) == (trial.outcome is :fail) }
}

spec fn is_telling(trials: [Trial], swap: Swap) -> Bool {
  cures(trials, swap) and fits_pattern(tag_of(trials[swap.failure].rig, swap.kind), trials)
}

pub spec fn on_either_set(trials: [Trial], one: Rig, other: Rig) -> [Trial] {
  trials.filter(trial => trial.rig == one or trial.rig == other)
}

// The next run is on whichever of the swap's two sets didn't run last.
spec fn takes_turns(trials: [Trial], swap: Swap, found: Finding) -> Bool {
  (failing, passing) = (trials[swap.failure].rig, trials[swap.pass].rig)
  if on_either_set(trials, failing, passing).last()?.rig == failing {
    found == :unsettled(:exchange_one(passing))
  } else {
    found == :unsettled(:put_back(failing))
  }
}

// With `latest`, the trials on the swap's two sets end in fail, pass, fail, pass, fail, pass, fail.
spec fn works_three_times(earlier: [Trial], latest: Trial, swap: Swap) -> Bool {
  (failure, pass) = (earlier[swap.failure], earlier[swap.pass])
  turns = on_either_set(earlier, failure.rig, pass.rig)
  latest == failure and turns.size >= 6 and every cure in 1..=3 {
    turns[turns.size - 2 * cure] == failure and turns[turns.size - 2 * cure + 1] == pass
  }
}

spec fn is_contradicted(trial: Trial, trials: [Trial]) -> Bool {
  any other in trials { other.rig == trial.rig and other.outcome != trial.outcome }
}

spec fn follows_from(trials: [Trial], step: Step) -> Bool {
  match step {
    :first_run => trials.size == 0
    :exchange_all(rig, failed_since) => trials.has(Trial { rig, outcome: :fail })
      and every later in failed_since { trials.has(Trial { rig: later, outcome: :fail }) }
    :put_back(rig) => trials.has(Trial { rig, outcome: :fail })
    // A set that failed, with just one component replaced by one that has passed.
    :exchange_one(rig) => any failure in trials {
      failure.outcome is :fail and any kind in Kind.all {
        differ_only_in(kind, failure.rig, rig) and any pass in trials {
          pass.outcome is :pass and tag_of(pass.rig, kind) == tag_of(rig, kind)
        }
      }
    }
  }
}

// The trials come from sound firmware, in a lab where just the components in `broken` fail.
spec fn caused_by(trials: [Trial], broken: [Text]) -> Bool {
  every trial in trials {
    (trial.outcome is :fail) == any kind in Kind.all { broken.has(tag_of(trial.rig, kind)) }
  }
}

// However many components are broken, a sound one never takes the blame for them.
pub proof fn only_broken_equipment_is_convicted(trials: [Trial], latest: Trial, broken: [Text]) {
  require caused_by(trials, broken)
  claim if conviction(trials, latest) is some(swap) {
    broken.has(tag_of(trials[swap.failure].rig, swap.kind))
  }
}

pub proof fn one_broken_component_never_blames_firmware(trials: [Trial], broken: Text) {
  require caused_by(trials, [broken])
  claim finding(trials) is not :firmware_fault(_, _)
}
