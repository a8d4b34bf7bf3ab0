// One test of one firmware build, from the moment that an engineer queues it.
import ./diagnosis { Finding, Outcome, Step, Trial }
import ./equipment { Models, Rig, Tag, are_apart, is_part_of }

pub type Title = Text where 1 <= it.char_count() <= 200
pub type Remarks = Text where it.char_count() <= 2_000

// The name is kept too, since a record outlasts its author's account.
pub data Person { id: Text, name: Text }

// Why a run was asked for.
pub type Purpose = first_run | exchange_all | exchange_one | put_back

pub table purpose_of(step: Step) -> Purpose {
  :first_run          => :first_run
  :exchange_all(_, _) => :exchange_all
  :exchange_one(_)    => :exchange_one
  :put_back(_)        => :put_back
}

// A run that an operator has claimed. `rig` is the set that it's on, after any substitutions.
pub data Assignment { id: Text, rig: Rig, purpose: Purpose, operator: Person, claimed_at: Moment }

pub data Report { outcome: Outcome, remarks: Remarks, at: Moment }

// A run stops counting, for good, when one of its components is withdrawn. `discarded_for` is that
// component.
pub data Run { assignment: Assignment, report: Report, discarded_for: Tag? = none }

pub fn Run.trial(self) -> Trial { Trial { rig: @assignment.rig, outcome: @report.outcome } }

// If this is a discarded failure, returns the component that it was put down to.
pub fn Run.excused_by(self) -> Tag? {
  if @report.outcome is :fail { @discarded_for } else { none }
}

// The run used this component, and still counts.
pub spec fn Run.counts_on(self, tag: Text) -> Bool {
  @discarded_for is none and is_part_of(tag, @assignment.rig)
}

pub data Test {
  name: Title,
  firmware: Title,
  models: Models,
  queued_by: Person,
  queued_at: Moment,
  is_canceled: Bool = false,
  running: Assignment? = none,
  runs: List<Run> = [],
}

pub spec fn Test.counts_on(self, tag: Text) -> Bool {
  any run in @runs { run.counts_on(tag) }
}

pub spec fn Test.is_running_with(self, tag: Text) -> Bool {
  @running is some(run) and is_part_of(tag, run.rig)
}

pub fn Test.counted_runs(self) -> List<Run> { @runs.filter(run => run.discarded_for is none) }

pub fn Test.trials(self) -> List<Trial> { @counted_runs().map(run => run.trial()) }

// The components that were in any run that still counts.
pub fn Test.relies_on(self) -> Set<Tag> {
  claim every tag: Tag { result.has(tag) == @counts_on(tag) }

  var tags = Set<Tag>()
  for run in @runs {
    if run.discarded_for is none { tags.extend(run.assignment.rig.tags()) }
  }

  tags
}

pub fn Test.finding(self) -> Finding { diagnosis.finding(@trials()) }

// The test is queued, and this is the run that its diagnosis asks for.
pub spec fn Test.calls_for(self, rig: Rig, purpose: Purpose) -> Bool {
  @running is none and not @is_canceled and @finding() is :unsettled(step) and match step {
    :first_run => purpose is :first_run
    :exchange_all(_, _) => purpose is :exchange_all
    :exchange_one(exact) => purpose is :exchange_one and rig == exact
    :put_back(exact) => purpose is :put_back and rig == exact
  }
}

// Returns the two failures for which the firmware is blamed, if it is.
pub fn Test.fault_evidence(self) -> (Run, Run)? {
  claim if result is some((one, other)) {
    @has_counted_failure(one)
      and @has_counted_failure(other)
      and are_apart(one.assignment.rig, other.assignment.rig)
  }

  :firmware_fault(first, second) = @finding() else return none
  counted = @counted_runs()
  (counted[first], counted[second])
}

pub spec fn Test.has_counted_failure(self, run: Run) -> Bool {
  @runs.has(run) and run.discarded_for is none and run.report.outcome is :fail
}

pub spec fn Test.has_failed_apart(self) -> Bool {
  any one in @runs {
    @has_counted_failure(one) and any other in @runs {
      @has_counted_failure(other) and are_apart(one.assignment.rig, other.assignment.rig)
    }
  }
}

// Stops counting the runs that used a component. If the verdict rested on them, the test is queued
// again by that alone.
pub fn Test.discard_runs_with(edit self, tag: Tag) {
  claim @is_after_discarding(tag, old self)

  for edit run in @runs {
    if run.discarded_for is none and run.assignment.rig.has(tag) { run.discarded_for = tag }
  }
}

// Just the runs that used the component have stopped counting, and nothing else has changed.
pub spec fn Test.is_after_discarding(self, tag: Tag, was: Test) -> Bool {
  self == Test { ..was, runs: @runs }
    and @runs.size == was.runs.size
    and every at, run in was.runs {
      @runs[at] == if run.counts_on(tag) { Run { ..run, discarded_for: tag } } else { run }
    }
}
