// A lab for tests to work in, without the server.
import error
import server/saved_state
import ./build { Verdict }
import ./camera_test { Report, Run, Test, Title }
import ./component { Component }
import ./diagnosis { Outcome }
import ./equipment { Kind, Model, Models, Rig, Tag }
import ./fixtures { ito, numbered }
import ./lab
import ./state { Priority, State, Status }

// For a test to draw one of four sets, builds or the like.
pub type OneToFour = Int where 1 <= it <= 4

// Each change has to pass the store's rules, and takes a second.
pub data World { state: State, ticks: Int = 0 }

pub fn World.new(take state: State) -> World { World { state } }

pub fn World.change(edit self, make: fn(edit State, Text, Moment)) {
  @ticks += 1
  now = Moment.from_seconds(@ticks)
  var before = copy @state, tx = saved_state.fake_tx(ito.id, now)
  make(edit @state, @ticks.zero_pad(6), now)
  saved_state.run_rules(before, @state, edit tx)
  expect tx.broken_rule is none
}

// Reading the lab.

pub fn World.test(self, id: Str) -> Test { @state.tests.get(id) else panic("no such test") }

pub fn World.status(self, id: Str) -> Status { @state.status_of(@test(id)) }

pub fn World.verdict(self, firmware: Text) -> Verdict { build.judge(@state, firmware).verdict }

pub fn World.running(self) -> List<Text> {
  @state.tests.all().keys().filter(id => @test(id).running is not none)
}

pub fn World.withdrawn(self) -> List<Tag> {
  @state.components.all().to_list().filter_map(((tag, part)) => {
    if part.standing is :withdrawn(_) { tag } else { none }
  })
}

pub fn World.are_alike(self, one: Tag, other: Tag) -> Bool {
  (a, b) = (@state.components.get(one), @state.components.get(other))
  a?.kind == b?.kind and a?.model == b?.model
}

pub fn parts(set: Rig) -> Set<Tag> { Set.of([set.bench, set.body, set.lens, set.card]) }

// Changing it.

pub fn World.register(edit self, kind: Kind, number: Int, model: Model) {
  @state.components.insert(numbered(kind, number), Component { kind, model })
}

pub fn World.park(edit self, tag: Tag) { @change((state, _, _) => lab.park(edit state, tag)) }

pub fn World.return_to_service(edit self, tag: Tag) {
  @change((state, _, _) => lab.return_to_service(edit state, tag))
}

pub fn World.queue(edit self, name: Str, models: Models = Models {}, firmware: Title = "1.0") {
  @change((state, id, now) => {
    lab.queue(edit state, [(id, Test { name, firmware, models, queued_by: ito, queued_at: now })])
  })
}

pub fn World.set_priority(edit self, firmware: Text, priority: Priority) {
  @change((state, _, _) => lab.set_priority(edit state, firmware, priority))
}

// Returns the id of the test that was started.
pub fn World.start(edit self) -> Text? {
  var started: Text? = none
  @change((state, id, now) => { started = lab.start_run(edit state, id, ito, now) })
  started
}

pub fn World.start_named(edit self, name: Str) -> Text {
  id = @start() else panic("nothing has started")
  expect @test(id).name == name
  id
}

pub fn World.report(edit self, id: Str, outcome: Outcome) {
  @change((state, _, now) => lab.record(edit state, id, Report { outcome, remarks: "", at: now }))
}

pub fn World.release(edit self, id: Str) { @change((state, _, _) => lab.release(edit state, id)) }

// Returns whether it was accepted.
pub fn World.substitute(edit self, id: Str, tag: Tag) -> Bool {
  var is_accepted = true
  @change((state, run_id, now) => {
    lab.substitute(edit state, id, tag, run_id, now) catch error.Error { status: 409, .. } {
      is_accepted = false
    }
  })

  is_accepted
}

pub fn World.requeue_some(edit self, tag: Tag) {
  @change((state, _, now) => lab.requeue_some(edit state, tag, now))
}

// Checking it.

// How far the runs go through a failure on one set, a pass on the other, a failure again and so on.
fn count_turns(runs: [Run], failing: Rig, passing: Rig) -> Int {
  var turns = 0
  for run in runs {
    due = if turns % 2 == 0 { (failing, Outcome.fail) } else { (passing, Outcome.pass) }
    if (run.assignment.rig, run.report.outcome) == due { turns += 1 }
  }

  turns
}

fn was_cured_three_times_without(tag: Tag, runs: [Run]) -> Bool {
  rigs = runs.map(run => run.assignment.rig)
  rigs.any(failing => rigs.any(passing => {
    parts(failing).difference(parts(passing)).keys() == [tag]
      and count_turns(runs, failing, passing) >= 7
  }))
}

// The rules in NOTES.md about verdicts and equipment, by brute force over everything that's stored.
pub fn World.expect_rules_hold(self) {
  tests = @state.tests.all().values()
  in_use = tests.filter_map(test => test.running).flat_map(run => parts(run.rig).keys())
  expect Set.of(in_use).size == in_use.size

  for test in tests {
    counted = test.runs.filter(run => run.discarded_for is none)
    failed =
      counted.filter(run => run.report.outcome is :fail).map(run => parts(run.assignment.rig))
    if @state.status_of(test) is :firmware_fault {
      expect failed.any(a => failed.any(b => not a.has_any(b)))
    }

    for run in test.runs {
      model = @state.components.get(run.assignment.rig.body)?.model
      expect test.models.body is none or test.models.body == model
    }

    if @state.status_of(test) is :passed {
      expect failed.is_empty() and not counted.is_empty()
      for run in test.runs {
        if run.report.outcome is :fail and run.discarded_for is some(tag) {
          expect counted.any(pass => parts(pass.assignment.rig).any(used => @are_alike(used, tag)))
        }
      }
    }

    for tag in @withdrawn() {
      expect not counted.any(run => parts(run.assignment.rig).has(tag))
    }
  }

  for tag in @withdrawn() {
    expect not in_use.has(tag)
    expect tests.any(test => was_cured_three_times_without(tag, test.runs))
  }
}
