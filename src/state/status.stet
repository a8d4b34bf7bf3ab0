// What status a test shows, and how tests are listed by it. A status is never stored, so it can't
// disagree with the runs. A test shows its provisional status, except that one that has passed but
// still owes a pass is inconclusive.
part of state

pub type Status = queued | running | passed | firmware_fault | inconclusive | canceled

// The status that follows from the test alone, leaving out what it owes.
pub fn provisional_status(test: Test) -> Status {
  claim if result is :firmware_fault { test.fault_evidence() is not none }

  // A test has passed only if some run of it counts, and no failure does.
  claim if result is :passed {
    (any run in test.runs { run.discarded_for is none })
      and every run in test.runs { not test.has_counted_failure(run) }
  }

  // A fault is never hidden behind another verdict.
  claim if test.running is none and not test.is_canceled and test.has_failed_apart() {
    result is :firmware_fault
  }

  claim if result is :inconclusive { test.finding() is :inconclusive }
  claim if result is :canceled { test.is_canceled }
  claim (result is :running) == (test.running is not none)
  claim (result is :queued)
    == (test.running is none and not test.is_canceled and test.finding() is :unsettled(_))

  if test.running is not none { return :running }
  if test.is_canceled { return :canceled }
  match test.finding() {
    :unsettled(_) => :queued
    :passed => :passed
    :firmware_fault(_, _) => :firmware_fault
    :inconclusive => :inconclusive
  }
}

// `unverified` has the owed models, if they're all that keeps the test from having passed.
pub data ShownStatus { status: Status, unverified: List<Owed>? = none }

pub fn State.shown_status(self, test: Test) -> ShownStatus {
  claim (result.unverified is not none)
    == (provisional_status(test) is :passed and any owed: Owed { @owes(test, owed) })
  claim result.status
    == if result.unverified is none { provisional_status(test) } else { Status.inconclusive }

  status = provisional_status(test)
  if status is :passed {
    unpaid = @owed_by(test)
    if not unpaid.is_empty() {
      return ShownStatus { status: :inconclusive, unverified: unpaid }
    }
  }

  ShownStatus { status }
}

pub fn State.status_of(self, test: Test) -> Status {
  // A test is never passed while it owes a pass with a model. Owing changes no other status.
  claim if provisional_status(test) is :passed and any owed: Owed { @owes(test, owed) } {
    result is :inconclusive
  } else {
    result == provisional_status(test)
  }

  claim is_indexed_as(test, result.name)

  @shown_status(test).status
}

// An index can't read the components' models, and so can't tell what a test owes. One that may owe
// a pass is under both of the statuses that it could show, and `page_of_tests` checks which is
// right.
fn TestIndexes.add_statuses(edit self, test: Test, provisional: Status) {
  @add_status(test, provisional)
  if provisional is :passed and test.runs.any(run => run.excused_by() is not none) {
    @add_status(test, :inconclusive)
  }
}

fn TestIndexes.add_status(edit self, test: Test, status: Status) {
  @status.add(status.name)
  @firmware_and_status.add((test.firmware, status.name))
}

spec fn is_indexed_as(test: Test, status: Text) -> Bool {
  status == provisional_status(test).name
    or (status == Status.inconclusive.name
      and provisional_status(test) is :passed
      and any run in test.runs { run.excused_by() is not none })
}

// Lists the tests of this build that show this status, oldest first. Either may be left out.
pub fn State.page_of_tests<T: Owned>(
  self,
  of_build: Text?,
  showing: Status?,
  paging: Paging,
  view: fn(Text, Test) -> T?,
) -> Listing<T> {
  page = @page_as_indexed(of_build, showing, paging, (id, test) => {
    if showing is some(:passed | :inconclusive) and showing != @status_of(test) { return none }
    view(id, test)
  })

  Listing { items: page.items, next: page.next }
}

fn State.page_as_indexed<T: Owned>(
  self,
  of_build: Text?,
  indexed_as: Status?,
  paging: Paging,
  view: fn(Text, Test) -> T?,
) -> store.Page<T> {
  Paging { from, limit } = paging
  match (of_build, indexed_as) {
    (none, none) => @tests.all().page(from, limit, view)
    (some(firmware), none) =>
      @tests.all_with_key(it => it.firmware, firmware).page(from, limit, view)
    (none, some(status)) =>
      @tests.all_with_key(it => it.status, status.name).page(from, limit, view)
    (some(firmware), some(status)) => @tests
      .all_with_key(it => it.firmware_and_status, (firmware, status.name))
      .page(from, limit, view)
  }
}
