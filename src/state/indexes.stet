// The keys that rows are found by, and who needs each of them.
part of state

pub data TestIndexes {
  // For the lists of tests, runs and faults. line.stet also walks the queue by `status`, and
  // build.stet reads a build by `firmware`.
  status: store.Index<Text>,
  firmware: store.Index<Text>,
  firmware_and_status: store.Index<(Text, Text)>,

  // For lab.has_room, which counts the new queued tests and takes off the shelved builds'. A test
  // is new until a run of it is reported.
  status_if_new: store.Index<Text>,
  firmware_if_new_and_queued: store.Index<Text>,

  // For line.stet, to jump to a build's next queued test.
  firmware_if_queued: store.Index<Text>,

  // For needs.stet, to find the first test of each need. Only a queued test has one.
  need: store.Index<Text>,
  need_and_firmware: store.Index<(Text, Text)>,

  // For the routes that are given a running run's id.
  running_run: store.Index<Text>,

  // By the tags in a running run, for inventory.stet and a substitution to tell which are busy.
  running_with: store.Index<Text>,

  // By the tags in the runs that count, for a withdrawal to find the tests to requeue.
  relies_on: store.Index<Text>,
}

pub TestIndexes is store.Indexes<Text, Test> {
  fn add_keys(edit self, test_id: Text, test: Test) {
    claim every key: Text {
      @status.has(key) == ((old self).status.has(key) or is_indexed_as(test, key))
    }

    claim every key: Text {
      @firmware.has(key) == ((old self).firmware.has(key) or test.firmware == key)
    }

    claim every key: Text {
      @firmware_if_queued.has(key)
        == ((old self).firmware_if_queued.has(key)
          or (test.firmware == key and provisional_status(test) is :queued))
    }

    claim every id: Text {
      @running_run.has(id) == ((old self).running_run.has(id) or test.running?.id == id)
    }

    claim every tag: Text {
      @running_with.has(tag) == ((old self).running_with.has(tag) or test.is_running_with(tag))
    }

    claim every tag: Tag {
      @relies_on.has(tag) == ((old self).relies_on.has(tag) or test.counts_on(tag))
    }

    status = provisional_status(test)
    @add_statuses(test, status)
    if test.runs.is_empty() { @status_if_new.add(status.name) }
    @firmware.add(test.firmware)
    if status is :queued {
      @firmware_if_queued.add(test.firmware)
      if test.runs.is_empty() { @firmware_if_new_and_queued.add(test.firmware) }
      need = needs.of_test(test_id, test)
      @need.add(need)
      @need_and_firmware.add((need, test.firmware))
    }

    relied_on = test.relies_on()
    for tag in relied_on {
      invariant every other: Tag {
        @relies_on.has(other)
          == ((old self).relies_on.has(other) or (relied_on.has(other) and not _rest.has(other)))
      }

      @relies_on.add(tag)
    }

    if test.running is some(run) {
      @running_run.add_unique(run.id)
      prove every tag: Text {
        (any part in run.rig.tags() { part == tag }) == test.is_running_with(tag)
      }

      // So the store refuses any change that would assign a component to two running tests.
      for tag in run.rig.tags() { @running_with.add_unique(tag) }
    }
  }
}

// For the job that requeues the rest of a withdrawal's tests.
pub data ComponentIndexes { requeues: store.Due }

pub ComponentIndexes is store.Indexes<Tag, Component> {
  fn add_keys(edit self, _tag: Tag, part: Component) { @requeues.add(part.requeue_at) }
}

// For line.stet to list the urgent builds, and lab.has_room the shelved ones.
pub data PriorityIndexes { priority: store.Index<Text> }

pub PriorityIndexes is store.Indexes<Text, Priority> {
  fn add_keys(edit self, _firmware: Text, priority: Priority) { @priority.add(priority.name) }
}
