// Chooses the run that a claim starts. Each test in line has a turn, until one can start. The line
// is the urgent builds' queued tests and then the normal builds', each oldest first.
//
// This file puts the dispatcher's parts together:
// - inventory.stet lists the lab's components as a `Stock`, once for each claim.
// - line.stet gives the queued tests of one priority, in order.
// - turn.stet gives a test its turn, in which it starts, or may keep equipment while it waits.
// - dispatch.stet works out which components a run needs, and picks them from the `Stock`.
// - needs.stet is a shortcut past the tests whose turns would change nothing.
import ./camera_test { Purpose, Status }
import ./dispatch { Stock }
import ./equipment { Rig }
import ./inventory { is_held_stock, stock }
import ./line
import ./needs
import ./state { Priority, State }
import ./turn { Awaited, is_fit_for, is_ready, take_turn }

// Looking up a need costs several tests' turns, and is wasted if their needs all differ.
const turns_per_lookup = 8

pub fn next_to_run(state: State) -> (Text, Rig, Purpose)? {
  claim if result is some((id, rig, purpose)) {
    state.tests.row(id) is some(test)
      and is_fit_for(state, test, rig, purpose)
      and state.priority_of(test.firmware) is not :shelved
  }

  claim every id: Text {
    if is_ready_and_first(state, id) { result is some((chosen, _, _)) and chosen == id }
  }

  var available = stock(state), awaited = Awaited()
  if first_to_run(state, :urgent, edit available, edit awaited) is some(run) { return run }
  first_to_run(state, :normal, edit available, edit awaited)
}

// Gives each queued test of one priority its turn, oldest first, until one can start.
fn first_to_run(
  state: State,
  priority: Priority,
  edit available: Stock,
  edit awaited: Awaited,
) -> (Text, Rig, Purpose)? {
  proved require is_held_stock(state, available)
  claim is_held_stock(state, available)
  claim if result is some((id, rig, purpose)) {
    line.has(state, priority, id)
      and state.tests.row(id) is some(test)
      and is_fit_for(state, test, rig, purpose)
  }

  claim identical(available, old available) or any id: Text { line.has(state, priority, id) }
  claim every id: Text {
    if is_ready_and_oldest(state, old available, priority, id) {
      result is some((chosen, _, _)) and chosen == id
    }
  }

  spec at_first = available
  var from = "", builds: List<Text>? = none, passed_over = 0
  loop {
    invariant if builds is some(known) { line.is_within(state, priority, known) }
    invariant every id: Text {
      if is_ready_and_oldest(state, at_first, priority, id) {
        from <= id and identical(available, at_first)
      }
    }

    var skipped = 0, jump: Text? = none
    proof line.walk_has_the_rest(state, from)
    for row in state.tests.all_with_key(it => it.status, Status.queued.name).from(from) {
      invariant every id: Text {
        if is_ready_and_oldest(state, at_first, priority, id) {
          _rest.rows_left().has(id) and identical(available, at_first)
        }
      }

      test = row.value()
      prove identical(state.tests.row(row.key()), some(test))
        and test.provisional_status() is :queued

      if state.priority_of(test.firmware) == priority {
        prove line.has(state, priority, row.key())
        if take_turn(state, edit available, edit awaited, test) is some((rig, purpose)) {
          return (row.key(), rig, purpose)
        }

        // Each time that the walk has doubled, it tries to list the needs for a part of what it has
        // cost. If it can, only the first test of each has to have a turn.
        passed_over += 1
        if not passed_over.is_power_of_two() { continue }
        firsts = needs.first_of_each(state, available, priority, passed_over / turns_per_lookup)
          else continue

        behind = firsts.filter(id => id > row.key())
        return first_among(state, priority, behind, edit available, edit awaited)
      }

      // The builds are only listed once another priority's test is in the way. Jumping ahead takes
      // a lookup for each, so it's only worth it after as many skips.
      if from == "" and skipped == 0 { builds = line.builds_with(state, priority) }
      skipped += 1
      if builds is some(known) and skipped > known.size {
        jump = line.next_of(state, known, after: row.key())
        break
      }
    }

    from = try jump
  }
}

// Gives just these tests their turns, until one can start.
fn first_among(
  state: State,
  priority: Priority,
  ids: [Text],
  edit available: Stock,
  edit awaited: Awaited,
) -> (Text, Rig, Purpose)? {
  proved require is_held_stock(state, available)
  claim is_held_stock(state, available)
  claim if result is some((id, rig, purpose)) {
    line.has(state, priority, id)
      and state.tests.row(id) is some(test)
      and is_fit_for(state, test, rig, purpose)
  }

  for id in ids {
    test = state.tests.get(id) else panic("an index has found this test")
    if test.provisional_status() is not :queued or state.priority_of(test.firmware) != priority {
      panic("these are queued tests of this priority")
    }

    (rig, purpose) = take_turn(state, edit available, edit awaited, test) else continue
    return (id, rig, purpose)
  }

  none
}

spec fn is_ready_and_oldest(state: State, available: Stock, priority: Priority, id: Text) -> Bool {
  line.has(state, priority, id)
    and state.tests.row(id) is some(test)
    and is_ready(state, available, test)
    and every other: Text {
      if line.has(state, priority, other) { id <= other }
    }
}

pub spec fn is_ready_and_first(state: State, id: Text) -> Bool {
  is_ready_and_oldest(state, stock(state), :urgent, id)
    or (is_ready_and_oldest(state, stock(state), :normal, id)
      and every other: Text { not line.has(state, :urgent, other) })
}
