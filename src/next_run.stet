// Chooses the run that a claim starts. Each test in line has a turn, until one can start. The line
// is the urgent builds' queued tests and then the normal builds', each oldest first.
//
// This file puts the dispatcher's parts together:
// - inventory.stet lists the lab's components as a `Stock`, once for each claim.
// - line.stet gives the queued tests of one priority, in order.
// - turn.stet gives a test its turn, in which it starts, or may keep equipment while it waits.
// - dispatch.stet works out which components a run needs, and picks them from the `Stock`.
// - needs.stet is a shortcut past the tests whose turns would change nothing.
import ./camera_test { Purpose }
import ./dispatch { Stock }
import ./equipment { Rig }
import ./inventory { is_held_stock, stock }
import ./line { Line }
import ./needs
import ./state { Priority, State, provisional_status }
import ./turn { Awaited, is_fit_for, is_ready, take_turn }

pub fn next_to_run(state: State) -> (Text, Rig, Purpose)? {
  claim if result is some((id, rig, purpose)) {
    state.tests.row(id) is some(test)
      and is_fit_for(state, test, rig, purpose)
      and state.priority_of(test.firmware) is not :shelved
  }

  claim every id: Text {
    if is_ready_and_first(state, id) { result is some((chosen, _, _)) and chosen == id }
  }

  var available = stock(state), awaited = Awaited()
  if first_to_run(state, :urgent, edit available, edit awaited) is some(run) { return run }
  first_to_run(state, :normal, edit available, edit awaited)
}

// Gives each queued test of one priority its turn, oldest first, until one can start.
fn first_to_run(
  state: State,
  priority: Priority,
  edit available: Stock,
  edit awaited: Awaited,
) -> (Text, Rig, Purpose)? {
  proved require is_held_stock(state, available)
  claim is_held_stock(state, available)
  claim if result is some((id, rig, purpose)) {
    line.has(state, priority, id)
      and state.tests.row(id) is some(test)
      and is_fit_for(state, test, rig, purpose)
  }

  claim identical(available, old available) or any id: Text { line.has(state, priority, id) }
  claim every id: Text {
    if is_ready_and_oldest(state, old available, priority, id) {
      result is some((chosen, _, _)) and chosen == id
    }
  }

  spec at_first = available
  var in_line = Line(state, priority), passed_over = 0
  loop {
    invariant every id: Text {
      if is_ready_and_oldest(state, at_first, priority, id) {
        in_line.has_left(id) and identical(available, at_first)
      }
    }

    (id, test) = try in_line.next()
    if take_turn(state, edit available, edit awaited, test) is some((rig, purpose)) {
      return (id, rig, purpose)
    }

    passed_over += 1
    if needs.shortlist(state, available, priority, passed_over) is some(firsts) {
      behind = firsts.filter(first => first > id)
      return first_among(state, priority, behind, edit available, edit awaited)
    }
  }
}

// Gives just these tests their turns, until one can start.
fn first_among(
  state: State,
  priority: Priority,
  ids: [Text],
  edit available: Stock,
  edit awaited: Awaited,
) -> (Text, Rig, Purpose)? {
  proved require is_held_stock(state, available)
  claim is_held_stock(state, available)
  claim if result is some((id, rig, purpose)) {
    line.has(state, priority, id)
      and state.tests.row(id) is some(test)
      and is_fit_for(state, test, rig, purpose)
  }

  for id in ids {
    test = state.tests.get(id) else panic("an index has found this test")
    if provisional_status(test) is not :queued or state.priority_of(test.firmware) != priority {
      panic("these are queued tests of this priority")
    }

    (rig, purpose) = take_turn(state, edit available, edit awaited, test) else continue
    return (id, rig, purpose)
  }

  none
}

spec fn is_ready_and_oldest(state: State, available: Stock, priority: Priority, id: Text) -> Bool {
  line.has(state, priority, id)
    and state.tests.row(id) is some(test)
    and is_ready(state, available, test)
    and every other: Text {
      if line.has(state, priority, other) { id <= other }
    }
}

pub spec fn is_ready_and_first(state: State, id: Text) -> Bool {
  is_ready_and_oldest(state, stock(state), :urgent, id)
    or (is_ready_and_oldest(state, stock(state), :normal, id)
      and every other: Text { not line.has(state, :urgent, other) })
}
