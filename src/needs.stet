// Groups the queued tests by what their next runs need. Once a test has been passed over, those
// behind it with the same need can neither start nor keep anything more. So a claim only has to try
// the first test of each need, however many there are.
import ./camera_test { Test }
import ./dispatch { Stock }
import ./equipment { Kind, Models }
import ./state { Priority, State }

// An index's key has a limit, and a test's runs have none.
const max_history_bytes = 8_000

// Looking up a need costs several tests' turns, and is wasted if their needs all differ.
const turns_per_lookup = 8

// A queued test's need has all that the dispatcher reads of it. The models that it names come
// first.
pub fn of_test(id: Text, test: Test) -> Text {
  excused = test.runs.filter_map(run => run.excused_by())
  history = "{test.finding()} {excused}"
  named = models_through(test.models, :card)
  if history.size <= max_history_bytes { "{named} {history}" } else { "{named} only {id}" }
}

// Whatever follows this in a need begins with a digit or a space, and so sorts before "~".
fn models_through(models: Models, last: Kind) -> Text {
  var text = ""
  for kind in Kind.all[..=Int(last)] {
    text.add(if models.of_kind(kind) is some(model) { "{model.size}:{model}" } else { "0:" })
  }

  text
}

// Returns the only tests that have to have a turn, once a claim has passed over enough to make
// listing them worthwhile. It tries each time that their number has doubled, and spends a part of
// what their turns have cost.
pub fn shortlist(state: State, stock: Stock, priority: Priority, passed_over: Int) -> List<Text>? {
  if not passed_over.is_power_of_two() { return none }
  first_of_each(state, stock, priority, passed_over / turns_per_lookup)
}

// Returns the id of each need's oldest test of this priority, oldest first, apart from the needs
// that lack equipment. Returns none if that would take more lookups.
pub fn first_of_each(
  state: State,
  stock: Stock,
  priority: Priority,
  max_lookups: Int,
) -> List<Text>? {
  var ids = List<Text>(), last = "", lookups_left = max_lookups
  while lookups_left > 0 {
    lookups_left -= 1
    following = state.tests.all_by(it => it.need).after(last).limit(1)
    [(need, test)] = following.map(row => (row.walk_key(), row.value())) else return ids.sorted()

    // Tests that name a model that's out of service are passed together, whatever else they need.
    if stock.lacks(:first_run, test.models).first() is some(kind) {
      last = models_through(test.models, kind) + "~"
      continue
    }

    last = need
    :unsettled(step) = test.finding() else panic("a queued test is unsettled")
    if not stock.lacks(step, test.models).is_empty() { continue }
    if oldest_with(state, need, priority, edit lookups_left) is some(id) { ids.push(id) }
  }

  none
}

// Goes through a need's tests and its builds side by side, since there may be any number of tests
// of other priorities in the way, or any number of builds. It gives up if the lookups run out.
fn oldest_with(state: State, need: Text, priority: Priority, edit lookups_left: Int) -> Text? {
  var firsts = List<Text>(), last_build = ""
  for row in state.tests.all_with_key(it => it.need, need) {
    if state.priority_of(row.value().firmware) == priority { return row.key() }
    if lookups_left == 0 { return none }
    lookups_left -= 1
    following = state.tests.all_by(it => it.need_and_firmware).under(need).after((need, last_build))
    [(id, test)] = following.limit(1).to_list() else break
    if state.priority_of(test.firmware) == priority { firsts.push(id) }
    last_build = test.firmware
  }

  firsts.min()
}
