// The routes for firmware builds.
import json { Json }
import server/http { Request, Response, SignedIn }
import server/verbs { Verbs }
import ./access { Engineer }
import ./camera_test { Title }
import ./inputs { OfBuild }
import ./lab
import ./paging { Listing, Paging }
import ./state { database, Priority, State }
import ./views { BuildView }

pub fn add_routes(edit router: http.Router<Text>) {
  router.read("GET /builds", list)
  router.write("POST /builds/priority", set_priority)
}

// A build has no row of its own, so its first test stands for it.
fn list(
  _: SignedIn<Text>,
  request: Request,
  of_build: OfBuild,
  paging: Paging,
) -> Listing<BuildView> {
  Paging { from, limit } = paging
  database.read(request, state => {
    var seen = Set<Text>()
    page = if of_build.firmware is some(firmware) {
      state.tests
        .all_with_key(it => it.firmware, firmware)
        .limit(1)
        .page(from, limit, (_, _) => views.of_build(state, firmware))
    } else {
      state.tests.all().page(from, limit, (id, test) => {
        if not seen.add(test.firmware) or not is_first_of(state, test.firmware, id) { return none }
        views.of_build(state, test.firmware)
      })
    }

    Listing { items: page.items, next: page.next }
  })
}

fn is_first_of(state: State, firmware: Text, id: Text) -> Bool {
  state.tests.all_with_key(it => it.firmware, firmware).limit(1).keys() == [id]
}

data NewPriority is Json { firmware: Title, priority: Priority }

fn set_priority(engineer: Engineer, request: Request, new: NewPriority) -> Response {
  database.write(request, engineer.caller, (state, tx) => {
    // Taking a build off the shelf is never refused.
    if state.priority_of(new.firmware) is :shelved { tx.allow_when_full() }
    lab.set_priority(edit state, new.firmware, new.priority)
    http.json_of(200, views.of_build(state, new.firmware))
  })
}
