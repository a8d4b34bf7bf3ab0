// The routes for queueing tests and reading their results.
import error
import format
import json { Json }
import server/http { Created, Reply, Request, Response, SignedIn }
import server/saved_state { Tx }
import server/verbs { Verbs }
import ./access { Engineer }
import ./camera_test { Test }
import ./inputs { NewModels, NewTitle, OfBuild }
import ./inventory
import ./lab
import ./paging { Listing, Paging }
import ./state { Status, database }
import ./views { FaultView, TestView }

pub fn add_routes(edit router: http.Router<Text>) {
  router.write("POST /tests", queue)
  router.write("POST /suites", queue_suite)
  router.read("GET /tests", list)
  router.read("GET /tests/:id", show)
  router.write("POST /tests/:id/cancel", cancel)
  router.read("GET /faults", list_faults)
}

data NewTest is Json { name: NewTitle, firmware: NewTitle, models: NewModels = NewModels {} }

fn queue(engineer: Engineer, request: Request, new: NewTest) -> Response {
  database.write(request, engineer.caller, (state, tx) => {
    id = tx.new_id()
    lab.queue(edit state, [(id, new_test(tx, new.name, new.firmware, new.models))])
    Created(views.of_test(state, id)).respond()
  })
}

fn new_test(tx: Tx, name: NewTitle, firmware: NewTitle, named: NewModels) -> Test {
  Test { name, firmware, models: named.models(), queued_by: access.author(tx), queued_at: tx.now }
}

data Entry { name: NewTitle, models: NewModels = NewModels {} }
type Entries = List<Entry> where 1 <= it.size <= 500, "must have 1 to 500 entries"
data NewSuite is Json { firmware: NewTitle, tests: Entries }
data SuiteView is Json { items: List<TestView> }

fn queue_suite(engineer: Engineer, request: Request, new: NewSuite) -> Response {
  database.write(request, engineer.caller, (state, tx) => {
    var tests = List<(Text, Test)>()
    for entry in new.tests {
      tests.push((tx.new_id(), new_test(tx, entry.name, new.firmware, entry.models)))
    }

    lab.queue(edit state, tests)
    Created(SuiteView { items: tests.map(((id, _)) => views.of_test(state, id)) }).respond()
  })
}

data Wanted is http.Query { status: Status? = none, paging: format.Flat<Paging> }

fn list(
  _: SignedIn<Text>,
  request: Request,
  of_build: OfBuild,
  wanted: Wanted,
) -> Listing<TestView> {
  database.read(request, state => {
    stock = inventory.stock(state)
    state.page_of_tests(of_build.firmware, wanted.status, wanted.paging.value, (id, test) => {
      views.of_test_in_stock(state, stock, id, test)
    })
  })
}

fn list_faults(
  _: SignedIn<Text>,
  request: Request,
  of_build: OfBuild,
  paging: Paging,
) -> Listing<FaultView> {
  database.read(request, state => {
    state.page_of_tests(of_build.firmware, :firmware_fault, paging, (id, test) => {
      views.of_fault(id, test)
    })
  })
}

fn show(_: SignedIn<Text>, request: Request, id: Str) -> TestView {
  database.read(request, state => {
    views.of_test_in_stock(state, inventory.stock(state), id, error.found(state.tests.get(id)))
  })
}

fn cancel(engineer: Engineer, request: Request, id: Str) -> Response {
  database.write(request, engineer.caller, (state, _) => {
    lab.cancel(edit state, id)
    http.json_of(200, views.of_test(state, id))
  })
}
