// The routes for bench operators.
import error
import json { Json }
import server/http { Created, Reply, Request, Response, SignedIn }
import server/verbs { Verbs }
import ./access { Operator }
import ./camera_test { Assignment, Remarks, Report }
import ./diagnosis { Outcome }
import ./equipment { Tag }
import ./lab
import ./paging { Listing, Paging }
import ./state { State, Status, database }
import ./views { RunView }

pub fn add_routes(edit router: http.Router<Text>) {
  router.write("POST /runs", claim_next)
  router.read("GET /runs", list_running)
  router.write("POST /runs/:id/substitute", substitute)
  router.write("POST /runs/:id/report", report)
  router.write("POST /runs/:id/release", release)
  router.write("POST /runs/:id/abandon", abandon)
}

fn claim_next(caller: Operator, request: Request) -> Response {
  database.write(request, caller, (state, tx) => {
    run_id = tx.new_id()
    test_id =
      lab.start_run(edit state, run_id, access.author(tx), tx.now) else return http.empty(204)
    run = views.of_test(state, test_id).running else panic("the test has just been started")
    Created(run).respond()
  })
}

fn list_running(_: SignedIn<Text>, request: Request, paging: Paging) -> Listing<RunView> {
  database.read(request, state => {
    running = state.tests.all_with_key(it => it.status, Status.running.name)
    page = running.page(paging.from, paging.limit, (id, test) => views.of_running(id, test))
    Listing { items: page.items, next: page.next }
  })
}

// Returns a running run, and the id of its test.
fn find_run(state: State, run_id: Str) -> (Text, Assignment) {
  (id, test) = state.tests.find(it => it.running_run, run_id)
    else fail error.not_found("No such run is running.")

  (id, test.running else panic("only a running test is in this index"))
}

data Substitute is Json { tag: Tag }

fn substitute(caller: Operator, request: Request, id: Str, new: Substitute) -> Response {
  database.write(request, caller, (state, tx) => {
    (test_id, claimed) = find_run(state, id)
    access.check_is_operator(tx, claimed)
    lab.substitute(edit state, test_id, new.tag, tx.new_id(), tx.now)
    run = views.of_test(state, test_id).running else panic("the test is still running")
    http.json_of(200, run)
  })
}

data NewReport is Json { outcome: Outcome, remarks: Remarks = "" }

fn report(caller: Operator, request: Request, id: Str, new: NewReport) -> Response {
  database.write(request, caller, (state, tx) => {
    (test_id, run) = find_run(state, id)
    access.check_is_operator(tx, run)
    lab.record(edit state, test_id, Report {
      outcome: new.outcome,
      remarks: new.remarks,
      at: tx.now,
    })

    http.json_of(200, views.of_test(state, test_id))
  })
}

fn release(caller: Operator, request: Request, id: Str) -> Response {
  database.write(request, caller, (state, tx) => {
    (test_id, run) = find_run(state, id)
    access.check_may_give_up(tx, run)
    lab.release(edit state, test_id)
    http.empty(204)
  })
}

fn abandon(caller: Operator, request: Request, id: Str) -> Response {
  database.write(request, caller, (state, tx) => {
    (test_id, run) = find_run(state, id)
    access.check_may_give_up(tx, run)
    lab.abandon(edit state, test_id)
    http.json_of(200, views.of_test(state, test_id))
  })
}
