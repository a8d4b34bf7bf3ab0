// The routes for the lab's equipment.
import error
import format
import json { Json }
import server/http { Created, Reply, Request, Response, SignedIn }
import server/jobs
import server/verbs { Verbs }
import ./access { Admin }
import ./component { Component }
import ./equipment { Kind, Tag }
import ./inputs { NewModel }
import ./lab
import ./paging { Listing, Paging }
import ./state { database }
import ./views { ComponentView, StandingName }

pub fn add_routes(edit router: http.Router<Text>) {
  router.write("POST /components", register)
  router.read("GET /components", list)
  router.read("GET /components/:tag", show)
  router.write("POST /components/:tag/park", park)
  router.write("POST /components/:tag/return", return_to_service)
  router.background(
    () => jobs.when_due(
      database,
      state => state.components.times(it => it.requeues),
      (state, tx, tag) => lab.requeue_some(edit state, tag, tx.now),
    )
  )
}

data NewComponent is Json { tag: Tag, kind: Kind, model: NewModel }

fn register(caller: Admin, request: Request, new: NewComponent) -> Response {
  database.write(request, caller, (state, _) => {
    if state.components.has(new.tag) { fail error.conflict("That tag is in use.", code: "taken") }
    state.components.insert(new.tag, Component { kind: new.kind, model: new.model })
    Created(views.of_component(state, new.tag)).respond()
  })
}

data Wanted is http.Query { standing: StandingName? = none, paging: format.Flat<Paging> }

fn list(_: SignedIn<Text>, request: Request, wanted: Wanted) -> Listing<ComponentView> {
  Paging { from, limit } = wanted.paging.value
  database.read(request, state => {
    page = state.components.all().page(from, limit, (tag, _) => {
      view = views.of_component(state, tag)
      if wanted.standing is none or wanted.standing == view.standing { view } else { none }
    })

    Listing { items: page.items, next: page.next }
  })
}

fn show(_: SignedIn<Text>, request: Request, tag: Tag) -> ComponentView {
  database.read(request, state => {
    if not state.components.has(tag) { fail error.not_found() }
    views.of_component(state, tag)
  })
}

fn park(caller: Admin, request: Request, tag: Tag) -> Response {
  database.write(request, caller, (state, _) => {
    lab.park(edit state, tag)
    http.json_of(200, views.of_component(state, tag))
  })
}

fn return_to_service(caller: Admin, request: Request, tag: Tag) -> Response {
  database.write(request, caller, (state, _) => {
    lab.return_to_service(edit state, tag)
    http.json_of(200, views.of_component(state, tag))
  })
}
