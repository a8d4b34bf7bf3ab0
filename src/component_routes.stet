// The routes for the lab's equipment.
import error
import json { Json }
import server/http { Created, Reply, Request, Response }
import server/verbs { Verbs }
import ./access { Admin }
import ./equipment { Component, Kind, Model, Tag }
import ./state { database }

pub fn add_routes(edit router: http.Router<Text>) { router.write("POST /components", register) }

data NewComponent is Json { tag: Tag, kind: Kind, model: Model }

fn register(caller: Admin, request: Request, new: NewComponent) -> Response {
  database.write(request, caller, (state, _) => {
    if state.components.has(new.tag) { fail error.conflict("That tag is in use.", code: "taken") }
    state.components.insert(new.tag, Component { kind: new.kind, model: new.model })
    Created(new).respond()
  })
}
