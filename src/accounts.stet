// The lab's people. Nobody joins by themselves: an admin adds them.
import error
import json { Json }
import server/account
import server/http { Anyone, Created, NoLimit, Reply, Request, Response, SignedIn }
import server/members
import server/verbs { Verbs }
import ./access { Admin, Role }
import ./paging { Listing, Paging }
import ./state { database }

pub fn add_routes(edit router: http.Router<Text>) {
  router.write("POST /logout", log_out)
  router.read("GET /members", list)
  router.write("DELETE /members/:id", remove)

  // These hash a password, so they get a longer time limit.
  router.with(members.slow, group => {
    group.write("POST /login", log_in)
    group.write("POST /members", add)
    group.write("POST /password", change_password)
  })
}

data MemberView is Json { id: Text, name: Text, role: Role }

fn view(member: members.Member) -> MemberView {
  role = Role.all.first_where(role => role.rank == member.role) else panic("a rank is a Role's")
  MemberView { id: member.id, name: member.name, role }
}

// server/members limits the rate of logins itself.
fn log_in(_: Anyone<NoLimit>, request: Request) -> Response {
  members.log_in(request, members.login_in(request, "name"), database, (_, member) => {
    http.json_of(200, view(member))
  })
}

fn log_out(caller: SignedIn<Text>, request: Request) -> Response {
  members.log_out(request, caller, database)
}

data NewPassword is Json { password: account.Password, new_password: account.Password }

fn change_password(caller: SignedIn<Text>, request: Request, form: NewPassword) -> Response {
  members.new_password(request, caller, form.password, form.new_password, database, (_, member) => {
    http.json_of(200, view(member))
  })
}

data NewMember is Json { name: Text, password: Text, role: Role }

fn add(caller: Admin, request: Request, new: NewMember) -> Response {
  password = members.hash_password(new.password, database)
  database.write(request, caller, (_, tx) => {
    member = members.add_account(edit tx, new.name, password, database)
    members.set_role(edit tx, member.id, new.role.rank, members.as_staff(caller), database)
    Created(MemberView { id: member.id, name: member.name, role: new.role }).respond()
  })
}

fn list(_: Admin, paging: Paging) -> Listing<MemberView> {
  page = database.members().list(paging.from, paging.limit)
  Listing { items: page.items.map(member => view(member)), next: page.next }
}

// The runs that they reported stay, as evidence.
fn remove(caller: Admin, request: Request, id: Str) -> Response {
  database.write(request, caller, (_, tx) => {
    // `as_staff` doesn't cover a fellow admin, who could then never be removed after leaving.
    if id == tx.user_id {
      fail error.conflict("An admin can't remove themselves.", code: "self")
    }

    members.remove_account(edit tx, id, members.allowed_by_app(), database)
    http.empty(204)
  })
}
