// Who may do what. Everyone who is signed in works in the one lab, and may read all of its data.
import error
import server/http
import server/saved_state { Tx }
import server/verbs
import ./camera_test { Assignment, Person }

// Each role includes the ones above it. A member's account stores the rank.
pub table Role | rank: Int {
  operator     | 0
  engineer     | 1
  admin        | 2
}

pub type Operator = http.SignedIn<Text>
pub type Engineer = verbs.HasRole<Text, 1>
pub type Admin = http.Staff<Text>

// Who is making this change.
pub fn author(tx: Tx) -> Person {
  member = tx.members.get(tx.user_id) else panic("the library refuses a removed member's change")
  Person { id: member.id, name: member.name }
}

// Only a run's own operator may report it, or say which equipment it's on.
pub fn check_is_operator(tx: Tx, run: Assignment) {
  if run.operator.id != tx.user_id { fail not_yours() }
}

// A run's operator may release or abandon it. So may an admin, since its equipment is tied up until
// someone does.
pub fn check_may_give_up(tx: Tx, run: Assignment) {
  if tx.role < Role.admin.rank and run.operator.id != tx.user_id { fail not_yours() }
}

fn not_yours() -> error.Error {
  error.forbidden("Another operator has claimed this run.", code: "not_yours")
}
