// Who may do what. Everyone who is signed in works in the one lab, and may read all of its data.
import server/http

// Each role includes the ones above it. A member's account stores the rank.
pub table Role | rank: Int {
  operator     | 0
  engineer     | 1
  admin        | 2
}

pub type Admin = http.Staff<Text>
