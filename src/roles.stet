// Each account has one role, which is saved as its rank (`user.role`). Each role may do all that
// those below it may, and access.stet says what that is.

pub type Role = technician | shift_lead | engineer | admin

// The gap is for roles that are added later, since a saved rank can't change its meaning.
pub table Role.rank(self) -> Int {
  :technician => 0
  :shift_lead => 1
  :engineer   => 2
  :admin      => 5
}

pub fn with_rank(rank: Int) -> Role {
  Role.all.filter(role => role.rank() <= rank).max_by(role => role.rank()) else :technician
}
