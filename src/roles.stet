// Each account has one role, which is saved as its rank (`user.role`). Each role may do all that
// those below it may, and access.stet says what that is.

pub type Role = technician | shift_lead | engineer | admin

// The gap is for roles that are added later, since a saved rank can't change its meaning.
pub table Role.rank(self) -> Int {
  :technician => 0
  :shift_lead => 1
  :engineer   => 2
  :admin      => 5
}

pub fn with_rank(rank: Int) -> Role {
  Role.all.filter(role => role.rank() <= rank).max_by(role => role.rank()) else :technician
}

// The rules and the code both go by `rank`, so a slip in it would leave their proofs true.
pub proof fn each_role_is_above_the_last() {
  claim Role.technician.rank() < Role.shift_lead.rank() < Role.engineer.rank() < Role.admin.rank()
}

// Accounts have been saved with these.
expect [0, 1, 2, 5].map(with_rank) == [:technician, :shift_lead, :engineer, :admin]
expect Role.all.map(role => role.rank()) == [0, 1, 2, 5]
