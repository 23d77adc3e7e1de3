// Each account has one role, which is saved as its rank (`user.role`). A role may do all that the
// ones below it may. Sitting at a desk is separate from the role.

pub type Role = officer | clerk | chief

// The gap is for roles that are added later, since a saved rank can't change its meaning.
pub table Role.rank(self) -> Int {
  :officer => 0
  :clerk   => 1
  :chief   => 5
}

pub table Role.title(self) -> Str {
  :officer => "Desk officer"
  :clerk   => "Clerk"
  :chief   => "Chief officer"
}

pub fn with_rank(rank: Int) -> Role {
  Role.all.filter(role => role.rank() <= rank).max_by(role => role.rank()) else :officer
}
