// Each account has one role, which is saved as its rank (`user.role`). A role includes those below
// it, and access.stet says what each may do.
pub type Role = tenant | volunteer | officer | secretary

// The gaps are for roles that are added later, since a saved rank can't change its meaning.
pub table Role.rank(self) -> Int {
  :tenant    => 0
  :volunteer => 10
  :officer   => 20
  :secretary => 30
}

// Each claim about who may do what goes by these ranks, and would still hold if they were muddled.
claim Role.tenant.rank() < Role.volunteer.rank() < Role.officer.rank() < Role.secretary.rank()

pub fn with_rank(rank: Int) -> Role {
  Role.all.filter(role => role.rank() <= rank).max_by(role => role.rank()) else :tenant
}
