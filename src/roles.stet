// Each account has one role, which is saved as its rank (`user.role`). A higher role doesn't
// include a lower one, and access.stet says what each may do.

// Everyone who joins is a newcomer, until a coordinator gives them a role.
pub type Role = newcomer | agent | agronomist | coordinator

// The gaps are for roles that are added later, since a saved rank can't change its meaning.
pub table Role.rank(self) -> Int {
  :newcomer    => 0
  :agent       => 10
  :agronomist  => 20
  :coordinator => 50
}

pub table with_rank(rank: Int) -> Role {
  10   => :agent
  20   => :agronomist
  50   => :coordinator
  else => :newcomer
}

pub spec fn is_member(rank: Int) -> Bool {
  any role: Role { role is not :newcomer and role.rank() == rank }
}

claim every role: Role { with_rank(role.rank()) == role }
