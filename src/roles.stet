// Each account has one role, which is saved as its rank (`user.role`). An export that takes `Staff`
// in place of `User` refuses anyone but a foreman.

pub type Role = operator | foreman

// The gap is for roles that are added later, since a saved rank can't change its meaning.
pub table Role.rank(self) -> Int {
  :operator => 0
  :foreman  => 5
}

pub fn is_foreman(rank: Int) -> Bool { rank >= Role.foreman.rank() }

claim is_foreman(Role.foreman.rank()) and not is_foreman(Role.operator.rank())

pub fn with_rank(rank: Int) -> Role {
  if is_foreman(rank) { :foreman } else { :operator }
}
