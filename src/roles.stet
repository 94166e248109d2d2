// Each account has one role, which is saved as its rank (`user.role`). An export that takes `Staff`
// in place of `User` refuses anyone but a director.

pub type Role = musician | director

// The gap is for roles that are added later, since a saved rank can't change its meaning.
pub table Role.rank(self) -> Int {
  :musician => 0
  :director => 5
}

pub fn with_rank(rank: Int) -> Role {
  if rank >= Role.director.rank() { :director } else { :musician }
}
