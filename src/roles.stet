// Each account has one role, which is saved as its rank (`user.role`). An export that takes `Staff`
// in place of `User` refuses anyone but an owner.

pub type Role = customer | owner

// The gap is for roles that are added later, since a saved rank can't change its meaning.
// saved_rank.stet repeats the owner's on purpose, for the claims that check this.
pub table Role.rank(self) -> Int {
  :customer => 0
  :owner    => 5
}

pub fn with_rank(rank: Int) -> Role {
  if rank >= Role.owner.rank() { :owner } else { :customer }
}
