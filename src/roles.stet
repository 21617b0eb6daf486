// Each account has one role, which is saved as its rank (`user.role`). An export that takes `Staff`
// in place of `User` refuses anyone but a rider.

pub type Role = grower | rider

// The gap is for roles that are added later, since a saved rank can't change its meaning.
pub table Role.rank(self) -> Int {
  :grower => 0
  :rider  => 5
}

pub fn is_rider(rank: Int) -> Bool { rank >= Role.rider.rank() }

// The rules and the code both go by is_rider, so only this would notice if it let a grower through.
claim every role: Role { is_rider(role.rank()) == (role == :rider) }

pub fn with_rank(rank: Int) -> Role {
  if is_rider(rank) { :rider } else { :grower }
}
