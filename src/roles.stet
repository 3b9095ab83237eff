// Each account has one role, which is saved as its rank (`user.role`). An export that takes `Staff`
// in place of `User` refuses anyone but a director.
pub type Role = student | lawyer | director

// The gap is for roles that are added later, since a saved rank can't change its meaning.
pub table Role.rank(self) -> Int {
  :student  => 0
  :lawyer   => 1
  :director => 5
}

pub fn with_rank(rank: Int) -> Role {
  Role.all.filter(role => role.rank() <= rank).max_by(role => role.rank()) else :student
}

pub fn is_director(rank: Int) -> Bool { rank >= Role.director.rank() }

claim every role: Role { is_director(role.rank()) == (role is :director) }
