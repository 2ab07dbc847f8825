// Each account has one role, which is saved as its rank (`user.role`). A role says what someone may
// do in the app, and has nothing to do with what they may sign. An export that takes `Staff` in
// place of `User` is only for the secretary.

pub type Role = member | secretary

// The gap is for later roles, since a saved rank can't change its meaning.
pub table Role.rank(self) -> Int {
  :member    => 0
  :secretary => 5
}

pub fn with_rank(rank: Int) -> Role {
  if rank >= Role.secretary.rank() { :secretary } else { :member }
}
