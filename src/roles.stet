// Each account has one role, which is saved as its rank (`user.role`). An export that takes `Staff`
// in place of `User` refuses anyone below a writer.
import calls

pub type Role = viewer | writer | admin

// The gap is for roles that are added later, since a saved rank can't change its meaning.
pub table Role.rank(self) -> Int {
  :viewer => 0
  :writer => 1
  :admin  => 5
}

pub fn with_rank(rank: Int) -> Role {
  Role.all.filter(role => role.rank() <= rank).max_by(role => role.rank()) else :viewer
}

pub fn check_admin(rank: Int) {
  if rank < Role.admin.rank() { fail calls.forbidden("Only an admin can manage accounts.") }
}
