// Each account has one role, which is saved as its rank (`user.role`). An export that takes `Staff`
// in place of `User` refuses anyone whose rank is below a moderator's.
import calls

pub type Role = forecaster | moderator | admin

// Accounts are saved with these numbers, so they can't change.
pub table Role.rank(self) -> Int {
  :forecaster => 0
  :moderator  => 1
  :admin      => 5
}

// The rules go by these same ranks, so they'd still be proved if everyone had a moderator's.
// A new account has rank 0.
claim Role.forecaster.rank() == 0 and 0 < Role.moderator.rank() < Role.admin.rank()

pub fn with_rank(rank: Int) -> Role {
  Role.all.filter(role => role.rank() <= rank).max_by(role => role.rank()) else :forecaster
}

pub fn check_may_give_roles(rank: Int) {
  if rank < Role.admin.rank() { fail calls.forbidden("Only an admin can give out roles.") }
}
