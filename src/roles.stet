// Each account has one role, which is saved as its rank (`user.role`). An export that takes `Staff`
// in place of `User` refuses anyone whose rank is below a coordinator's.
import calls

pub type Role = observer | coordinator | admin

// The gap is for roles that you add later, since a saved rank can't change its meaning.
pub table Role.rank(self) -> Int {
  :observer    => 0
  :coordinator => 1
  :admin       => 5
}

// Whoever joins gets rank 0. The rules go by these ranks, so they wouldn't notice a slip in them.
claim 0 == Role.observer.rank() < Role.coordinator.rank() < Role.admin.rank()

pub fn with_rank(rank: Int) -> Role {
  Role.all.filter(role => role.rank() <= rank).max_by(role => role.rank()) else :observer
}

pub fn check_at_least(rank: Int, least: Role) {
  if rank < least.rank() { fail calls.forbidden("You aren't allowed to do that.") }
}
