// Each account has one role, which is saved as its rank (`user.role`). An export that takes `Staff`
// in place of `User` refuses anyone who isn't a volunteer or an admin.
import calls

pub type Role = walker | volunteer | admin

// Ranks are saved, so none can change its meaning. The gap leaves room for another role.
pub table Role.rank(self) -> Int {
  :walker    => 0
  :volunteer => 1
  :admin     => 5
}

pub fn with_rank(rank: Int) -> Role {
  Role.all.filter(role => role.rank() <= rank).max_by(role => role.rank()) else :walker
}

pub fn check_at_least(rank: Int, least: Role) {
  if rank < least.rank() { fail calls.forbidden("You aren't allowed to do that.") }
}
