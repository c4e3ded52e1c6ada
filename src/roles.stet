// Each account has one role, which is saved as its rank (`user.role`). An export that takes `Staff`
// in place of `User` refuses anyone whose rank is below a broker's.
import calls

pub type Role = sailor | broker | admin

// The gap is for roles that you add later, since a saved rank can't change its meaning.
pub table Role.rank(self) -> Int {
  :sailor => 0
  :broker => 1
  :admin  => 5
}

// Anyone who joins has rank 0. Every rule that's "only for a broker" says nothing without this.
claim 0 < Role.broker.rank() < Role.admin.rank()

pub fn with_rank(rank: Int) -> Role {
  Role.all.filter(role => role.rank() <= rank).max_by(role => role.rank()) else :sailor
}

pub fn check_at_least(rank: Int, least: Role) {
  if rank < least.rank() { fail calls.forbidden("You aren't allowed to do that.") }
}
