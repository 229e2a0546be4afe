// Each account has one role, which is saved as its rank (`user.role`). An export that takes `Staff`
// in place of `User` refuses anyone whose rank is below a lead's.
import calls

pub type Role = engineer | lead | admin

// A saved rank can't change its meaning, so the gap leaves room for another role.
pub table Role.rank(self) -> Int {
  :engineer => 0
  :lead     => 1
  :admin    => 5
}

// The lowest role that may invite someone to have this one.
pub table Role.lowest_inviter(self) -> Role {
  :engineer       => :lead
  :lead or :admin => :admin
}

pub fn with_rank(rank: Int) -> Role {
  Role.all.filter(role => role.rank() <= rank).max_by(role => role.rank()) else :engineer
}

pub fn check_at_least(rank: Int, least: Role) {
  if rank < least.rank() { fail calls.forbidden("You aren't allowed to do that.") }
}
