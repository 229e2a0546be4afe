// Whether people can create their own accounts. A team's tasks aren't for strangers, so a lead has
// to invite each of them.
pub const anyone_may_join = false
