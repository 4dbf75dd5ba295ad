// Whether people can create their own accounts. If not, a keeper has to invite each of them.
// Anyone with an account can reserve rings, so strangers are kept out.
pub const anyone_may_join = false
