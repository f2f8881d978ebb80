// Whether people can create their own accounts. Holders and outside buyers rely on that.
pub const anyone_may_join = true
