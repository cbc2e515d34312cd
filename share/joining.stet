// Whether people can create their own accounts. A plant's settings are its own business, so an
// admin has to invite each of them.
pub const anyone_may_join = false
