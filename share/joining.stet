// Whether people can create their own accounts. They can't, since the secretary knows who rents a
// plot, and invites each of them.
pub const anyone_may_join = false
