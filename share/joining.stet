// Whether people can create their own accounts. They can't, since a second account would be a
// second vote, so a manager invites each of them.
pub const anyone_may_join = false
