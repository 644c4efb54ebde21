// Whether people can create their own accounts. A stranger's tests would move the shop's cutting
// lengths, so a foreman has to invite each person.
pub const anyone_may_join = false
