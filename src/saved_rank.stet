// An account's role is saved as a number, its rank. An owner's has been 5 since the first release,
// and has to stay so, or saved accounts would change their roles.
//
// This is for claims and proofs, which call anyone of this rank or above an owner. The code asks
// roles.stet. Don't define either by the other, or one slip would change the code along with what
// checks it.
pub const owner_rank = 5
