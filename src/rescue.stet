// A rescue file holds work that couldn't be saved in the pet's own file. That one may have entries
// which it lacks, so nothing is ever recorded in it.

// It goes by the file's name, which `storage.kind_of` reads.
pub type FileKind = own | rescue

pub const notice = "This is a rescue file. Use the pet's own file for payments, refunds and voids."
pub const refusal = "NOT RECORDED: this is a rescue file. Use the pet's own file."
