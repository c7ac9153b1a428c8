// Work that older versions of the page saved, which has to go on opening. Each has approvals that
// today's rules would block, so none of them can be made again.

// Its bands have no dates. It has approved a newcomer with Ana's name and birthday, a second income
// for that newcomer's first day, and an income that Costa gave before Ana came to it.
pub const undated_bands: Str = embed "../older_work/undated_bands.json"

// The sample town, in which No. 6 gave Kátia a new birthday after her income had been approved.
pub const katias_new_birthday: Str = embed "../older_work/katias_new_birthday.json"

// The sample town, in which No. 6 is Elaine's income. No. 7 is her earlier exit, and the birth of
// Bia under her code.
pub const bias_birth: Str = embed "../older_work/bias_birth.json"
