// This file is only here for its proofs, and the package's users can't import it.

import ./regionmap { FileId, PageRange, Pool, Reservation }

pub data Unreadable {}

// A function that takes a lookup is proved for the lookups that it's given. This one stands for
// every lookup that always gives the same answer for a page, or always fails on it.
pub fn prepare_with(
  edit pool: Pool,
  file: FileId,
  range: PageRange,
  resident: Set<Int>,
  unreadable: Set<Int>,
) -> Reservation {
  pool.prepare(file, range, page => {
    if unreadable.has(page) { fail Unreadable {} }
    resident.has(page)
  })
}
