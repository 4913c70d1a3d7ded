// This file is only here for its proofs, and the package's users can't import it.

import ./regionmap { FileId, PageRange, Pool, Reservation }

// A function that takes a lookup is proved for the lookups that it's given. This one stands for
// every lookup that always gives the same answer for a page.
pub fn prepare_with(
  edit pool: Pool,
  file: FileId,
  range: PageRange,
  resident: Set<Int>,
) -> Reservation {
  pool.prepare(file, range, page => resident.has(page))
}
