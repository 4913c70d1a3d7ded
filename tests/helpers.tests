// The files, groups and helpers that the tests share.

import regionmap { FileId, GroupId, Limits, PageRange, Pages, Pool, Receipt, Report, Reservation }
import sim
import tasks

pub const heap = FileId(1)
pub const index = FileId(2)
pub const log = FileId(7)
pub const scratch = FileId(9)

pub const database = GroupId(1)
pub const sorts = GroupId(2)

pub fn range(start: Pages, end: Pages) -> PageRange { PageRange { start, end } }

// A report's first line, which has the pool's counts.
pub fn summary(report: Report) -> Text { "{report}".lines()[0] }

// Waits for a time that the simulation chooses, so that tasks act in many orders.
pub fn pause() { _ = tasks.sleep(Duration.from_ms(Sim.below(3))) }

// A pool of 100, with the log in a group that has a minimum and a cap.
pub fn pool_with_group() -> Pool {
  var pool = Pool.new(100)
  pool.set_limits(database, Limits { minimum: 30, cap: 50 })
  pool.move_file(log, database)
  pool
}

// Prepares and commits a range that has no resident page.
pub fn reserve(edit pool: Pool, file: FileId, start: Pages, end: Pages) -> ignorable Receipt {
  reservation = pool.prepare(file, range(start, end), _ => false)
  pool.commit(reservation)
}

// A test can't pass a failure on while it holds a reservation, so these panic if they're refused.

pub fn must_prepare(edit pool: Pool, file: FileId, start: Pages, end: Pages) -> Reservation {
  pool.prepare(file, range(start, end), _ => false) catch e { panic("{e}") }
}

pub fn must_commit(edit pool: Pool, take reservation: Reservation) -> ignorable Receipt {
  pool.commit(reservation) catch e { panic("{e}") }
}
