// This file is only here for its proofs, and the package's users can't import it.

import ./regionmap { FileId, GroupId, Limits, PageRange, Pages, Pool, Reservation }

pub data Unreadable {}

// A function that takes a lookup is proved for the lookups that it's given. This one stands for
// every lookup that always gives the same answer for a page, or always fails on it.
pub fn prepare_with(
  edit pool: Pool,
  file: FileId,
  range: PageRange,
  resident: Set<Int>,
  unreadable: Set<Int>,
) -> Reservation {
  claim terminates

  pool.prepare(file, range, page => {
    if unreadable.has(page) { fail Unreadable {} }
    resident.has(page)
  })
}

// Nothing is known about this port's answers.
pub port Residency {
  has(page: Int) readonly within forever -> yes | no
}

// This stands for every other lookup: one that may wait, fail, or change its answer at any time.
pub fn prepare_while_pages_move(edit pool: Pool, file: FileId, range: PageRange) -> Reservation {
  pool.prepare(file, range, page => match Residency.has(page) {
    :yes => true
    :no => false
    else => fail Unreadable {}
  })
}

// The number in a commit or an abort picks one of the open reservations.
pub type Call =
  | prepare(FileId, PageRange)
  | commit(Int)
  | abort(Int)
  | punch_hole(FileId, PageRange)
  | truncate(FileId, Pages)
  | set_limits(GroupId, Limits)
  | move_file(FileId, GroupId?)
  | remove_group(GroupId)
  | resize(Pages)

// Makes any calls at all on a new pool, and returns it with the reservations that are still open.
// It accepts each of its own reservations, whatever calls came in between.
pub fn make_any_calls(size: Pages, calls: [Call]) -> (Pool, List<Reservation>) {
  claim regionmap.wrong_pool never called

  // No charge outlives its reservation.
  claim result.0.pending == result.1.sum(reservation => reservation.counted)

  var pool = Pool.new(size), open = List<Reservation>()
  for call in calls {
    invariant every reservation in open { pool.is_open(reservation) }
    invariant every j in 0..open.size {
      every i in 0..j { open[i].serial() != open[j].serial() }
    }

    make_call(edit pool, edit open, call)
  }

  (pool, open)
}

// Truncates a file, makes any calls at all, and only then commits `early`, which was open from the
// start. Returns whether that commit put the page into the file's map.
pub fn late_commit_adds(
  edit pool: Pool,
  take early: Reservation,
  edit others: List<Reservation>,
  file: FileId,
  new_size: Pages,
  calls: [Call],
  page: Int,
) -> Bool {
  proved require pool.is_open(early)
  proved require every other in others { other.serial() != early.serial() }

  // A truncated file never gets its pages back from a reservation that was prepared before.
  claim if result { page < new_size }

  pool.truncate(file, new_size)
  for call in calls {
    invariant pool.is_open(early) and every other in others { other.serial() != early.serial() }
    invariant if early.file == file and pool.counted(early, page) and not pool.is_stale(early) {
      page < new_size
    }

    make_call(edit pool, edit others, call)
  }

  was_reserved = pool.is_reserved(file, page)
  _ = pool.commit(early) catch _ {}
  pool.is_reserved(file, page) and not was_reserved
}

fn make_call(edit pool: Pool, edit open: List<Reservation>, call: Call) {
  match call {
    :prepare(file, range) => {
      reservation = prepare_while_pages_move(edit pool, file, range) catch _ { return }
      open.push(reservation)
    }
    :commit(at) => if 0 <= at < open.size {
      _ = pool.commit(open.remove(at)) catch _ {}
    }
    :abort(at) => if 0 <= at < open.size { pool.abort(open.remove(at)) }
    :punch_hole(file, hole) => pool.punch_hole(file, hole)
    :truncate(file, new_size) => pool.truncate(file, new_size)
    :set_limits(id, limits) => pool.set_limits(id, limits) catch _ {}
    :move_file(file, to) => pool.move_file(file, to) catch _ {}
    :remove_group(id) => pool.remove_group(id) catch _ {}
    :resize(size) => pool.resize(size) catch _ {}
  }
}
