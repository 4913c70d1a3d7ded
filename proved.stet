// This file is only here for its proofs, and the package's users can't import it.

import ./regionmap { FileId, GroupId, Lease, Limits, PageRange, Pages, Pool, Reservation, Ticket }

pub data Unreadable {}

// A function that takes a lookup is proved for the lookups that it's given. This one stands for
// every lookup that always gives the same answer for a page, or always fails or panics on it.
pub fn prepare_with(
  edit pool: Pool,
  file: FileId,
  range: PageRange,
  resident: Set<Int>,
  unreadable: Set<Int>,
  fatal: Set<Int>,
) -> Reservation {
  claim terminates

  pool.prepare(file, range, page => {
    if fatal.has(page) { panic("a bug in the lookup") }
    if unreadable.has(page) { fail Unreadable {} }
    resident.has(page)
  })
}

// Nothing is known about this port's answers.
pub port Residency {
  has(page: Int) readonly within forever -> yes | no | fatal
}

// This stands for every other lookup: one that may wait, fail, panic or change its answers.
pub fn prepare_while_pages_move(edit pool: Pool, file: FileId, range: PageRange) -> Reservation {
  pool.prepare(file, range, page => match Residency.has(page) {
    :yes => true
    :no => false
    :fatal => panic("a bug in the lookup")
    else => fail Unreadable {}
  })
}

// All that a caller knows of a lease. It has the lease until it commits or aborts it, which a
// stopped caller never does, and keeps the ticket for good.
pub type Leased {
  ticket: Ticket,
  lease: Lease?,

  // Whether the caller has yet to make any commit, abort or revoke of it.
  is_open: Bool = true,
}
  claim if @lease is some(lease) { identical(lease.ticket, @ticket) }

// The number in a call picks one of the open reservations, or one of all the leases so far.
pub type Call =
  | prepare(FileId, PageRange)
  | commit(Int)
  | abort(Int)
  | into_lease(Int)
  | commit_lease(Int)
  | abort_lease(Int)
  | revoke(Int)
  | punch_hole(FileId, PageRange)
  | truncate(FileId, Pages)
  | set_limits(GroupId, Limits)
  | move_file(FileId, GroupId?)
  | remove_group(GroupId)
  | resize(Pages)

// Makes any calls at all on a new pool, and returns it with the plain reservations that are still
// open, and every lease. It accepts each of its own, whatever calls came in between.
pub fn make_any_calls(size: Pages, calls: [Call]) -> (Pool, List<Reservation>, List<Leased>) {
  claim regionmap.wrong_pool never called

  // No charge outlives its reservation. A lease's is settled by the first call that ends it, and
  // never again.
  claim result.0.pending
    == result.1.sum(reservation => reservation.counted)
      + result.2.sum(each => if each.is_open { each.ticket.counted } else { 0 })

  var pool = Pool.new(size), open = List<Reservation>(), leases = List<Leased>()
  for call in calls {
    invariant every reservation in open { pool.is_open(reservation) }
    invariant every j in 0..open.size {
      every i in 0..j { open[i].ticket().serial() != open[j].ticket().serial() }
    }

    invariant every each in leases {
      pool.knows(each.ticket) and pool.is_leased(each.ticket) == each.is_open
    }

    invariant every j in 0..leases.size {
      every i in 0..j { leases[i].ticket.serial() != leases[j].ticket.serial() }
    }

    invariant every each in leases {
      every reservation in open { reservation.ticket().serial() != each.ticket.serial() }
    }

    invariant pool.pending
      == open.sum(reservation => reservation.counted)
        + leases.sum(each => if each.is_open { each.ticket.counted } else { 0 })

    make_call(edit pool, edit open, edit leases, call)
  }

  (pool, open, leases)
}

// Truncates a file, makes any calls at all, and only then commits `early`, which was open from the
// start. Returns whether that commit put the page into the file's map.
pub fn late_commit_adds(
  edit pool: Pool,
  take early: Reservation,
  edit others: List<Reservation>,
  edit leases: List<Leased>,
  file: FileId,
  new_size: Pages,
  calls: [Call],
  page: Int,
) -> Bool {
  proved require pool.is_open(early)
  proved require every other in others { other.ticket().serial() != early.ticket().serial() }
  proved require every each in leases { each.ticket.serial() != early.ticket().serial() }

  // A truncated file never gets its pages back from a reservation that was prepared before.
  claim if result { page < new_size }

  pool.truncate(file, new_size)
  for call in calls {
    invariant pool.is_open(early)
      and every other in others { other.ticket().serial() != early.ticket().serial() }
    invariant every each in leases { each.ticket.serial() != early.ticket().serial() }
    invariant if early.file == file and pool.counted(early, page) and not pool.is_stale(early) {
      page < new_size
    }

    make_call(edit pool, edit others, edit leases, call)
  }

  was_reserved = pool.is_reserved(file, page)
  _ = pool.commit(early) catch _ {}
  pool.is_reserved(file, page) and not was_reserved
}

fn make_call(edit pool: Pool, edit open: List<Reservation>, edit leases: List<Leased>, call: Call) {
  match call {
    :prepare(file, range) => {
      reservation = prepare_while_pages_move(edit pool, file, range) catch _ { return }
      open.push(reservation)
    }
    :commit(at) => if 0 <= at < open.size {
      _ = pool.commit(open.remove(at)) catch _ {}
    }
    :abort(at) => if 0 <= at < open.size { pool.abort(open.remove(at)) }
    :into_lease(at) => if 0 <= at < open.size {
      lease = open.remove(at).into_lease()
      leases.push(Leased { ticket: lease.ticket, lease })
    }
    :commit_lease(at) => if 0 <= at < leases.size {
      lease = leases[at].lease.take() else return
      _ = pool.commit_lease(lease) catch _ {}
      leases[at].is_open = false
    }
    :abort_lease(at) => if 0 <= at < leases.size {
      pool.abort_lease(leases[at].lease.take() else return)
      leases[at].is_open = false
    }
    :revoke(at) => if 0 <= at < leases.size {
      pool.revoke(leases[at].ticket)
      leases[at].is_open = false
    }
    :punch_hole(file, hole) => pool.punch_hole(file, hole)
    :truncate(file, new_size) => pool.truncate(file, new_size)
    :set_limits(id, limits) => pool.set_limits(id, limits) catch _ {}
    :move_file(file, to) => pool.move_file(file, to) catch _ {}
    :remove_group(id) => pool.remove_group(id) catch _ {}
    :resize(size) => pool.resize(size) catch _ {}
  }
}
