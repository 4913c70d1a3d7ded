// Leases among a pool's other calls. stops.tests has those whose holders are stopped.

import regionmap { Limits, Pool, Receipt, Stale, TooSmall }
import ./helpers {
  database, log, must_commit, must_prepare, pool_with_group, range, scratch, sorts,
}

test "a lease holds up a shrink until it's revoked" {
  var pool = Pool.new(100)
  lease = must_prepare(edit pool, log, 0, 40).into_lease()
  expect pool.resize(10) fails TooSmall { smallest: 40 }

  pool.revoke(lease.ticket)
  expect pool.resize(10) succeeds
  expect pool.commit_lease(lease) fails Stale(refusal)
    and "{refusal}" == "pages 0..40 of file 7 were cut after they were prepared"
  expect "{pool.report()}" == "pool of 10: 0 charged, 0 pending, 10 free, 0 surplus returned"
}

test "a revoked lease's pages go back to the group that its file has moved to" {
  var pool = pool_with_group()
  pool.set_limits(sorts, Limits { minimum: 10 })
  lease = must_prepare(edit pool, log, 0, 20).into_lease()
  expect pool.kept() == 20

  expect pool.move_file(log, sorts) succeeds
  expect pool.kept() == 30 and pool.room(scratch) == 50

  pool.revoke(lease.ticket)
  expect pool.kept() == 40 and pool.room(scratch) == 60
  expect pool.group(database)?.pending == 0 and pool.group(sorts)?.pending == 0
  pool.abort_lease(lease)
}

test "a lease is refunded what a plain commit covered, and revoking it afterward changes nothing" {
  var pool = Pool.new(100)
  plain = must_prepare(edit pool, log, 0, 6)
  lease = must_prepare(edit pool, log, 4, 10).into_lease()
  ticket = lease.ticket
  expect must_commit(edit pool, plain) == Receipt { added: 6, surplus: 0 }
  expect pool.commit_lease(lease) == Receipt { added: 4, surplus: 2 }

  for _ in 0..2 { pool.revoke(ticket) }
  expect "{pool.report()}" == """
    pool of 100: 10 charged, 0 pending, 90 free, 2 surplus returned
    file 7: 0..10
    """
}

test "a hole makes a lease stale only if it takes a page that was skipped" {
  var pool = Pool.new(100)
  first = pool.prepare(log, range(0, 8), page => page is 2 | 3).into_lease()
  second = pool.prepare(log, range(0, 8), page => page is 2 | 3).into_lease() catch e {
    panic("{e}")
  }

  expect first.ticket.counted == 6 and second.ticket.counted == 6

  pool.punch_hole(log, range(4, 8))
  expect pool.commit_lease(first) returns Receipt { added: 6, surplus: 0 }
  expect pool.punch_hole(log, range(3, 4)) == 0
  expect pool.commit_lease(second) fails Stale { file: log, range: range(0, 8) }
  expect "{pool.report()}" == """
    pool of 100: 6 charged, 0 pending, 94 free, 0 surplus returned
    file 7: 0..2 4..8
    """
}

test "another pool's ticket passes for a revoked one, where the pool can't tell" {
  var pool = Pool.new(100), other = Pool.new(100)
  pool.abort(must_prepare(edit pool, log, 0, 4))
  theirs = must_prepare(edit other, log, 0, 4).into_lease()
  pool.revoke(theirs.ticket)
  expect pool.free() == 100 and other.pending == 4
  expect other.commit_lease(theirs) == Receipt { added: 4, surplus: 0 }
}
