// Changing a pool's size while it's in use.

import regionmap { Exhausted, Limits, Pages, Pool, Receipt, Stale, TooSmall }
import ./helpers { database, log, must_commit, must_prepare, reserve, scratch, summary }

fn must_resize(edit pool: Pool, size: Pages) {
  pool.resize(size) catch e { panic("{e}") }
}

test "a full pool can grow, and the new pages are free" {
  var pool = Pool.new(100)
  reserve(edit pool, log, 0, 100)
  expect reserve(edit pool, log, 100, 120) fails Exhausted { free: 0, .. }

  pool.resize(120)
  reserve(edit pool, log, 100, 120)
  expect summary(pool.report()) == "pool of 120: 120 charged, 0 pending, 0 free, 0 surplus returned"
}

test "a shrink stops at the charged and pending pages, and the commit still succeeds" {
  var pool = Pool.new(100)
  reserve(edit pool, log, 0, 40)
  reservation = must_prepare(edit pool, scratch, 0, 20)
  expect pool.resize(59) fails TooSmall { smallest: 60 }
  expect pool.size == 100

  must_resize(edit pool, 60)
  expect pool.free() == 0
  expect pool.commit(reservation) == Receipt { added: 20, surplus: 0 }
}

test "a surplus can be given up once it's returned, and stays in the total" {
  var pool = Pool.new(100)
  first = must_prepare(edit pool, log, 0, 30)
  second = must_prepare(edit pool, log, 0, 30)
  must_resize(edit pool, 60)
  must_commit(edit pool, first)
  expect pool.commit(second) == Receipt { added: 0, surplus: 30 }

  pool.resize(30)
  expect summary(pool.report()) == "pool of 30: 30 charged, 0 pending, 0 free, 30 surplus returned"
}

test "a stale reservation holds its page until it's finished, and then any size will do" {
  var pool = Pool.new(100)
  reservation = must_prepare(edit pool, log, 0, 1)
  pool.truncate(log, 0)
  expect pool.resize(0) fails TooSmall { smallest: 1 }
  expect pool.commit(reservation) fails Stale { .. }

  pool.resize(0)
  expect reserve(edit pool, log, 0, 1) fails Exhausted { free: 0, .. }
  for _ in 0..2 {
    pool.resize(Int.max_value())
    expect pool.free() == Int.max_value()
  }
}

test "a file's room follows the size, and its group stays as it is" {
  var pool = Pool.new(100)
  pool.set_limits(database, Limits { minimum: 30, cap: 150 })
  pool.move_file(log, database)
  reserve(edit pool, log, 0, 30)
  expect pool.room(log) == 70

  pool.resize(200)
  expect pool.room(log) == 120 and pool.room(scratch) == 170
  pool.resize(50)
  expect pool.room(log) == 20 and pool.room(scratch) == 20
  expect pool.group(database)?.limits == Limits { minimum: 30, cap: 150 }
  expect pool.report().groups.map(entry => entry.files) == [[log]]
}

test "a shrink leaves the pages that are kept for a group, which then gets its minimum" {
  var pool = Pool.new(100)
  pool.set_limits(database, Limits { minimum: 30 })
  pool.move_file(log, database)
  reserve(edit pool, log, 0, 10)
  reserve(edit pool, scratch, 0, 40)
  before = pool.report()
  expect pool.resize(each(0, 50, 69)) fails TooSmall { smallest: 70 }
  expect pool.report() == before

  pool.resize(70)
  expect pool.room(scratch) == 0
  reserve(edit pool, log, 10, 30)
}

test "lowering a minimum lets the pool shrink further, even if the group has no file" {
  most = Int.max_value()
  var pool = Pool.new(most)
  pool.set_limits(database, Limits { minimum: most })
  before = pool.report()
  pool.resize(most)
  expect pool.resize(most - 1) fails TooSmall(refusal) and refusal.smallest == most
  expect pool.report() == before

  pool.set_limits(database, Limits { minimum: 5 })
  pool.resize(5)
  expect pool.free() == 5 and pool.kept() == 5
}

test "a refused shrink says how far the pool can go" {
  expect "{TooSmall { smallest: 60 }}" == "the pool can't shrink below 60 pages"
  expect "{TooSmall { smallest: 1 }}" == "the pool can't shrink below 1 page"
}

test "a refusal puts commas in a large count, and a report doesn't" {
  var pool = Pool.new(1200)
  expect reserve(edit pool, log, 0, 1201) fails Exhausted(exhausted)
    and "{exhausted}" == "the range needs more than the pool's 1,200 free pages"

  reserve(edit pool, log, 0, 1000)
  expect pool.resize(999) fails TooSmall(too_small)
    and "{too_small}" == "the pool can't shrink below 1,000 pages"
  expect "{pool.report()}" == """
    pool of 1200: 1000 charged, 0 pending, 200 free, 0 surplus returned
    file 7: 0..1000
    """
}
