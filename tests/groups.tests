// Groups of files, through the calls that a user has.

import regionmap { Exhausted, FileId, GroupId, GroupRefusal, Limits, PageRange, Pages, Pool }

const database = GroupId(1)
const sorts = GroupId(2)
const scratch = FileId(9)

fn range(start: Pages, end: Pages) -> PageRange { PageRange { start, end } }

fn reserve(edit pool: Pool, file: FileId, start: Pages, end: Pages) {
  reservation = pool.prepare(file, range(start, end), _ => false)
  pool.commit(reservation)
}

fn new_pool() -> Pool {
  var pool = Pool.new(100)
  pool.set_limits(database, Limits { minimum: 30, cap: 50 })
  pool
}

test "a group's minimum is kept from other files until the group is removed" {
  var pool = new_pool()
  expect pool.free() == 100 and pool.kept() == 30 and pool.room(scratch) == 70
  expect reserve(edit pool, scratch, 0, 71) fails Exhausted { free: 70 }
  reserve(edit pool, scratch, 0, 70)

  pool.remove_group(database)
  expect pool.group(database) is none and pool.kept() == 0 and pool.room(scratch) == 30
  expect pool.remove_group(database) fails :unknown_group
}

test "minimums can take up all the free pages, and no more" {
  var pool = new_pool()
  reserve(edit pool, scratch, 0, 50)
  expect pool.set_limits(sorts, Limits { minimum: each(21, Int.max_value()) }) fails :too_few_free
  expect pool.set_limits(sorts, Limits { minimum: 21, cap: 20 }) fails :minimum_above_cap
  expect pool.group(sorts) is none and pool.kept() == 30

  pool.set_limits(sorts, Limits { minimum: 20, cap: 1000 })
  expect pool.kept() == 50 and pool.room(scratch) == 0
  pool.set_limits(database, Limits { minimum: 5 })
  expect pool.kept() == 25 and pool.group(database)?.limits == Limits { minimum: 5, cap: none }
}

test "each refusal says its reason" {
  expect GroupRefusal.all.map(refusal => "{refusal}") == [
    "there's no such group",
    "the minimum is above the cap",
    "more pages would be kept than are free",
  ]
}
