// Groups of files, through the calls that a user has.

import regionmap {
  Exhausted, FileId, GroupId, GroupRefusal, Limits, Pages, Pool, Receipt, Reservation, Stale,
}
import ./helpers {
  database, log, must_commit, must_prepare, pool_with_group, range, reserve, scratch, sorts,
}

// What the refusal says if the file's first pages can't be reserved.
fn refusal_text(edit pool: Pool, file: FileId, end: Pages) -> Text? {
  reserve(edit pool, file, 0, end) catch e { return "{e}" }
  none
}

// A group's charged, pending and kept pages, and its number of files.
fn counts(pool: Pool, id: GroupId) -> (Int, Int, Int, Int)? {
  pool.group(id).map(group => (group.charged, group.pending, group.kept(), group.file_count))
}

test "a group's minimum is kept from other files until the group is removed" {
  var pool = pool_with_group()
  expect pool.free() == 100 and pool.kept() == 30 and pool.room(scratch) == 70
  expect reserve(edit pool, scratch, 0, 71) fails Exhausted {
    free: 70,
    capped_by: none,
    is_rest_kept: true,
  }

  reserve(edit pool, scratch, 0, 70)

  pool.move_file(log, none)
  pool.remove_group(database)
  expect pool.group(database) is none and pool.kept() == 0 and pool.room(scratch) == 30
  expect pool.remove_group(database) fails :unknown_group
}

test "minimums can take up all the free pages, and no more" {
  var pool = pool_with_group()
  reserve(edit pool, scratch, 0, 50)
  expect pool.set_limits(sorts, Limits { minimum: each(21, Int.max_value()) }) fails :too_few_free
  expect pool.set_limits(sorts, Limits { minimum: 21, cap: 20 }) fails :minimum_above_cap
  expect pool.group(sorts) is none and pool.kept() == 30

  pool.set_limits(sorts, Limits { minimum: 20, cap: 1000 })
  expect pool.kept() == 50 and pool.room(scratch) == 0
  pool.set_limits(database, Limits { minimum: 5 })
  expect pool.kept() == 25 and pool.group(database)?.limits == Limits { minimum: 5, cap: none }
}

test "a group gets its minimum after another file has taken all that it can" {
  var pool = pool_with_group()
  expect pool.room(log) == 50 and pool.room(scratch) == 70
  expect reserve(edit pool, scratch, 0, 71) fails Exhausted {
    free: 70,
    capped_by: none,
    is_rest_kept: true,
  }

  reserve(edit pool, scratch, 0, 70)
  expect reserve(edit pool, log, 0, 31) fails Exhausted {
    free: 30,
    capped_by: none,
    is_rest_kept: false,
  }

  reserve(edit pool, log, 0, 30)
  expect counts(pool, database) == (30, 0, 0, 1) and pool.free() == 0
}

test "a group's files share its cap, and a report lists them" {
  var pool = pool_with_group()
  pool.move_file(FileId(8), database)
  pool.set_limits(sorts, Limits { minimum: 10 })
  reserve(edit pool, log, 0, 20)
  first = must_prepare(edit pool, FileId(8), 0, 25)
  expect reserve(edit pool, log, 20, 26) fails Exhausted {
    free: 5,
    capped_by: some(database),
    is_rest_kept: false,
  }

  second = pool.prepare(log, range(20, 26), page => page == 22) catch e { panic("{e}") }
  expect second.counted == 5
  expect "{pool.report()}" == """
    pool of 100: 20 charged, 30 pending, 50 free (10 kept), 0 surplus returned
    group 1: 20 charged, 30 pending, 0 kept, minimum 30, cap 50, files 7 8
    group 2: 0 charged, 0 pending, 10 kept, minimum 10, no cap, no files
    file 7: 0..20
    """

  pool.abort(first)
  pool.abort(second)
}

test "a report has groups and their files in order of number, even if nothing is kept" {
  var pool = Pool.new(10)
  for id in [10, 2, u64.max_value()] { pool.set_limits(GroupId(id), Limits { minimum: 0, cap: 0 }) }
  for file in [u64.max_value(), 10, 9] { pool.move_file(FileId(file), GroupId(10)) }
  pool.move_file(log, GroupId(2))
  expect "{pool.report()}" == """
    pool of 10: 0 charged, 0 pending, 10 free (0 kept), 0 surplus returned
    group 2: 0 charged, 0 pending, 0 kept, minimum 0, cap 0, files 7
    group 10: 0 charged, 0 pending, 0 kept, minimum 0, cap 0, files 9 10 18446744073709551615
    group 18446744073709551615: 0 charged, 0 pending, 0 kept, minimum 0, cap 0, no files
    """
}

test "a refusal names the group if its cap sets the room, even in a tie" {
  var pool = pool_with_group()
  reserve(edit pool, scratch, 0, 50)
  expect reserve(edit pool, log, 0, 51) fails Exhausted {
    free: 50,
    capped_by: some(database),
    is_rest_kept: false,
  }

  reserve(edit pool, scratch, 50, 51)
  expect reserve(edit pool, log, 0, 51) fails Exhausted {
    free: 49,
    capped_by: none,
    is_rest_kept: false,
  }
}

test "a refusal mentions kept pages only if they're kept for other groups" {
  var pool = pool_with_group()
  expect refusal_text(edit pool, scratch, 71)
    == "the range needs more than the 70 free pages not kept for other groups"

  reserve(edit pool, scratch, 0, 60)
  expect refusal_text(edit pool, log, 41) == "the range needs more than the pool's 40 free pages"
}

test "a refusal mentions another group's kept pages, unless the file's own cap sets the room" {
  var pool = pool_with_group()
  pool.set_limits(sorts, Limits { minimum: 50 })
  expect refusal_text(edit pool, log, 51)
    == "the range needs more than the 50 pages left under group 1's cap"

  pool.set_limits(sorts, Limits { minimum: 69 })
  expect refusal_text(edit pool, log, 32)
    == "the range needs more than the 31 free pages not kept for other groups"
  expect refusal_text(edit pool, scratch, 2)
    == "the range needs more than the 1 free page not kept for other groups"

  reserve(edit pool, scratch, 0, 1)
  expect refusal_text(edit pool, scratch, 2)
    == "the range needs more than the 0 free pages not kept for other groups"
}

test "a surplus and a hole are kept again while the group is below its minimum" {
  var pool = pool_with_group(), open = List<Reservation>()
  for _ in 0..2 { open.push(must_prepare(edit pool, log, 0, 20)) }
  open.push(must_prepare(edit pool, scratch, 0, 60))
  expect pool.free() == 0

  var surpluses = List<Int>()
  for reservation in take open { surpluses.push(must_commit(edit pool, reservation).surplus) }

  expect surpluses == [0, 20, 0]
  expect (pool.free(), pool.kept(), pool.room(log), pool.room(scratch)) == (20, 10, 20, 10)
  pool.punch_hole(log, range(0, 5))
  expect (pool.free(), pool.kept(), pool.room(scratch)) == (25, 15, 10)
}

test "a stale reservation counts toward its group's use until it's finished" {
  var pool = pool_with_group()
  reservation = must_prepare(edit pool, log, 0, 50)
  pool.truncate(log, 0)
  expect pool.room(log) == 0
  expect pool.commit(reservation) fails Stale { .. }
  expect pool.room(log) == 50 and pool.kept() == 30 and pool.group_of(log) == database
}

test "new limits are refused for the first reason that applies" {
  var pool = pool_with_group()
  reserve(edit pool, log, 0, 40)
  reserve(edit pool, scratch, 0, 50)
  expect pool.set_limits(database, Limits { minimum: 39, cap: 38 }) fails :minimum_above_cap
  expect pool.set_limits(database, Limits { minimum: 30, cap: 39 }) fails :use_above_cap
  expect pool.set_limits(database, Limits { minimum: 51 }) fails :too_few_free
  expect pool.set_limits(sorts, Limits { minimum: Int.max_value() }) fails :too_few_free
  expect pool.group(sorts) is none
  expect pool.group(database)?.limits == Limits { minimum: 30, cap: 50 }

  pool.set_limits(database, Limits { minimum: 50, cap: 50 })
  expect pool.kept() == 10 and pool.room(scratch) == 0
}

test "a file's charged and pending pages move with it, if both groups can bear that" {
  var pool = pool_with_group()
  pool.set_limits(sorts, Limits { minimum: 0 })
  reserve(edit pool, log, 0, 20)
  reservation = must_prepare(edit pool, log, 20, 30)
  reserve(edit pool, scratch, 0, 41) catch e { panic("{e}") }
  expect pool.free() == 29
  expect pool.move_file(scratch, database) fails :use_above_cap
  expect pool.move_file(log, none) fails :too_few_free
  expect pool.move_file(log, sorts) fails :too_few_free

  pool.truncate(scratch, 40)
  pool.move_file(log, sorts) catch e { panic("{e}") }
  expect counts(pool, database) == (0, 0, 30, 0) and counts(pool, sorts) == (20, 10, 0, 1)
  expect pool.commit(reservation) == Receipt { added: 10, surplus: 0 }
  expect counts(pool, sorts) == (30, 0, 0, 1)
}

test "a move in a full pool succeeds if one group needs as much less as the other needs more" {
  var pool = pool_with_group()
  pool.set_limits(sorts, Limits { minimum: 30 })
  reserve(edit pool, log, 0, 30)
  reserve(edit pool, scratch, 0, 40)
  expect pool.move_file(log, none) fails :too_few_free
  pool.move_file(log, sorts)
  expect counts(pool, database) == (0, 0, 30, 0) and counts(pool, sorts) == (30, 0, 0, 1)
}

test "putting a file where it is changes nothing, even at its group's cap" {
  var pool = pool_with_group()
  reserve(edit pool, log, 0, 50)
  pool.move_file(log, database)
  expect counts(pool, database) == (50, 0, 0, 1)
}

test "a group can only be removed once it has no file" {
  var pool = pool_with_group()
  expect pool.remove_group(database) fails :has_files
  expect pool.remove_group(GroupId(5)) fails :unknown_group
  expect pool.move_file(log, GroupId(5)) fails :unknown_group
  for _ in 0..2 { pool.move_file(log, none) }
  expect pool.kept() == 30 and pool.group_of(log) is none

  pool.remove_group(database)
  expect "{pool.report()}" == "pool of 100: 0 charged, 0 pending, 100 free, 0 surplus returned"
}

test "the largest pool can be kept for one group, and its file can still move" {
  most = Int.max_value()
  var pool = Pool.new(most)
  pool.set_limits(database, Limits { minimum: most, cap: most })
  expect pool.set_limits(sorts, Limits { minimum: each(1, most) }) fails :too_few_free
  pool.move_file(log, database)
  reserve(edit pool, log, 0, 3)
  expect pool.room(log) == most - 3 and pool.room(scratch) == 0
  expect pool.move_file(log, none) fails :too_few_free
  pool.truncate(log, 0)
  pool.move_file(log, none)
  expect pool.kept() == most
}

test "each refusal says its reason" {
  expect GroupRefusal.all.map(refusal => "{refusal}") == [
    "there's no such group",
    "the minimum is above the cap",
    "the group's use would be above its cap",
    "more pages would be kept than are free",
    "the group still has a file",
  ]

  expect "{Exhausted { free: 5, capped_by: database }}"
    == "the range needs more than the 5 pages left under group 1's cap"
}
