import sim
import tasks
import ./tests/helpers { heap, index, log, must_commit, must_prepare, range, reserve }

// The charged, pending and free counts.
fn Pool.counts(self) -> (Int, Int, Int) { (@charged, @pending, @free()) }

test "prepare sets pages aside, and commit adds them to the map" {
  var pool = Pool.new(10)
  reservation = must_prepare(edit pool, heap, 2, 6)
  expect reservation.counted == 4
  expect pool.counts() == (0, 4, 6) and pool.ranges(heap) == []

  expect pool.commit(reservation) == Receipt { added: 4, surplus: 0 }
  expect pool.counts() == (4, 0, 6) and pool.ranges(heap) == [range(2, 6)]
}

test "abort returns the charge" {
  var pool = Pool.new(10)
  reservation = must_prepare(edit pool, heap, 2, 6)
  pool.abort(reservation)
  expect pool.counts() == (0, 0, 10) and pool.ranges(heap) == []
}

test "only the pages that this file hasn't reserved are counted" {
  var pool = Pool.new(20)
  reserve(edit pool, heap, 2, 4)
  reserve(edit pool, heap, 6, 8)
  expect reserve(edit pool, heap, 0, 10) == Receipt { added: 6, surplus: 0 }
  expect reserve(edit pool, index, 0, 10) == Receipt { added: 10, surplus: 0 }
  expect pool.ranges(heap) == [range(0, 10)] and pool.counts() == (20, 0, 0)
}

test "what another commit covered in between is refunded" {
  var pool = Pool.new(12)
  first = must_prepare(edit pool, heap, 0, 6)
  second = must_prepare(edit pool, heap, 4, 10)
  expect pool.counts() == (0, 12, 0)

  expect must_commit(edit pool, second) == Receipt { added: 6, surplus: 0 }
  expect pool.commit(first) == Receipt { added: 4, surplus: 2 }
  expect pool.ranges(heap) == [range(0, 10)] and pool.counts() == (10, 0, 2)
}

test "an abort doesn't take pages from a reservation that overlaps it" {
  var pool = Pool.new(12)
  first = must_prepare(edit pool, heap, 0, 6)
  second = must_prepare(edit pool, heap, 4, 10)
  pool.abort(first)
  expect pool.commit(second) == Receipt { added: 6, surplus: 0 }
  expect pool.ranges(heap) == [range(4, 10)] and pool.counts() == (6, 0, 6)
}

test "a resident page is neither charged nor added to the map" {
  var pool = Pool.new(3)
  reservation = pool.prepare(heap, range(0, 7), page => page is 0 | 3 | 4 | 6)
  expect pool.commit(reservation) == Receipt { added: 3, surplus: 0 }
  expect pool.ranges(heap) == [range(1, 3), range(5, 6)]
}

test "a range that doesn't fit is refused, and nothing changes" {
  var pool = Pool.new(5)
  reserve(edit pool, heap, 0, 2)
  expect reserve(edit pool, heap, 0, 6) fails Exhausted {
    free: 3,
    capped_by: none,
    is_rest_kept: false,
  }

  expect reserve(edit pool, heap, 0, Int.max_value()) fails Exhausted {
    free: 3,
    capped_by: none,
    is_rest_kept: false,
  }

  expect pool.counts() == (2, 0, 3)
  expect "{Exhausted { free: 3 }}" == "the range needs more than the pool's 3 free pages"
}

test "a full pool still accepts a range that needs nothing" {
  var pool = Pool.new(2)
  reserve(edit pool, heap, 0, 2)
  expect reserve(edit pool, heap, 0, 2) == Receipt { added: 0, surplus: 0 }
  expect reserve(edit pool, index, 9, 9) == Receipt { added: 0, surplus: 0 }
}

test "a hole gives back the reserved pages inside it, in that file alone" {
  var pool = Pool.new(20)
  reserve(edit pool, heap, 0, 4)
  reserve(edit pool, heap, 6, 10)
  reserve(edit pool, index, 0, 10)
  expect pool.punch_hole(heap, range(3, 8)) == 3
  expect pool.punch_hole(heap, range(3, 8)) == 0
  expect pool.punch_hole(FileId(9), range(3, 8)) == 0
  expect pool.ranges(heap) == [range(0, 3), range(8, 10)] and pool.ranges(index) == [range(0, 10)]
  expect pool.counts() == (15, 0, 5)
}

test "a truncate gives back every page from the new size on" {
  var pool = Pool.new(20)
  reserve(edit pool, heap, 0, 10)
  reserve(edit pool, heap, Int.max_value() - 1, Int.max_value())
  expect pool.truncate(heap, 4) == 7
  expect pool.ranges(heap) == [range(0, 4)]
  expect pool.truncate(heap, 0) == 4
  expect pool.counts() == (0, 0, 20) and pool.maps.is_empty()
}

test "a commit is refused, and refunded, if a reserved page that it skipped was punched" {
  var pool = Pool.new(10)
  reserve(edit pool, heap, 0, 4)
  reservation = must_prepare(edit pool, heap, 2, 8)
  pool.punch_hole(heap, range(3, 4))
  expect pool.commit(reservation) fails Stale { file: heap, range: range(2, 8) }
  expect pool.ranges(heap) == [range(0, 3)] and pool.counts() == (3, 0, 7)
  expect reserve(edit pool, heap, 2, 8) == Receipt { added: 5, surplus: 0 }
}

test "a commit is refused if a resident page that it skipped was cut off" {
  var pool = Pool.new(10)
  reservation = pool.prepare(heap, range(0, 4), page => page == 3)
  pool.truncate(heap, 3)
  expect pool.commit(reservation) fails Stale { .. }
  expect pool.counts() == (0, 0, 10)
  expect "{Stale { file: heap, range: range(0, 4) }}"
    == "pages 0..4 of file 1 were cut after they were prepared"
}

test "a hole in the pages that were counted, or elsewhere, doesn't stop a commit" {
  var pool = Pool.new(20)
  reserve(edit pool, heap, 0, 4)
  reservation = must_prepare(edit pool, heap, 2, 8)
  pool.punch_hole(heap, range(0, 2))
  pool.punch_hole(heap, range(4, Int.max_value()))
  pool.truncate(index, 0)
  expect pool.commit(reservation) == Receipt { added: 4, surplus: 0 }
  expect pool.ranges(heap) == [range(2, 8)]
}

test "a commit that follows a file's deletion is refused, and the whole charge goes back" {
  var pool = Pool.new(100)
  reservation = must_prepare(edit pool, log, 0, 40)
  expect pool.truncate(log, 0) == 0
  expect pool.counts() == (0, 40, 60)

  expect pool.commit(reservation) fails Stale { file: log, range: range(0, 40) }
  expect "{pool.report()}" == "pool of 100: 0 charged, 0 pending, 100 free, 0 surplus returned"
}

test "a truncate that takes a range's last page stops its commit from adding any" {
  var pool = Pool.new(100)
  reserve(edit pool, log, 0, 4)
  reservation = must_prepare(edit pool, log, 4, 10)
  expect pool.truncate(log, 9) == 0
  expect pool.commit(reservation) fails Stale { file: log, range: range(4, 10) }
  expect pool.ranges(log) == [range(0, 4)] and pool.free() == 96

  shorter = must_prepare(edit pool, log, 4, 9)
  expect shorter.counted == 5
  pool.commit(shorter)
  expect pool.ranges(log) == [range(0, 9)] and pool.free() == 91
}

test "a range that's prepared after a truncate commits, and the one from before stays stale" {
  var pool = Pool.new(100)
  before = must_prepare(edit pool, log, 0, 10)
  pool.truncate(log, 0)
  after = must_prepare(edit pool, log, 0, 10)
  expect must_commit(edit pool, after) == Receipt { added: 10, surplus: 0 }
  expect pool.commit(before) fails Stale { file: log, range: range(0, 10) }
  expect "{pool.report()}" == """
    pool of 100: 10 charged, 0 pending, 90 free, 0 surplus returned
    file 7: 0..10
    """
}

test "a truncate spares a range that ends by the new size, an empty range and other files" {
  var pool = Pool.new(100)
  below = must_prepare(edit pool, log, 0, 10)
  elsewhere = must_prepare(edit pool, FileId(8), 0, 20)
  empty = must_prepare(edit pool, log, 15, 15)
  pool.truncate(log, 10)
  expect must_commit(edit pool, below) == Receipt { added: 10, surplus: 0 }
  expect must_commit(edit pool, elsewhere) == Receipt { added: 20, surplus: 0 }
  expect must_commit(edit pool, empty) == Receipt { added: 0, surplus: 0 }
}

test "a truncate reaches a reservation of the last page that there is" {
  last = Int.max_value() - 1
  var pool = Pool.new(100)
  cut = must_prepare(edit pool, log, last, last + 1)
  spared = must_prepare(edit pool, heap, last, last + 1)
  pool.truncate(log, last)
  pool.truncate(heap, last + 1)
  expect must_commit(edit pool, spared) == Receipt { added: 1, surplus: 0 }
  expect pool.commit(cut) fails Stale { .. }
}

test "a hole in the pages that were counted doesn't stop a commit, however far it reaches" {
  var pool = Pool.new(100)
  reservation = must_prepare(edit pool, log, 0, 10)
  expect pool.punch_hole(log, range(3, each(5, Int.max_value()))) == 0
  expect pool.commit(reservation) == Receipt { added: 10, surplus: 0 }
}

test "a truncated file's reservation keeps its charge until it's finished" {
  var pool = Pool.new(10)
  stale = must_prepare(edit pool, log, 0, 10)
  pool.truncate(log, 0)
  expect reserve(edit pool, FileId(8), 0, 1) fails Exhausted {
    free: 0,
    capped_by: none,
    is_rest_kept: false,
  }

  pool.abort(stale)
  next = must_prepare(edit pool, FileId(8), 0, 1)
  expect next.counted == 1
  pool.abort(next)
}

test "a report has each file's ranges, the pool's counts and the surplus so far" {
  var pool = Pool.new(30)
  reserve(edit pool, index, 0, 2)
  for start in [0, 10] {
    late = must_prepare(edit pool, heap, start, start + 4)
    early = must_prepare(edit pool, heap, start + 1, start + 5)
    must_commit(edit pool, early)
    expect pool.commit(late).surplus == 3
  }

  reserve(edit pool, FileId(3), 5, 5)
  open = must_prepare(edit pool, FileId(4), 0, 7)
  report = pool.report()
  pool.abort(open)
  expect "{report}" == """
    pool of 30: 12 charged, 7 pending, 11 free, 6 surplus returned
    file 1: 0..5 10..15
    file 2: 0..2
    """
}

test "a range has its start and not its end" {
  var pool = Pool.new(10)
  reserve(edit pool, heap, 2, 4)
  expect [-1, 1, 2, 3, 4].filter(page => pool.is_reserved(heap, page)) == [2, 3]
  expect not pool.is_reserved(index, 2)
}

data Unreadable { page: Int }

fn Pool.prepare_with_a_bad_page(edit self, bad_page: Int) {
  reservation = @prepare(heap, range(0, 5), page => {
    if page == bad_page { fail Unreadable { page } }
    false
  })

  @abort(reservation)
}

test "a lookup's failure is passed on, and nothing changes" {
  var pool = Pool.new(10)
  expect pool.prepare_with_a_bad_page(3) fails Unreadable { page: 3 }
  expect pool.counts() == (0, 0, 10)
}

fn commit_to_the_wrong_pool() {
  var pool = Pool.new(10), other = Pool.new(10)
  ours = must_prepare(edit pool, heap, 0, 2)
  theirs = must_prepare(edit other, heap, 0, 5)
  must_commit(edit pool, theirs)
  other.abort(ours)
}

test "another pool's reservation isn't taken for one with the same number" {
  sim.allow_panics(1)
  expect tasks.isolated(commit_to_the_wrong_pool) fails tasks.StopReport { reason: :panic, .. }
}

// Another pool's lease is refused whether or not this pool has a reservation with its number.
fn give_lease_to_the_wrong_pool(has_same_number: Bool, is_commit: Bool) {
  var pool = Pool.new(10), other = Pool.new(10), ours = List<Reservation>()
  if has_same_number { ours.push(must_prepare(edit pool, heap, 0, 2)) }
  theirs = must_prepare(edit other, heap, 0, 5).into_lease()
  if is_commit {
    _ = pool.commit_lease(theirs) catch _ {}
  } else {
    pool.abort_lease(theirs)
  }

  for reservation in take ours { pool.abort(reservation) }
}

test "another pool's lease isn't taken for one that was revoked, where the pool can tell" {
  sim.allow_panics(1)
  has_same_number = each(false, true)
  is_commit = each(false, true)
  expect tasks.isolated(
    () => give_lease_to_the_wrong_pool(has_same_number, is_commit)
  ) fails tasks.StopReport { reason: :panic, .. }
}

// `ours` and `theirs` are alike in all but their pool.
fn mix_up_twins(then_return_ours: Bool) -> Int {
  var pool = Pool.new(10), other = Pool.new(10)
  ours = must_prepare(edit pool, heap, 0, 2)
  must_commit(edit pool, must_prepare(edit other, heap, 0, 2))
  if then_return_ours { pool.abort(ours) } else { other.abort(ours) }
  pool.free()
}

test "another pool's reservation that's just like an open one takes its place, and pays once" {
  expect mix_up_twins(false) == 8

  sim.allow_panics(1)
  expect tasks.isolated(() => mix_up_twins(true)) fails tasks.StopReport { reason: :panic, .. }
}

test "two pools' like reservations can be swapped, and each pool then finishes its own" {
  var pool = Pool.new(10), other = Pool.new(10)
  ours = must_prepare(edit pool, heap, 0, 2)
  theirs = must_prepare(edit other, heap, 0, 2)
  expect must_commit(edit other, ours) == Receipt { added: 2, surplus: 0 }
  pool.abort(theirs)
  expect pool.counts() == (0, 0, 10) and other.counts() == (2, 0, 8)
}
