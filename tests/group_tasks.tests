// Tasks with files in different groups share one pool, while another changes its groups or size.

import regionmap { FileId, GroupId, Limits, Pool, Reservation }
import sim
import tasks
import ./helpers { database, log, must_commit, pause, range, scratch, sorts }

shared port Memory = SharedPool { prepare, commit, delete, try_to_move, shrink_toward, report }

type SharedPool { pool: Pool }

fn SharedPool.prepare(edit self, file: FileId, page: Size) -> Reservation? {
  @pool.prepare(file, range(page, page + 1), _ => false) catch _ { return none }
}

fn SharedPool.commit(edit self, take reservation: Reservation) {
  must_commit(edit @pool, reservation)
  expect @pool.group(sorts) is some(group) and group.used() <= 2
}

fn SharedPool.delete(edit self, file: FileId) { @pool.truncate(file, 0) }

fn SharedPool.try_to_move(edit self, file: FileId, to: GroupId?) {
  @pool.move_file(file, to) catch refusal { expect refusal is :use_above_cap }
}

// Takes back as many pages as it can, down to this size.
fn SharedPool.shrink_toward(edit self, size: Size) {
  @pool.resize(size) catch refusal {
    @pool.resize(refusal.smallest) catch e { panic("{e}") }
    expect @pool.room(scratch) == 0
  }
}

fn SharedPool.report(self) -> regionmap.Report { @pool.report() }

fn small_pool() -> Pool {
  var pool = Pool.new(7)
  pool.set_limits(database, Limits { minimum: 3 })
  pool.set_limits(sorts, Limits { minimum: 0, cap: 2 })
  pool.move_file(log, database)
  pool
}

// Tries to reserve each of a file's first pages, and returns how many it got.
fn grow(file: FileId, size: Size) -> Int {
  var reserved = 0
  for page in 0..size {
    reservation = Memory.prepare(file, page) else continue
    pause()
    Memory.commit(reservation)
    reserved += 1
  }

  reserved
}

test "a log gets its minimum while a sort takes all it can and moves in and out of a group" {
  with Memory = SharedPool { pool: small_pool() } {
    reserved = simulate(only: [], () => tasks.map_index(3, task => {
      pause()
      if task == 0 { return grow(log, 3) }
      if task == 1 { return grow(scratch, 7) }
      Memory.try_to_move(scratch, sorts)
      pause()
      Memory.try_to_move(scratch, none)
      0
    }))

    expect reserved[0] == 3 and 2 <= reserved[1] <= 4
    expect Memory.report().charged == reserved.sum()
    expect Memory.report().groups.map(entry => entry.group.used()) == [3, 0]

    Memory.delete(log)
    expect Memory.report().kept == 3
  }
}

test "a log gets its minimum, and every commit succeeds, while an operator takes pages back" {
  with Memory = SharedPool { pool: small_pool() } {
    reserved = simulate(only: [], () => tasks.map_index(3, task => {
      pause()
      if task == 0 { return grow(log, 3) }
      if task == 1 { return grow(scratch, 7) }
      Memory.shrink_toward(5)
      pause()
      Memory.shrink_toward(0)
      0
    }))

    report = Memory.report()
    expect reserved[0] == 3 and report.charged == reserved.sum()
    expect report.size == report.charged
  }
}
