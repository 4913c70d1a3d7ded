// Several tasks share one pool, and wait between their prepare and their commit.

import regionmap { PageRange, Pages, Pool, Receipt, Reservation }
import sim
import tasks
import ./helpers { heap, pause }

shared port Memory = SharedPool { prepare, commit, punch_hole, truncate, report }

type SharedPool { pool: Pool }

fn SharedPool.prepare(edit self, range: PageRange) -> Reservation? {
  @pool.prepare(heap, range, _ => false) catch _ { return none }
}

fn SharedPool.commit(edit self, take reservation: Reservation) -> Receipt? {
  range = reservation.range
  receipt = @pool.commit(reservation) catch _ { return none }
  for page in range.start..range.end { expect @pool.is_reserved(heap, page) }
  receipt
}

fn SharedPool.punch_hole(edit self, hole: PageRange) -> Int { @pool.punch_hole(heap, hole) }

fn SharedPool.truncate(edit self, new_size: Pages) -> Int { @pool.truncate(heap, new_size) }

fn SharedPool.report(self) -> regionmap.Report { @pool.report() }

// Prepares again for as long as a hole spoils the commit, and returns how many pages were added.
fn reserve_with_retries(range: PageRange) -> Int {
  loop {
    pause()
    reservation = Memory.prepare(range) else panic("the pool has room for every task")
    pause()
    counted = reservation.counted
    receipt = Memory.commit(reservation) else continue
    expect receipt.added + receipt.surplus == counted
    return receipt.added
  }
}

test "tasks that reserve overlapping ranges pay for each page once" {
  with Memory = SharedPool { pool: Pool.new(18) } {
    added = simulate(only: [], () => {
      tasks.map([0, 2, 4], start => reserve_with_retries(PageRange { start, end: start + 6 }))
    })

    expect added.sum() == 10
    expect Memory.report().files[0].ranges == [PageRange { start: 0, end: 10 }]
    expect Memory.report().free == 8
  }
}

test "no page is lost when a hole is punched while tasks reserve" {
  with Memory = SharedPool { pool: Pool.new(18) } {
    changes = simulate(only: [], () => tasks.map_index(4, task => {
      if task < 3 {
        return reserve_with_retries(PageRange { start: 2 * task, end: 2 * task + 6 })
      }

      pause()
      pause()
      -Memory.punch_hole(PageRange { start: 3, end: 7 })
    }))

    report = Memory.report()
    expect report.charged == changes.sum() and report.free == 18 - changes.sum()
    expect report.charged == report.files[0].ranges.sum(range => range.size())
  }
}

test "a file that's deleted while tasks hold reservations of it ends up with no page" {
  with Memory = SharedPool { pool: Pool.new(18) } {
    _ = simulate(only: [], () => tasks.map_index(4, task => {
      if task == 3 {
        // The others have all prepared by now, and some of them may have committed.
        while Memory.report().free > 0 { _ = tasks.sleep(1ms) }
        pause()
        _ = Memory.truncate(0)
        return
      }

      range = PageRange { start: 6 * task, end: 6 * task + 6 }
      reservation = Memory.prepare(range) else panic("the pool has room for every task")
      pause()
      _ = Memory.commit(reservation)
    }))

    expect Memory.report().files == [] and Memory.report().free == 18
  }
}
