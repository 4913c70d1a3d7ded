// Takes a pool of a million pages, which is 2 TiB of 2 MiB pages, through its most fragmented
// states, and then through many groups and one large one, resizing it and revoking leases on the
// way. It checks the counts at each stage, and prints how long the stage took.

import random
import regionmap { FileId, GroupId, Lease, Limits, PageRange, Pool, Reservation }

const page_count = 1 << 20
const half = page_count / 2
const heap = FileId(1)
const everything = PageRange { start: 0, end: page_count }

data WrongCount { stage: Text, charged: Int, expected: Int }

fn one_page(page: Int) -> PageRange { PageRange { start: page, end: page + 1 } }

fn reserve(edit pool: Pool, file: FileId, range: PageRange) {
  reservation = pool.prepare(file, range, _ => false)
  pool.commit(reservation)
}

// Prepares a reservation for each of the file's first pages, and cuts them off one at a time.
fn truncate_under_reservations(edit pool: Pool, count: Size) {
  var open = List<Reservation>()
  for page in 0..count {
    open.push(pool.prepare(heap, one_page(page), _ => false) catch e { panic("{e}") })
  }

  for new_size in reverse 0..count { pool.truncate(heap, new_size) }
  for reservation in take open {
    _ = pool.commit(reservation) catch _ {}
  }
}

// Prepares, aborts, commits, punches and truncates, and leaves each file with one page.
fn use_each_file(edit pool: Pool) {
  for n in 0..half {
    file = FileId(u64(n))
    pool.truncate(file, 0)
    pool.abort(pool.prepare(file, one_page(0), _ => false))
    reserve(edit pool, file, PageRange { start: 0, end: 2 })
    pool.punch_hole(file, one_page(0))
  }
}

// A million times over, grows the pool to the largest size, is refused a size of 0, and shrinks it
// as far as it goes. Each file has a reservation open meanwhile.
fn resize_under_reservations(edit pool: Pool) {
  var open = List<Reservation>()
  for n in 0..half {
    open.push(pool.prepare(FileId(u64(n)), one_page(0), _ => false) catch e { panic("{e}") })
  }

  for _ in 0..1_000_000 {
    pool.resize(Int.max_value()) catch e { panic("{e}") }
    pool.resize(0) catch refusal {
      pool.resize(refusal.smallest) catch e { panic("{e}") }
    }
  }

  for reservation in take open { pool.abort(reservation) }
}

// Opens a lease on each file at once and revokes them all, four times over.
fn revoke_leases(edit pool: Pool) {
  for _ in 0..4 {
    var open = List<Lease>()
    for n in 0..half {
      reservation = pool.prepare(FileId(u64(n)), one_page(0), _ => false) catch e { panic("{e}") }
      open.push(reservation.into_lease())
    }

    for lease in open { pool.revoke(lease.ticket) }
    for lease in take open { pool.abort_lease(lease) }
  }
}

// Deals the files out to this many groups, and removes the other groups.
fn regroup(edit pool: Pool, group_count: Int) {
  for n in 0..group_count {
    pool.set_limits(GroupId(u64(n)), Limits { minimum: 2, cap: page_count })
  }

  for n in 0..half {
    pool.move_file(FileId(u64(n)), GroupId(u64(n % group_count)))
  }

  for entry in pool.report().groups {
    if entry.files.is_empty() { pool.remove_group(entry.id) }
  }
}

fn run_stage<E>(edit pool: Pool, stage: Str, expected: Int, work: fn(edit Pool) fails E) {
  started = Clock.monotonic()
  work(edit pool)
  Console.print("{stage}: {(Clock.monotonic() - started).ms()} ms")

  report = pool.report()
  grouped = report.groups.sum(entry => entry.group.charged)
  if not report.groups.is_empty() and grouped != expected {
    fail WrongCount { stage, charged: grouped, expected }
  }

  listed = report.files.sum(file => file.ranges.sum(range => range.size()))
  if pool.charged != expected or listed != expected or pool.free() != page_count - expected {
    fail WrongCount { stage, charged: pool.charged, expected }
  }
}

fn main() {
  var memory = Pool.new(page_count), rng = random.new(1)
  var even_pages = List.filled_by(half, n => 2 * n)
  rng.shuffle(edit even_pages)

  run_stage(edit memory, "reserve each even page, in random order", half, (edit pool) => {
    for page in even_pages { reserve(edit pool, heap, one_page(page)) }
  })

  run_stage(edit memory, "fill every gap with one commit", page_count, (edit pool) => {
    reserve(edit pool, heap, everything)
  })

  run_stage(edit memory, "punch each even page, in random order", half, (edit pool) => {
    for page in even_pages { pool.punch_hole(heap, one_page(page)) }
  })

  run_stage(edit memory, "truncate to nothing", 0, (edit pool) => { pool.truncate(heap, 0) })

  run_stage(edit memory, "truncate under 10,000 open reservations", 0, (edit pool) => {
    truncate_under_reservations(edit pool, 10_000)
  })

  run_stage(edit memory, "reserve around each odd page, resident", half, (edit pool) => {
    reservation = pool.prepare(heap, everything, page => page % 2 == 1)
    pool.commit(reservation)
  })

  run_stage(edit memory, "give the rest to a file each", page_count, (edit pool) => {
    for n in 0..half { reserve(edit pool, FileId(u64(n + 2)), one_page(n)) }
  })

  memory = Pool.new(page_count)
  run_stage(edit memory, "use half a million files, in no group", half, use_each_file)
  run_stage(edit memory, "revoke two million leases", half, revoke_leases)
  run_stage(edit memory, "use the files again", half, use_each_file)
  for count in [half / 2, 5000, 1] {
    groups = count.with_noun("group")
    run_stage(edit memory, "move them to {groups}", half, (edit pool) => regroup(edit pool, count))
    run_stage(edit memory, "use them in {groups}", half, use_each_file)
    run_stage(edit memory, "resize under a reservation each", half, resize_under_reservations)
  }
}
