// A database's buffer pool, which reserves huge pages before it maps a part of a file.

import regionmap { Exhausted, FileId, PageRange, Pool }

const orders = FileId(1)
const orders_index = FileId(2)

data MapFailed {}

// Stands in for the system call, which may fail after the pages have been set aside.
fn map_memory(file: FileId) {
  if file == orders_index { fail MapFailed {} }
}

// The usual shape of a caller: prepare, do the work that may fail, and then commit or abort.
fn map_range(edit pool: Pool, file: FileId, range: PageRange, resident: Set<Int>) {
  reservation = pool.prepare(file, range, page => resident.has(page))
  map_memory(file) catch e {
    pool.abort(reservation)
    fail e
  }

  receipt = pool.commit(reservation)
  Console.print("mapped {range}, which took {receipt.added} pages")
}

// Two callers prepare ranges that overlap, and the one that commits second gets a refund.
fn map_side_by_side(edit pool: Pool, early: PageRange, late: PageRange) {
  slow = pool.prepare(orders, early, _ => false)
  map_range(edit pool, orders, late, Set()) catch e {
    pool.abort(slow)
    fail e
  }

  counted = slow.counted
  receipt = pool.commit(slow)
  Console.print("mapped {early}, and {receipt.surplus} of its {counted} pages were refunded")
}

fn main() {
  var pool = Pool.new(32)

  // Pages 2 and 3 are in memory already, so they need no reservation.
  map_range(edit pool, orders, PageRange { start: 0, end: 8 }, Set.of([2, 3]))
  map_side_by_side(edit pool, PageRange { start: 8, end: 14 }, PageRange { start: 12, end: 20 })

  map_range(edit pool, orders_index, PageRange { start: 0, end: 4 }, Set()) catch MapFailed(_) {
    Console.print("the index couldn't be mapped, and {pool.free()} pages are still free")
  }

  map_range(edit pool, orders, PageRange { start: 20, end: 100 }, Set()) catch Exhausted(e) {
    Console.print("refused: {e}")
  }

  Console.print("a hole gave back {pool.punch_hole(orders, PageRange { start: 9, end: 11 })} pages")
  Console.print("a truncate gave back {pool.truncate(orders, 16)} pages")
  Console.print("{pool.report()}")
}
