// The second phase of reserving: committing or aborting.

part of regionmap

// How a commit settled its reservation's count, which is the sum of the two.
pub data Receipt {
  // The pages that joined the file's map.
  added: Pages,

  // The pages that went back to the pool, because another commit had reserved them in between.
  surplus: Pages,
}

// Since the range was prepared, a truncate has cut off some of it, or a hole has taken a page that
// was reserved or resident then, or its lease has been revoked. The whole charge has been returned.
// Prepare again whatever part of the range the file still has.
pub data Stale { file: FileId, range: PageRange }

Stale is Shown {
  fn text(self) -> Text {
    "pages {@range} of file {u64(@file)} were cut after they were prepared"
  }
}

// Adds the pages that were counted to the file's map, and refunds those that are there by now.
// If it fails, it has aborted the reservation.
pub fn Pool.commit(edit self, take reservation: Reservation) -> ignorable Receipt fails Stale {
  spec ticket = (old reservation).ticket()

  claim if (old self).is_stale(old reservation) {
    fails and is_abort_step(ticket, old self, self)
  } else {
    succeeds and is_commit_step(ticket, result, old self, self)
  }

  // It accepts any reservation that's open in this pool, and no other.
  claim before wrong_pool() { not (old self).is_open(old reservation) }
  claim (old self).is_open(old reservation)
  claim before counter_is_full() { (old self).would_overflow(ticket) }
  claim terminates

  @commit_ticket(reservation.into_ticket())
}

// Returns a reservation's whole charge to the pool.
pub fn Pool.abort(edit self, take reservation: Reservation) {
  claim is_abort_step((old reservation).ticket(), old self, self)

  // It accepts any reservation that's open in this pool, and no other.
  claim before wrong_pool() { not (old self).is_open(old reservation) }
  claim (old self).is_open(old reservation)
  claim never panics except [wrong_pool]
  claim terminates

  _ = @close(reservation.into_ticket())
}

// Does the work of `commit` and `commit_lease`.
fn Pool.commit_ticket(edit self, ticket: Ticket) -> Receipt fails Stale {
  hold = @close(ticket)
  if hold.is_stale { fail Stale { file: hold.file, range: hold.range } }
  if hold.counted.size == 0 { return Receipt { added: 0, surplus: 0 } }

  added = @charge(hold.file, hold.counted)
  prove hold.counted.size - added == (old self).overlap(hold)
  surplus = hold.counted.size - added
  @surplus_returned = @surplus_returned.checked_add(surplus) else counter_is_full()
  Receipt { added, surplus }
}

// Finishes a reservation, and frees the pages that were set aside for it.
fn Pool.close(edit self, ticket: Ticket) -> Hold {
  claim @charged == old @charged and @pending == old @pending - result.counted.size

  // The file has room for those pages again, which is why groups never make a commit fail.
  claim @groups.can_take(result.file, result.counted.size, @free())

  Ticket { id, file, range, counted } = ticket
  is_ours = @holds.get(id) is some(found)
    and found.file == file
    and found.range == range
    and found.counted.size == counted
  if not is_ours { wrong_pool() }

  hold = @holds.swap_remove(id) else wrong_pool()
  @pending -= counted
  @groups.add_use(file, pending: -counted)
  hold
}

// Adds pages to the file's map, and returns how many of them weren't there yet.
fn Pool.charge(edit self, file: FileId, counted: PageSet) -> Pages {
  proved require counted.size > 0 and @groups.can_take(file, counted.size, @free())
  claim result
    == counted.size - count_pages(page => (old self).has(file, page) and counted.has(page))
  claim result <= counted.size and @charged == old @charged + result
  claim every other: FileId {
    every page: Int {
      @has(other, page) == ((old self).has(other, page) or (other == file and counted.has(page)))
    }
  }

  edit map = @maps.get_or_insert(file, PageSet.new())
  size_before = map.size
  map.add_all(counted)
  added = map.size - size_before
  @charged += added
  @groups.add_use(file, charged: added)
  added
}

// These definitions say what a commit and an abort do, for plain reservations and leases alike.
// They're never compiled.

// Whether a commit of the ticket leads from one state to the other, with this receipt.
spec fn is_commit_step(ticket: Ticket, receipt: Receipt, before: Pool, after: Pool) -> Bool {
  hold = before.holds.get(ticket.id) else return false
  overlap = before.overlap(hold)

  // The overlap is refunded, and the rest is charged.
  is_settled_exactly = receipt.surplus == overlap
    and receipt.added == ticket.counted - overlap
    and after.charged == before.charged + receipt.added
    and after.surplus_returned == before.surplus_returned + overlap

  adds_just_the_counted_pages = every file: FileId {
    every page: Int {
      after.has(file, page)
        == (before.has(file, page) or (file == ticket.file and hold.counted.has(page)))
    }
  }

  // A fault anywhere in a committed range finds a page.
  covers_the_range = every page in ticket.range.start..ticket.range.end {
    after.has(ticket.file, page) or hold.answers.get(page) == true
  }

  ends_only(ticket, before, after)
    and is_settled_exactly
    and adds_just_the_counted_pages
    and covers_the_range
}

// Whether an abort of the ticket leads from one state to the other. Its whole charge is free again,
// and none of that counts as surplus.
spec fn is_abort_step(ticket: Ticket, before: Pool, after: Pool) -> Bool {
  ends_only(ticket, before, after)
    and after.free() == before.free() + ticket.counted
    and identical(after.maps, before.maps)
    and after.surplus_returned == before.surplus_returned
}

// The ticket's pages are no longer pending, and every other reservation is left as it was.
spec fn ends_only(ticket: Ticket, before: Pool, after: Pool) -> Bool {
  after.pending == before.pending - ticket.counted
    and same_holds_but(ticket.id, before.holds, after.holds)
}

// How many of the pages that a reservation counted are in its file's map by now.
spec fn Pool.overlap(self, hold: Hold) -> Int {
  count_pages(page => hold.counted.has(page) and @has(hold.file, page))
}

// Whether committing the ticket would take the total surplus past the largest Int.
spec fn Pool.would_overflow(self, ticket: Ticket) -> Bool {
  @holds.get(ticket.id) is some(hold) and @surplus_returned + @overlap(hold) > Int.max_value()
}
