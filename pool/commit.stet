// The second phase of reserving: committing or aborting.

part of regionmap

// How a commit settled its reservation's count, which is the sum of the two.
pub data Receipt {
  // The pages that joined the file's map.
  added: Pages,

  // The pages that went back to the pool, because another commit had reserved them in between.
  surplus: Pages,
}

// Since the range was prepared, a truncate has cut off some of it, or a hole has taken a page that
// was reserved or resident then, or its lease has been revoked. The whole charge has been returned.
// Prepare again whatever part of the range the file still has.
pub data Stale { file: FileId, range: PageRange }

Stale is Shown {
  fn text(self) -> Text {
    "pages {@range} of file {u64(@file)} were cut after they were prepared"
  }
}

// Adds the pages that were counted to the file's map, and refunds those that are there by now.
// If it fails, it has aborted the reservation.
pub fn Pool.commit(edit self, take reservation: Reservation) -> ignorable Receipt fails Stale {
  spec file = (old reservation).file
  spec overlap =
    count_pages(page => (old self).counted(old reservation, page) and (old self).has(file, page))

  claim @pending == old @pending - (old reservation).counted
  claim if fails {
    identical(@maps, old @maps) and @surplus_returned == old @surplus_returned
  }

  // The count is settled exactly: the overlap is refunded, and the rest is charged.
  claim if succeeds {
    result.surplus == overlap
      and result.added == (old reservation).counted - overlap
      and @charged == old @charged + result.added
      and @surplus_returned == old @surplus_returned + overlap
  }

  claim if succeeds {
    every other: FileId {
      every page: Int {
        @has(other, page)
          == ((old self).has(other, page)
            or (other == file and (old self).counted(old reservation, page)))
      }
    }
  }

  // A fault anywhere in a committed range finds a page.
  claim if succeeds {
    every page in (old reservation).range.start..(old reservation).range.end {
      @has(file, page) or (old self).found_resident(old reservation, page)
    }
  }

  claim fails == (old self).is_stale(old reservation)
  claim same_holds_but((old reservation).id, old @holds, @holds)

  // It accepts any reservation that's open in this pool, and no other.
  claim before wrong_pool() { not (old self).is_open(old reservation) }
  claim (old self).is_open(old reservation)

  // It gives up only when the total surplus really won't fit in an Int.
  claim before counter_is_full() { old @surplus_returned + overlap > Int.max_value() }
  claim terminates

  hold = @close(reservation)
  if hold.is_stale { fail Stale { file: hold.file, range: hold.range } }
  if hold.counted.size == 0 { return Receipt { added: 0, surplus: 0 } }

  added = @charge(hold.file, hold.counted)
  prove hold.counted.size - added == overlap
  surplus = hold.counted.size - added
  @surplus_returned = @surplus_returned.checked_add(surplus) else counter_is_full()
  Receipt { added, surplus }
}

// Returns a reservation's whole charge to the pool.
pub fn Pool.abort(edit self, take reservation: Reservation) {
  claim @free() == (old self).free() + (old reservation).counted
  claim identical(@maps, old @maps)
  claim same_holds_but((old reservation).id, old @holds, @holds)

  // It accepts any reservation that's open in this pool, and no other.
  claim before wrong_pool() { not (old self).is_open(old reservation) }
  claim (old self).is_open(old reservation)
  claim never panics except [wrong_pool]
  claim terminates

  _ = @close(reservation)
}

// Finishes a reservation, and frees the pages that were set aside for it.
fn Pool.close(edit self, take reservation: Reservation) -> Hold {
  claim @charged == old @charged and @pending == old @pending - result.counted.size

  // The file has room for those pages again, which is why groups never make a commit fail.
  claim @groups.can_take(result.file, result.counted.size, @free())

  Reservation { id, file, range, counted } = take reservation
  is_ours = @holds.get(id) is some(found)
    and found.file == file
    and found.range == range
    and found.counted.size == counted
  if not is_ours { wrong_pool() }

  hold = @holds.swap_remove(id) else wrong_pool()
  @pending -= counted
  @groups.add_use(file, pending: -counted)
  hold
}

// Adds pages to the file's map, and returns how many of them weren't there yet.
fn Pool.charge(edit self, file: FileId, counted: PageSet) -> Pages {
  proved require counted.size > 0 and @groups.can_take(file, counted.size, @free())
  claim result
    == counted.size - count_pages(page => (old self).has(file, page) and counted.has(page))
  claim result <= counted.size and @charged == old @charged + result
  claim every other: FileId {
    every page: Int {
      @has(other, page) == ((old self).has(other, page) or (other == file and counted.has(page)))
    }
  }

  edit map = @maps.get_or_insert(file, PageSet.new())
  size_before = map.size
  map.add_all(counted)
  added = map.size - size_before
  @charged += added
  @groups.add_use(file, charged: added)
  added
}
