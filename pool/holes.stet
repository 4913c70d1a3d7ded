// Giving pages back, by punching a hole or truncating a file.

part of regionmap

// Gives back the file's reserved pages that lie in the hole, and returns how many there were. Call
// it even if the hole has only resident pages, since an open reservation may be relying on them.
pub fn Pool.punch_hole(edit self, file: FileId, hole: PageRange) -> ignorable Pages {
  claim result == count_pages(page => hole.has(page) and (old self).has(file, page))
  claim @free() == (old self).free() + result and @pending == old @pending
  claim every other: FileId {
    every page: Int {
      @has(other, page) == ((old self).has(other, page) and not (other == file and hole.has(page)))
    }
  }

  // An open reservation goes stale just if the hole has a page that it skipped.
  claim only_went_stale(old @holds, @holds, hold => {
    hold.file == file
      and any page in hole.start..hole.end { hold.range.has(page) and not hold.counted.has(page) }
  })

  claim terminates

  for _, edit hold in @holds {
    if hold.file == file and hold.relies_on_any(hole) { hold.is_stale = true }
  }

  @release(file, hole)
}

// Gives back the file's reserved pages from `new_size` on, and returns how many there were. Each
// open reservation with a page there goes stale, so a truncate to 0 is enough to delete a file.
pub fn Pool.truncate(edit self, file: FileId, new_size: Pages) -> ignorable Pages {
  claim result == count_pages(page => page >= new_size and (old self).has(file, page))
  claim @free() == (old self).free() + result and @pending == old @pending
  claim every other: FileId {
    every page: Int {
      @has(other, page)
        == ((old self).has(other, page) and not (other == file and page >= new_size))
    }
  }

  // An open reservation goes stale just if its range has a page at or past the new size.
  claim only_went_stale(old @holds, @holds, hold => {
    hold.file == file and any page in hold.range.start..hold.range.end { page >= new_size }
  })

  claim terminates

  tail = PageRange { start: new_size, end: Int.max_value() }
  for _, edit hold in @holds {
    if hold.file == file and hold.range.overlap(tail).size() > 0 { hold.is_stale = true }
  }

  @release(file, tail)
}

// Takes a range out of the file's map, and returns how many pages left it. The open reservations
// that rely on those pages have to be stale by now.
fn Pool.release(edit self, file: FileId, range: PageRange) -> Pages {
  proved require every _, hold in @holds {
    hold.is_stale or hold.file != file or not hold.relies_on_any(range)
  }

  claim result == count_pages(page => range.has(page) and (old self).has(file, page))
  claim @charged == old @charged - result
  claim every other: FileId {
    every page: Int {
      @has(other, page) == ((old self).has(other, page) and not (other == file and range.has(page)))
    }
  }

  edit map = @maps.get(file) else return 0
  size_before = map.size
  map.remove(range)
  released = size_before - map.size
  if map.size == 0 { @maps.swap_remove(file) }

  @charged -= released
  @groups.add_use(file, charged: -released)
  released
}

// Whether the hole has a page that prepare skipped, because it was reserved or resident.
fn Hold.relies_on_any(self, hole: PageRange) -> Bool {
  claim result == any page in hole.start..hole.end { @range.has(page) and not @counted.has(page) }

  @counted.first_gap(@range.overlap(hole)) is not none
}

// The open reservations that pass the test go stale, and nothing else about any of them changes.
spec fn only_went_stale(
  before: Map<Int, Hold>,
  after: Map<Int, Hold>,
  is_spoiled: fn(Hold) -> Bool,
) -> Bool {
  every id, hold in before {
    after.get(id) is some(now)
      and identical(now, Hold { ..hold, is_stale: now.is_stale })
      and now.is_stale == (hold.is_stale or is_spoiled(hold))
  }
}
