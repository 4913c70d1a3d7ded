// Keeps a map of reserved huge pages for each file, and charges them to one shared pool.
//
// Reserving takes two phases. `prepare` counts the pages that a range still needs and sets that
// many aside, and then `commit` adds them to the file's map, or `abort` gives them back.

pub module

import ./pages { PageSet }

pub type Pages = pages.Pages
pub type PageRange = pages.PageRange

// The caller's own number for a file, such as its inode. A file needs no setting up.
pub type FileId = distinct u64

// It's unique because a copy would promise the same pages a second time.
pub unique type Pool {
  pub readonly size: Pages,

  // The pages in all the files' maps.
  pub readonly charged: Pages = 0,

  // The pages set aside for reservations that haven't been committed or aborted yet.
  pub readonly pending: Pages = 0,

  // The total that commits have ever refunded because they overlapped.
  pub readonly surplus_returned: Pages = 0,

  maps: Map<FileId, PageSet> = Map(),
  holds: Map<Int, Hold> = Map(),
  next_id: Int = 0,
}

// A prepared range, which has to be passed to `commit` or `abort` on the pool that prepared it.
pub unique type Reservation {
  id: Int,
  pub readonly file: FileId,
  pub readonly range: PageRange,

  // How many of the range's pages were neither reserved nor resident.
  pub readonly counted: Pages,
} must finish

// The pool's record of an open reservation. It has the very pages that were counted, and not just
// their number, so that a commit can't add a page that wasn't paid for.
type Hold { file: FileId, range: PageRange, counted: PageSet, is_stale: Bool = false }

// How a commit settled its reservation's count, which is the sum of the two.
pub data Receipt {
  // The pages that joined the file's map.
  added: Pages,

  // The pages that went back to the pool, because another commit had reserved them in between.
  surplus: Pages,
}

// The state of a pool at one moment.
pub data Report {
  size: Pages,
  charged: Pages,
  pending: Pages,
  free: Pages,
  surplus_returned: Pages,

  // Each file that has a reserved page, in order of id.
  files: List<FileReport>,
}

pub data FileReport { file: FileId, ranges: List<PageRange> }

Report is Shown {
  fn text(self) -> Text {
    var text = "pool of {@size}: {@charged} charged, {@pending} pending, {@free} free"
    text.add(", {@surplus_returned} surplus returned")
    for entry in @files {
      text.add("\nfile {u64(entry.file)}:")
      for range in entry.ranges { text.add(" {range}") }
    }

    text
  }
}

// The range needs more pages than the pool has free.
pub data Exhausted { free: Pages }

Exhausted is Shown {
  fn text(self) -> Text {
    "the range needs more than the pool's {@free.with_noun("free page")}"
  }
}

// Since the range was prepared, a truncate or a hole has taken a page that was reserved or resident
// then, so the charge no longer covers the range. It has been returned. Prepare the range again.
pub data Stale { file: FileId, range: PageRange }

Stale is Shown {
  fn text(self) -> Text {
    "pages {@range} of file {u64(@file)} were cut after they were prepared"
  }
}

pub fn Pool.new(size: Pages) -> Pool { Pool { size } }

// Returns how many more pages can be prepared.
pub fn Pool.free(self) -> Pages { @size - @charged - @pending }

// Returns a file's reserved ranges in ascending order, with neighbors merged.
pub fn Pool.ranges(self, file: FileId) -> List<PageRange> {
  map = @maps.get(file) else return []
  map.ranges()
}

// Whether the page is in the file's map.
pub fn Pool.is_reserved(self, file: FileId, page: Int) -> Bool {
  @maps.get(file) is some(map) and map.range_from(page) is some(range) and range.has(page)
}

pub fn Pool.report(self) -> Report {
  files = @maps.keys().sorted().map(file => FileReport { file, ranges: @ranges(file) })
  Report {
    size: @size,
    charged: @charged,
    pending: @pending,
    free: @free(),
    surplus_returned: @surplus_returned,
    files,
  }
}

// Counts the range's pages that are neither reserved nor resident, and sets that many aside.
// `is_resident` is asked only about pages of the range that aren't in the file's map. If it fails,
// or the range doesn't fit, nothing changes.
pub fn Pool.prepare<E>(
  edit self,
  file: FileId,
  range: PageRange,
  is_resident: readonly fn(Int) -> Bool fails E,
) -> Reservation fails Exhausted | E {
  counted = @needed_pages(file, range, is_resident)
  reservation = Reservation { id: @next_id, file, range, counted: counted.size }
  @pending += counted.size
  @holds[@next_id] = Hold { file, range, counted }
  @next_id += 1
  reservation
}

// Adds the pages that were counted to the file's map, and refunds those that are there by now.
// If it fails, it has aborted the reservation.
pub fn Pool.commit(edit self, take reservation: Reservation) -> ignorable Receipt fails Stale {
  hold = @close(reservation)
  if hold.is_stale { fail Stale { file: hold.file, range: hold.range } }
  if hold.counted.size == 0 { return Receipt { added: 0, surplus: 0 } }

  edit map = @maps.get_or_insert(hold.file, PageSet.new())
  size_before = map.size
  map.add_all(hold.counted)
  added = map.size - size_before
  @charged += added
  surplus = hold.counted.size - added
  @surplus_returned += surplus
  Receipt { added, surplus }
}

// Returns a reservation's whole charge to the pool.
pub fn Pool.abort(edit self, take reservation: Reservation) { _ = @close(reservation) }

// Gives back the file's reserved pages that lie in the hole, and returns how many there were. Call
// it whenever you drop resident pages too, since an open reservation may be relying on them.
pub fn Pool.punch_hole(edit self, file: FileId, hole: PageRange) -> ignorable Pages {
  for _, edit hold in @holds {
    if hold.file == file and hold.relies_on_any(hole) { hold.is_stale = true }
  }

  edit map = @maps.get(file) else return 0
  size_before = map.size
  map.remove(hole)
  released = size_before - map.size
  if map.size == 0 { @maps.swap_remove(file) }
  @charged -= released
  released
}

// Gives back the file's reserved pages from `new_size` on, and returns how many there were. To
// delete a file, truncate it to 0.
pub fn Pool.truncate(edit self, file: FileId, new_size: Pages) -> ignorable Pages {
  @punch_hole(file, PageRange { start: new_size, end: Int.max_value() })
}

// Whether the hole has a page that prepare skipped, because it was reserved or resident.
fn Hold.relies_on_any(self, hole: PageRange) -> Bool {
  @counted.first_gap(@range.overlap(hole)) is not none
}

// Finishes a reservation, and frees the pages that were set aside for it.
fn Pool.close(edit self, take reservation: Reservation) -> Hold {
  Reservation { id, file, range, counted } = take reservation
  is_ours = @holds.get(id) is some(found)
    and found.file == file
    and found.range == range
    and found.counted.size == counted
  if not is_ours {
    panic("a reservation has to go back to the pool that prepared it")
  }

  hold = @holds.swap_remove(id) else panic("the hold was just found")
  @pending -= counted
  hold
}

// Returns the range's pages that are neither reserved nor resident. It gives up at the first one
// that doesn't fit, so that a vast range is refused without a lookup for each of its pages.
fn Pool.needed_pages<E>(
  self,
  file: FileId,
  range: PageRange,
  is_resident: readonly fn(Int) -> Bool fails E,
) -> PageSet fails Exhausted | E {
  var needed = PageSet.new(), rest = range
  while @first_gap(file, rest) is some(gap) {
    var run_start = gap.start
    for page in gap.start..gap.end {
      if is_resident(page) {
        needed.add(PageRange { start: run_start, end: page })
        run_start = page + 1
      } else if page - run_start >= @free() - needed.size {
        fail Exhausted { free: @free() }
      }
    }

    needed.add(PageRange { start: run_start, end: gap.end })
    rest = PageRange { start: gap.end, end: range.end }
  }

  needed
}

// Returns the first run of pages in the range that aren't in the file's map.
fn Pool.first_gap(self, file: FileId, range: PageRange) -> PageRange? {
  if @maps.get(file) is some(map) { return map.first_gap(range) }
  if range.size() > 0 { range } else { none }
}
