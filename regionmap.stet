// Keeps a map of reserved huge pages for each file, and charges them to one shared pool.
//
// Reserving takes two phases. `prepare` counts the pages that a range still needs and sets that
// many aside, and then `commit` adds them to the file's map, or `abort` gives them back. Work
// that may be stopped partway holds its reservation as a `Lease`, which a cleanup can revoke.

pub module

must only panic explicitly

import ./groups { Groups, Room, shortfall }
import ./pages { PageSet, count_pages }

pub type Pages = pages.Pages
pub type PageRange = pages.PageRange
pub type GroupId = groups.GroupId
pub type Limits = groups.Limits
pub type Group = groups.Group
pub type GroupReport = groups.GroupReport
pub type GroupRefusal = groups.GroupRefusal

// The caller's own number for a file, such as its inode. A file needs no setting up.
pub type FileId = distinct u64

// It's unique because a copy would promise the same pages a second time.
pub unique type Pool {
  pub readonly size: Pages,

  // The pages in all the files' maps.
  pub readonly charged: Pages = 0,

  // The pages set aside for reservations that haven't been committed or aborted yet.
  pub readonly pending: Pages = 0,

  // The total that commits have ever refunded because they overlapped.
  pub readonly surplus_returned: Pages = 0,

  maps: Map<FileId, PageSet> = Map(),
  holds: Map<Int, Hold> = Map(),
  next_id: Int = 0,
  groups: Groups = Groups.new(),
}
  claim @charged == @maps.values().sum(map => map.size)
  claim @pending == @holds.values().sum(hold => hold.counted.size)
  claim @charged + @pending <= @size
  claim every id, _ in @holds { id < @next_id }
  claim every _, map in @maps { map.size > 0 }
  claim every pub method except [resize] { @size == old @size }
  claim every pub method except [commit, commit_lease] {
    @surplus_returned == old @surplus_returned
  }
  claim every pub method except [prepare, commit, commit_lease] { counter_is_full never called }

  // Only these end a reservation, and each says that it ends just its own.
  claim every pub method except [commit, abort, commit_lease, abort_lease, revoke] {
    still_open(old @holds, @holds)
  }

  // A reservation that has ended never opens again, so its charge can't come back twice.
  claim every pub method {
    @next_id >= old @next_id
      and every id, _ in @holds { (old @holds).has(id) or id >= old @next_id }
  }

  // A reservation only counts pages of its own range.
  claim every _, hold in @holds {
    every page: Int {
      if hold.counted.has(page) { hold.range.has(page) }
    }
  }

  // A reservation that can still be committed has each page of its range provided for.
  claim every _, hold in @holds {
    every page in hold.range.start..hold.range.end {
      hold.is_stale
        or hold.counted.has(page)
        or hold.answers.get(page) == true
        or @has(hold.file, page)
    }
  }

  // Each page that's kept for a group is really there.
  claim @charged + @pending + @groups.kept <= @size

  // A group's counts are the sums for its files.
  claim every id, group in @groups.by_id { group.charged == charged_to(id, @groups.members, @maps) }
  claim every id, group in @groups.by_id {
    group.pending == pending_for(id, @groups.members, @holds)
  }

  // The groups only change when they're asked to.
  claim every pub method except [move_file] { identical(@groups.members, old @groups.members) }
  claim every pub method except [set_limits, remove_group] {
    every id: GroupId {
      @groups.by_id.get(id)?.limits == (old @groups).by_id.get(id)?.limits
    }
  }

// A prepared range, which has to be passed to `commit` or `abort` on the pool that prepared it.
pub unique type Reservation {
  id: Int,
  pub readonly file: FileId,
  pub readonly range: PageRange,

  // How many of the range's pages were neither reserved nor resident.
  pub readonly counted: Pages,
} must finish

// A reservation that can also be aborted without its holder, by passing its ticket to `revoke`.
// Revoked or not, it has to be passed to `commit_lease` or `abort_lease`.
pub unique type Lease { pub readonly ticket: Ticket } must finish

// Names a lease. It can be copied, so a cleanup can keep one in case the lease's holder is stopped.
pub type Ticket {
  id: Int,
  pub readonly file: FileId,
  pub readonly range: PageRange,
  pub readonly counted: Pages,
}

// The pool's record of an open reservation. It has the very pages that were counted, and not just
// their number, so that a commit can't add a page that wasn't paid for.
type Hold {
  file: FileId,
  range: PageRange,
  counted: PageSet,
  is_stale: Bool = false,
  answers: Answers,
}

// What a prepare's lookup said about each page that it was asked about. Only proofs have this.
type Answers = ProofOnly<SpecMap<Int, Bool>>

// How a commit settled its reservation's count, which is the sum of the two.
pub data Receipt {
  // The pages that joined the file's map.
  added: Pages,

  // The pages that went back to the pool, because another commit had reserved them in between.
  surplus: Pages,
}

// The state of a pool at one moment.
pub data Report {
  size: Pages,
  charged: Pages,
  pending: Pages,
  free: Pages,
  kept: Pages = 0,
  surplus_returned: Pages,

  // Each group, in order of id.
  groups: List<GroupReport> = [],

  // Each file that has a reserved page, in order of id.
  files: List<FileReport>,
}

pub data FileReport { file: FileId, ranges: List<PageRange> }

Report is Shown {
  fn text(self) -> Text {
    var text = "pool of {@size}: {@charged} charged, {@pending} pending, {@free} free"
    if not @groups.is_empty() { text.add(" ({@kept} kept)") }
    text.add(", {@surplus_returned} surplus returned")
    for entry in @groups { text.add("\n{entry}") }
    for entry in @files {
      text.add("\nfile {u64(entry.file)}:")
      for range in entry.ranges { text.add(" {range}") }
    }

    text
  }
}

// The range needs more pages than its file has room for, and `free` is that room.
pub data Exhausted {
  free: Pages,

  // The file's group, if its cap sets the room.
  capped_by: GroupId? = none,

  // Whether no cap sets the room, and more pages are free but kept for other groups.
  is_rest_kept: Bool = false,
}

Exhausted is Shown {
  fn text(self) -> Text {
    if @capped_by is some(id) {
      "the range needs more than the {@free.with_noun("page")} left under group {u64(id)}'s cap"
    } else if @is_rest_kept {
      "the range needs more than the {@free.with_noun("free page")} not kept for other groups"
    } else {
      "the range needs more than the pool's {@free.with_noun("free page")}"
    }
  }
}

// Since the range was prepared, a truncate has cut off some of it, or a hole has taken a page that
// was reserved or resident then, or its lease has been revoked. The whole charge has been returned.
// Prepare again whatever part of the range the file still has.
pub data Stale { file: FileId, range: PageRange }

Stale is Shown {
  fn text(self) -> Text {
    "pages {@range} of file {u64(@file)} were cut after they were prepared"
  }
}

// The pool can't shrink that far. `smallest` is the least size that it would accept now.
pub data TooSmall { smallest: Pages }

TooSmall is Shown {
  fn text(self) -> Text { "the pool can't shrink below {@smallest.with_noun("page")}" }
}

pub fn Pool.new(size: Pages) -> Pool {
  claim result.size == size and result.free() == size and result.surplus_returned == 0
  claim result.groups.by_id.is_empty() and result.groups.members.is_empty()

  Pool { size }
}

// Returns how many pages are neither charged nor pending, including those kept for groups.
pub fn Pool.free(self) -> Pages {
  claim @charged + @pending + result == @size

  @size - @charged - @pending
}

// Returns how many of the free pages are kept for groups that are below their minimums.
pub fn Pool.kept(self) -> Pages {
  claim result == @groups.by_id.values().sum(group => shortfall(group.limits, group.used()))
  claim result <= @free()

  @groups.kept
}

// Returns how many more pages can be prepared for this file.
pub fn Pool.room(self, file: FileId) -> Pages {
  claim result
    == min(@free() - @kept_for_all_but(@group_of(file)), @cap_left(file) else Int.max_value())
  claim if @groups.by_id.is_empty() { result == @free() }
  claim @groups.can_take(file, result, @free())

  @groups.room(file, @free()).pages
}

// Returns the group that a file is in, if any.
pub fn Pool.group_of(self, file: FileId) -> GroupId? {
  claim if result is some(id) { @group(id) is not none }

  @groups.group_of(file)
}

// Returns a group's limits and counts, or none if there's no such group.
pub fn Pool.group(self, id: GroupId) -> Group? {
  claim (result is none) == not @groups.by_id.has(id)
  claim if result is some(group) {
    group.charged == charged_to(id, @groups.members, @maps)
      and group.pending == pending_for(id, @groups.members, @holds)
      and if group.limits.cap is some(cap) { group.charged + group.pending <= cap }
  }

  @groups.get(id)
}

// Returns a file's reserved ranges in ascending order, with neighbors merged.
pub fn Pool.ranges(self, file: FileId) -> List<PageRange> {
  claim every range in result { range.start < range.end }
  claim every j in 0..result.size {
    every i in 0..j { result[i].end < result[j].start }
  }

  claim every page: Int {
    @has(file, page) == any range in result { range.has(page) }
  }

  claim result.sum(range => range.size()) == @page_count(file)
  claim never panics
  claim terminates

  map = @maps.get(file) else return []
  map.ranges()
}

// Whether the page is in the file's map.
pub fn Pool.is_reserved(self, file: FileId, page: Int) -> Bool {
  claim result == @has(file, page)
  claim never panics
  claim terminates

  @maps.get(file) is some(map) and map.range_from(page) is some(range) and range.has(page)
}

// Returns the pool's counts, its groups, and every file's ranges.
pub fn Pool.report(self) -> Report {
  claim result.size == @size and result.charged == @charged and result.pending == @pending
  claim result.free == @free() and result.surplus_returned == @surplus_returned
  claim result.kept == @kept() and result.groups == @groups.report()
  claim every entry in result.files { entry.ranges == @ranges(entry.file) }
  claim every entry in result.files { entry.ranges.size > 0 }
  claim every j in 0..result.files.size {
    every i in 0..j { result.files[i].file < result.files[j].file }
  }

  claim every file, _ in @maps {
    any entry in result.files { entry.file == file }
  }

  claim result.charged == result.files.sum(entry => entry.ranges.sum(range => range.size()))
  claim never panics
  claim terminates

  in_order = @maps.keys().sorted()
  files = in_order.map(file => FileReport { file, ranges: @ranges(file) })

  // The total is the same by map, by id, by sorted id and by reported range.
  spec ids = @maps.keys()
  prove every at, file in ids { @page_count(file) == @maps.values()[at].size }
  prove ids.sum(file => @page_count(file)) == @charged

  prove files.sum(entry => entry.ranges.sum(range => range.size()))
    == in_order.sum(file => @page_count(file))

  Report {
    size: @size,
    charged: @charged,
    pending: @pending,
    free: @free(),
    kept: @kept(),
    surplus_returned: @surplus_returned,
    groups: @groups.report(),
    files,
  }
}

// Counts the range's pages that are neither reserved nor resident, and sets that many aside.
// `is_resident` is asked only about pages of the range that aren't in the file's map. If it fails,
// or the range doesn't fit, nothing changes.
pub fn Pool.prepare<E>(
  edit self,
  file: FileId,
  range: PageRange,
  is_resident: readonly fn(Int) -> Bool fails E,
) -> Reservation fails Exhausted | E {
  spec needed = count_pages(
    page => range.has(page) and not (old self).has(file, page) and is_resident(page) returns false
  )

  claim if every page in range.start..range.end { is_resident(page) returns _ } {
    fails == (needed > (old self).room(file))
  }

  claim if fails { identical(self, old self) }
  claim if fails Exhausted { free, capped_by, is_rest_kept } {
    free == @room(file)
      and capped_by == (if @cap_left(file) == free { @group_of(file) } else { none })
      and is_rest_kept == (capped_by is none and free < @free())
  }

  // A group can always get its minimum, whatever other files have done.
  claim if (old self).group_of(file) is some(id)
      and (old self).group(id) is some(group)
      and (every page in range.start..range.end { is_resident(page) returns _ }) {
    if group.used() + needed <= group.limits.minimum { succeeds }
  }

  claim if succeeds {
    result.file == file
      and result.range == range
      and result.counted == needed
      and @pending == old @pending + needed
  }

  claim if succeeds {
    every page: Int {
      @counted(result, page)
        == (range.has(page) and not @has(file, page) and is_resident(page) returns false)
    }
  }

  claim if succeeds {
    not @is_stale(result) and every page: Int {
      if @found_resident(result, page) { is_resident(page) returns true }
    }
  }

  // The claims that call the lookup only cover one that always gives the same answer for a page.
  // These cover any lookup. It's asked about just the unreserved pages, and its answers decide.
  claim if succeeds {
    every page: Int {
      (@answer(result, page) is not none) == (range.has(page) and not @has(file, page))
        and @counted(result, page) == (@answer(result, page) == false)
    }
  }

  claim if succeeds {
    result.file == file
      and result.range == range
      and result.counted == count_pages(page => @counted(result, page))
      and @pending == old @pending + result.counted
      and not @is_stale(result)
  }

  claim identical(@maps, old @maps)
  claim if succeeds { @is_open(result) }
  claim if succeeds {
    not (old @holds).has(result.id) and same_holds_but(result.id, old @holds, @holds)
  }

  // It gives up only when the serial numbers have really run out.
  claim before counter_is_full() { old @next_id == Int.max_value() }

  var answers: Answers = proof_only(SpecMap())
  counted = @needed_pages(file, range, is_resident, edit answers)
  reservation = Reservation { id: @next_id, file, range, counted: counted.size }

  prove @groups.can_take(file, counted.size, @free())

  // This rules out the panic below. A plain sum won't do, as a generic's guards can't use claims.
  prove @pending + counted.size <= @size
  @pending = @pending.checked_add(counted.size) else panic("the count fits in the free pages")
  @groups.add_use(file, pending: counted.size)
  @holds[@next_id] = Hold { file, range, counted, answers }
  @next_id = @next_id.checked_add(1) else counter_is_full()
  reservation
}

// Adds the pages that were counted to the file's map, and refunds those that are there by now.
// If it fails, it has aborted the reservation.
pub fn Pool.commit(edit self, take reservation: Reservation) -> ignorable Receipt fails Stale {
  spec file = (old reservation).file
  spec overlap =
    count_pages(page => (old self).counted(old reservation, page) and (old self).has(file, page))

  claim @pending == old @pending - (old reservation).counted
  claim if fails {
    identical(@maps, old @maps) and @surplus_returned == old @surplus_returned
  }

  // The count is settled exactly: the overlap is refunded, and the rest is charged.
  claim if succeeds {
    result.surplus == overlap
      and result.added == (old reservation).counted - overlap
      and @charged == old @charged + result.added
      and @surplus_returned == old @surplus_returned + overlap
  }

  claim if succeeds {
    every other: FileId {
      every page: Int {
        @has(other, page)
          == ((old self).has(other, page)
            or (other == file and (old self).counted(old reservation, page)))
      }
    }
  }

  // A fault anywhere in a committed range finds a page.
  claim if succeeds {
    every page in (old reservation).range.start..(old reservation).range.end {
      @has(file, page) or (old self).found_resident(old reservation, page)
    }
  }

  claim fails == (old self).is_stale(old reservation)
  claim same_holds_but((old reservation).id, old @holds, @holds)

  // It accepts any reservation that's open in this pool, and no other.
  claim before wrong_pool() { not (old self).is_open(old reservation) }
  claim (old self).is_open(old reservation)

  // It gives up only when the total surplus really won't fit in an Int.
  claim before counter_is_full() { old @surplus_returned + overlap > Int.max_value() }
  claim terminates

  hold = @close(reservation)
  if hold.is_stale { fail Stale { file: hold.file, range: hold.range } }
  if hold.counted.size == 0 { return Receipt { added: 0, surplus: 0 } }

  added = @charge(hold.file, hold.counted)
  prove hold.counted.size - added == overlap
  surplus = hold.counted.size - added
  @surplus_returned = @surplus_returned.checked_add(surplus) else counter_is_full()
  Receipt { added, surplus }
}

// Returns a reservation's whole charge to the pool.
pub fn Pool.abort(edit self, take reservation: Reservation) {
  claim @free() == (old self).free() + (old reservation).counted
  claim identical(@maps, old @maps)
  claim same_holds_but((old reservation).id, old @holds, @holds)

  // It accepts any reservation that's open in this pool, and no other.
  claim before wrong_pool() { not (old self).is_open(old reservation) }
  claim (old self).is_open(old reservation)
  claim never panics except [wrong_pool]
  claim terminates

  _ = @close(reservation)
}

// Makes the reservation a lease. This is the only source of a ticket, so a plain reservation can
// never be revoked.
pub fn Reservation.into_lease(take self) -> Lease {
  claim identical(result.ticket.reservation(), old self)

  Reservation { id, file, range, counted } = take self
  Lease { ticket: Ticket { id, file, range, counted } }
}

// Commits a lease as `commit` would. One that has been revoked is stale, and changes nothing.
pub fn Pool.commit_lease(edit self, take lease: Lease) -> ignorable Receipt fails Stale {
  spec held = (old lease).ticket.reservation()
  spec was_open = (old self).is_open(held)
  spec overlap =
    count_pages(page => (old self).counted(held, page) and (old self).has(held.file, page))

  claim fails == (not was_open or (old self).is_stale(held))
  claim if was_open { @pending == old @pending - held.counted } else { identical(self, old self) }
  claim @has_ended((old lease).ticket) and same_holds_but(held.id, old @holds, @holds)
  claim if fails {
    identical(@maps, old @maps) and @surplus_returned == old @surplus_returned
  }

  // The rest is what `commit` claims.
  claim if succeeds {
    result.surplus == overlap
      and result.added == held.counted - overlap
      and @charged == old @charged + result.added
      and @surplus_returned == old @surplus_returned + overlap
  }

  claim if succeeds {
    every other: FileId {
      every page: Int {
        @has(other, page)
          == ((old self).has(other, page)
            or (other == held.file and (old self).counted(held, page)))
      }
    }
  }

  claim if succeeds {
    every page in held.range.start..held.range.end {
      @has(held.file, page) or (old self).found_resident(held, page)
    }
  }

  claim before wrong_pool() { not (old self).knows((old lease).ticket) }
  claim before counter_is_full() { old @surplus_returned + overlap > Int.max_value() }
  claim terminates

  Lease { ticket } = take lease
  if @has_ended(ticket) { fail Stale { file: ticket.file, range: ticket.range } }
  @commit(ticket.reservation())
}

// Aborts a lease as `abort` would. One that has been revoked changes nothing.
pub fn Pool.abort_lease(edit self, take lease: Lease) {
  claim is_revoked((old lease).ticket, old self, self)
  claim before wrong_pool() { not (old self).knows((old lease).ticket) }
  claim never panics except [wrong_pool]
  claim terminates

  Lease { ticket } = take lease
  @revoke(ticket)
}

// Aborts the ticket's lease, unless it has ended already. So it's safe to call at any time, and
// more than once, as a cleanup has to be.
pub fn Pool.revoke(edit self, ticket: Ticket) {
  claim is_revoked(ticket, old self, self)
  claim before wrong_pool() { not (old self).knows(ticket) }
  claim never panics except [wrong_pool]
  claim terminates

  if not @has_ended(ticket) { @abort(ticket.reservation()) }
}

// Gives back the file's reserved pages that lie in the hole, and returns how many there were. Call
// it even if the hole has only resident pages, since an open reservation may be relying on them.
pub fn Pool.punch_hole(edit self, file: FileId, hole: PageRange) -> ignorable Pages {
  claim result == count_pages(page => hole.has(page) and (old self).has(file, page))
  claim @free() == (old self).free() + result and @pending == old @pending
  claim every other: FileId {
    every page: Int {
      @has(other, page) == ((old self).has(other, page) and not (other == file and hole.has(page)))
    }
  }

  // An open reservation goes stale just if the hole has a page that it skipped.
  claim only_went_stale(old @holds, @holds, hold => {
    hold.file == file
      and any page in hole.start..hole.end { hold.range.has(page) and not hold.counted.has(page) }
  })

  claim terminates

  for _, edit hold in @holds {
    if hold.file == file and hold.relies_on_any(hole) { hold.is_stale = true }
  }

  @release(file, hole)
}

// Gives back the file's reserved pages from `new_size` on, and returns how many there were. Each
// open reservation with a page there goes stale, so a truncate to 0 is enough to delete a file.
pub fn Pool.truncate(edit self, file: FileId, new_size: Pages) -> ignorable Pages {
  claim result == count_pages(page => page >= new_size and (old self).has(file, page))
  claim @free() == (old self).free() + result and @pending == old @pending
  claim every other: FileId {
    every page: Int {
      @has(other, page)
        == ((old self).has(other, page) and not (other == file and page >= new_size))
    }
  }

  // An open reservation goes stale just if its range has a page at or past the new size.
  claim only_went_stale(old @holds, @holds, hold => {
    hold.file == file and any page in hold.range.start..hold.range.end { page >= new_size }
  })

  claim terminates

  tail = PageRange { start: new_size, end: Int.max_value() }
  for _, edit hold in @holds {
    if hold.file == file and hold.range.overlap(tail).size() > 0 { hold.is_stale = true }
  }

  @release(file, tail)
}

// Sets the pool's size. A shrink only gives up free pages, and none that are kept for a group, so
// that each group can still get its minimum.
pub fn Pool.resize(edit self, size: Pages) fails TooSmall {
  spec promised = old @charged + old @pending + (old self).kept_for_all_but(none)

  claim fails == (size < promised)
  claim if fails TooSmall(refusal) { refusal.smallest == promised and identical(self, old self) }
  claim if succeeds { identical(self, Pool { ..old self, size }) }
  claim if size >= old @size { succeeds and @free() == (old self).free() + size - old @size }

  // No file or reservation loses a page, no commit is spoiled, and no group loses its minimum.
  claim identical(@maps, old @maps) and identical(@holds, old @holds)
  claim every file: FileId {
    if @group_of(file) is some(id) and @group(id) is some(group) {
      group.used() + @room(file) >= group.limits.minimum
    }
  }

  claim never panics
  claim terminates

  smallest = @charged + @pending + @kept()
  if size < smallest { fail TooSmall { smallest } }
  @size = size
}

// Sets a group's minimum and cap, and creates the group if it's new.
pub fn Pool.set_limits(edit self, id: GroupId, limits: Limits) fails GroupRefusal {
  spec used = (old self).group(id)?.used() else 0
  spec kept = (old self).kept_for_all_but(id) + shortfall(limits, used)

  claim if limits.cap is some(cap) and limits.minimum > cap {
    fails :minimum_above_cap
  } else if limits.cap is some(cap) and used > cap {
    fails :use_above_cap
  } else if kept > (old self).free() {
    fails :too_few_free
  } else {
    succeeds and @group(id)?.limits == limits and @kept() == kept
  }

  claim if fails { identical(self, old self) }
  claim identical(@maps, old @maps) and identical(@holds, old @holds)
  claim every other: GroupId { other == id or @group(other) == (old self).group(other) }
  claim never panics
  claim terminates

  @groups.set_limits(id, limits, @free())
}

// Puts a file in a group, or takes it out of any if `to` is none. Its charged and pending pages go
// with it, and its open reservations can be finished as before.
pub fn Pool.move_file(edit self, file: FileId, to: GroupId?) fails GroupRefusal {
  spec moved = charged_in(file, old @maps) + pending_in(file, old @holds)
  spec expected = (old @groups).refusal_of_move(file, to, moved, (old self).free())

  claim if fails GroupRefusal(reason) {
    expected == reason
  } else {
    expected is none and @group_of(file) == to
  }

  claim if to == (old self).group_of(file) { identical(self, old self) }
  claim if fails { identical(self, old self) }
  claim identical(@maps, old @maps) and identical(@holds, old @holds)
  claim every other: FileId {
    other == file or @group_of(other) == (old self).group_of(other)
  }

  claim never panics
  claim terminates

  charged = @maps.get(file)?.size else 0
  pending = @pending_pages(file)

  spec before = @groups.members
  proof file_is_part_of_its_group(file, before, @maps, @holds)
  @groups.move_file(file, to, charged, pending, @free())
  proof sums_follow_a_move(file, before, @groups.members, @maps, @holds)
}

// Removes a group that has no file.
pub fn Pool.remove_group(edit self, id: GroupId) fails GroupRefusal {
  claim if (old self).group(id) is none {
    fails :unknown_group
  } else if any _, each in (old @groups).members { each == id } {
    fails :has_files
  } else {
    succeeds and @group(id) is none
  }

  claim if fails { identical(self, old self) }
  claim identical(@maps, old @maps) and identical(@holds, old @holds)
  claim every other: GroupId { other == id or @group(other) == (old self).group(other) }
  claim never panics
  claim terminates

  @groups.remove(id)
}

// Returns how many pages the file's open reservations counted.
fn Pool.pending_pages(self, file: FileId) -> Pages {
  claim result == pending_in(file, @holds)

  prove pending_in(file, @holds) <= @pending
  var pages = 0
  for _, hold in @holds {
    invariant pages + _rest.entry_list()
        .sum(later => if later.value.file == file { later.value.counted.size } else { 0 })
      == pending_in(file, @holds)

    if hold.file == file { pages += hold.counted.size }
  }

  pages
}

// Adds pages to the file's map, and returns how many of them weren't there yet.
fn Pool.charge(edit self, file: FileId, counted: PageSet) -> Pages {
  proved require counted.size > 0 and @groups.can_take(file, counted.size, @free())
  claim result
    == counted.size - count_pages(page => (old self).has(file, page) and counted.has(page))
  claim result <= counted.size and @charged == old @charged + result
  claim every other: FileId {
    every page: Int {
      @has(other, page) == ((old self).has(other, page) or (other == file and counted.has(page)))
    }
  }

  edit map = @maps.get_or_insert(file, PageSet.new())
  size_before = map.size
  map.add_all(counted)
  added = map.size - size_before
  @charged += added
  @groups.add_use(file, charged: added)
  added
}

// Takes a range out of the file's map, and returns how many pages left it. The open reservations
// that rely on those pages have to be stale by now.
fn Pool.release(edit self, file: FileId, range: PageRange) -> Pages {
  proved require every _, hold in @holds {
    hold.is_stale or hold.file != file or not hold.relies_on_any(range)
  }

  claim result == count_pages(page => range.has(page) and (old self).has(file, page))
  claim @charged == old @charged - result
  claim every other: FileId {
    every page: Int {
      @has(other, page) == ((old self).has(other, page) and not (other == file and range.has(page)))
    }
  }

  edit map = @maps.get(file) else return 0
  size_before = map.size
  map.remove(range)
  released = size_before - map.size
  if map.size == 0 { @maps.swap_remove(file) }
  prove every id: GroupId {
    charged_to(id, @groups.members, @maps)
      == charged_to(id, @groups.members, old @maps)
        - (if @groups.members.get(file) == id { released } else { 0 })
  }

  @charged -= released
  @groups.add_use(file, charged: -released)
  released
}

// Whether the hole has a page that prepare skipped, because it was reserved or resident.
fn Hold.relies_on_any(self, hole: PageRange) -> Bool {
  claim result == any page in hole.start..hole.end { @range.has(page) and not @counted.has(page) }

  @counted.first_gap(@range.overlap(hole)) is not none
}

// Finishes a reservation, and frees the pages that were set aside for it.
fn Pool.close(edit self, take reservation: Reservation) -> Hold {
  claim @charged == old @charged and @pending == old @pending - result.counted.size

  // The file has room for those pages again, which is why groups never make a commit fail.
  claim @groups.can_take(result.file, result.counted.size, @free())

  Reservation { id, file, range, counted } = take reservation
  is_ours = @holds.get(id) is some(found)
    and found.file == file
    and found.range == range
    and found.counted.size == counted
  if not is_ours { wrong_pool() }

  hold = @holds.swap_remove(id) else wrong_pool()
  @pending -= counted
  @groups.add_use(file, pending: -counted)
  hold
}

// Whether a lease has been committed, aborted or revoked. A serial number is never used twice, so
// the pool needs no record of those that have ended.
fn Pool.has_ended(self, ticket: Ticket) -> Bool {
  ticket.id < @next_id and not @holds.has(ticket.id)
}

// Returns the reservation that the lease was made from.
fn Ticket.reservation(self) -> Reservation {
  Reservation { id: @id, file: @file, range: @range, counted: @counted }
}

// These panics have functions of their own so that claims can name them.
fn wrong_pool() -> never {
  panic("a reservation has to go back to the pool that prepared it")
}

fn counter_is_full() -> never { panic("no pool lasts for 2^63 prepares or lookups") }

// Returns the range's pages that are neither reserved nor resident. It gives up at the first one
// that doesn't fit, so that a vast range is refused without a lookup for each of its pages.
fn Pool.needed_pages<E>(
  self,
  file: FileId,
  range: PageRange,
  is_resident: readonly fn(Int) -> Bool fails E,
  edit answers: Answers,
) -> PageSet fails Exhausted | E {
  proved require every page: Int { not answers.has(page) }
  claim if succeeds { result.size <= @room(file) }

  // A claim can only call the lookup on a page where it's known not to panic. Only an `if` can ask
  // that, so `not (if f(x) returns _ { false })` says it, here and in the invariants below. A plain
  // `f(x) returns _` would block the release of a caller whose lookup has a panic in it.
  claim if succeeds {
    every page: Int {
      result.has(page)
          == (range.has(page) and not @has(file, page) and is_resident(page) returns false)
        and (@has(file, page)
          or not range.has(page)
          or not (if is_resident(page) returns _ { false }))
    }
  }

  claim if fails and (every page in range.start..range.end { is_resident(page) returns _ }) {
    count_pages(
      page => range.has(page) and not @has(file, page) and is_resident(page) returns false
    ) > @room(file)
  }

  // The same for any lookup, by the answers that it gave.
  claim if succeeds {
    every page: Int {
      answers.has(page) == (range.has(page) and not @has(file, page))
        and result.has(page) == (answers.get(page) == false)
    }
  }

  claim if fails Exhausted { free, capped_by, is_rest_kept } {
    free == @room(file)
      and count_pages(page => answers.get(page) == false) > free
      and capped_by == (if @cap_left(file) == free { @group_of(file) } else { none })
      and is_rest_kept == (capped_by is none and free < @free())
  }

  // No lookup can get a group refused within its minimum.
  claim if fails Exhausted(_) and @group_of(file) is some(id) and @group(id) is some(group) {
    group.used() + count_pages(page => answers.get(page) == false) > group.limits.minimum
  }

  Room { pages: room, capped_by } = @groups.room(file, @free())
  var needed = PageSet.new(), rest = range
  while @first_gap(file, rest) is some(gap) {
    invariant range.start <= rest.start and rest.end == range.end and needed.size <= room

    // Every page before the rest has been dealt with.
    invariant every each: Int {
      answers.has(each) == (range.start <= each < rest.start and not @has(file, each))
        and needed.has(each) == (answers.get(each) == false)
    }

    // This one is left out of the proofs for a lookup whose answers may change.
    invariant every each: Int {
      if answers.get(each) is some(answer) {
        not (if is_resident(each) returns again and again == answer { false })
      }
    }

    decreases rest.size()

    var run_start = gap.start
    for page in gap.start..gap.end {
      invariant gap.start <= run_start <= page and needed.size + page - run_start <= room
      invariant every each: Int {
        answers.has(each) == (range.start <= each < page and not @has(file, each))
          and (needed.has(each) or run_start <= each < page) == (answers.get(each) == false)
          and not (needed.has(each) and each >= run_start)
      }

      // The prover can find this one here, but each caller's release proves it for another lookup.
      invariant every each: Int {
        if answers.get(each) is some(answer) {
          not (if is_resident(each) returns again and again == answer { false })
        }
      }

      if ask(is_resident, page, edit answers) {
        needed.add(PageRange { start: run_start, end: page })
        run_start = page + 1
      } else if page - run_start >= room - needed.size {
        proof pages.count_is_at_least(
          needed,
          PageRange { start: run_start, end: page + 1 },
          each => answers.get(each) == false,
        )
        is_rest_kept = capped_by is none and room < @free()
        fail Exhausted { free: room, capped_by, is_rest_kept }
      }
    }

    needed.add(PageRange { start: run_start, end: gap.end })
    rest = PageRange { start: gap.end, end: range.end }
  }

  needed
}

// Asks the lookup about a page, and notes its answer for the proofs. No page is asked about twice,
// since the second answer could differ.
fn ask<E>(is_resident: readonly fn(Int) -> Bool fails E, page: Int, edit answers: Answers) -> Bool
    fails E {
  proved require not answers.has(page)

  answer = is_resident(page)
  answers = proof_only(answers.with_entry(page, answer))
  answer
}

// Returns the first run of pages in the range that aren't in the file's map.
fn Pool.first_gap(self, file: FileId, range: PageRange) -> PageRange? {
  claim if result is some(gap) {
    range.start <= gap.start < gap.end <= range.end
      and (every page in range.start..gap.start { @has(file, page) })
      and (every page in gap.start..gap.end { not @has(file, page) })
  } else {
    every page in range.start..range.end { @has(file, page) }
  }

  if @maps.get(file) is some(map) { return map.first_gap(range) }
  if range.size() > 0 { range } else { none }
}

// The claims above are written in terms of these definitions, which are never compiled.

// Whether the page is in the file's map.
pub spec fn Pool.has(self, file: FileId, page: Int) -> Bool {
  @maps.get(file) is some(map) and map.has(page)
}

// How many pages are in the file's map.
pub spec fn Pool.page_count(self, file: FileId) -> Int {
  if @maps.get(file) is some(map) { map.size } else { 0 }
}

// How many pages are kept for every group but this one, if any.
pub spec fn Pool.kept_for_all_but(self, id: GroupId?) -> Int {
  @groups.by_id.entry_list().sum(entry => {
    if id == entry.key { 0 } else { shortfall(entry.value.limits, entry.value.used()) }
  })
}

// The cap of the file's group less that group's use, or none if no cap applies.
pub spec fn Pool.cap_left(self, file: FileId) -> Int? {
  if @group_of(file) is some(id) and @group(id) is some(group) and group.limits.cap is some(cap) {
    cap - group.used()
  } else {
    none
  }
}

// How many pages are in the maps of a group's files.
spec fn charged_to(id: GroupId, members: Map<FileId, GroupId>, maps: Map<FileId, PageSet>) -> Int {
  maps.entry_list().sum(entry => if members.get(entry.key) == id { entry.value.size } else { 0 })
}

// How many pages the open reservations of a group's files counted, whether or not they're stale.
spec fn pending_for(id: GroupId, members: Map<FileId, GroupId>, holds: Map<Int, Hold>) -> Int {
  holds.values().sum(hold => if members.get(hold.file) == id { hold.counted.size } else { 0 })
}

// The same two counts for one file.
spec fn charged_in(file: FileId, maps: Map<FileId, PageSet>) -> Int {
  if maps.get(file) is some(map) { map.size } else { 0 }
}

spec fn pending_in(file: FileId, holds: Map<Int, Hold>) -> Int {
  holds.values().sum(hold => if hold.file == file { hold.counted.size } else { 0 })
}

// Whether the pool is waiting for this reservation to be committed or aborted.
pub spec fn Pool.is_open(self, reservation: Reservation) -> Bool {
  @holds.get(reservation.id) is some(hold)
    and hold.file == reservation.file
    and hold.range == reservation.range
    and hold.counted.size == reservation.counted
}

// Whether the ticket's lease is open in this pool.
pub spec fn Pool.is_leased(self, ticket: Ticket) -> Bool { @is_open(ticket.reservation()) }

// Whether the ticket's lease is open in this pool, or has ended.
pub spec fn Pool.knows(self, ticket: Ticket) -> Bool { @is_leased(ticket) or @has_ended(ticket) }

// If the lease was open, its whole charge has come back, and no map or other reservation has
// changed. If it wasn't, nothing has changed.
spec fn is_revoked(ticket: Ticket, before: Pool, after: Pool) -> Bool {
  if not before.is_leased(ticket) { return identical(after, before) }
  after.has_ended(ticket)
    and after.free() == before.free() + ticket.counted
    and identical(after.maps, before.maps)
    and same_holds_but(ticket.id, before.holds, after.holds)
}

// Tells a pool's reservations apart.
internal spec fn Reservation.serial(self) -> Int { @id }

internal spec fn Ticket.serial(self) -> Int { @id }

// Whether this is one of the pages that an open reservation counted.
pub spec fn Pool.counted(self, reservation: Reservation, page: Int) -> Bool {
  @holds.get(reservation.id) is some(hold) and hold.counted.has(page)
}

// Whether an open reservation skipped this page only because it was resident.
pub spec fn Pool.found_resident(self, reservation: Reservation, page: Int) -> Bool {
  @answer(reservation, page) == true
}

// What the lookup said about this page when an open reservation was prepared, if it was asked.
pub spec fn Pool.answer(self, reservation: Reservation, page: Int) -> Bool? {
  if @holds.get(reservation.id) is some(hold) { hold.answers.get(page) } else { none }
}

// Whether a truncate has reached an open reservation's range, or a hole has taken a page that it
// skipped.
pub spec fn Pool.is_stale(self, reservation: Reservation) -> Bool {
  @holds.get(reservation.id) is some(hold) and hold.is_stale
}

// Every open reservation stays open, and can at most have gone stale. A stale one stays stale.
spec fn still_open(before: Map<Int, Hold>, after: Map<Int, Hold>) -> Bool {
  every id, hold in before {
    after.get(id) is some(now)
      and identical(now, Hold { ..hold, is_stale: hold.is_stale or now.is_stale })
  }
}

// Every other open reservation is left as it was.
spec fn same_holds_but(id: Int, before: Map<Int, Hold>, after: Map<Int, Hold>) -> Bool {
  every other: Int {
    other == id or identical(after.get(other), before.get(other))
  }
}

// The open reservations that pass the test go stale, and nothing else about any of them changes.
spec fn only_went_stale(
  before: Map<Int, Hold>,
  after: Map<Int, Hold>,
  is_spoiled: fn(Hold) -> Bool,
) -> Bool {
  every id, hold in before {
    after.get(id) is some(now)
      and identical(now, Hold { ..hold, is_stale: now.is_stale })
      and now.is_stale == (hold.is_stale or is_spoiled(hold))
  }
}

// The rest are lemmas, for the proof that a move keeps each group's counts right.

// A file's pages are among its group's, and are apart from any other group's.
proof fn file_is_part_of_its_group(
  file: FileId,
  members: Map<FileId, GroupId>,
  maps: Map<FileId, PageSet>,
  holds: Map<Int, Hold>,
) {
  claim charged_in(file, maps) <= maps.values().sum(map => map.size)
  claim pending_in(file, holds) <= holds.values().sum(hold => hold.counted.size)
  claim every id: GroupId {
    if members.get(file) == id {
      charged_in(file, maps) <= charged_to(id, members, maps)
    } else {
      charged_in(file, maps) + charged_to(id, members, maps) <= maps.values().sum(map => map.size)
    }
  }

  claim every id: GroupId {
    if members.get(file) == id {
      pending_in(file, holds) <= pending_for(id, members, holds)
    } else {
      pending_in(file, holds) + pending_for(id, members, holds)
        <= holds.values().sum(hold => hold.counted.size)
    }
  }
}

// If one file changes groups, its pages leave the one's sums and join the other's.
proof fn sums_follow_a_move(
  file: FileId,
  before: Map<FileId, GroupId>,
  after: Map<FileId, GroupId>,
  maps: Map<FileId, PageSet>,
  holds: Map<Int, Hold>,
) {
  require every other: FileId { other == file or after.get(other) == before.get(other) }
  claim every id: GroupId {
    charged_to(id, after, maps) - (if after.get(file) == id { charged_in(file, maps) } else { 0 })
      == charged_to(id, before, maps)
        - (if before.get(file) == id { charged_in(file, maps) } else { 0 })
  }

  claim every id: GroupId {
    pending_for(id, after, holds)
        - (if after.get(file) == id { pending_in(file, holds) } else { 0 })
      == pending_for(id, before, holds)
        - (if before.get(file) == id { pending_in(file, holds) } else { 0 })
  }
}
