// Keeps a map of reserved huge pages for each file, and charges them to one shared pool.
//
// Reserving takes two phases. `prepare` counts the pages that a range still needs and sets that
// many aside, and then `commit` adds them to the file's map, or `abort` gives them back. Work
// that may be stopped partway holds its reservation as a `Lease`, which a cleanup can revoke.
//
// This file has the pool's state, and the rules that every call keeps. Each file in pool/ has one
// subject: its types, its calls and their helpers, and then what its proofs need.

pub module

must only panic explicitly

import ./groups { Groups, Room, shortfall }
import ./pages { PageSet, count_pages }

part pool/reservations, pool/prepare, pool/commit, pool/leases
part pool/maps, pool/holes, pool/report
part pool/limits, pool/moves, pool/resize

pub type Pages = pages.Pages
pub type PageRange = pages.PageRange
pub type GroupId = groups.GroupId
pub type Limits = groups.Limits
pub type Group = groups.Group
pub type GroupReport = groups.GroupReport
pub type GroupRefusal = groups.GroupRefusal

// The caller's own number for a file, such as its inode. A file needs no setting up.
pub type FileId = distinct u64

// It's unique because a copy would promise the same pages a second time.
pub unique type Pool {
  pub readonly size: Pages,

  // The pages in all the files' maps.
  pub readonly charged: Pages = 0,

  // The pages set aside for reservations that haven't been committed or aborted yet.
  pub readonly pending: Pages = 0,

  // The total that commits have ever refunded because they overlapped.
  pub readonly surplus_returned: Pages = 0,

  maps: Map<FileId, PageSet> = Map(),
  holds: Map<Int, Hold> = Map(),
  next_id: Int = 0,
  groups: Groups = Groups.new(),
}
  claim @charged == @maps.values().sum(map => map.size)
  claim @pending == @holds.values().sum(hold => hold.counted.size)
  claim every id, _ in @holds { id < @next_id }
  claim every _, map in @maps { map.size > 0 }
  claim every pub method except [resize] { @size == old @size }
  claim every pub method except [commit, commit_lease] {
    @surplus_returned == old @surplus_returned
  }
  claim every pub method except [prepare, commit, commit_lease] { counter_is_full never called }

  // Only these end a reservation, and each says that it ends just its own. Any other call can at
  // most make one stale, and a stale one stays stale.
  claim every pub method except [commit, abort, commit_lease, abort_lease, revoke] {
    every id, hold in old @holds {
      @holds.get(id) is some(now)
        and identical(now, Hold { ..hold, is_stale: hold.is_stale or now.is_stale })
    }
  }

  // A reservation that has ended never opens again, so its charge can't come back twice.
  claim every pub method {
    @next_id >= old @next_id
      and every id, _ in @holds { (old @holds).has(id) or id >= old @next_id }
  }

  // A reservation only counts pages of its own range.
  claim every _, hold in @holds {
    every page: Int {
      if hold.counted.has(page) { hold.range.has(page) }
    }
  }

  // A reservation that can still be committed has each page of its range provided for.
  claim every _, hold in @holds {
    every page in hold.range.start..hold.range.end {
      hold.is_stale
        or hold.counted.has(page)
        or hold.answers.get(page) == true
        or @has(hold.file, page)
    }
  }

  // Each page that's charged, pending or kept for a group is really there.
  claim @charged + @pending + @groups.kept <= @size

  // A group's counts are the sums for its files.
  claim every id, group in @groups.by_id {
    group.charged == group_charged(id, @groups.members, @maps)
  }
  claim every id, group in @groups.by_id {
    group.pending == group_pending(id, @groups.members, @holds)
  }

  // The groups only change when they're asked to.
  claim every pub method except [move_file] { identical(@groups.members, old @groups.members) }
  claim every pub method except [set_limits, remove_group] {
    every id: GroupId {
      @groups.by_id.get(id)?.limits == (old @groups).by_id.get(id)?.limits
    }
  }

pub fn Pool.new(size: Pages) -> Pool {
  claim result.size == size and result.free() == size and result.surplus_returned == 0
  claim result.groups.by_id.is_empty() and result.groups.members.is_empty()

  Pool { size }
}

// Returns how many pages are neither charged nor pending, including those kept for groups.
pub fn Pool.free(self) -> Pages {
  claim @charged + @pending + result == @size

  @size - @charged - @pending
}

// These panics have functions of their own so that claims can name them.
fn wrong_pool() -> never {
  panic("a reservation has to go back to the pool that prepared it")
}

fn counter_is_full() -> never { panic("no pool lasts for 2^63 prepares or lookups") }
