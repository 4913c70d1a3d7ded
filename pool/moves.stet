// Moving a file from one group to another.

part of regionmap

// Puts a file in a group, or takes it out of any if `to` is none. Its charged and pending pages go
// with it, and its open reservations can be finished as before.
pub fn Pool.move_file(edit self, file: FileId, to: GroupId?) fails GroupRefusal {
  spec moved = (old self).page_count(file) + (old self).file_pending(file)
  spec expected = (old @groups).refusal_of_move(file, to, moved, (old self).free())

  claim if fails GroupRefusal(reason) {
    expected == reason
  } else {
    expected is none and @group_of(file) == to
  }

  claim if to == (old self).group_of(file) { identical(self, old self) }
  claim if fails { identical(self, old self) }
  claim identical(@maps, old @maps) and identical(@holds, old @holds)
  claim every other: FileId {
    other == file or @group_of(other) == (old self).group_of(other)
  }

  claim never panics
  claim terminates

  charged = @maps.get(file)?.size else 0
  pending = @pending_pages(file)

  proof file_is_part_of_its_group(self, file)
  @groups.move_file(file, to, charged, pending, @free())
  proof sums_follow_a_move(old self, file, @groups.members)
}

// Returns how many pages the file's open reservations counted.
fn Pool.pending_pages(self, file: FileId) -> Pages {
  claim result == @file_pending(file)

  prove @file_pending(file) <= @pending
  var pages = 0
  for _, hold in @holds {
    invariant pages + _rest.entry_list()
        .sum(later => if later.value.file == file { later.value.counted.size } else { 0 })
      == @file_pending(file)

    if hold.file == file { pages += hold.counted.size }
  }

  pages
}

// The rest is only for the proof that a move keeps each group's counts right.

// How many pages the file's open reservations counted. `page_count` gives its charged pages.
spec fn Pool.file_pending(self, file: FileId) -> Int {
  @holds.values().sum(hold => if hold.file == file { hold.counted.size } else { 0 })
}

// A file's pages are among its group's, and are apart from any other group's.
proof fn file_is_part_of_its_group(pool: Pool, file: FileId) {
  spec members = pool.groups.members
  spec charged = pool.page_count(file)
  spec pending = pool.file_pending(file)

  claim charged <= pool.charged and pending <= pool.pending
  claim every id: GroupId {
    if members.get(file) == id {
      charged <= group_charged(id, members, pool.maps)
    } else {
      charged + group_charged(id, members, pool.maps) <= pool.charged
    }
  }

  claim every id: GroupId {
    if members.get(file) == id {
      pending <= group_pending(id, members, pool.holds)
    } else {
      pending + group_pending(id, members, pool.holds) <= pool.pending
    }
  }
}

// If one file changes groups, its pages leave the one's sums and join the other's.
proof fn sums_follow_a_move(pool: Pool, file: FileId, after: Map<FileId, GroupId>) {
  spec before = pool.groups.members
  spec charged = pool.page_count(file)
  spec pending = pool.file_pending(file)

  require every other: FileId { other == file or after.get(other) == before.get(other) }

  claim every id: GroupId {
    group_charged(id, after, pool.maps) - (if after.get(file) == id { charged } else { 0 })
      == group_charged(id, before, pool.maps) - (if before.get(file) == id { charged } else { 0 })
  }

  claim every id: GroupId {
    group_pending(id, after, pool.holds) - (if after.get(file) == id { pending } else { 0 })
      == group_pending(id, before, pool.holds) - (if before.get(file) == id { pending } else { 0 })
  }
}
