// Moving a file from one group to another.

part of regionmap

// Puts a file in a group, or takes it out of any if `to` is none. Its charged and pending pages go
// with it, and its open reservations can be finished as before.
pub fn Pool.move_file(edit self, file: FileId, to: GroupId?) fails GroupRefusal {
  spec moved = charged_in(file, old @maps) + pending_in(file, old @holds)
  spec expected = (old @groups).refusal_of_move(file, to, moved, (old self).free())

  claim if fails GroupRefusal(reason) {
    expected == reason
  } else {
    expected is none and @group_of(file) == to
  }

  claim if to == (old self).group_of(file) { identical(self, old self) }
  claim if fails { identical(self, old self) }
  claim identical(@maps, old @maps) and identical(@holds, old @holds)
  claim every other: FileId {
    other == file or @group_of(other) == (old self).group_of(other)
  }

  claim never panics
  claim terminates

  charged = @maps.get(file)?.size else 0
  pending = @pending_pages(file)

  spec before = @groups.members
  proof file_is_part_of_its_group(file, before, @maps, @holds)
  @groups.move_file(file, to, charged, pending, @free())
  proof sums_follow_a_move(file, before, @groups.members, @maps, @holds)
}

// Returns how many pages the file's open reservations counted.
fn Pool.pending_pages(self, file: FileId) -> Pages {
  claim result == pending_in(file, @holds)

  prove pending_in(file, @holds) <= @pending
  var pages = 0
  for _, hold in @holds {
    invariant pages + _rest.entry_list()
        .sum(later => if later.value.file == file { later.value.counted.size } else { 0 })
      == pending_in(file, @holds)

    if hold.file == file { pages += hold.counted.size }
  }

  pages
}

// How many pages are in one file's map.
spec fn charged_in(file: FileId, maps: Map<FileId, PageSet>) -> Int {
  if maps.get(file) is some(map) { map.size } else { 0 }
}

// How many pages the open reservations of one file counted.
spec fn pending_in(file: FileId, holds: Map<Int, Hold>) -> Int {
  holds.values().sum(hold => if hold.file == file { hold.counted.size } else { 0 })
}

// The rest are lemmas, for the proof that a move keeps each group's counts right.

// A file's pages are among its group's, and are apart from any other group's.
proof fn file_is_part_of_its_group(
  file: FileId,
  members: Map<FileId, GroupId>,
  maps: Map<FileId, PageSet>,
  holds: Map<Int, Hold>,
) {
  claim charged_in(file, maps) <= maps.values().sum(map => map.size)
  claim pending_in(file, holds) <= holds.values().sum(hold => hold.counted.size)
  claim every id: GroupId {
    if members.get(file) == id {
      charged_in(file, maps) <= charged_to(id, members, maps)
    } else {
      charged_in(file, maps) + charged_to(id, members, maps) <= maps.values().sum(map => map.size)
    }
  }

  claim every id: GroupId {
    if members.get(file) == id {
      pending_in(file, holds) <= pending_for(id, members, holds)
    } else {
      pending_in(file, holds) + pending_for(id, members, holds)
        <= holds.values().sum(hold => hold.counted.size)
    }
  }
}

// If one file changes groups, its pages leave the one's sums and join the other's.
proof fn sums_follow_a_move(
  file: FileId,
  before: Map<FileId, GroupId>,
  after: Map<FileId, GroupId>,
  maps: Map<FileId, PageSet>,
  holds: Map<Int, Hold>,
) {
  require every other: FileId { other == file or after.get(other) == before.get(other) }
  claim every id: GroupId {
    charged_to(id, after, maps) - (if after.get(file) == id { charged_in(file, maps) } else { 0 })
      == charged_to(id, before, maps)
        - (if before.get(file) == id { charged_in(file, maps) } else { 0 })
  }

  claim every id: GroupId {
    pending_for(id, after, holds)
        - (if after.get(file) == id { pending_in(file, holds) } else { 0 })
      == pending_for(id, before, holds)
        - (if before.get(file) == id { pending_in(file, holds) } else { 0 })
  }
}
