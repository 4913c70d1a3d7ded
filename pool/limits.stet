// Setting up a pool's groups, and reading the room that their limits leave. groups.stet keeps
// their accounts.

part of regionmap

// Sets a group's minimum and cap, and creates the group if it's new.
pub fn Pool.set_limits(edit self, id: GroupId, limits: Limits) fails GroupRefusal {
  spec used = (old self).group(id)?.used() else 0
  spec kept = (old self).kept_for_all_but(id) + shortfall(limits, used)

  claim if limits.cap is some(cap) and limits.minimum > cap {
    fails :minimum_above_cap
  } else if limits.cap is some(cap) and used > cap {
    fails :use_above_cap
  } else if kept > (old self).free() {
    fails :too_few_free
  } else {
    succeeds and @group(id)?.limits == limits and @kept() == kept
  }

  claim if fails { identical(self, old self) }
  claim identical(@maps, old @maps) and identical(@holds, old @holds)
  claim every other: GroupId { other == id or @group(other) == (old self).group(other) }
  claim never panics
  claim terminates

  @groups.set_limits(id, limits, @free())
}

// Removes a group that has no file.
pub fn Pool.remove_group(edit self, id: GroupId) fails GroupRefusal {
  claim if (old self).group(id) is none {
    fails :unknown_group
  } else if any _, each in (old @groups).members { each == id } {
    fails :has_files
  } else {
    succeeds and @group(id) is none
  }

  claim if fails { identical(self, old self) }
  claim identical(@maps, old @maps) and identical(@holds, old @holds)
  claim every other: GroupId { other == id or @group(other) == (old self).group(other) }
  claim never panics
  claim terminates

  @groups.remove(id)
}

// Returns how many of the free pages are kept for groups that are below their minimums.
pub fn Pool.kept(self) -> Pages {
  claim result == @groups.by_id.values().sum(group => shortfall(group.limits, group.used()))
  claim result <= @free()

  @groups.kept
}

// Returns how many more pages can be prepared for this file.
pub fn Pool.room(self, file: FileId) -> Pages {
  claim result
    == min(@free() - @kept_for_all_but(@group_of(file)), @cap_left(file) else Int.max_value())
  claim if @groups.by_id.is_empty() { result == @free() }
  claim @groups.can_take(file, result, @free())

  @groups.room(file, @free()).pages
}

// Returns the group that a file is in, if any.
pub fn Pool.group_of(self, file: FileId) -> GroupId? {
  claim if result is some(id) { @group(id) is not none }

  @groups.group_of(file)
}

// Returns a group's limits and counts, or none if there's no such group.
pub fn Pool.group(self, id: GroupId) -> Group? {
  claim (result is none) == not @groups.by_id.has(id)
  claim if result is some(group) {
    group.charged == group_charged(id, @groups.members, @maps)
      and group.pending == group_pending(id, @groups.members, @holds)
      and if group.limits.cap is some(cap) { group.charged + group.pending <= cap }
  }

  @groups.get(id)
}

// The claims are written in terms of these definitions, which are never compiled.

// How many pages are kept for every group but this one, if any.
pub spec fn Pool.kept_for_all_but(self, id: GroupId?) -> Int {
  @groups.by_id.entry_list().sum(entry => {
    if id == entry.key { 0 } else { shortfall(entry.value.limits, entry.value.used()) }
  })
}

// The cap of the file's group less that group's use, or none if no cap applies.
pub spec fn Pool.cap_left(self, file: FileId) -> Int? {
  if @group_of(file) is some(id) and @group(id) is some(group) and group.limits.cap is some(cap) {
    cap - group.used()
  } else {
    none
  }
}

// How many pages are in the maps of a group's files.
spec fn group_charged(
  id: GroupId,
  members: Map<FileId, GroupId>,
  maps: Map<FileId, PageSet>,
) -> Int {
  maps.entry_list().sum(entry => if members.get(entry.key) == id { entry.value.size } else { 0 })
}

// How many pages the open reservations of a group's files counted, whether or not they're stale.
spec fn group_pending(id: GroupId, members: Map<FileId, GroupId>, holds: Map<Int, Hold>) -> Int {
  holds.values().sum(hold => if members.get(hold.file) == id { hold.counted.size } else { 0 })
}
