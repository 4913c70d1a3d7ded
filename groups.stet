// Groups of files that share a pool, each with a minimum that it can always get and perhaps a cap.

import ./pages { Pages }
import ./regionmap { FileId }

// The caller's own number for a group.
pub type GroupId = distinct u64

pub data Limits { minimum: Pages, cap: Pages? = none }

// The largest use that the limits allow.
pub spec fn Limits.most(self) -> Int { @cap else Int.max_value() }

// Why a change to the groups was refused.
pub table GroupRefusal | reason: Str {
  unknown_group        | "there's no such group"
  minimum_above_cap    | "the minimum is above the cap"
  use_above_cap        | "the group's use would be above its cap"
  too_few_free         | "more pages would be kept than are free"
  has_files            | "the group still has a file"
}

GroupRefusal is Shown {
  fn text(self) -> Text { @reason }
}

// A group's limits and counts.
pub type Group {
  pub readonly limits: Limits,
  pub readonly charged: Pages = 0,
  pub readonly pending: Pages = 0,
  pub readonly file_count: Size = 0,
}
  claim @charged + @pending <= @limits.most()
  claim @limits.minimum <= @limits.most()

// Returns the group's use, which its limits apply to.
pub fn Group.used(self) -> Pages {
  claim result == @charged + @pending

  @charged + @pending
}

// Returns how many of the pool's free pages only this group's files can have.
pub fn Group.kept(self) -> Pages {
  claim result == max(@limits.minimum - @charged - @pending, 0)

  @kept_at(@used())
}

// Returns how many pages would be kept for the group if this were its use.
fn Group.kept_at(self, used: Pages) -> Pages { max(@limits.minimum - used, 0) }

// A group, and all of its files in order of id.
pub data GroupReport { id: GroupId, group: Group, files: List<FileId> }

GroupReport is Shown {
  fn text(self) -> Text {
    var text = "group {u64(@id)}: {@group.charged} charged, {@group.pending} pending"
    text.add(", {@group.kept()} kept, minimum {@group.limits.minimum}")
    text.add(if @group.limits.cap is some(cap) { ", cap {cap}" } else { ", no cap" })
    text.add(if @files.is_empty() { ", no files" } else { ", files" })
    for file in @files { text.add(" {u64(file)}") }
    text
  }
}

// How many more pages a file can have, and its group if that's all that the cap allows.
pub data Room { pages: Pages, capped_by: GroupId? = none }

// All of a pool's groups. The pool tells it how many pages are free, and what each file uses.
pub type Groups {
  pub readonly by_id: Map<GroupId, Group> = Map(),
  pub readonly members: Map<FileId, GroupId> = Map(),

  // The total for all the groups, so that a prepare needn't visit them.
  pub readonly kept: Pages = 0,
}
  claim @kept == @by_id.values().sum(group => group.kept())
  claim every _, id in @members { @by_id.has(id) }
  claim every id, group in @by_id { group.file_count == @members.values().count_of(id) }

pub fn Groups.new() -> Groups { Groups {} }

pub fn Groups.get(self, id: GroupId) -> Group? { @by_id.get(id) }

pub fn Groups.group_of(self, file: FileId) -> GroupId? { @members.get(file) }

pub fn Groups.room(self, file: FileId, free: Pages) -> Room {
  proved require @kept <= free
  proved require every _, group in @by_id { group.used() + free <= Int.max_value() }
  claim @can_take(file, result.pages, free) and not @can_take(file, result.pages + 1, free)

  id = @group_of(file) else return Room { pages: free - @kept }
  group = @by_id[id]
  available = free - @kept + group.kept()
  if group.limits.cap is some(cap) and cap - group.used() <= available {
    return Room { pages: cap - group.used(), capped_by: id }
  }

  Room { pages: available }
}

// Returns every group in order of id.
pub fn Groups.report(self) -> List<GroupReport> {
  files = @members.keys().sorted().group_by(file => @members[file])
  @by_id.keys()
    .sorted()
    .map(id => GroupReport { id, group: @by_id[id], files: files.get(id) else [] })
}

// Adds to the counts of the file's group, if it has one. Pages that come back are negative.
pub fn Groups.add_use(edit self, file: FileId, charged: Int = 0, pending: Int = 0) {
  proved require if @members.get(file) is some(id) and @by_id.get(id) is some(group) {
    group.charged + charged >= 0
      and group.pending + pending >= 0
      and group.used() + charged + pending <= group.limits.most()
  }

  proved require @kept - charged - pending <= Int.max_value()
  claim identical(@members, old @members)
  claim every id: GroupId {
    if (old @by_id).get(id) is some(was) {
      @by_id.get(id) is some(now)
        and now.limits == was.limits
        and now.charged == was.charged + (if @members.get(file) == id { charged } else { 0 })
        and now.pending == was.pending + (if @members.get(file) == id { pending } else { 0 })
    } else {
      not @by_id.has(id)
    }
  }

  claim @kept - @kept_for(file) == old @kept - (old self).kept_for(file)

  id = @group_of(file) else return
  edit group = @by_id[id]
  @kept -= group.kept()
  group.charged += charged
  group.pending += pending
  @kept += group.kept()
}

pub fn Groups.set_limits(edit self, id: GroupId, limits: Limits, free: Pages) fails GroupRefusal {
  proved require @kept <= free

  before = @get(id) else Group { limits: Limits { minimum: 0 } }
  if limits.cap is some(cap) {
    if limits.minimum > cap { fail :minimum_above_cap }
    if before.used() > cap { fail :use_above_cap }
  }

  after = Group { ..before, limits }
  kept_for_others = @kept - before.kept()
  if after.kept() > free - kept_for_others { fail :too_few_free }

  @by_id[id] = after
  @kept = kept_for_others + after.kept()
}

// Moves a file that has this many charged and pending pages.
pub fn Groups.move_file(
  edit self,
  file: FileId,
  to: GroupId?,
  charged: Pages,
  pending: Pages,
  free: Pages,
) fails GroupRefusal {
  proved require @kept <= free and free + charged + pending <= Int.max_value()
  proved require if @group_of(file) is some(id) and @get(id) is some(group) {
    charged <= group.charged and pending <= group.pending
  }

  proved require if to is some(id) and @group_of(file) != id and @get(id) is some(group) {
    group.used() + charged + pending <= Int.max_value()
  }

  claim @kept <= free
  claim if fails { identical(self, old self) }
  claim if succeeds { @members.get(file) == to }
  claim every other: FileId {
    other == file or @members.get(other) == (old @members).get(other)
  }

  claim every id: GroupId {
    if (old @by_id).get(id) is some(was) {
      @by_id.get(id) is some(now)
        and now.limits == was.limits
        and now.charged - (if @members.get(file) == id { charged } else { 0 })
          == was.charged - (if (old @members).get(file) == id { charged } else { 0 })
        and now.pending - (if @members.get(file) == id { pending } else { 0 })
          == was.pending - (if (old @members).get(file) == id { pending } else { 0 })
    } else {
      not @by_id.has(id)
    }
  }

  from = @group_of(file)
  if from == to { return }

  // Only the outcome has to fit, since the group that the file joins may need fewer pages kept.
  var kept = @kept
  if to is some(id) {
    group = @get(id) else fail :unknown_group
    used = group.used() + charged + pending
    if group.limits.cap is some(cap) and used > cap { fail :use_above_cap }
    kept -= group.kept() - group.kept_at(used)
  }

  if from is some(id) {
    group = @by_id[id]
    kept += group.kept_at(group.used() - charged - pending) - group.kept()
  }

  if kept > free { fail :too_few_free }

  if from is some(id) {
    @add_use(file, -charged, -pending)
    @members.swap_remove(file)
    @by_id[id].file_count -= 1
  }

  if to is some(id) {
    @members[file] = id
    @by_id[id].file_count += 1
    @add_use(file, charged, pending)
  }
}

pub fn Groups.remove(edit self, id: GroupId) fails GroupRefusal {
  group = @get(id) else fail :unknown_group
  if group.file_count > 0 { fail :has_files }
  @by_id.swap_remove(id)
  @kept -= group.kept()
}

// How many pages are kept for the file's group, if it has one.
pub spec fn Groups.kept_for(self, file: FileId) -> Int {
  if @members.get(file) is some(id) and @by_id.get(id) is some(group) { group.kept() } else { 0 }
}

// Whether a file can have this many more pages, without passing its group's cap or taking any that
// are kept for another group.
pub spec fn Groups.can_take(self, file: FileId, pages: Int, free: Int) -> Bool {
  pages <= free - (@kept - @kept_for(file))
    and if @members.get(file) is some(id) and @by_id.get(id) is some(group) {
      group.charged + group.pending + pages <= group.limits.most()
    }
}
