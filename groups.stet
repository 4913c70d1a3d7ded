// Groups of files that share a pool, each with a minimum that it can always get and perhaps a cap.

import ./pages { Pages }
import ./regionmap { FileId }

// The caller's own number for a group.
pub type GroupId = distinct u64

pub data Limits { minimum: Pages, cap: Pages? = none }

// Why a change to the groups was refused.
pub table GroupRefusal | reason: Str {
  unknown_group        | "there's no such group"
  minimum_above_cap    | "the minimum is above the cap"
  use_above_cap        | "the group's use would be above its cap"
  too_few_free         | "more pages would be kept than are free"
  has_files            | "the group still has a file"
}

GroupRefusal is Shown {
  fn text(self) -> Text { @reason }
}

// A group's limits and counts.
pub type Group {
  pub readonly limits: Limits,
  pub readonly charged: Pages = 0,
  pub readonly pending: Pages = 0,
  pub readonly file_count: Size = 0,
}
  claim @charged + @pending <= @limits.most()
  claim @limits.minimum <= @limits.most()

// Returns the group's use, which its limits apply to.
pub fn Group.used(self) -> Pages { @charged + @pending }

// Returns how many of the pool's free pages only this group's files can have.
pub fn Group.kept(self) -> Pages {
  claim result == shortfall(@limits, @charged + @pending)

  @kept_at(@used())
}

// Returns how many pages would be kept for the group if this were its use.
fn Group.kept_at(self, used: Pages) -> Pages { max(@limits.minimum - used, 0) }

// A group, and all of its files in order of id.
pub data GroupReport { id: GroupId, group: Group, files: List<FileId> }

GroupReport is Shown {
  fn text(self) -> Text {
    var text = "group {u64(@id)}: {@group.charged} charged, {@group.pending} pending"
    text.add(", {@group.kept()} kept, minimum {@group.limits.minimum}")
    text.add(if @group.limits.cap is some(cap) { ", cap {cap}" } else { ", no cap" })
    text.add(if @files.is_empty() { ", no files" } else { ", files" })
    for file in @files { text.add(" {u64(file)}") }
    text
  }
}

// How many more pages a file can have, and its group if that's all that the cap allows.
pub data Room { pages: Pages, capped_by: GroupId? = none }

// All of a pool's groups. The pool tells it how many pages are free, and what each file uses.
pub type Groups {
  pub readonly by_id: Map<GroupId, Group> = Map(),
  pub readonly members: Map<FileId, GroupId> = Map(),

  // The total for all the groups, so that a prepare needn't visit them.
  pub readonly kept: Pages = 0,
}
  claim @kept == @by_id.values().sum(group => group.kept())
  claim every _, id in @members { @by_id.has(id) }
  claim every id, group in @by_id { group.file_count == @members.values().count_of(id) }

pub fn Groups.new() -> Groups { Groups {} }

pub fn Groups.get(self, id: GroupId) -> Group? { @by_id.get(id) }

pub fn Groups.group_of(self, file: FileId) -> GroupId? { @members.get(file) }

pub fn Groups.room(self, file: FileId, free: Pages) -> Room {
  proved require @kept <= free
  proved require every _, group in @by_id { group.used() + free <= Int.max_value() }
  claim @can_take(file, result.pages, free) and not @can_take(file, result.pages + 1, free)

  id = @group_of(file) else return Room { pages: free - @kept }
  group = @by_id[id]
  available = free - @kept + group.kept()
  if group.limits.cap is some(cap) and cap - group.used() <= available {
    return Room { pages: cap - group.used(), capped_by: id }
  }

  Room { pages: available }
}

// Returns every group in order of id.
pub fn Groups.report(self) -> List<GroupReport> {
  claim every entry in result { @by_id.get(entry.id) == entry.group }
  claim every id, _ in @by_id {
    any entry in result { entry.id == id }
  }

  claim every j in 0..result.size {
    every i in 0..j { result[i].id < result[j].id }
  }

  claim every entry in result { @are_files_of(entry.id, entry.files) }

  files = @files_by_group()
  @by_id.keys()
    .sorted()
    .map(id => GroupReport { id, group: @by_id[id], files: files.get(id) else [] })
}

fn Groups.files_by_group(self) -> Map<GroupId, List<FileId>> {
  claim every id: GroupId { @are_files_of(id, result.get(id) else []) }

  in_order = @members.keys().sorted()
  prove every j in 0..in_order.size {
    every i in 0..j { in_order[i] < in_order[j] }
  }

  var files = Map<GroupId, List<FileId>>()
  for at, file in in_order {
    invariant every id, list in files {
      every each in list { @members.get(each) == id and in_order[..at].has(each) }
    }

    invariant every each in in_order[..at] {
      files.get(@members[each]) is some(list) and list.has(each)
    }

    invariant every _, list in files {
      every j in 0..list.size {
        every i in 0..j { list[i] < list[j] }
      }
    }

    files.get_or_insert(@members[file], []).push(file)
  }

  files
}

// Adds to the counts of the file's group, if it has one. Pages that come back are negative.
pub fn Groups.add_use(edit self, file: FileId, charged: Int = 0, pending: Int = 0) {
  proved require if @members.get(file) is some(id) and @by_id.get(id) is some(group) {
    group.charged + charged >= 0
      and group.pending + pending >= 0
      and group.used() + charged + pending <= group.limits.most()
  }

  proved require @kept - charged - pending <= Int.max_value()
  claim identical(@members, old @members)
  claim every id: GroupId {
    if (old @by_id).get(id) is some(was) {
      @by_id.get(id) is some(now)
        and now.limits == was.limits
        and now.charged == was.charged + (if @members.get(file) == id { charged } else { 0 })
        and now.pending == was.pending + (if @members.get(file) == id { pending } else { 0 })
    } else {
      not @by_id.has(id)
    }
  }

  claim @kept - @kept_for(file) == old @kept - (old self).kept_for(file)

  id = @group_of(file) else return
  edit group = @by_id[id]
  @kept -= group.kept()
  group.charged += charged
  group.pending += pending
  @kept += group.kept()
}

pub fn Groups.set_limits(edit self, id: GroupId, limits: Limits, free: Pages) fails GroupRefusal {
  proved require @kept <= free

  before = @get(id) else Group { limits: Limits { minimum: 0 } }
  if limits.cap is some(cap) {
    if limits.minimum > cap { fail :minimum_above_cap }
    if before.used() > cap { fail :use_above_cap }
  }

  after = Group { ..before, limits }
  kept_for_others = @kept - before.kept()
  if after.kept() > free - kept_for_others { fail :too_few_free }

  @by_id[id] = after
  @kept = kept_for_others + after.kept()
}

// Moves a file that has this many charged and pending pages.
pub fn Groups.move_file(
  edit self,
  file: FileId,
  to: GroupId?,
  charged: Pages,
  pending: Pages,
  free: Pages,
) fails GroupRefusal {
  proved require @kept <= free and free + charged + pending <= Int.max_value()
  proved require if @group_of(file) is some(id) and @get(id) is some(group) {
    charged <= group.charged and pending <= group.pending
  }

  proved require if to is some(id) and @group_of(file) != id and @get(id) is some(group) {
    group.used() + charged + pending <= Int.max_value()
  }

  spec expected = (old self).refusal_of_move(file, to, charged + pending, free)

  claim if fails GroupRefusal(reason) { expected == reason } else { expected is none }
  claim @kept <= free
  claim if fails or to == (old @members).get(file) { identical(self, old self) }
  claim if succeeds { @members.get(file) == to }
  claim every other: FileId {
    other == file or @members.get(other) == (old @members).get(other)
  }

  claim every id: GroupId {
    if (old @by_id).get(id) is some(was) {
      @by_id.get(id) is some(now)
        and now.limits == was.limits
        and now.charged - (if @members.get(file) == id { charged } else { 0 })
          == was.charged - (if (old @members).get(file) == id { charged } else { 0 })
        and now.pending - (if @members.get(file) == id { pending } else { 0 })
          == was.pending - (if (old @members).get(file) == id { pending } else { 0 })
    } else {
      not @by_id.has(id)
    }
  }

  from = @group_of(file)
  if from == to { return }

  // Only the outcome has to fit, since the group that the file joins may need fewer pages kept.
  var kept = @kept
  if to is some(id) {
    group = @get(id) else fail :unknown_group
    used = group.used() + charged + pending
    if group.limits.cap is some(cap) and used > cap { fail :use_above_cap }
    kept -= group.kept() - group.kept_at(used)
  }

  if from is some(id) {
    group = @by_id[id]
    kept += group.kept_at(group.used() - charged - pending) - group.kept()
  }

  proof only_two_groups_change(self, from, to, charged + pending)
  prove kept == @kept_after_move(from, to, charged + pending)
  if kept > free { fail :too_few_free }

  if from is some(id) {
    @add_use(file, -charged, -pending)
    @members.swap_remove(file)
    @by_id[id].file_count -= 1
  }

  if to is some(id) {
    @members[file] = id
    @by_id[id].file_count += 1
    @add_use(file, charged, pending)
  }
}

pub fn Groups.remove(edit self, id: GroupId) fails GroupRefusal {
  group = @get(id) else fail :unknown_group
  if group.file_count > 0 { fail :has_files }
  @by_id.swap_remove(id)
  @kept -= group.kept()
}

// The claims above are written in terms of these definitions, which are never compiled.

// The largest use that the limits allow.
pub spec fn Limits.most(self) -> Int { @cap else Int.max_value() }

// How far a use falls short of the minimum.
pub spec fn shortfall(limits: Limits, used: Int) -> Int {
  if used < limits.minimum { limits.minimum - used } else { 0 }
}

// Whether these are all of a group's files and no others, in order of id.
spec fn Groups.are_files_of(self, id: GroupId, files: [FileId]) -> Bool {
  (every file: FileId { files.has(file) == (@members.get(file) == id) })
    and every j in 0..files.size {
      every i in 0..j { files[i] < files[j] }
    }
}

// The first reason to refuse a move of a file that uses this many pages, if there is one.
pub spec fn Groups.refusal_of_move(
  self,
  file: FileId,
  to: GroupId?,
  moved: Int,
  free: Int,
) -> GroupRefusal? {
  from = @members.get(file)
  if from == to { return none }
  if to is some(id) {
    group = @by_id.get(id) else return :unknown_group
    if group.limits.cap is some(cap) and group.used() + moved > cap { return :use_above_cap }
  }

  if @kept_after_move(from, to, moved) > free { :too_few_free } else { none }
}

// How many pages would be kept in all if this much use went from one group to another.
spec fn Groups.kept_after_move(self, from: GroupId?, to: GroupId?, moved: Int) -> Int {
  @by_id.entry_list().sum(entry => {
    change = (if to == entry.key { moved } else { 0 }) - (if from == entry.key { moved } else { 0 })
    shortfall(entry.value.limits, entry.value.used() + change)
  })
}

// How many pages are kept for the file's group, if it has one.
pub spec fn Groups.kept_for(self, file: FileId) -> Int {
  if @members.get(file) is some(id) and @by_id.get(id) is some(group) { group.kept() } else { 0 }
}

// Whether a file can have this many more pages, without passing its group's cap or taking any that
// are kept for another group.
pub spec fn Groups.can_take(self, file: FileId, pages: Int, free: Int) -> Bool {
  pages <= free - (@kept - @kept_for(file))
    and if @members.get(file) is some(id) and @by_id.get(id) is some(group) {
      group.charged + group.pending + pages <= group.limits.most()
    }
}

// How many more pages would be kept for a group, if any, if its use changed by this much.
spec fn Groups.extra_kept(self, id: GroupId?, change: Int) -> Int {
  if id is some(known) and @by_id.get(known) is some(group) {
    shortfall(group.limits, group.used() + change) - group.kept()
  } else {
    0
  }
}

// A move only changes what's kept for the two groups that it's between. That's why `move_file` can
// work out the new total without visiting the others.
proof fn only_two_groups_change(groups: Groups, from: GroupId?, to: GroupId?, moved: Int) {
  require from != to
  claim groups.kept_after_move(from, to, moved)
    == groups.kept + groups.extra_kept(from, -moved) + groups.extra_kept(to, moved)

  only_one_group_changes(groups, from, -moved)
  only_one_group_changes(groups, to, moved)
}

// Restates one group's change as a sum over all the groups, so that the lemma above can match it
// with `kept_after_move`, term by term.
proof fn only_one_group_changes(groups: Groups, id: GroupId?, change: Int) {
  claim groups.extra_kept(id, change) == groups.by_id.entry_list().sum(entry => {
    if id == entry.key {
      shortfall(entry.value.limits, entry.value.used() + change) - entry.value.kept()
    } else {
      0
    }
  })
}
