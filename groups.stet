// Groups of files that share a pool, each with a minimum that it can always get and perhaps a cap.

import ./pages { Pages }

// The caller's own number for a group.
pub type GroupId = distinct u64

pub data Limits { minimum: Pages, cap: Pages? = none }

// Why a change to the groups was refused.
pub table GroupRefusal | reason: Str {
  unknown_group        | "there's no such group"
  minimum_above_cap    | "the minimum is above the cap"
  too_few_free         | "more pages would be kept than are free"
}

GroupRefusal is Shown {
  fn text(self) -> Text { @reason }
}

// A group's limits and counts.
pub type Group { pub readonly limits: Limits }

// Returns how many of the pool's free pages only this group's files can have.
pub fn Group.kept(self) -> Pages { @limits.minimum }

// All of a pool's groups. The pool tells it how many pages are free.
pub type Groups {
  by_id: Map<GroupId, Group> = Map(),

  // The total for all the groups, so that a prepare needn't visit them.
  pub readonly kept: Pages = 0,
}

pub fn Groups.new() -> Groups { Groups {} }

pub fn Groups.get(self, id: GroupId) -> Group? { @by_id.get(id) }

pub fn Groups.set_limits(edit self, id: GroupId, limits: Limits, free: Pages) fails GroupRefusal {
  if limits.cap is some(cap) and limits.minimum > cap { fail :minimum_above_cap }

  before = @get(id) else Group { limits: Limits { minimum: 0 } }
  after = Group { limits }
  kept_for_others = @kept - before.kept()
  if after.kept() > free - kept_for_others { fail :too_few_free }

  @by_id[id] = after
  @kept = kept_for_others + after.kept()
}

pub fn Groups.remove(edit self, id: GroupId) fails GroupRefusal {
  group = @get(id) else fail :unknown_group
  @by_id.swap_remove(id)
  @kept -= group.kept()
}
