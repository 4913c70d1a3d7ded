// Changing a pool's size.

part of regionmap

// The pool can't shrink that far. `smallest` is the least size that it would accept now.
pub data TooSmall { smallest: Pages }

TooSmall is Shown {
  fn text(self) -> Text { "the pool can't shrink below {@smallest.with_noun("page")}" }
}

// Sets the pool's size. A shrink only gives up free pages, and none that are kept for a group, so
// that each group can still get its minimum.
pub fn Pool.resize(edit self, size: Pages) fails TooSmall {
  spec promised = old @charged + old @pending + (old self).kept_for_all_but(none)

  claim fails == (size < promised)
  claim if fails TooSmall(refusal) { refusal.smallest == promised and identical(self, old self) }
  claim if succeeds { identical(self, Pool { ..old self, size }) }
  claim if size >= old @size { succeeds and @free() == (old self).free() + size - old @size }

  // No file or reservation loses a page, no commit is spoiled, and no group loses its minimum.
  claim identical(@maps, old @maps) and identical(@holds, old @holds)
  claim every file: FileId {
    if @group_of(file) is some(id) and @group(id) is some(group) {
      group.used() + @room(file) >= group.limits.minimum
    }
  }

  claim never panics
  claim terminates

  smallest = @charged + @pending + @kept()
  if size < smallest { fail TooSmall { smallest } }
  @size = size
}
