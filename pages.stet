// Ranges of page offsets, and a set of pages that's stored as ranges.

import sorted { SortedMap }

// An offset in a file, or a number of pages.
pub type Pages = Int where it >= 0

// The pages from `start` up to, but not including, `end`. It may be empty.
pub data PageRange { start: Pages, end: Pages } where start <= end

PageRange is Shown {
  fn text(self) -> Text { "{@start}..{@end}" }
}

// Makes a range from numbers that haven't been checked, or returns none if they aren't one.
pub fn PageRange.of(start: Int, end: Int) -> PageRange? {
  claim (result is none) == (start < 0 or end < start)
  claim if result is some(range) { range.start == start and range.end == end }

  if 0 <= start <= end { PageRange { start, end } } else { none }
}

pub fn PageRange.size(self) -> Pages {
  claim @start + result == @end

  @end - @start
}

pub fn PageRange.has(self, page: Int) -> Bool {
  claim result == (page >= @start and page < @end)

  @start <= page < @end
}

// Returns the pages that are in both ranges, which may be none of them.
pub fn PageRange.overlap(self, other: PageRange) -> PageRange {
  claim every page: Int { result.has(page) == (@has(page) and other.has(page)) }

  start = max(@start, other.start)
  PageRange { start, end: max(start, min(@end, other.end)) }
}

// Each range is stored as its start, under the key of its end. So the first key above a page
// belongs to the range that has that page, or else to the next range.
pub type PageSet { start_by_end: SortedMap<Int, Int>, pub readonly size: Pages }
  claim @start_by_end.is_valid()
  claim every entry in @start_by_end.entries() { 0 <= entry.value < entry.key }
  claim every low in @start_by_end.entries() {
    every high in @start_by_end.entries() {
      if low.key < high.key { low.key < high.value }
    }
  }

  claim @size == @start_by_end.entries().sum(entry => entry.key - entry.value)
  claim @size == count_pages(page => @has(page))

pub spec fn PageSet.has(self, page: Int) -> Bool {
  any entry in @start_by_end.entries() { entry.value <= page < entry.key }
}

// Whether this is one of the ranges that are stored.
spec fn PageSet.stores(self, range: PageRange) -> Bool {
  any entry in @start_by_end.entries() { entry.value == range.start and entry.key == range.end }
}

pub fn PageSet.new() -> PageSet {
  claim result.size == 0 and every page: Int { not result.has(page) }

  PageSet { start_by_end: SortedMap.new(), size: 0 }
}

// Returns the range that has this page, or else the first one after it.
pub fn PageSet.range_from(self, page: Int) -> PageRange? {
  claim if result is some(found) { @stores(found) and page < found.end }
  claim every entry in @start_by_end.entries() {
    if page < entry.key { result is some(found) and found.end <= entry.key }
  }

  var later = @start_by_end.iter().greater_than(page)
  entry = try later.next()
  PageRange { start: entry.value, end: entry.key }
}

// Returns the first run of pages in the range that aren't in the set, if there is one.
pub fn PageSet.first_gap(self, range: PageRange) -> PageRange? {
  claim if result is some(gap) {
    range.start <= gap.start < gap.end <= range.end
      and (every page in range.start..gap.start { @has(page) })
      and (every page in gap.start..gap.end { not @has(page) })
  } else {
    every page in range.start..range.end { @has(page) }
  }

  var start = range.start
  if @range_from(start) is some(around) and around.start <= start { start = around.end }
  if start >= range.end { return none }
  next = @range_from(start) else return PageRange { start, end: range.end }
  PageRange { start, end: min(next.start, range.end) }
}

// Returns the ranges in ascending order. No two of them overlap or touch.
pub fn PageSet.ranges(self) -> List<PageRange> {
  claim every range in result { range.start < range.end }
  claim every j in 0..result.size {
    every i in 0..j { result[i].end < result[j].start }
  }

  claim every page: Int {
    @has(page) == any range in result { range.has(page) }
  }

  claim result.sum(range => range.size()) == @size

  spec entries = @start_by_end.entries()
  var ranges = List<PageRange>()
  for entry in @start_by_end.iter() {
    invariant identical(_rest.entries(), entries[ranges.size..])
    invariant every i, range in ranges {
      range.start == entries[i].value and range.end == entries[i].key
    }

    ranges.push(PageRange { start: entry.value, end: entry.key })
  }

  ranges
}

// Adds a range, and merges it with those that it overlaps or touches.
pub fn PageSet.add(edit self, range: PageRange) {
  claim every page: Int { @has(page) == ((old self).has(page) or range.has(page)) }

  if range.size() == 0 { return }
  var merged = range
  while @range_from(merged.start - 1) is some(next) and next.start <= merged.end {
    invariant every page: Int {
      (@has(page) or merged.has(page)) == ((old self).has(page) or range.has(page))
    }

    decreases @size

    @remove_whole(next)
    merged = PageRange { start: min(merged.start, next.start), end: max(merged.end, next.end) }
  }

  @insert_apart(merged)
}

pub fn PageSet.add_all(edit self, other: PageSet) {
  claim every page: Int { @has(page) == ((old self).has(page) or other.has(page)) }

  claim old @size <= @size <= old @size + other.size
  claim @size + count_pages(page => (old self).has(page) and other.has(page))
    == old @size + other.size

  ranges = other.ranges()
  for at, range in ranges {
    invariant every page: Int {
      @has(page) == ((old self).has(page) or any i in 0..at { ranges[i].has(page) })
    }

    @add(range)
  }
}

// Removes the pages in the hole, which may shorten a range or split it in two.
pub fn PageSet.remove(edit self, hole: PageRange) {
  claim every page: Int { @has(page) == ((old self).has(page) and not hole.has(page)) }
  claim old @size - @size == count_pages(page => hole.has(page) and (old self).has(page))

  if hole.size() == 0 { return }
  while @range_from(hole.start) is some(next) and next.start < hole.end {
    decreases @size

    @remove_whole(next)
    if next.start < hole.start {
      @insert_apart(PageRange { start: next.start, end: hole.start })
    }

    if hole.end < next.end { @insert_apart(PageRange { start: hole.end, end: next.end }) }
  }
}

// Stores a range that neither overlaps nor touches any in the set.
fn PageSet.insert_apart(edit self, range: PageRange) {
  proved require range.start < range.end
  proved require every page in range.start - 1..range.end + 1 { not @has(page) }
  claim every page: Int { @has(page) == ((old self).has(page) or range.has(page)) }
  claim @size == old @size + range.size()

  prove every entry in @start_by_end.entries() {
    @has(entry.value)
      and @has(entry.key - 1)
      and (entry.key < range.start or range.end < entry.value)
  }

  proof range_counts_its_size(range)
  spec before = self
  _ = @start_by_end.put(range.end, range.start)
  @size += range.size()
  proof counts_add_up(page => before.has(page), page => range.has(page), page => @has(page))
}

// Removes one of the set's own ranges.
fn PageSet.remove_whole(edit self, range: PageRange) {
  proved require @stores(range)
  claim every page: Int { @has(page) == ((old self).has(page) and not range.has(page)) }
  claim not @has(range.start - 1) and not @has(range.end)
  claim @size == old @size - range.size()

  proof range_counts_its_size(range)
  spec before = self
  _ = @start_by_end.remove(range.end)
  @size -= range.size()
  proof counts_add_up(page => @has(page), page => range.has(page), page => before.has(page))
}

// The rest is only for proofs, and is never compiled.

// How many of all the possible pages pass a test.
pub spec fn count_pages(passes: fn(Int) -> Bool) -> Int {
  range_list(0, Int.max_value()).count(passes)
}

// If two tests split the pages that pass a third, their counts add up to its count.
proof fn counts_add_up(one: fn(Int) -> Bool, other: fn(Int) -> Bool, whole: fn(Int) -> Bool) {
  require every page: Int { Int(one(page)) + Int(other(page)) == Int(whole(page)) }
  claim count_pages(one) + count_pages(other) == count_pages(whole)
}

// If a set and a separate range all pass a test, then at least that many pages pass it.
pub proof fn count_is_at_least(set: PageSet, range: PageRange, passes: fn(Int) -> Bool) {
  require every page: Int { not (set.has(page) and range.has(page)) }
  require every page: Int {
    if set.has(page) or range.has(page) { passes(page) }
  }

  claim count_pages(passes) >= set.size + range.size()

  range_counts_its_size(range)
}

proof fn range_counts_its_size(range: PageRange) {
  claim count_pages(page => range.has(page)) == range.size()

  counts_below(range, Int.max_value())
}

proof fn counts_below(range: PageRange, limit: Int) {
  require limit >= 0
  claim range_list(0, limit).count(page => range.start <= page < range.end)
    == min(range.end, limit) - min(range.start, limit)

  if limit > 0 { counts_below(range, limit - 1) }
}
