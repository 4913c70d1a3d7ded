// Ranges of page offsets, and a set of pages that's stored as ranges.

import sorted { SortedMap }

// An offset in a file, or a number of pages.
pub type Pages = Int where it >= 0

// The pages from `start` up to, but not including, `end`. It may be empty.
pub data PageRange { start: Pages, end: Pages } where start <= end

PageRange is Shown {
  fn text(self) -> Text { "{@start}..{@end}" }
}

pub fn PageRange.size(self) -> Pages { @end - @start }

pub fn PageRange.has(self, page: Int) -> Bool { @start <= page < @end }

// Returns the pages that are in both ranges, which may be none of them.
pub fn PageRange.overlap(self, other: PageRange) -> PageRange {
  start = max(@start, other.start)
  PageRange { start, end: max(start, min(@end, other.end)) }
}

// Each range is stored as its start, under the key of its end. So the first key above a page
// belongs to the range that has that page, or else to the next range.
pub type PageSet { start_by_end: SortedMap<Int, Int>, pub readonly size: Pages }

pub fn PageSet.new() -> PageSet { PageSet { start_by_end: SortedMap.new(), size: 0 } }

// Returns the range that has this page, or else the first one after it.
pub fn PageSet.range_from(self, page: Int) -> PageRange? {
  var later = @start_by_end.iter().greater_than(page)
  entry = try later.next()
  PageRange { start: entry.value, end: entry.key }
}

// Returns the first run of pages in the range that aren't in the set, if there is one.
pub fn PageSet.first_gap(self, range: PageRange) -> PageRange? {
  var start = range.start
  if @range_from(start) is some(around) and around.start <= start { start = around.end }
  if start >= range.end { return none }
  next = @range_from(start) else return PageRange { start, end: range.end }
  PageRange { start, end: min(next.start, range.end) }
}

// Returns the ranges in ascending order. No two of them overlap or touch.
pub fn PageSet.ranges(self) -> List<PageRange> {
  var ranges = List<PageRange>()
  for entry in @start_by_end.iter() {
    ranges.push(PageRange { start: entry.value, end: entry.key })
  }

  ranges
}

// Adds a range, and merges it with those that it overlaps or touches.
pub fn PageSet.add(edit self, range: PageRange) {
  if range.size() == 0 { return }
  var merged = range
  while @range_from(merged.start - 1) is some(next) and next.start <= merged.end {
    @remove_whole(next)
    merged = PageRange { start: min(merged.start, next.start), end: max(merged.end, next.end) }
  }

  @insert_apart(merged)
}

pub fn PageSet.add_all(edit self, other: PageSet) {
  for range in other.ranges() { @add(range) }
}

// Removes the pages in the hole, which may shorten a range or split it in two.
pub fn PageSet.remove(edit self, hole: PageRange) {
  if hole.size() == 0 { return }
  while @range_from(hole.start) is some(next) and next.start < hole.end {
    @remove_whole(next)
    if next.start < hole.start {
      @insert_apart(PageRange { start: next.start, end: hole.start })
    }

    if hole.end < next.end { @insert_apart(PageRange { start: hole.end, end: next.end }) }
  }
}

// Stores a range that neither overlaps nor touches any in the set.
fn PageSet.insert_apart(edit self, range: PageRange) {
  _ = @start_by_end.put(range.end, range.start)
  @size += range.size()
}

// Removes one of the set's own ranges.
fn PageSet.remove_whole(edit self, range: PageRange) {
  _ = @start_by_end.remove(range.end)
  @size -= range.size()
}
