import ./tests/helpers { range }

fn set_of(ranges: [PageRange]) -> PageSet {
  var set = PageSet.new()
  for each_range in ranges { set.add(each_range) }
  set
}

test "a range may be empty, but not backward or negative" {
  expect PageRange.of(0, 3) == range(0, 3) and PageRange.of(3, 3)?.size() == 0
  expect PageRange.of(3, 2) is none and PageRange.of(-1, 2) is none
}

test "ranges that overlap or touch are merged" {
  set = set_of([range(8, 9), range(0, 2), range(4, 6), range(2, 5)])
  expect set.ranges() == [range(0, 6), range(8, 9)]
  expect set.size == 7
}

test "a hole splits a range, and an empty hole doesn't" {
  var set = set_of([range(0, 10)])
  set.remove(range(3, 5))
  set.remove(range(7, 7))
  expect set.ranges() == [range(0, 3), range(5, 10)]
  expect set.size == 8
}

test "a gap runs from the first missing page to the next range" {
  set = set_of([range(2, 4), range(6, 8)])
  expect set.first_gap(range(0, 9)) == range(0, 2)
  expect set.first_gap(range(3, 9)) == range(4, 6)
  expect set.first_gap(range(3, 5)) == range(4, 5)
  expect set.first_gap(range(6, 9)) == range(8, 9)
  expect set.first_gap(range(2, 4)) is none and set.first_gap(range(5, 5)) is none
}

test "a set can hold every page" {
  last = Int.max_value()
  var set = set_of([range(last - 1, last), range(0, last), range(1, last)])
  expect set.size == last
  set.remove(range(1, last - 1))
  expect set.ranges() == [range(0, 1), range(last - 1, last)]
}

// Few offsets, so that ranges often meet.
type Offset = Int where 0 <= it <= 16
type Step = add(Offset, Offset) | remove(Offset, Offset)

// The runs of true in a list that ends with false.
fn runs(flags: [Bool]) -> List<PageRange> {
  var found = List<PageRange>(), start = 0
  for page, flag in flags {
    if flag { continue }
    if start < page { found.push(range(start, page)) }
    start = page + 1
  }

  found
}

test "it agrees with a flag for each page" (steps: List<Step>) {
  var set = PageSet.new(), flags = List.filled(17, false)
  for step in steps {
    (:add(a, b) | :remove(a, b)) = step
    pages = range(min(a, b), max(a, b))
    if step is :add(_, _) { set.add(pages) } else { set.remove(pages) }
    for page in pages.start..pages.end { flags[page] = step is :add(_, _) }
    expect set.ranges() == runs(flags)
    expect set.size == flags.count(flag => flag)
  }
}
