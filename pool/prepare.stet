// The first phase of reserving: counting the pages that a range needs, and setting them aside.

part of regionmap

// The range needs more pages than its file has room for, and `free` is that room.
pub data Exhausted {
  free: Pages,

  // The file's group, if its cap sets the room.
  capped_by: GroupId? = none,

  // Whether no cap sets the room, and more pages are free but kept for other groups.
  is_rest_kept: Bool = false,
}

Exhausted is Shown {
  fn text(self) -> Text {
    if @capped_by is some(id) {
      "the range needs more than the {@free.with_noun("page")} left under group {u64(id)}'s cap"
    } else if @is_rest_kept {
      "the range needs more than the {@free.with_noun("free page")} not kept for other groups"
    } else {
      "the range needs more than the pool's {@free.with_noun("free page")}"
    }
  }
}

// Counts the range's pages that are neither reserved nor resident, and sets that many aside.
// `is_resident` is asked only about pages of the range that aren't in the file's map. If it fails,
// or the range doesn't fit, nothing changes.
pub fn Pool.prepare<E>(
  edit self,
  file: FileId,
  range: PageRange,
  is_resident: readonly fn(Int) -> Bool fails E,
) -> Reservation fails Exhausted | E {
  spec needed = count_pages(
    page => range.has(page) and not (old self).has(file, page) and is_resident(page) returns false
  )

  claim if every page in range.start..range.end { is_resident(page) returns _ } {
    fails == (needed > (old self).room(file))
  }

  claim if fails { identical(self, old self) }
  claim if fails Exhausted { free, capped_by, is_rest_kept } {
    free == @room(file)
      and capped_by == (if @cap_left(file) == free { @group_of(file) } else { none })
      and is_rest_kept == (capped_by is none and free < @free())
  }

  // A group can always get its minimum, whatever other files have done.
  claim if (old self).group_of(file) is some(id)
      and (old self).group(id) is some(group)
      and (every page in range.start..range.end { is_resident(page) returns _ }) {
    if group.used() + needed <= group.limits.minimum { succeeds }
  }

  claim if succeeds {
    result.file == file
      and result.range == range
      and result.counted == needed
      and @pending == old @pending + needed
  }

  claim if succeeds {
    every page: Int {
      @counted(result, page)
        == (range.has(page) and not @has(file, page) and is_resident(page) returns false)
    }
  }

  claim if succeeds {
    not @is_stale(result) and every page: Int {
      if @found_resident(result, page) { is_resident(page) returns true }
    }
  }

  // The claims that call the lookup only cover one that always gives the same answer for a page.
  // These cover any lookup. It's asked about just the unreserved pages, and its answers decide.
  claim if succeeds {
    every page: Int {
      (@answer(result, page) is not none) == (range.has(page) and not @has(file, page))
        and @counted(result, page) == (@answer(result, page) == false)
    }
  }

  claim if succeeds {
    result.file == file
      and result.range == range
      and result.counted == count_pages(page => @counted(result, page))
      and @pending == old @pending + result.counted
      and not @is_stale(result)
  }

  claim identical(@maps, old @maps)
  claim if succeeds { @is_open(result) }
  claim if succeeds {
    not (old @holds).has(result.id) and same_holds_but(result.id, old @holds, @holds)
  }

  // It gives up only when the serial numbers have really run out.
  claim before counter_is_full() { old @next_id == Int.max_value() }

  var answers: Answers = proof_only(SpecMap())
  counted = @needed_pages(file, range, is_resident, edit answers)
  reservation = Reservation { id: @next_id, file, range, counted: counted.size }

  prove @groups.can_take(file, counted.size, @free())

  // This rules out the panic below. A plain sum won't do, as a generic's guards can't use claims.
  prove @pending + counted.size <= @size
  @pending = @pending.checked_add(counted.size) else panic("the count fits in the free pages")
  @groups.add_use(file, pending: counted.size)
  @holds[@next_id] = Hold { file, range, counted, answers }
  @next_id = @next_id.checked_add(1) else counter_is_full()
  reservation
}

// Returns the range's pages that are neither reserved nor resident. It gives up at the first one
// that doesn't fit, so that a vast range is refused without a lookup for each of its pages.
fn Pool.needed_pages<E>(
  self,
  file: FileId,
  range: PageRange,
  is_resident: readonly fn(Int) -> Bool fails E,
  edit answers: Answers,
) -> PageSet fails Exhausted | E {
  proved require every page: Int { not answers.has(page) }
  claim if succeeds { result.size <= @room(file) }

  // A claim can only call the lookup on a page where it's known not to panic. Only an `if` can ask
  // that, so `not (if f(x) returns _ { false })` says it, here and in the invariants below. A plain
  // `f(x) returns _` would block the release of a caller whose lookup has a panic in it.
  claim if succeeds {
    every page: Int {
      result.has(page)
          == (range.has(page) and not @has(file, page) and is_resident(page) returns false)
        and (@has(file, page)
          or not range.has(page)
          or not (if is_resident(page) returns _ { false }))
    }
  }

  claim if fails and (every page in range.start..range.end { is_resident(page) returns _ }) {
    count_pages(
      page => range.has(page) and not @has(file, page) and is_resident(page) returns false
    ) > @room(file)
  }

  // The same for any lookup, by the answers that it gave.
  claim if succeeds {
    every page: Int {
      answers.has(page) == (range.has(page) and not @has(file, page))
        and result.has(page) == (answers.get(page) == false)
    }
  }

  claim if fails Exhausted { free, capped_by, is_rest_kept } {
    free == @room(file)
      and count_pages(page => answers.get(page) == false) > free
      and capped_by == (if @cap_left(file) == free { @group_of(file) } else { none })
      and is_rest_kept == (capped_by is none and free < @free())
  }

  // No lookup can get a group refused within its minimum.
  claim if fails Exhausted(_) and @group_of(file) is some(id) and @group(id) is some(group) {
    group.used() + count_pages(page => answers.get(page) == false) > group.limits.minimum
  }

  Room { pages: room, capped_by } = @groups.room(file, @free())
  var needed = PageSet.new(), rest = range
  while @first_gap(file, rest) is some(gap) {
    invariant range.start <= rest.start and rest.end == range.end and needed.size <= room

    // Every page before the rest has been dealt with.
    invariant every each: Int {
      answers.has(each) == (range.start <= each < rest.start and not @has(file, each))
        and needed.has(each) == (answers.get(each) == false)
    }

    // This one is left out of the proofs for a lookup whose answers may change.
    invariant every each: Int {
      if answers.get(each) is some(answer) {
        not (if is_resident(each) returns again and again == answer { false })
      }
    }

    decreases rest.size()

    var run_start = gap.start
    for page in gap.start..gap.end {
      invariant gap.start <= run_start <= page and needed.size + page - run_start <= room
      invariant every each: Int {
        answers.has(each) == (range.start <= each < page and not @has(file, each))
          and (needed.has(each) or run_start <= each < page) == (answers.get(each) == false)
          and not (needed.has(each) and each >= run_start)
      }

      // The prover can find this one here, but each caller's release proves it for another lookup.
      invariant every each: Int {
        if answers.get(each) is some(answer) {
          not (if is_resident(each) returns again and again == answer { false })
        }
      }

      if ask(is_resident, page, edit answers) {
        needed.add(PageRange { start: run_start, end: page })
        run_start = page + 1
      } else if page - run_start >= room - needed.size {
        proof pages.count_is_at_least(
          needed,
          PageRange { start: run_start, end: page + 1 },
          each => answers.get(each) == false,
        )
        is_rest_kept = capped_by is none and room < @free()
        fail Exhausted { free: room, capped_by, is_rest_kept }
      }
    }

    needed.add(PageRange { start: run_start, end: gap.end })
    rest = PageRange { start: gap.end, end: range.end }
  }

  needed
}

// Asks the lookup about a page, and notes its answer for the proofs. No page is asked about twice,
// since the second answer could differ.
fn ask<E>(is_resident: readonly fn(Int) -> Bool fails E, page: Int, edit answers: Answers) -> Bool
    fails E {
  proved require not answers.has(page)

  answer = is_resident(page)
  answers = proof_only(answers.with_entry(page, answer))
  answer
}

// Returns the first run of pages in the range that aren't in the file's map.
fn Pool.first_gap(self, file: FileId, range: PageRange) -> PageRange? {
  claim if result is some(gap) {
    range.start <= gap.start < gap.end <= range.end
      and (every page in range.start..gap.start { @has(file, page) })
      and (every page in gap.start..gap.end { not @has(file, page) })
  } else {
    every page in range.start..range.end { @has(file, page) }
  }

  if @maps.get(file) is some(map) { return map.first_gap(range) }
  if range.size() > 0 { range } else { none }
}
