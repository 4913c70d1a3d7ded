// The first phase of reserving: counting the pages that a range needs, and setting them aside.
//
// The claims here come in two sets. Those for any lookup go by the answers that it gave, so they
// hold even if it waits or changes its answers. Those for a steady lookup call it themselves. Stet
// only applies those to a lookup that uses no port, which always treats a page in the same way.

part of regionmap

// The range needs more pages than its file has room for, and `free` is that room.
pub data Exhausted {
  free: Pages,

  // The file's group, if its cap sets the room.
  capped_by: GroupId? = none,

  // Whether no cap sets the room, and more pages are free but kept for other groups.
  is_rest_kept: Bool = false,
}

Exhausted is Shown {
  fn text(self) -> Text {
    if @capped_by is some(id) {
      "the range needs more than the {@free.with_noun("page")} left under group {u64(id)}'s cap"
    } else if @is_rest_kept {
      "the range needs more than the {@free.with_noun("free page")} not kept for other groups"
    } else {
      "the range needs more than the pool's {@free.with_noun("free page")}"
    }
  }
}

// Counts the range's pages that are neither reserved nor resident, and sets that many aside.
// `is_resident` is asked only about pages of the range that aren't in the file's map. If it fails,
// or the range doesn't fit, nothing changes.
pub fn Pool.prepare<E>(
  edit self,
  file: FileId,
  range: PageRange,
  is_resident: readonly fn(Int) -> Bool fails E,
) -> Reservation fails Exhausted | E {
  // For any lookup.

  claim identical(@maps, old @maps)
  claim if fails { identical(self, old self) }
  claim if fails Exhausted(refusal) { refusal.describes_room(self, file) }

  // It opens one new reservation, and sets aside the pages that it counted.
  claim if succeeds { @is_open(result) }
  claim if succeeds {
    not (old @holds).has(result.id) and same_holds_but(result.id, old @holds, @holds)
  }

  claim if succeeds {
    result.file == file
      and result.range == range
      and result.counted == count_pages(page => @counted(result, page))
      and @pending == old @pending + result.counted
      and not @is_stale(result)
  }

  // The lookup is asked about just the unreserved pages, and its answers decide.
  claim if succeeds {
    every page: Int {
      (@answer(result, page) is not none) == (range.has(page) and not @has(file, page))
        and @counted(result, page) == (@answer(result, page) == false)
    }
  }

  // It gives up only when the serial numbers have really run out.
  claim before counter_is_full() { old @next_id == Int.max_value() }

  // For a steady lookup.

  spec needed = count_pages(
    page => range.has(page) and not (old self).has(file, page) and is_resident(page) returns false
  )
  spec always_answers = every page in range.start..range.end { is_resident(page) returns _ }

  claim if always_answers { fails == (needed > (old self).room(file)) }
  claim if succeeds { result.counted == needed }
  claim if succeeds {
    every page: Int {
      @counted(result, page)
        == (range.has(page) and not @has(file, page) and is_resident(page) returns false)
    }
  }

  claim if succeeds {
    every page: Int {
      if @found_resident(result, page) { is_resident(page) returns true }
    }
  }

  // A group can always get its minimum, whatever other files have done.
  claim if (old self).group_of(file) is some(id)
      and (old self).group(id) is some(group)
      and always_answers {
    if group.used() + needed <= group.limits.minimum { succeeds }
  }

  var answers: Answers = proof_only(SpecMap())
  counted = @needed_pages(file, range, is_resident, edit answers)
  reservation = Reservation { id: @next_id, file, range, counted: counted.size }

  prove @groups.can_take(file, counted.size, @free())

  // This rules out the panic below. A plain sum won't do, as a generic's guards can't use claims.
  prove @pending + counted.size <= @size
  @pending = @pending.checked_add(counted.size) else panic("the count fits in the free pages")
  @groups.add_use(file, pending: counted.size)
  @holds[@next_id] = Hold { file, range, counted, answers }
  @next_id = @next_id.checked_add(1) else counter_is_full()
  reservation
}

// Returns the range's pages that are neither reserved nor resident. It gives up at the first one
// that doesn't fit, so that a vast range is refused without a lookup for each of its pages.
fn Pool.needed_pages<E>(
  self,
  file: FileId,
  range: PageRange,
  is_resident: readonly fn(Int) -> Bool fails E,
  edit answers: Answers,
) -> PageSet fails Exhausted | E {
  proved require every page: Int { not answers.has(page) }

  // For any lookup.

  claim if succeeds { result.size <= @room(file) }
  claim if succeeds {
    every page: Int {
      answers.has(page) == (range.has(page) and not @has(file, page))
        and result.has(page) == (answers.get(page) == false)
    }
  }

  claim if fails Exhausted(refusal) {
    refusal.describes_room(self, file)
      and count_pages(page => answers.get(page) == false) > refusal.free
  }

  // No lookup can get a group refused within its minimum.
  claim if fails Exhausted(_) and @group_of(file) is some(id) and @group(id) is some(group) {
    group.used() + count_pages(page => answers.get(page) == false) > group.limits.minimum
  }

  // For a steady lookup.

  // prepare's claims call the lookup on each unreserved page, so this also says that it doesn't
  // panic there. The prover only takes `returns` to rule out a panic in the condition of an `if`.
  // Hence `not (if c { false })`, which otherwise means just `c`. With a plain `c`, a program whose
  // lookup has a panic in it can't be released.
  claim if succeeds {
    every page: Int {
      result.has(page)
          == (range.has(page) and not @has(file, page) and is_resident(page) returns false)
        and (@has(file, page)
          or not range.has(page)
          or not (if is_resident(page) returns _ { false }))
    }
  }

  claim if fails and (every page in range.start..range.end { is_resident(page) returns _ }) {
    count_pages(
      page => range.has(page) and not @has(file, page) and is_resident(page) returns false
    ) > @room(file)
  }

  Room { pages: room, capped_by } = @groups.room(file, @free())
  var needed = PageSet.new(), rest = range
  while @first_gap(file, rest) is some(gap) {
    invariant range.start <= rest.start and rest.end == range.end and needed.size <= room

    // Every page before the rest has been dealt with.
    invariant every each: Int {
      answers.has(each) == (range.start <= each < rest.start and not @has(file, each))
        and needed.has(each) == (answers.get(each) == false)
    }

    // A steady lookup would give each of those answers again, and not panic. This needs the same
    // `not (if …)` as the claim above. They can't share a spec function, as it doesn't work in one.
    invariant every each: Int {
      if answers.get(each) is some(answer) {
        not (if is_resident(each) returns again and again == answer { false })
      }
    }

    decreases rest.size()

    var run_start = gap.start
    for page in gap.start..gap.end {
      invariant gap.start <= run_start <= page and needed.size + page - run_start <= room
      invariant every each: Int {
        answers.has(each) == (range.start <= each < page and not @has(file, each))
          and (needed.has(each) or run_start <= each < page) == (answers.get(each) == false)
          and not (needed.has(each) and each >= run_start)
      }

      if ask(is_resident, page, edit answers) {
        needed.add(PageRange { start: run_start, end: page })
        run_start = page + 1
      } else if page - run_start >= room - needed.size {
        proof pages.count_is_at_least(
          needed,
          PageRange { start: run_start, end: page + 1 },
          each => answers.get(each) == false,
        )
        is_rest_kept = capped_by is none and room < @free()
        fail Exhausted { free: room, capped_by, is_rest_kept }
      }
    }

    needed.add(PageRange { start: run_start, end: gap.end })
    rest = PageRange { start: gap.end, end: range.end }
  }

  needed
}

// Asks the lookup about a page, and notes its answer for the proofs. No page is asked about twice,
// since the second answer could differ.
fn ask<E>(is_resident: readonly fn(Int) -> Bool fails E, page: Int, edit answers: Answers) -> Bool
    fails E {
  proved require not answers.has(page)

  answer = is_resident(page)
  answers = proof_only(answers.with_entry(page, answer))
  answer
}

// Returns the first run of pages in the range that aren't in the file's map.
fn Pool.first_gap(self, file: FileId, range: PageRange) -> PageRange? {
  claim if result is some(gap) {
    range.start <= gap.start < gap.end <= range.end
      and (every page in range.start..gap.start { @has(file, page) })
      and (every page in gap.start..gap.end { not @has(file, page) })
  } else {
    every page in range.start..range.end { @has(file, page) }
  }

  if @maps.get(file) is some(map) { return map.first_gap(range) }
  if range.size() > 0 { range } else { none }
}

// Whether the refusal gives the file's room in this pool, and says what sets it.
spec fn Exhausted.describes_room(self, pool: Pool, file: FileId) -> Bool {
  @free == pool.room(file)
    and @capped_by == (if pool.cap_left(file) == @free { pool.group_of(file) } else { none })
    and @is_rest_kept == (@capped_by is none and @free < pool.free())
}
