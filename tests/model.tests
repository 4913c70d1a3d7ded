// Runs generated calls on a pool and on a plain model of it, which keeps sets of single pages.

import random
import regionmap {
  Exhausted, FileId, GroupId, GroupRefusal, Lease, Limits, PageRange, Pool, Receipt, Reservation,
  Stale, Ticket, TooSmall,
}

const page_count = 12

// A few short files and a few groups, so that calls often meet.
type File = u8 where it < 3
type GroupNumber = u64 where it < 3
type PoolSize = Int where 0 <= it <= 40
type Limit = Int where 0 <= it <= 25
type Offset = Int where 0 <= it <= page_count
type Span { file: File, from: Offset, to: Offset }

// The number in a commit or an abort picks one of the reservations that the caller holds. In a
// revoke it picks any ticket so far, whether or not its lease has ended.
type Step =
  | prepare(Span)
  | lease(Span)
  | commit(u8)
  | abort(u8)
  | revoke(u8)
  | punch(Span)
  | truncate(File, Offset)
  | load(File, Offset)
  | set_limits(GroupNumber, Limit, Limit?)
  | move(File, GroupNumber?)
  | remove_group(GroupNumber)
  | resize(PoolSize)

type Page = (File, Int)

type Promise {
  span: Span,
  counted: List<Page>,
  skipped: List<Page>,
  is_broken: Bool = false,

  // Where its ticket is in the caller's list, if it's a lease.
  ticket_at: Int? = none,
}

// A reservation, as its caller holds it.
type Prepared = plain(Reservation) | leased(Lease)

// `open` is in the same order as the model's promises.
type Caller { open: List<Prepared> = [], tickets: List<Ticket> = [] }

type Model {
  size: Int,
  reserved: Set<Page> = Set(),
  resident: Set<Page> = Set(),
  promises: List<Promise> = [],
  surplus: Int = 0,
  limits: Map<GroupId, Limits> = Map(),
  members: Map<File, GroupId> = Map(),
}

fn Span.id(self) -> FileId { FileId(u64(@file)) }

fn Span.range(self) -> PageRange { PageRange { start: min(@from, @to), end: max(@from, @to) } }

fn Span.pages(self) -> List<Page> {
  List.filled_by((@to - @from).abs(), n => (@file, min(@from, @to) + n))
}

fn Model.pending(self) -> Int { @promises.sum(promise => promise.counted.size) }

fn Model.free(self) -> Int { @size - @reserved.size - @pending() }

fn Model.is_backed(self, page: Page) -> Bool { @reserved.has(page) or @resident.has(page) }

fn Model.files(self, group: GroupId) -> List<File> {
  @members.keys().filter(file => @members[file] == group).sorted()
}

fn Model.group_charged(self, group: GroupId) -> Int {
  @reserved.count(((file, _)) => @members.get(file) == group)
}

fn Model.group_pending(self, group: GroupId) -> Int {
  @promises
    .filter(promise => @members.get(promise.span.file) == group)
    .sum(promise => promise.counted.size)
}

fn Model.used(self, group: GroupId) -> Int { @group_charged(group) + @group_pending(group) }

fn Model.kept_for(self, group: GroupId) -> Int { max(@limits[group].minimum - @used(group), 0) }

fn Model.kept(self) -> Int { @limits.keys().sum(group => @kept_for(group)) }

// The refusal that a prepare of this file would get, which has its room.
fn Model.room(self, file: File) -> Exhausted {
  own = @members.get(file)
  left = @free() - @limits.keys().filter(group => own != group).sum(group => @kept_for(group))
  if own is some(group) and @limits[group].cap is some(cap) and cap - @used(group) <= left {
    return Exhausted { free: cap - @used(group), capped_by: group }
  }

  Exhausted { free: left, is_rest_kept: left < @free() }
}

// The model makes a change to the groups on a copy of itself, and then looks at the outcome.
fn Model.become(edit self, take changed: Model) -> GroupRefusal? {
  if changed.limits.any((group, limits) => limits.cap is some(cap) and changed.used(group) > cap) {
    return :use_above_cap
  }

  if changed.kept() > changed.free() { return :too_few_free }
  self = changed
  none
}

fn Model.set_limits(edit self, group: GroupId, limits: Limits) -> GroupRefusal? {
  if limits.cap is some(cap) and limits.minimum > cap { return :minimum_above_cap }
  var changed = copy self
  changed.limits[group] = limits
  @become(changed)
}

fn Model.move(edit self, file: File, to: GroupId?) -> GroupRefusal? {
  var changed = copy self
  changed.members.swap_remove(file)
  if to is some(group) {
    if not @limits.has(group) { return :unknown_group }
    changed.members[file] = group
  }

  @become(changed)
}

fn Model.remove_group(edit self, group: GroupId) -> GroupRefusal? {
  if not @limits.has(group) { return :unknown_group }
  if not @files(group).is_empty() { return :has_files }
  @limits.swap_remove(group)
  none
}

// A shrink gives up one free page at a time, for as long as each group could still get its minimum.
fn Model.resize(edit self, size: Int) -> TooSmall? {
  var changed = Model { ..self, size: max(@size, size) }
  while changed.size > size {
    if changed.free() == changed.kept() { return TooSmall { smallest: changed.size } }
    changed.size -= 1
  }

  self = changed
  none
}

// Returns how many pages were counted, or none if they don't fit.
fn Model.prepare(edit self, span: Span, ticket_at: Int?) -> Int? {
  counted = span.pages().filter(page => not @is_backed(page))
  if counted.size > @room(span.file).free {
    // Whatever other files have done, a group can get its minimum.
    if @members.get(span.file) is some(group) {
      expect @used(group) + counted.size > @limits[group].minimum
    }

    return none
  }

  skipped = span.pages().filter(page => @is_backed(page))
  @promises.push(Promise { span, counted, skipped, ticket_at })
  counted.size
}

// Returns none if the commit is refused.
fn Model.commit(edit self, at: Int) -> Receipt? {
  promise = @promises.remove(at)
  if promise.is_broken { return none }
  surplus = promise.counted.count(page => @reserved.has(page))
  @reserved.extend(promise.counted)
  @surplus += surplus

  // Whatever happened in between, a fault anywhere in the range now finds a page.
  expect promise.span.pages().all(page => @is_backed(page))
  Receipt { added: promise.counted.size - surplus, surplus }
}

// The whole charge comes back, and the holder is left with a promise that it can't commit.
fn Model.revoke(edit self, ticket_at: Int) {
  for edit promise in @promises {
    if promise.ticket_at == ticket_at {
      promise = Promise { ..promise, counted: [], is_broken: true }
    }
  }
}

fn Model.punch(edit self, span: Span) -> Int {
  hole = span.pages()
  released = hole.count(page => @reserved.has(page))
  @reserved.retain(page => not hole.has(page))
  @resident.retain(page => not hole.has(page))
  for edit promise in @promises {
    if promise.skipped.any(page => hole.has(page)) { promise.is_broken = true }
  }

  released
}

fn Model.truncate(edit self, file: File, new_size: Offset) -> Int {
  for edit promise in @promises {
    if promise.span.file == file and promise.span.pages().any(((_, page)) => page >= new_size) {
      promise.is_broken = true
    }
  }

  @punch(Span { file, from: new_size, to: page_count })
}

fn expect_same_state(pool: Pool, model: Model) {
  report = pool.report()
  var listed = List<Page>()
  for entry in report.files {
    expect not entry.ranges.is_empty()
    for at, range in entry.ranges {
      expect range.start < range.end and (at == 0 or entry.ranges[at - 1].end < range.start)
      for page in range.start..range.end { listed.push((File(u64(entry.file)), page)) }
    }
  }

  expect listed == model.reserved.keys().sorted()
  expect pool.size == model.size and report.size == model.size
  expect report.charged == listed.size and report.pending == model.pending()
  expect report.free == model.free() and report.surplus_returned == model.surplus

  expect report.kept == model.kept() and pool.kept() == model.kept()
  expect report.groups.map(entry => entry.id) == model.limits.keys().sorted()
  for entry in report.groups {
    group = entry.group
    expect pool.group(entry.id) == group and group.limits == model.limits[entry.id]
    expect group.charged == model.group_charged(entry.id)
    expect group.pending == model.group_pending(entry.id)
      and group.kept() == model.kept_for(entry.id)
    expect entry.files == model.files(entry.id).map(file => FileId(u64(file)))
    expect group.file_count == entry.files.size
  }

  for file in 0..3 {
    expect pool.room(FileId(u64(file))) == model.room(File(file)).free
    expect pool.group_of(FileId(u64(file))) == model.members.get(File(file))
  }
}

fn refusal_of<E>(change: fn() fails E) -> E? {
  change() catch refusal { return refusal }
  none
}

fn Prepared.commit(take self, edit pool: Pool) -> Receipt {
  match take self {
    :plain(reservation) => pool.commit(reservation)
    :leased(lease) => pool.commit_lease(lease)
  }
}

fn Prepared.abort(take self, edit pool: Pool) {
  match take self {
    :plain(reservation) => pool.abort(reservation)
    :leased(lease) => pool.abort_lease(lease)
  }
}

fn take_step(edit pool: Pool, edit caller: Caller, edit model: Model, step: Step) {
  match step {
    :prepare(span) | :lease(span) => {
      expected = model.prepare(span, if step is :lease(_) { caller.tickets.size } else { none })
      reservation = pool.prepare(span.id(), span.range(), page => {
        expect span.range().has(page) and not model.reserved.has((span.file, page))
        model.resident.has((span.file, page))
      }) catch Exhausted(refusal) {
        expect expected is none and refusal == model.room(span.file)
        return
      }

      expect reservation.counted == expected
      if step is :lease(_) {
        lease = reservation.into_lease()
        caller.tickets.push(lease.ticket)
        caller.open.push(:leased(lease))
      } else {
        caller.open.push(:plain(reservation))
      }
    }
    :commit(pick) => if caller.open.size > 0 {
      at = Int(pick) % caller.open.size
      receipt = some(caller.open.remove(at).commit(edit pool)) catch Stale(_) { none }
      expect receipt == model.commit(at)
    }
    :abort(pick) => if caller.open.size > 0 {
      at = Int(pick) % caller.open.size
      caller.open.remove(at).abort(edit pool)
      model.promises.remove(at)
    }
    :revoke(pick) => if caller.tickets.size > 0 {
      at = caller.tickets.size - 1 - Int(pick) % caller.tickets.size
      pool.revoke(caller.tickets[at])
      model.revoke(at)
    }
    :punch(span) => expect pool.punch_hole(span.id(), span.range()) == model.punch(span)
    :truncate(file, new_size) => {
      expect pool.truncate(FileId(u64(file)), new_size) == model.truncate(file, new_size)
    }
    :load(file, page) => model.resident.add((file, page))
    :set_limits(number, minimum, cap) => {
      group = GroupId(number)
      limits = Limits { minimum, cap }
      expect refusal_of(() => pool.set_limits(group, limits)) == model.set_limits(group, limits)
    }
    :move(file, number) => {
      to = number.map(n => GroupId(n))
      expect refusal_of(() => pool.move_file(FileId(u64(file)), to)) == model.move(file, to)
    }
    :remove_group(number) => {
      group = GroupId(number)
      expect refusal_of(() => pool.remove_group(group)) == model.remove_group(group)
    }
    :resize(size) => expect refusal_of(() => pool.resize(size)) == model.resize(size)
  }
}

fn compare(size: Size, steps: [Step]) {
  var pool = Pool.new(size), model = Model { size }, caller = Caller {}
  for step in steps {
    take_step(edit pool, edit caller, edit model, step)
    expect_same_state(pool, model)
  }

  // However it went, every page can be had back.
  for prepared in take caller.open { prepared.abort(edit pool) }
  for file in 0..3 { pool.truncate(FileId(u64(file)), 0) }
  expect pool.free() == model.size
  expect pool.kept() == model.limits.values().sum(limits => limits.minimum)
}

test "a pool agrees with the model" (size: PoolSize, steps: List<Step>) { compare(size, steps) }

fn random_page_step(edit rng: random.Rng, file: File) -> Step {
  span = Span { file, from: rng.below(page_count + 1), to: rng.below(page_count + 1) }
  match rng.below(12) {
    0..=4 => :prepare(span)
    5..=7 => :commit(u8(rng.below(256)))
    8 => :abort(u8(rng.below(256)))
    9 => :punch(span)
    10 => :truncate(file, span.from)
    else => :load(file, span.from)
  }
}

fn random_group_step(edit rng: random.Rng, file: File) -> Step {
  group = GroupNumber(rng.below(3))
  match rng.below(8) {
    0 => :set_limits(group, rng.below(16), none)
    1 | 2 => :set_limits(group, rng.below(16), rng.below(26))
    3..=5 => :move(file, group)
    6 => :move(file, none)
    else => :remove_group(group)
  }
}

// What a long run has besides its steps on pages. Odds of 4 add such a step to one round in four.
type Mix {
  file_count: Size = 3,
  has_leases: Bool = false,
  group_odds: Size? = none,
  resize_odds: Size? = none,
}

// Generated lists are short, so this draws a long one, which keeps many reservations open.
fn long_run(mix: Mix) -> List<Step> {
  var rng = random.new(each(1, 2, 3)), steps = List<Step>()
  for _ in 0..1000 {
    file = File(rng.below(mix.file_count))
    var step = random_page_step(edit rng, file)
    if mix.has_leases and step is :prepare(span) and rng.below(3) > 0 { step = :lease(span) }
    steps.push(step)

    if mix.group_odds is some(odds) and rng.below(odds) == 0 {
      steps.push(random_group_step(edit rng, file))
    }

    if mix.resize_odds is some(odds) and rng.below(odds) == 0 { steps.push(:resize(rng.below(41))) }
    if mix.has_leases and rng.below(4) == 0 { steps.push(:revoke(u8(rng.below(8)))) }
  }

  steps
}

test "a pool agrees with the model through a long, busy run" {
  compare(each(10, 60), long_run(Mix { file_count: 2 }))
}

test "a pool agrees with the model through a long run in which its groups keep changing" {
  compare(each(15, 30, 60), long_run(Mix { group_odds: 2 }))
}

test "a pool agrees with the model through a long run in which its size keeps changing too" {
  compare(each(0, 60), long_run(Mix { group_odds: 4, resize_odds: 2 }))
}

test "a pool agrees with the model through a long run in which leases are revoked" {
  compare(each(15, 60), long_run(Mix { has_leases: true, group_odds: 4 }))
}
