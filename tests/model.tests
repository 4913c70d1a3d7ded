// Runs generated calls on a pool and on a plain model of it, which keeps sets of single pages.

import random
import regionmap { Exhausted, FileId, PageRange, Pool, Receipt, Reservation, Stale }

const page_count = 12

// Two short files, so that calls often meet.
type File = u8 where it < 2
type Offset = Int where 0 <= it <= page_count
type Span { file: File, from: Offset, to: Offset }

// The number in a commit or an abort picks one of the open reservations.
type Step =
  | prepare(Span)
  | commit(u8)
  | abort(u8)
  | punch(Span)
  | truncate(File, Offset)
  | load(File, Offset)

type Page = (File, Int)
type Promise { span: Span, counted: List<Page>, skipped: List<Page>, is_broken: Bool = false }

type Model {
  size: Int,
  reserved: Set<Page> = Set(),
  resident: Set<Page> = Set(),
  promises: List<Promise> = [],
  surplus: Int = 0,
}

fn Span.id(self) -> FileId { FileId(u64(@file)) }

fn Span.range(self) -> PageRange { PageRange { start: min(@from, @to), end: max(@from, @to) } }

fn Span.pages(self) -> List<Page> {
  List.filled_by((@to - @from).abs(), n => (@file, min(@from, @to) + n))
}

fn Model.pending(self) -> Int { @promises.sum(promise => promise.counted.size) }

fn Model.free(self) -> Int { @size - @reserved.size - @pending() }

fn Model.is_backed(self, page: Page) -> Bool { @reserved.has(page) or @resident.has(page) }

// Returns how many pages were counted, or none if they don't fit.
fn Model.prepare(edit self, span: Span) -> Int? {
  counted = span.pages().filter(page => not @is_backed(page))
  if counted.size > @free() { return none }
  @promises.push(Promise { span, counted, skipped: span.pages().filter(page => @is_backed(page)) })
  counted.size
}

// Returns none if the commit is refused.
fn Model.commit(edit self, at: Int) -> Receipt? {
  promise = @promises.remove(at)
  if promise.is_broken { return none }
  surplus = promise.counted.count(page => @reserved.has(page))
  @reserved.extend(promise.counted)
  @surplus += surplus

  // Whatever happened in between, a fault anywhere in the range now finds a page.
  expect promise.span.pages().all(page => @is_backed(page))
  Receipt { added: promise.counted.size - surplus, surplus }
}

fn Model.punch(edit self, span: Span) -> Int {
  hole = span.pages()
  released = hole.count(page => @reserved.has(page))
  @reserved.retain(page => not hole.has(page))
  @resident.retain(page => not hole.has(page))
  for edit promise in @promises {
    if promise.skipped.any(page => hole.has(page)) { promise.is_broken = true }
  }

  released
}

fn Model.truncate(edit self, file: File, new_size: Offset) -> Int {
  for edit promise in @promises {
    if promise.span.file == file and promise.span.pages().any(((_, page)) => page >= new_size) {
      promise.is_broken = true
    }
  }

  @punch(Span { file, from: new_size, to: page_count })
}

fn expect_same_state(pool: Pool, model: Model) {
  report = pool.report()
  var listed = List<Page>()
  for entry in report.files {
    expect not entry.ranges.is_empty()
    for at, range in entry.ranges {
      expect range.start < range.end and (at == 0 or entry.ranges[at - 1].end < range.start)
      for page in range.start..range.end { listed.push((File(u64(entry.file)), page)) }
    }
  }

  expect listed == model.reserved.keys().sorted()
  expect report.charged == listed.size and report.pending == model.pending()
  expect report.free == model.free() and report.surplus_returned == model.surplus
}

// `open` has the pool's reservations in the same order as the model's promises.
fn take_step(edit pool: Pool, edit open: List<Reservation>, edit model: Model, step: Step) {
  match step {
    :prepare(span) => {
      expected = model.prepare(span)
      reservation = pool.prepare(span.id(), span.range(), page => {
        expect span.range().has(page) and not model.reserved.has((span.file, page))
        model.resident.has((span.file, page))
      }) catch Exhausted { free, capped_by } {
        expect expected is none and free == model.free() and capped_by is none
        return
      }

      expect reservation.counted == expected
      open.push(reservation)
    }
    :commit(pick) => if open.size > 0 {
      at = Int(pick) % open.size
      receipt = some(pool.commit(open.remove(at))) catch Stale(_) { none }
      expect receipt == model.commit(at)
    }
    :abort(pick) => if open.size > 0 {
      at = Int(pick) % open.size
      pool.abort(open.remove(at))
      model.promises.remove(at)
    }
    :punch(span) => expect pool.punch_hole(span.id(), span.range()) == model.punch(span)
    :truncate(file, new_size) => {
      expect pool.truncate(FileId(u64(file)), new_size) == model.truncate(file, new_size)
    }
    :load(file, page) => model.resident.add((file, page))
  }
}

fn compare(size: Size, steps: [Step]) {
  var pool = Pool.new(size), model = Model { size }, open = List<Reservation>()
  for step in steps {
    take_step(edit pool, edit open, edit model, step)
    expect_same_state(pool, model)
  }

  // However it went, every page can be had back.
  for reservation in take open { pool.abort(reservation) }
  for file in [0, 1] { pool.truncate(FileId(u64(file)), 0) }
  expect pool.free() == size
}

type PoolSize = Int where 0 <= it <= 40

test "a pool agrees with the model" (size: PoolSize, steps: List<Step>) { compare(size, steps) }

// Generated lists are short, so this one keeps many reservations open through a long run.
test "a pool agrees with the model through a long, busy run" {
  var rng = random.new(each(1, 2, 3)), steps = List<Step>()
  for _ in 0..1000 {
    file = File(rng.below(2))
    span = Span { file, from: rng.below(page_count + 1), to: rng.below(page_count + 1) }
    steps.push(match rng.below(12) {
      0..=4 => :prepare(span)
      5..=7 => :commit(u8(rng.below(256)))
      8 => :abort(u8(rng.below(256)))
      9 => :punch(span)
      10 => :truncate(file, span.from)
      else => :load(file, span.from)
    })
  }

  compare(each(10, 60), steps)
}
