// Requests share one pool, and are stopped while they hold reservations.

import regionmap { Exhausted, Lease, PageRange, Pages, Pool, Receipt, Reservation, Stale, Ticket }
import sim
import tasks { StopReason, StopReport }
import ./helpers { log, must_prepare, pool_with_group, range, summary }

const all_free = "pool of 100: 0 charged, 0 pending, 100 free, 0 surplus returned"

shared port Memory = SharedPool {
  prepare,
  commit,
  abort,
  revoke,
  prepare_plain,
  abort_plain,
  punch_hole,
  truncate,
  room,
  report,
}

type SharedPool { pool: Pool }

// A request holds its reservation as README.md shows.
unique type Guard { ticket: Ticket } cleanup Memory.revoke(ticket)
unique type GuardedLease { guard: Guard, lease: Lease }

fn GuardedLease.commit(take self) -> Receipt { Memory.commit(take @lease) }

fn GuardedLease.abort(take self) { Memory.abort(take @lease) }

fn SharedPool.prepare(edit self, start: Pages, end: Pages) -> GuardedLease fails Exhausted {
  lease = @pool.prepare(log, range(start, end), _ => false).into_lease()
  GuardedLease { guard: Guard { ticket: lease.ticket }, lease }
}

fn SharedPool.commit(edit self, take lease: Lease) -> Receipt fails Stale {
  @pool.commit_lease(lease)
}

fn SharedPool.abort(edit self, take lease: Lease) { @pool.abort_lease(lease) }

fn SharedPool.revoke(edit self, ticket: Ticket) { @pool.revoke(ticket) }

fn SharedPool.prepare_plain(edit self, start: Pages, end: Pages) -> Reservation {
  must_prepare(edit @pool, log, start, end)
}

fn SharedPool.abort_plain(edit self, take reservation: Reservation) { @pool.abort(reservation) }

fn SharedPool.punch_hole(edit self, hole: PageRange) -> Pages { @pool.punch_hole(log, hole) }

fn SharedPool.truncate(edit self, new_size: Pages) { @pool.truncate(log, new_size) }

fn SharedPool.room(self) -> Pages { @pool.room(log) }

fn SharedPool.report(self) -> regionmap.Report { @pool.report() }

with Memory = SharedPool { pool: Pool.new(100) }

fn compute_forever() -> never {
  loop {}
}

fn fill_memory() -> never {
  var blocks = List<List<u8>>()
  loop { blocks.push(List.filled(4096, u8(1))) }
}

// Runs a request, and returns why it was stopped, if it was.
fn serve<E: Copy>(
  limits: tasks.Limits = tasks.Limits {},
  request: concurrent fn() fails E,
) -> StopReason? {
  tasks.isolated(limits, request) catch StopReport(report) { return report.reason }
  none
}

// Prepares pages 0 to 3, and holds them during the work.
fn reserve_around(work: fn()) {
  guarded = Memory.prepare(0, 4)
  work()
  _ = guarded.commit()
}

fn crash() { panic("a bug in the caller") }

// A test's clock stands still during a computation, so a delay stands for the time that it takes.
fn run_on_after_cancel() -> never {
  _ = tasks.sleep(forever)
  Sim.delay(200)
  compute_forever()
}

test "requests that are stopped by a CPU limit don't drain the pool" {
  sim.allow_panics(30)
  for _ in 0..30 {
    expect serve(tasks.Limits { cpu: :total(50ms) }, () => reserve_around(compute_forever)) == :cpu
  }

  expect "{Memory.report()}" == all_free
}

test "a panic, a memory limit and a stop after a cancel each give the pages back" {
  sim.allow_panics(2)
  expect serve(request: () => reserve_around(crash)) == :panic
  expect "{Memory.report()}" == all_free

  expect serve(tasks.Limits { memory: 1 << 20 }, () => reserve_around(fill_memory)) == :memory
  expect "{Memory.report()}" == all_free

  reason = tasks.limit_waits(10ms, () => {
    serve(tasks.Limits { stop_after_cancel: 100ms }, () => reserve_around(run_on_after_cancel))
  })

  expect reason == :canceled and "{Memory.report()}" == all_free
}

// Runs request A, which has to panic after 20 ms. Request B prepares 0..b_end after 10 ms, and
// commits once A is gone. Returns the report's first line just before that commit, and its receipt.
fn outlive<E: Copy>(b_end: Pages, a: concurrent fn() fails E) -> (Text, Receipt) {
  sim.allow_panics(1)
  sim.set_max_delay(0ms)
  (reason, outcome) = tasks.all(
    () => serve(request: a),
    () => tasks.isolated(() => {
      _ = tasks.sleep(10ms)
      guarded = Memory.prepare(0, b_end)
      _ = tasks.sleep(1s)
      (summary(Memory.report()), guarded.commit())
    }),
  )

  expect reason == :panic
  outcome
}

test "a stale reservation's whole charge comes back, and its group's counts follow" {
  with Memory = SharedPool { pool: pool_with_group() } {
    (after_stop, receipt) = outlive(8, () => {
      guarded = Memory.prepare(0, 40)
      _ = tasks.sleep(20ms)
      Memory.truncate(20)
      crash()
      guarded.abort()
    })

    expect after_stop == "pool of 100: 0 charged, 8 pending, 92 free (22 kept), 0 surplus returned"
    expect receipt == Receipt { added: 8, surplus: 0 } and Memory.room() == 42
  }
}

test "a stop after the commit changes nothing" {
  (after_stop, receipt) = outlive(10, () => {
    _ = Memory.prepare(0, 4).commit()
    _ = tasks.sleep(20ms)
    crash()
  })

  expect after_stop == "pool of 100: 4 charged, 6 pending, 90 free, 0 surplus returned"
  expect receipt == Receipt { added: 6, surplus: 0 }
}

test "a stop after the abort leaves another reservation of the same range alone" {
  (after_stop, receipt) = outlive(4, () => {
    guarded = Memory.prepare(0, 4)
    _ = tasks.sleep(20ms)
    guarded.abort()
    crash()
  })

  expect after_stop == "pool of 100: 0 charged, 4 pending, 96 free, 0 surplus returned"
  expect receipt == Receipt { added: 4, surplus: 0 }
}

test "requests that prepare and abort until they're stopped lose nothing, wherever that falls" {
  set_time_limit(120s)
  sim.allow_panics(200)
  for _ in 0..200 {
    reason = serve(tasks.Limits { cpu: :total(20ms) }, () => {
      loop { Memory.prepare(0, 4).abort() }
    })

    expect reason == :cpu
  }

  expect "{Memory.report()}" == all_free
}

test "a holder whose lease was revoked can't commit it, and its abort changes nothing" {
  guarded = Memory.prepare(0, 4)
  Memory.revoke(guarded.lease.ticket)
  expect "{Memory.report()}" == all_free

  later = Memory.prepare(0, 4) catch e { panic("{e}") }
  if each(true, false) {
    expect guarded.commit() fails Stale { file: log, range: range(0, 4) }
  } else {
    guarded.abort()
  }

  expect summary(Memory.report())
    == "pool of 100: 0 charged, 4 pending, 96 free, 0 surplus returned"
  expect later.commit() == Receipt { added: 4, surplus: 0 }
}

test "a task that's canceled after its prepare can still abort" {
  _ = tasks.within(1ms, () => {
    reservation = Memory.prepare_plain(0, 100)
    _ = tasks.sleep(1s)
    Memory.abort_plain(reservation)
    expect tasks.is_canceled()
  })

  expect "{Memory.report()}" == all_free
}

test "a task that panics while it holds a plain reservation leaves its charge pending" {
  sim.allow_panics(1)
  reason = serve(request: () => {
    reservation = Memory.prepare_plain(0, 100)
    crash()
    Memory.abort_plain(reservation)
  })

  expect reason == :panic
  expect Memory.punch_hole(range(0, 100)) == 0
  expect Memory.report().pending == 100 and Memory.report().free == 0
}

test "a reservation that's held outside the work that panics can still be aborted" {
  sim.allow_panics(1)
  reservation = Memory.prepare_plain(0, 100)
  expect tasks.isolated(crash) fails StopReport { reason: :panic, .. }
  Memory.abort_plain(reservation)
  expect "{Memory.report()}" == all_free
}

const max_requests = 5

type Offset = Int where 0 <= it <= 30
type Round = Int where 1 <= it <= 3
type Stop = panic | panic_in_sibling | cpu | memory | cancel

// How far a request has got with its reservation by the time it's stopped.
type Progress = holding | committed | aborted

// Every request prepares in round 0, and ends in a later one.
type Request {
  start: Offset,
  size: Offset,
  last_round: Round,
  truncates_to: Offset?,
  progress: Progress,
  stop: Stop,
}

type Requests = List<Request> where it.size <= max_requests

fn Stop.limits(self) -> tasks.Limits {
  match self {
    :panic | :panic_in_sibling => tasks.Limits {}
    :cpu => tasks.Limits { cpu: :total(50ms) }
    :memory => tasks.Limits { memory: 1 << 20 }
    :cancel => tasks.Limits { stop_after_cancel: 10ms }
  }
}

fn Stop.happen(self) {
  match self {
    :panic => crash()
    :panic_in_sibling => _ = tasks.all(() => tasks.sleep(forever), crash)
    :cpu => compute_forever()
    :memory => fill_memory()
    :cancel => run_on_after_cancel()
  }
}

// Without its stop, a request that's still holding its reservation aborts it.
fn Request.run(self, lifetime: Duration, is_stopped: Bool) {
  guarded = Memory.prepare(@start, @start + @size) catch Exhausted(_) { return }
  _ = tasks.sleep(lifetime)
  if @truncates_to is some(new_size) { Memory.truncate(new_size) }
  if is_stopped and @progress == :holding { @stop.happen() }
  if @progress == :committed {
    _ = guarded.commit() catch Stale(_) {}
  } else {
    guarded.abort()
  }

  if is_stopped { @stop.happen() }
}

// Runs the requests side by side in a new pool, and returns the report that each one leaves. Each
// has its own second of a round, so they act in the same order whether or not they're stopped.
fn reports_after(requests: Requests, are_stopped: Bool) -> List<regionmap.Report> {
  with Memory = SharedPool { pool: pool_with_group() } {
    tasks.map_index(requests.size, at => {
      request = requests[at]
      lifetime = 1s * (request.last_round * max_requests)
      _ = tasks.sleep(1s * at)
      _ = tasks.limit_waits(lifetime + 100ms, () => {
        serve(request.stop.limits(), () => request.run(lifetime, are_stopped))
      })

      Memory.report()
    })
  }
}

test "any stop, of any request among others, leaves the pool as an abort would" (
  requests: Requests,
) {
  set_time_limit(120s)
  sim.allow_panics(max_requests)
  sim.set_max_delay(0ms)
  expect reports_after(requests, true) == reports_after(requests, false)
}
