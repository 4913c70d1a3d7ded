// Stops requests in a built program, by the real clock and on several cores that share one pool,
// and checks that no page is lost.

import cores
import regionmap { Exhausted, FileId, Lease, PageRange, Pages, Pool, Report, Ticket }
import tasks { Limits, StopReason, StopReport }

const pool_size = 1 << 30

locked port Memory = SharedPool { prepare, abort, revoke, report }

type SharedPool { pool: Pool }

unique type Guard { ticket: Ticket } cleanup Memory.revoke(ticket)
unique type GuardedLease { guard: Guard, lease: Lease }

fn GuardedLease.abort(take self) { Memory.abort(take @lease) }

// The lookup has work to do for each page, so a large prepare outlasts a short CPU limit.
fn SharedPool.prepare(edit self, size: Pages) -> GuardedLease {
  range = PageRange { start: 0, end: size }
  reservation = @pool.prepare(FileId(7), range, page => page % 1000 == 999) catch Exhausted(e) {
    panic("{e}")
  }

  lease = reservation.into_lease()
  GuardedLease { guard: Guard { ticket: lease.ticket }, lease }
}

fn SharedPool.abort(edit self, take lease: Lease) { @pool.abort_lease(lease) }

fn SharedPool.revoke(edit self, ticket: Ticket) { @pool.revoke(ticket) }

fn SharedPool.report(self) -> Report { @pool.report() }

data NotStopped { stage: Text }
data PagesLost { stage: Text, pending: Pages }

fn compute_forever() {
  loop {}
}

fn hold_and_compute() {
  guarded = Memory.prepare(4)
  compute_forever()
  guarded.abort()
}

fn prepare_and_abort_forever(size: Pages) {
  loop { Memory.prepare(size).abort() }
}

fn hold_more_forever() {
  var all = List<GuardedLease>()
  loop { all.push(Memory.prepare(4)) }
}

// Has four cores each run this many requests, which all have to be stopped for the same reason.
fn run_stage(
  stage: Str,
  count: Size,
  reason: StopReason,
  request: concurrent fn() fails StopReport,
) {
  cores.each(4, _ => {
    for _ in 0..count {
      request() catch report {
        if report.reason == reason { continue }
      }

      fail NotStopped { stage }
    }
  })

  report = Memory.report()
  if report.free != pool_size { fail PagesLost { stage, pending: report.pending } }
}

fn main() {
  with Memory = SharedPool { pool: Pool.new(pool_size) } {
    run_stage("compute after a cancel", 3, :canceled, () => tasks.limit_waits(50ms, () => {
      tasks.isolated(Limits { stop_after_cancel: 50ms }, hold_and_compute)
    }))

    run_stage("prepare and abort until a CPU limit", 50, :cpu, () => {
      tasks.isolated(Limits { cpu: :total(20ms) }, () => prepare_and_abort_forever(4))
    })

    run_stage("pass a CPU limit inside a prepare", 2, :cpu, () => {
      tasks.isolated(Limits { cpu: :total(20ms) }, () => prepare_and_abort_forever(50_000_000))
    })

    run_stage("hold leases until they pass a memory limit", 10, :memory, () => {
      tasks.isolated(Limits { memory: 1 << 20 }, hold_more_forever)
    })
  }
}
