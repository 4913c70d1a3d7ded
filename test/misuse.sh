#!/bin/sh
# Shows that the compiler refuses each misuse of the package, as it would in a caller's project.
# It runs in the package's folder.
set -u

program=tmp/misuse.stet
status=0
mkdir -p tmp
trap 'rm -f "$program"' EXIT

# Checks a caller whose body is on standard input, and prints the codes of its errors.
errors() {
  cat > "$program" <<END
import regionmap { FileId, PageRange, Pool }

const file = FileId(1)
const range = PageRange { start: 0, end: 4 }

data MapFailed {}

fn map_memory(pages: Int) {
  if pages > 64 { fail MapFailed {} }
}

unique type Guard { ticket: regionmap.Ticket } cleanup Log.line("revoking {ticket.range}")
unique type GuardedLease { guard: Guard, lease: regionmap.Lease }

port Residency {
  has(page: Int) readonly -> Bool
  load(page: Int) -> Bool
}

type Cache { pages: Set<Int> = Set() }

Cache is Residency {
  fn has(self, page: Int) -> Bool { @pages.has(page) }

  fn load(edit self, page: Int) -> Bool {
    @pages.add(page)
    true
  }
}

fn caller(edit pool: Pool) {
$(cat)
}

fn main() {
  var pool = Pool.new(10)
  with Residency = Cache {} { caller(edit pool) }
}
END
  stet check "$program" > /dev/null 2>&1 && return
  stet check "$program" 2>&1 | sed -n 's/^[^ ]*: error: \([a-z-]*\):.*/\1/p' | sort -u | grep . ||
    echo "a failure with no code"
}

# The caller has to be refused with this code and no other, so a typo can't pass for a refusal.
refused() {
  found=$(errors)
  if [ "$found" != "$2" ]; then
    echo "$1: expected ${2:-no error}, but got ${found:-no error}"
    status=1
  fi
}

accepted() { refused "$1" ""; }

accepted "a caller that keeps every rule" <<'END'
  reservation = pool.prepare(file, range, page => Residency.has(page))
  map_memory(reservation.counted) catch e {
    pool.abort(reservation)
    fail e
  }

  pool.commit(reservation)
END

# Every reservation is committed or aborted, exactly once.

refused "dropping a reservation" not-finished <<'END'
  _ = pool.prepare(file, range, _ => false)
END

refused "leaking a reservation when a call fails" not-finished <<'END'
  reservation = pool.prepare(file, range, _ => false)
  map_memory(reservation.counted)
  pool.commit(reservation)
END

refused "leaking a reservation on one branch" not-finished <<'END'
  reservation = pool.prepare(file, range, _ => false)
  if reservation.counted > 0 { pool.commit(reservation) }
END

refused "finishing a reservation twice" use-after-move <<'END'
  reservation = pool.prepare(file, range, _ => false)
  pool.abort(reservation)
  pool.commit(reservation)
END

refused "finishing a reservation without its pool" not-yours <<'END'
  reservation = pool.prepare(file, range, _ => false)
  regionmap.Reservation { .. } = take reservation
END

refused "forging a reservation" private-field <<'END'
  pool.abort(regionmap.Reservation { id: 0, file, range, counted: 4 })
END

for change in "id = 1" "file = FileId(2)" "range.end = 9" "counted = 0"; do
  refused "setting a reservation's $change" private-field <<END
  var reservation = pool.prepare(file, range, _ => false)
  reservation.$change
  pool.commit(reservation)
END
done

# So is every lease, and only a lease can be revoked.

accepted "a caller that revokes its lease" <<'END'
  lease = pool.prepare(file, range, _ => false).into_lease()
  pool.revoke(lease.ticket)
  pool.abort_lease(lease)
END

refused "revoking a lease in place of finishing it" not-finished <<'END'
  lease = pool.prepare(file, range, _ => false).into_lease()
  pool.revoke(lease.ticket)
END

refused "leaking a guarded lease when a call fails" not-finished <<'END'
  lease = pool.prepare(file, range, _ => false).into_lease()
  guarded = GuardedLease { guard: Guard { ticket: lease.ticket }, lease }
  map_memory(guarded.lease.ticket.counted)
  pool.commit_lease(take guarded.lease)
END

refused "finishing a lease twice" use-after-move <<'END'
  lease = pool.prepare(file, range, _ => false).into_lease()
  pool.abort_lease(lease)
  pool.commit_lease(lease)
END

refused "keeping a reservation that became a lease" use-after-move <<'END'
  reservation = pool.prepare(file, range, _ => false)
  pool.abort_lease(reservation.into_lease())
  pool.abort(reservation)
END

refused "revoking a plain reservation" not-public <<'END'
  reservation = pool.prepare(file, range, _ => false)
  pool.revoke(reservation.ticket())
  pool.abort(reservation)
END

refused "forging a ticket" private-field <<'END'
  pool.revoke(regionmap.Ticket { id: 0, file, range, counted: 4 })
END

refused "making a second lease from a ticket" private-field <<'END'
  lease = pool.prepare(file, range, _ => false).into_lease()
  pool.commit_lease(regionmap.Lease { ticket: lease.ticket })
  pool.abort_lease(lease)
END

# A lookup changes nothing.

refused "a lookup that edits its caller's state" capture-edited <<'END'
  var resident = Set.of([2])
  reservation = pool.prepare(file, range, page => {
    resident.add(page + 1)
    resident.has(page)
  })

  pool.commit(reservation)
END

refused "a lookup that changes what's behind a port" effect-not-allowed <<'END'
  reservation = pool.prepare(file, range, page => Residency.load(page))
  pool.commit(reservation)
END

# A pool's pages are promised once, and only its own calls change its counts.

refused "copying a pool" unmet-trait <<'END'
  var twins = [copy pool, copy pool]
  for edit twin in twins { twin.commit(twin.prepare(file, range, _ => false)) }
END

for count in size charged pending surplus_returned next_id; do
  refused "setting a pool's $count" private-field <<END
  pool.$count = 0
END
done

refused "setting the total that's kept for groups" private-field <<'END'
  pool.groups.kept = 0
END

exit $status
