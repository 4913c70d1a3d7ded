// Leases, which are reservations that can be revoked if their holders are stopped.

part of regionmap

// A reservation that can also be aborted without its holder, by passing its ticket to `revoke`.
// Revoked or not, it has to be passed to `commit_lease` or `abort_lease`.
pub unique type Lease { pub readonly ticket: Ticket } must finish

// Makes the reservation a lease. This is a caller's only source of a ticket, so a plain reservation
// can never be revoked.
pub fn Reservation.into_lease(take self) -> Lease {
  claim result.ticket == (old self).ticket()

  Lease { ticket: @into_ticket() }
}

// Commits a lease as `commit` would. One that has been revoked is stale, and changes nothing.
pub fn Pool.commit_lease(edit self, take lease: Lease) -> ignorable Receipt fails Stale {
  spec given = (old lease).ticket

  claim if not (old self).is_leased(given) {
    fails and identical(self, old self)
  } else if (old @holds)[given.id].is_stale {
    fails and is_abort_step(given, old self, self)
  } else {
    succeeds and is_commit_step(given, result, old self, self)
  }

  claim @has_ended(given)
  claim before wrong_pool() { not (old self).knows(given) }
  claim before counter_is_full() { (old self).would_overflow(given) }
  claim terminates

  Lease { ticket } = take lease
  if @has_ended(ticket) { fail Stale { file: ticket.file, range: ticket.range } }
  @commit_ticket(ticket)
}

// Aborts a lease as `abort` would. One that has been revoked changes nothing.
pub fn Pool.abort_lease(edit self, take lease: Lease) {
  claim is_revoke_step((old lease).ticket, old self, self)
  claim before wrong_pool() { not (old self).knows((old lease).ticket) }
  claim never panics except [wrong_pool]
  claim terminates

  Lease { ticket } = take lease
  @revoke(ticket)
}

// Aborts the ticket's lease, unless it has ended already. So it's safe to call at any time, and
// more than once, as a cleanup has to be.
pub fn Pool.revoke(edit self, ticket: Ticket) {
  claim is_revoke_step(ticket, old self, self)
  claim before wrong_pool() { not (old self).knows(ticket) }
  claim never panics except [wrong_pool]
  claim terminates

  if not @has_ended(ticket) { _ = @close(ticket) }
}

// Whether a lease has been committed, aborted or revoked. A serial number is never used twice, so
// the pool needs no record of those that have ended.
fn Pool.has_ended(self, ticket: Ticket) -> Bool {
  ticket.id < @next_id and not @holds.has(ticket.id)
}

// The claims are written in terms of these definitions, which are never compiled.

// Whether the ticket's lease is open in this pool.
pub spec fn Pool.is_leased(self, ticket: Ticket) -> Bool { @has_hold(ticket) }

// Whether the ticket's lease is open in this pool, or has ended.
pub spec fn Pool.knows(self, ticket: Ticket) -> Bool { @is_leased(ticket) or @has_ended(ticket) }

// Whether a revoke of the ticket leads from one state to the other. That's an abort if its lease
// was open, and otherwise no change at all.
spec fn is_revoke_step(ticket: Ticket, before: Pool, after: Pool) -> Bool {
  if not before.is_leased(ticket) { return identical(after, before) }
  is_abort_step(ticket, before, after) and after.has_ended(ticket)
}
