// Leases, which are reservations that can be revoked if their holders are stopped.

part of regionmap

// A reservation that can also be aborted without its holder, by passing its ticket to `revoke`.
// Revoked or not, it has to be passed to `commit_lease` or `abort_lease`.
pub unique type Lease { pub readonly ticket: Ticket } must finish

// Names a lease. It can be copied, so a cleanup can keep one in case the lease's holder is stopped.
pub type Ticket {
  id: Int,
  pub readonly file: FileId,
  pub readonly range: PageRange,
  pub readonly counted: Pages,
}

// Makes the reservation a lease. This is the only source of a ticket, so a plain reservation can
// never be revoked.
pub fn Reservation.into_lease(take self) -> Lease {
  claim identical(result.ticket.reservation(), old self)

  Reservation { id, file, range, counted } = take self
  Lease { ticket: Ticket { id, file, range, counted } }
}

// Commits a lease as `commit` would. One that has been revoked is stale, and changes nothing.
pub fn Pool.commit_lease(edit self, take lease: Lease) -> ignorable Receipt fails Stale {
  spec held = (old lease).ticket.reservation()
  spec was_open = (old self).is_open(held)
  spec overlap =
    count_pages(page => (old self).counted(held, page) and (old self).has(held.file, page))

  claim fails == (not was_open or (old self).is_stale(held))
  claim if was_open { @pending == old @pending - held.counted } else { identical(self, old self) }
  claim @has_ended((old lease).ticket) and same_holds_but(held.id, old @holds, @holds)
  claim if fails {
    identical(@maps, old @maps) and @surplus_returned == old @surplus_returned
  }

  // The rest is what `commit` claims.
  claim if succeeds {
    result.surplus == overlap
      and result.added == held.counted - overlap
      and @charged == old @charged + result.added
      and @surplus_returned == old @surplus_returned + overlap
  }

  claim if succeeds {
    every other: FileId {
      every page: Int {
        @has(other, page)
          == ((old self).has(other, page)
            or (other == held.file and (old self).counted(held, page)))
      }
    }
  }

  claim if succeeds {
    every page in held.range.start..held.range.end {
      @has(held.file, page) or (old self).found_resident(held, page)
    }
  }

  claim before wrong_pool() { not (old self).knows((old lease).ticket) }
  claim before counter_is_full() { old @surplus_returned + overlap > Int.max_value() }
  claim terminates

  Lease { ticket } = take lease
  if @has_ended(ticket) { fail Stale { file: ticket.file, range: ticket.range } }
  @commit(ticket.reservation())
}

// Aborts a lease as `abort` would. One that has been revoked changes nothing.
pub fn Pool.abort_lease(edit self, take lease: Lease) {
  claim is_revoked((old lease).ticket, old self, self)
  claim before wrong_pool() { not (old self).knows((old lease).ticket) }
  claim never panics except [wrong_pool]
  claim terminates

  Lease { ticket } = take lease
  @revoke(ticket)
}

// Aborts the ticket's lease, unless it has ended already. So it's safe to call at any time, and
// more than once, as a cleanup has to be.
pub fn Pool.revoke(edit self, ticket: Ticket) {
  claim is_revoked(ticket, old self, self)
  claim before wrong_pool() { not (old self).knows(ticket) }
  claim never panics except [wrong_pool]
  claim terminates

  if not @has_ended(ticket) { @abort(ticket.reservation()) }
}

// Whether a lease has been committed, aborted or revoked. A serial number is never used twice, so
// the pool needs no record of those that have ended.
fn Pool.has_ended(self, ticket: Ticket) -> Bool {
  ticket.id < @next_id and not @holds.has(ticket.id)
}

// Returns the reservation that the lease was made from.
fn Ticket.reservation(self) -> Reservation {
  Reservation { id: @id, file: @file, range: @range, counted: @counted }
}

// The claims are written in terms of these definitions, which are never compiled.

// Whether the ticket's lease is open in this pool.
pub spec fn Pool.is_leased(self, ticket: Ticket) -> Bool { @is_open(ticket.reservation()) }

// Whether the ticket's lease is open in this pool, or has ended.
pub spec fn Pool.knows(self, ticket: Ticket) -> Bool { @is_leased(ticket) or @has_ended(ticket) }

// If the lease was open, its whole charge has come back, and no map or other reservation has
// changed. If it wasn't, nothing has changed.
spec fn is_revoked(ticket: Ticket, before: Pool, after: Pool) -> Bool {
  if not before.is_leased(ticket) { return identical(after, before) }
  after.has_ended(ticket)
    and after.free() == before.free() + ticket.counted
    and identical(after.maps, before.maps)
    and same_holds_but(ticket.id, before.holds, after.holds)
}

internal spec fn Ticket.serial(self) -> Int { @id }
