// An open reservation, as its caller holds it and as the pool records it.

part of regionmap

// A prepared range. It has to be passed to `commit` or `abort` on the pool that prepared it, or be
// made a lease by `into_lease`.
pub unique type Reservation {
  id: Int,
  pub readonly file: FileId,
  pub readonly range: PageRange,

  // How many of the range's pages were neither reserved nor resident.
  pub readonly counted: Pages,
} must finish

// Names a reservation, whether or not it's a lease. It can be copied, so a cleanup can keep a
// lease's ticket in case its holder is stopped. A `Reservation` can't just wrap one, since callers
// read these fields from both types.
pub type Ticket {
  id: Int,
  pub readonly file: FileId,
  pub readonly range: PageRange,
  pub readonly counted: Pages,
}

// This mustn't be `pub`, or a caller could revoke a plain reservation.
internal fn Reservation.ticket(self) -> Ticket {
  claim (result.id, result.file, result.range, result.counted) == (@id, @file, @range, @counted)

  Ticket { id: @id, file: @file, range: @range, counted: @counted }
}

// Uses up the reservation. From here on, a plain one and a lease go through the same code.
fn Reservation.into_ticket(take self) -> Ticket {
  ticket = @ticket()
  Reservation { .. } = take self
  ticket
}

// The pool's record of an open reservation. It has the very pages that were counted, and not just
// their number, so that a commit can't add a page that wasn't paid for.
type Hold {
  file: FileId,
  range: PageRange,
  counted: PageSet,
  is_stale: Bool = false,
  answers: Answers,
}

// What a prepare's lookup said about each page that it was asked about. Only proofs have this.
type Answers = ProofOnly<SpecMap<Int, Bool>>

// The claims are written in terms of these definitions, which are never compiled.

// Tells a pool's reservations apart.
internal spec fn Ticket.serial(self) -> Int { @id }

// Whether the ticket names one of this pool's open reservations.
spec fn Pool.has_hold(self, ticket: Ticket) -> Bool {
  @holds.get(ticket.id) is some(hold)
    and hold.file == ticket.file
    and hold.range == ticket.range
    and hold.counted.size == ticket.counted
}

// Whether the pool is waiting for this reservation to be committed or aborted.
pub spec fn Pool.is_open(self, reservation: Reservation) -> Bool { @has_hold(reservation.ticket()) }

// Whether this is one of the pages that an open reservation counted.
pub spec fn Pool.counted(self, reservation: Reservation, page: Int) -> Bool {
  @holds.get(reservation.id) is some(hold) and hold.counted.has(page)
}

// Whether an open reservation skipped this page only because it was resident.
pub spec fn Pool.found_resident(self, reservation: Reservation, page: Int) -> Bool {
  @answer(reservation, page) == true
}

// What the lookup said about this page when an open reservation was prepared, if it was asked.
pub spec fn Pool.answer(self, reservation: Reservation, page: Int) -> Bool? {
  if @holds.get(reservation.id) is some(hold) { hold.answers.get(page) } else { none }
}

// Whether a truncate has reached an open reservation's range, or a hole has taken a page that it
// skipped.
pub spec fn Pool.is_stale(self, reservation: Reservation) -> Bool {
  @holds.get(reservation.id) is some(hold) and hold.is_stale
}

// Every other open reservation is left as it was.
spec fn same_holds_but(id: Int, before: Map<Int, Hold>, after: Map<Int, Hold>) -> Bool {
  every other: Int {
    other == id or identical(after.get(other), before.get(other))
  }
}
