// The harms that must never happen, whatever requests follow one another and whatever the clock
// says. Nothing calls these functions. They make the real calls, so that their claims can be
// proved.

import ./ids { Count, Id, Range }
import ./pools { Block, Pool, Release, Tenant }

pub type Action =
  | reserve(Range)
  | allocate(Tenant, Count)
  | release(Tenant)
  | confirm(Tenant, Release)

pub data Request { action: Action, at: Moment }

// No ID belongs to two tenants.
pub proof fn tenants_share_no_id(pool: Pool, one: Tenant, other: Tenant, id: Id) {
  claim if pool.range_of(one) is some(mine) and pool.range_of(other) is some(theirs) {
    one == other or not (mine.has(id) and theirs.has(id))
  }
}

// Once an ID is reserved, nobody is ever given it.
pub fn reserved_id_is_never_given(
  take pool: Pool,
  range: Range,
  now: Moment,
  later: [Request],
  id: Id,
) -> Bool {
  require range.has(id)

  claim result

  pool.reserve(range, now) catch _ { return true }
  for request in later {
    invariant pool.blocks.has(Block { range, status: :reserved })

    if gives_out(edit pool, request, id) { return false }
  }

  true
}

// A tenant keeps its range until that tenant is released.
pub fn lease_lasts(take pool: Pool, tenant: Tenant, later: [Request], id: Id) -> Bool {
  require every request in later { request.action != :release(tenant) }

  claim result

  range = pool.range_of(tenant) else return true
  for request in later {
    invariant pool.blocks.has(Block { range, status: :leased(tenant) })

    if gives_out(edit pool, request, id) and range.has(id) { return false }
  }

  pool.range_of(tenant) == range
}

// Nobody inherits a released ID, however long they wait, unless that release is confirmed.
pub fn unconfirmed_id_is_never_given(
  take pool: Pool,
  tenant: Tenant,
  now: Moment,
  later: [Request],
  id: Id,
) -> Bool {
  claim result

  release = pool.release(tenant, now) catch _ { return true }
  for request in later {
    invariant pool.blocks.has(released(tenant, release, now, is_confirmed: false))

    if request.action == :confirm(tenant, release) { break }
    if gives_out(edit pool, request, id) and release.range.has(id) { return false }
  }

  true
}

// Nobody inherits a released ID because an earlier release is confirmed, whatever came between the
// two, and even if the same name had the same range both times.
pub fn old_confirmation_never_counts(
  take pool: Pool,
  first: (Tenant, Moment),
  between: [Request],
  second: (Tenant, Moment),
  next: Request,
  id: Id,
) -> Bool {
  claim result

  earlier = pool.release(first.0, first.1) catch _ { return true }
  for request in between { _ = gives_out(edit pool, request, id) }
  later = pool.release(second.0, second.1) catch _ { return true }

  pool.confirm(first.0, earlier) catch _ {}
  not (gives_out(edit pool, next, id) and later.range.has(id))
}

// Nobody inherits a released ID during the waiting period, whatever is confirmed.
pub fn waiting_id_is_never_given(
  take pool: Pool,
  tenant: Tenant,
  now: Moment,
  later: [Request],
  id: Id,
) -> Bool {
  require every request in later { request.at < now + pool.waiting_period }

  claim result

  release = pool.release(tenant, now) catch _ { return true }
  for request in later {
    invariant pool.blocks.has(released(tenant, release, now, is_confirmed: false))
      or pool.blocks.has(released(tenant, release, now, is_confirmed: true))

    if gives_out(edit pool, request, id) and release.range.has(id) { return false }
  }

  true
}

spec fn released(tenant: Tenant, release: Release, at: Moment, is_confirmed: Bool) -> Block {
  held = pools.Quarantine { tenant, released_at: at, is_confirmed, number: release.number }
  Block { range: release.range, status: :quarantined(held) }
}

// Makes a request, which may be refused, and returns true if it gave this ID to a tenant.
fn gives_out(edit pool: Pool, request: Request, id: Id) -> Bool {
  {
    match request.action {
      :allocate(tenant, count) => return pool.allocate(tenant, count, request.at).has(id)
      :reserve(range) => pool.reserve(range, request.at)
      :release(tenant) => _ = pool.release(tenant, request.at)
      :confirm(tenant, release) => pool.confirm(tenant, release)
    }
  } catch _ {}

  false
}
