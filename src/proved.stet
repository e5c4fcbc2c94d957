// The harms that must never happen, whatever requests follow one another and whatever the clock
// says. Each pub function states one, and nothing calls it. It makes the library's real calls, so
// that its claim is proved of them. The private functions at the end are helpers that they share.

import ./ids { Count, Id, Range }
import ./listing
import ./pools { Block, Entry, Pool, Quarantine, Release, Tenant }

pub type Action =
  | reserve(Range)
  | allocate(Tenant, Count)
  | resize(Tenant, Count)
  | release(Tenant)
  | confirm(Tenant, Release)
  | withdraw(Tenant, Release)
  | import(List<Entry>)

pub data Request { action: Action, at: Moment }

// No ID belongs to two tenants.
pub proof fn tenants_share_no_id(pool: Pool, one: Tenant, other: Tenant, id: Id) {
  claim if pool.range_of(one) is some(mine) and pool.range_of(other) is some(theirs) {
    one == other or not (mine.has(id) and theirs.has(id))
  }
}

// Once an ID is reserved, nobody is ever given it.
pub fn reserved_id_is_never_given(
  take pool: Pool,
  range: Range,
  now: Moment,
  later: [Request],
  id: Id,
) -> Bool {
  require range.has(id)

  claim result

  pool.reserve(range, now) catch _ { return true }
  for request in later {
    invariant pool.blocks.has(Block { range, status: :reserved })

    if gives_out(edit pool, request, id) { return false }
  }

  true
}

// A tenant keeps its range until that tenant is released or resized, whoever else is.
pub fn lease_lasts(take pool: Pool, tenant: Tenant, later: [Request], id: Id) -> Bool {
  require every request in later { not changes_lease(request.action, tenant) }

  claim result

  range = pool.range_of(tenant) else return true
  for request in later {
    invariant pool.blocks.has(Block { range, status: :leased(tenant) })

    if gives_out(edit pool, request, id) and range.has(id) { return false }
  }

  pool.range_of(tenant) == range
}

// However often a tenant is resized, its range begins where it did. It keeps each ID, and nobody
// else is given it, until it's released or resized to a count that leaves that ID out.
pub fn held_id_is_kept(take pool: Pool, tenant: Tenant, later: [Request], id: Id) -> Bool {
  claim result

  range = pool.range_of(tenant) else return true
  if not range.has(id) { return true }
  for request in later {
    invariant holds(pool, tenant, range.first, id)

    if gives_up(request.action, tenant, range.first, id) { break }
    if gives_out(edit pool, request, id) { return false }
  }

  pool.range_of(tenant) is some(held) and held.first == range.first and held.has(id)
}

// A resize never changes another tenant's lease, or gives it one, even if it's refused.
pub fn resize_leaves_others_alone(
  take pool: Pool,
  tenant: Tenant,
  count: Count,
  now: Moment,
  other: Tenant,
) -> Bool {
  require other != tenant

  claim result

  theirs = pool.range_of(other)
  _ = pool.resize(tenant, count, now) catch _ {}
  pool.range_of(other) == theirs
}

// Nobody inherits an ID that a resize took out of a lease until that's confirmed, nor during the
// waiting period. That goes for the same tenant too, if it grows again.
pub fn given_up_id_is_never_given(
  take pool: Pool,
  tenant: Tenant,
  count: Count,
  now: Moment,
  later: [Request],
  id: Id,
) -> Bool {
  claim result

  held = pool.range_of(tenant) else return true
  resized = pool.resize(tenant, count, now) catch _ { return true }
  if not held.has(id) or resized.range.has(id) { return true }

  release = resized.release else return false
  is_waiting = later.all(request => request.at < now + pool.waiting_period)
  release.range.has(id)
    and is_kept_until_confirmed(pool, tenant, release, now, later, id)
    and (not is_waiting or is_kept_while_waiting(pool, tenant, release, now, later, id))
}

// Nobody inherits a released ID, however long they wait, unless that release is confirmed.
pub fn unconfirmed_id_is_never_given(
  take pool: Pool,
  tenant: Tenant,
  now: Moment,
  later: [Request],
  id: Id,
) -> Bool {
  claim result

  release = pool.release(tenant, now) catch _ { return true }
  is_kept_until_confirmed(pool, tenant, release, now, later, id)
}

// Nobody inherits a released ID because an earlier release is confirmed, whatever came between the
// two, and even if the same name had the same range both times.
pub fn old_confirmation_never_counts(
  take pool: Pool,
  first: (Tenant, Moment),
  between: [Request],
  second: (Tenant, Moment),
  next: Request,
  id: Id,
) -> Bool {
  claim result

  earlier = pool.release(first.0, first.1) catch _ { return true }
  for request in between {
    invariant earlier.number < pool.next_number

    _ = gives_out(edit pool, request, id)
  }

  later = pool.release(second.0, second.1) catch _ { return true }

  pool.confirm(first.0, earlier) catch _ {}
  prove pool.blocks.has(released(second.0, later, second.1, is_confirmed: false))
  not (gives_out(edit pool, next, id) and later.range.has(id))
}

// Nobody inherits a released ID during the waiting period, whatever is confirmed or withdrawn.
pub fn waiting_id_is_never_given(
  take pool: Pool,
  tenant: Tenant,
  now: Moment,
  later: [Request],
  id: Id,
) -> Bool {
  require every request in later { request.at < now + pool.waiting_period }

  claim result

  release = pool.release(tenant, now) catch _ { return true }
  is_kept_while_waiting(pool, tenant, release, now, later, id)
}

// After a withdrawal, nobody is given the IDs until the new number is confirmed, nor until the wait
// from their release is over. This holds for any quarantine, even one that was saved with number 0.
pub fn withdrawn_id_is_never_given(
  take pool: Pool,
  range: Range,
  quarantine: Quarantine,
  now: Moment,
  later: [Request],
  id: Id,
) -> Bool {
  require pool.blocks.has(Block { range, status: :quarantined(quarantine) })

  claim result

  Quarantine { tenant, released_at, number, .. } = quarantine
  release = pool.withdraw(tenant, Release { range, number }, now) catch _ { return true }
  is_waiting = later.all(request => request.at < released_at + pool.waiting_period)
  is_kept_until_confirmed(pool, tenant, release, released_at, later, id)
    and (not is_waiting or is_kept_while_waiting(pool, tenant, release, released_at, later, id))
}

// No release, shrink or withdrawal is given an earlier one's number, whatever became of its range.
pub fn number_is_never_given_twice(take pool: Pool, first: Request, later: [Request]) -> Bool {
  claim result

  :numbered(given) = carry_out(edit pool, first) else return true
  for request in later {
    invariant given.number < pool.next_number

    if carry_out(edit pool, request) is :numbered(other) and other.number == given.number {
      return false
    }
  }

  true
}

// After an import, nobody is given an ID of any entry, until the tenant that holds it gives it up.
// From then on, it's a released ID like any other above.
pub fn imported_id_is_never_given(
  take pool: Pool,
  entries: [Entry],
  now: Moment,
  entry: Entry,
  later: [Request],
  id: Id,
) -> Bool {
  require entries.has(entry) and entry.range.has(id)

  claim result

  _ = pool.import_entries(entries, now) catch _ { return true }
  is_held = pool.range_of(entry.tenant) == entry.range
  for request in later {
    invariant if is_held {
      holds(pool, entry.tenant, entry.range.first, id)
    } else {
      pools.is_off_limits(pool, id)
    }

    if is_held and gives_up(request.action, entry.tenant, entry.range.first, id) { break }
    if gives_out(edit pool, request, id) { return false }
  }

  true
}

// `check` prints nothing exactly if every lease is in the file, and an import would add nothing.
pub fn check_agrees_with_import(take pool: Pool, entries: [Entry], now: Moment) -> Bool {
  claim result

  is_silent = listing.differences(pool, entries, now) == ""
  has_every_lease = pool.leases().all(lease => entries.has(lease))
  counts = pool.import_entries(entries, now) catch _ { return not is_silent }
  is_silent == (has_every_lease and counts.added == 0)
}

// Only a confirmation with the quarantine's latest number lets its IDs go.
fn is_kept_until_confirmed(
  take pool: Pool,
  tenant: Tenant,
  release: Release,
  released_at: Moment,
  later: [Request],
  id: Id,
) -> Bool {
  proved require pool.blocks.has(released(tenant, release, released_at, is_confirmed: false))

  claim result

  var latest = release
  for request in later {
    invariant latest.range == release.range
    invariant pool.blocks.has(released(tenant, latest, released_at, is_confirmed: false))

    if request.action == :confirm(tenant, latest) { break }
    match carry_out(edit pool, request) {
      :leased(ranges) => if includes(ranges, id) and release.range.has(id) { return false }
      :numbered(next) => if request.action == :withdraw(tenant, latest) { latest = next }
      :nothing => {}
    }
  }

  true
}

fn is_kept_while_waiting(
  take pool: Pool,
  tenant: Tenant,
  release: Release,
  released_at: Moment,
  later: [Request],
  id: Id,
) -> Bool {
  proved require pool.blocks.has(released(tenant, release, released_at, is_confirmed: false))
  proved require every request in later { request.at < released_at + pool.waiting_period }

  claim result

  var latest = release
  for request in later {
    invariant latest.range == release.range
    invariant pool.blocks.has(released(tenant, latest, released_at, is_confirmed: false))
      or pool.blocks.has(released(tenant, latest, released_at, is_confirmed: true))

    match carry_out(edit pool, request) {
      :leased(ranges) => if includes(ranges, id) and release.range.has(id) { return false }
      :numbered(next) => if request.action == :withdraw(tenant, latest) { latest = next }
      :nothing => {}
    }
  }

  true
}

spec fn released(tenant: Tenant, release: Release, at: Moment, is_confirmed: Bool) -> Block {
  quarantine = Quarantine { tenant, released_at: at, is_confirmed, number: release.number }
  Block { range: release.range, status: :quarantined(quarantine) }
}

// The tenant's lease begins at `first`, and has this ID.
spec fn holds(pool: Pool, tenant: Tenant, first: Id, id: Id) -> Bool {
  any block in pool.blocks {
    block.status == :leased(tenant) and block.range.first == first and block.range.has(id)
  }
}

fn changes_lease(action: Action, tenant: Tenant) -> Bool {
  action is :release(named) | :resize(named, _) and named == tenant
}

// Whether an action asks to take this ID out of a tenant's lease, which begins at `first`.
fn gives_up(action: Action, tenant: Tenant, first: Id, id: Id) -> Bool {
  action == :release(tenant)
    or (action is :resize(named, count) and named == tenant and id >= first + count)
}

// Carries out a request, and returns true if it gave this ID to a tenant.
fn gives_out(edit pool: Pool, request: Request, id: Id) -> Bool {
  claim if result {
    pools.is_free(old pool, Range { first: id, last: id }, request.at)
  }

  carry_out(edit pool, request) is :leased(ranges) and includes(ranges, id)
}

fn includes(ranges: [Range], id: Id) -> Bool { ranges.any(range => range.has(id)) }

type Given = leased(List<Range>) | numbered(Release) | nothing

// Carries out a request, which may be refused, and returns what the pool gave out.
fn carry_out(edit pool: Pool, request: Request) -> Given {
  claim if result is :leased(ranges) {
    every range in ranges { pools.is_free(old pool, range, request.at) }
  }

  claim every block in old pool.blocks {
    match block.status {
      :reserved => pool.blocks.has(block)
      :leased(tenant) => pool.blocks.has(block) or changes_lease(request.action, tenant)
      :quarantined(_) => true
    }
  }

  claim every tenant: Tenant, first: Id, id: Id {
    if holds(old pool, tenant, first, id) and not gives_up(request.action, tenant, first, id) {
      holds(pool, tenant, first, id)
    }
  }

  claim pool.bounds == old pool.bounds

  {
    match request.action {
      :allocate(tenant, count) => return :leased([pool.allocate(tenant, count, request.at)])
      :resize(tenant, count) => {
        held = pool.range_of(tenant)
        resized = pool.resize(tenant, count, request.at)
        if resized.release is some(release) { return :numbered(release) }
        if held is some(range) and range.last < resized.range.last {
          return :leased([Range { first: range.last + 1, last: resized.range.last }])
        }
      }
      :reserve(range) => pool.reserve(range, request.at)
      :release(tenant) => return :numbered(pool.release(tenant, request.at))
      :confirm(tenant, release) => pool.confirm(tenant, release)
      :withdraw(tenant, release) => return :numbered(pool.withdraw(tenant, release, request.at))
      :import(entries) => {
        leased_before = pool.leases()
        _ = pool.import_entries(entries, request.at)
        return :leased(pool.missing_from(leased_before).map(lease => lease.range))
      }
    }
  } catch _ {}

  :nothing
}
