// What each command does, with what it promises. Each function returns the text to print, and has
// saved any change by then. The promises that they all share are in dispatch.stet.

import io
import ./command_refusal { CommandRefusal }
import ./ids { Count, Id, Range }
import ./listing
import ./pools { Entry, Pool, Refusal, Release, Tenant, WaitingPeriod }
import ./state_file
import ./subuid_file { Line }

pub fn init(path: Path, bounds: Range, wait: WaitingPeriod, reserved: [Range]) -> Text {
  proved require not bounds.has(0) or reserved.any(range => range.has(0))

  // A new pool can't give anyone root's ID.
  claim before state_file.create(_, pool) {
    every now: Moment { not pools.is_free(pool, Range { first: 0, last: 0 }, now) }
  }

  claim if succeeds { io.save_new returned _ and result == "" }

  state_file.create(path, Pool.new(bounds, wait, reserved))
  ""
}

pub fn reserve(path: Path, range: Range) -> Text {
  claim if succeeds { io.update returned _ and result == "" }

  change_pool(path, (edit pool, now) => pool.reserve(range, now))
  ""
}

pub fn allocate(path: Path, tenant: Tenant, count: Count) -> Text {
  // It prints the range that's in the saved pool.
  claim if succeeds {
    io.update returned _
      and last state_file.encode(saved) returned _
      and saved.range_of(tenant) is some(range)
      and range.size() == count
      and result == "{tenant}:{range.first}:{count}\n"
  }

  range = change_pool(path, (edit pool, now) => pool.allocate(tenant, count, now))
  listing.subuid_line(Entry { tenant, range })
}

pub fn resize(path: Path, tenant: Tenant, count: Count, expected: Range?) -> Text {
  claim before state_file.encode(saved) { changes_only_expected(saved, tenant, expected) }

  // It prints the range that's in the saved pool, which begins where the old one did.
  claim if succeeds {
    io.update returned _
      and last state_file.decode returned loaded
      and loaded.range_of(tenant) is some(held)
      and last state_file.encode(saved) returned _
      and saved.range_of(tenant) is some(range)
      and range.first == held.first
      and range.size() == count
      and result == "{tenant}:{range.first}:{count}\n"
  }

  // --expect refuses neither the range that it names nor a prompt retry.
  claim if fails CommandRefusal(reason) {
    reason is :library(_)
      or (reason is :holds_other(held)
        and is_unexpected(held, tenant, expected)
        and not (held.first == expected?.first and held.size() == count))
  }

  resized = change_pool(path, (edit pool, now) => {
    check_expected(pool.range_of(tenant), expected, count)
    pool.resize(tenant, count, now)
  })

  listing.subuid_line(Entry { tenant, range: resized.range })
}

pub fn release(path: Path, tenant: Tenant, expected: Range?) -> Text {
  claim before state_file.encode(saved) { changes_only_expected(saved, tenant, expected) }

  // It prints the range that was held, and the number of its quarantine in the saved pool.
  claim if succeeds {
    io.update returned _
      and last state_file.decode returned loaded
      and loaded.range_of(tenant) is some(range)
      and last state_file.encode(saved) returned _
      and awaits_confirmation(saved, tenant, range, loaded.next_number)
      and result == "{range} {loaded.next_number}\n"
  }

  // --expect never refuses the range that it names.
  claim if fails CommandRefusal(reason) {
    reason is :library(_)
      or (reason is :holds_other(held) and is_unexpected(held, tenant, expected))
  }

  released = change_pool(path, (edit pool, now) => {
    check_expected(pool.range_of(tenant), expected)
    pool.release(tenant, now)
  })

  listing.release_line(released)
}

// The rule for --expect: a tenant that holds any other range is refused. One that holds nothing is
// left for the library to refuse. A resize passes its `count`, and a release doesn't.
fn check_expected(held: Range?, expected: Range?, count: Count? = none) fails CommandRefusal {
  if held is some(lease) and expected is some(range) and lease != range {
    // A prompt retry finds the lease as its first try left it, and so changes nothing.
    is_retry = lease.first == range.first and lease.size() == count
    if not is_retry { fail :holds_other(lease) }
  }
}

pub fn confirm(path: Path, tenant: Tenant, named: Release, subuid: Path?) -> Text {
  // A confirmation is never saved if its subuid file gives anyone an ID in its range.
  claim before state_file.encode(_) {
    if subuid is some(file) {
      last subuid_file.read(file) returned lines and every line in lines {
        every id: Id { not (named.range.has(id) and line.entry.range.has(id)) }
      }
    }
  }

  claim if succeeds { io.update returned _ and result == "" }

  // --subuid refuses only what the library accepted, and names the first line that's in the way.
  claim if fails CommandRefusal(reason) {
    reason is :library(_)
      or (reason is :still_listed(line)
        and last state_file.decode returned loaded
        and can_confirm(loaded, tenant, named)
        and subuid is some(file)
        and last subuid_file.read(file) returned lines
        and lines.first_where(listed => listed.entry.range.overlaps(named.range)) == line)
  }

  lines = if subuid is some(file) { subuid_file.read(file) } else { [] }
  change_pool(path, (edit pool, _) => {
    // The library's refusal comes first. After either, the edited pool isn't saved.
    pool.confirm(tenant, named)
    check_unlisted(named.range, lines)
  })

  ""
}

// The rule for --subuid: no line may give anyone an ID in the range.
fn check_unlisted(range: Range, lines: [Line]) fails CommandRefusal {
  if lines.first_where(line => line.entry.range.overlaps(range)) is some(line) {
    fail :still_listed(line)
  }
}

pub fn withdraw(path: Path, tenant: Tenant, named: Release) -> Text {
  // It prints the quarantine's new number in the saved pool.
  claim if succeeds {
    io.update returned _
      and last state_file.decode returned loaded
      and last state_file.encode(saved) returned _
      and awaits_confirmation(saved, tenant, named.range, loaded.next_number)
      and result == "{named.range} {loaded.next_number}\n"
  }

  listing.release_line(change_pool(path, (edit pool, now) => pool.withdraw(tenant, named, now)))
}

pub fn list(path: Path) -> Text {
  claim if succeeds {
    last state_file.load returned loaded
      and last Clock.now returned now
      and result == listing.text(loaded, now)
  }

  listing.text(state_file.load(path), Clock.now())
}

pub fn import_file(path: Path, subuid: Path) -> Text {
  claim if succeeds {
    io.update returned _
      and last Pool.import_entries returned counts
      and result == "added={counts.added} present={counts.present} ignored={counts.ignored}\n"
  }

  // It's refused only for the library's conflict, and names a line that has that entry.
  claim if fails CommandRefusal(reason) {
    reason is :at_line(number, refusal)
      and last state_file.decode returned loaded
      and last Clock.now returned now
      and last subuid_file.read returned lines
      and import_refusal(loaded, subuid_file.entries(lines), now) == refusal
      and refusal is :conflict(finding)
      and lines.has(Line { number, entry: finding.entry })
  }

  lines = subuid_file.read(subuid)
  entries = subuid_file.entries(lines)
  counts = change_pool(path, (edit pool, now) => {
    pool.import_entries(entries, now) catch refusal { fail with_line(refusal, lines) }
  })

  "added={counts.added} present={counts.present} ignored={counts.ignored}\n"
}

// The library knows nothing of lines, so this finds the first one that has a conflict's entry.
fn with_line(refusal: Refusal, lines: [Line]) -> CommandRefusal {
  :conflict(finding) = refusal else return :library(refusal)
  line = lines.first_where(line => line.entry == finding.entry)
    else panic("the conflict is one of the entries")
  :at_line(line.number, refusal)
}

pub fn check(path: Path, subuid: Path) -> Text {
  claim if succeeds {
    last subuid_file.read(subuid) returned lines
      and last state_file.load returned loaded
      and last Clock.now returned now
      and result == listing.differences(loaded, subuid_file.entries(lines), now)
  }

  entries = subuid_file.entries(subuid_file.read(subuid))
  listing.differences(state_file.load(path), entries, Clock.now())
}

pub fn export(path: Path, only: Tenant?) -> Text {
  claim if succeeds {
    last state_file.load returned loaded and result == listing.exported(loaded, only)
  }

  pool = state_file.load(path)
  listing.exported(pool, only) catch refusal { fail CommandRefusal.library(refusal) }
}

// Every change to a saved pool goes through here, which makes the library's refusal the command's.
fn change_pool<T: Owned>(
  path: Path,
  change: pure fn(edit Pool, Moment) -> T fails Refusal | CommandRefusal,
) -> T {
  state_file.update(path, (edit pool, now) => {
    change(edit pool, now) catch Refusal(refusal) { fail CommandRefusal.library(refusal) }
  })
}

// The rest of this file defines the terms that the claims use.

// With --expect, the pool is changed only if the tenant held exactly that range.
spec fn changes_only_expected(saved: Pool, tenant: Tenant, expected: Range?) -> Bool {
  if expected is some(range) {
    last state_file.decode returned loaded and (loaded.range_of(tenant) == range or saved == loaded)
  } else {
    true
  }
}

// The tenant has `held` in the pool that was read, and --expect named another range.
spec fn is_unexpected(held: Range, tenant: Tenant, expected: Range?) -> Bool {
  last state_file.decode returned loaded
    and loaded.range_of(tenant) == held
    and expected is some(range)
    and held != range
}

spec fn awaits_confirmation(pool: Pool, tenant: Tenant, range: Range, number: Int) -> Bool {
  any block in pool.blocks {
    block.range == range
      and block.status is :quarantined(quarantine)
      and quarantine.tenant == tenant
      and quarantine.number == number
      and not quarantine.is_confirmed
  }
}

fn can_confirm(take pool: Pool, tenant: Tenant, named: Release) -> Bool {
  pool.confirm(tenant, named) catch _ { return false }
  true
}

fn import_refusal(take pool: Pool, entries: [Entry], now: Moment) -> Refusal? {
  _ = pool.import_entries(entries, now) catch refusal { return refusal }
  none
}
