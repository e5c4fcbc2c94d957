// Shows a pool, a lease or a release as text.

import ./ids { Id, Range }
import ./pools { Block, Entry, Pool, Refusal, Release, Status, Tenant }

// A free range has no status.
data Row { range: Range, status: Status? }

// Returns a line for each block in force and each free range, lowest first.
pub fn text(pool: Pool, now: Moment) -> Text {
  // This repeats the body on purpose. What's proved of a listing is claimed of `rows`, and would
  // say nothing of the text if a later edit left a row out here, or stopped using them.
  claim result == rows(pool, now).map(row => line(row, pool.waiting_period)).join("")

  rows(pool, now).map(row => line(row, pool.waiting_period)).join("")
}

fn rows(pool: Pool, now: Moment) -> List<Row> {
  // Every reservation, lease and unfinished quarantine is shown as it is, and no other.
  claim every block: Block {
    result.has(Row { range: block.range, status: block.status })
      == (pool.blocks.has(block) and not pools.is_reusable(block, pool.waiting_period, now))
  }

  // A range can be allocated exactly if it's inside one row that's shown as free.
  claim every range: Range {
    pools.is_free(pool, range, now)
      == any row in result { row.status is none and row.range.contains(range) }
  }

  // The rows are lowest first, and only reservations overlap.
  claim every j in 0..result.size {
    every i in 0..j {
      result[i].range.first <= result[j].range.first and can_both_show(result[i], result[j])
    }
  }

  blocks = pool.blocks_in_force(now).map(block => Row { range: block.range, status: block.status })
  var all = blocks + pool.free_ranges(now).map(range => Row { range, status: none })
  all.sort_by_int(row => row.range.first)
  all
}

// No ID of the pool is left out of a listing.
pub proof fn shows_every_id(pool: Pool, now: Moment, id: Id) {
  require pool.bounds.has(id)

  claim any row in rows(pool, now) { row.range.has(id) }

  prove pools.is_free(pool, Range { first: id, last: id }, now) or any block in pool.blocks {
    block.range.has(id) and not pools.is_reusable(block, pool.waiting_period, now)
  }
}

spec fn can_both_show(a: Row, b: Row) -> Bool {
  not a.range.overlaps(b.range) or (a.status == :reserved and b.status == :reserved)
}

fn line(row: Row, waiting_period: Duration) -> Text {
  status = if row.status is some(status) { describe(status, waiting_period) } else { "free" }
  "{row.range} {row.range.size()} {status}\n"
}

fn describe(status: Status, waiting_period: Duration) -> Text {
  match status {
    :reserved => "reserved"
    :leased(tenant) => "leased {tenant}"
    :quarantined(quarantine) => {
      confirmation = if quarantine.is_confirmed { "confirmed" } else { "unconfirmed" }
      ends = quarantine.released_at + waiting_period
      "quarantined {quarantine.tenant} {confirmation} wait-ends={ends} release={quarantine.number}"
    }
  }
}

pub fn subuid_line(entry: Entry) -> Text { "{entry}\n" }

// These are the words that `confirm` and `withdraw` take after the tenant's name.
pub fn release_line(release: Release) -> Text { "{release.range} {release.number}\n" }

// Returns the line of a subuid file for each lease, lowest first, or for just one tenant's.
pub fn exported(pool: Pool, only: Tenant?) -> Text fails Refusal {
  tenant = only else return pool.leases().map(subuid_line).join("")
  range = pool.range_of(tenant) else fail :holds_nothing
  subuid_line(Entry { tenant, range })
}

// Returns a line for each entry that's a conflict or new, and then for each lease that has none.
pub fn differences(pool: Pool, entries: [Entry], now: Moment) -> Text {
  claim (result == "")
    == (pool.missing_from(entries).is_empty()
      and every finding in pool.verdicts(entries, now) { finding.verdict is :present | :ignored })

  found = pool.verdicts(entries, now).filter(finding => finding.verdict is not :present | :ignored)
  lines = found.map(finding => "{finding.verdict} {finding.entry}\n")
    + pool.missing_from(entries).map(lease => "missing {lease}\n")
  lines.join("")
}
