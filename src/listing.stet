// Shows a pool as text.

import ./pools { Pool, Status }

// Returns a line for each block in force and each free range, lowest first.
pub fn text(pool: Pool, now: Moment) -> Text {
  blocks = pool.blocks_in_force(now)
    .map(block => (block.range, describe(block.status, pool.waiting_period)))
  var rows = blocks + pool.free_ranges(now).map(range => (range, "free"))
  rows.sort_by_int(((range, _)) => range.first)
  rows.map(((range, status)) => "{range} {range.size()} {status}\n").join("")
}

fn describe(status: Status, waiting_period: Duration) -> Text {
  match status {
    :reserved => "reserved"
    :leased(tenant) => "leased {tenant}"
    :quarantined(held) => {
      confirmation = if held.is_confirmed { "confirmed" } else { "unconfirmed" }
      "quarantined {held.tenant} {confirmation} wait-ends={held.released_at + waiting_period}"
    }
  }
}
