// The library example in README.md.

import ./ids { Range }
import ./pools { Pool }

test "a released range is reused after its quarantine" {
  now = Moment.from_seconds(1_800_000_000)
  var pool = Pool.new(Range { first: 100_000, last: 199_999 }, 24h)
  pool.reserve(Range { first: 100_000, last: 100_999 }, now)

  range = pool.allocate("web", 65_536, now)
  expect pool.release("web", now) == range
  pool.confirm("web", range)

  expect pool.allocate("db", 65_536, now + 23h) fails :room_is_quarantined
  expect pool.allocate("db", 65_536, now + 24h) == range
}
