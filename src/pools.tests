import ./helpers { span }

const start = Moment.from_seconds(1_800_000_000)

// This is the release that `pool_with_quarantine` makes.
const web_release = Release { range: span(110, 119), number: 1 }

test "tenants get the lowest free IDs, side by side" {
  var pool = Pool.new(span(100, 199), 1h)
  expect pool.allocate("web", 10, start) == span(100, 109)
  expect pool.allocate("db", 90, start) == span(110, 199)
  expect pool.allocate("mail", 1, start) fails :no_room
  expect pool.range_of("web") == span(100, 109)
  expect pool.range_of("mail") is none
}

test "a range goes around reservations, and is never split" {
  var pool = Pool.new(span(100, 199), 1h)
  for range in [span(150, 250), span(0, 104), span(120, 129), span(125, 126)] {
    pool.reserve(range, start)
  }

  expect pool.allocate("web", 21, start) fails :no_room
  expect pool.allocate("web", 20, start) == span(130, 149)
  expect pool.allocate("db", 15, start) == span(105, 119)
}

test "a tenant holds one range at a time" {
  var pool = Pool.new(span(100, 199), 1h)
  _ = pool.allocate("web", 10, start)
  expect pool.allocate("web", each(10, 20), start) fails :already_holds(Range {
    first: 100,
    last: 109,
  })
}

test "a tenant's IDs can't be reserved" {
  var pool = Pool.new(span(100, 199), 1h)
  _ = pool.allocate("web", 10, start)
  expect pool.reserve(span(109, 120), start) fails :in_use(_)
  pool.reserve(span(110, 120), start)
}

test "a refused reservation names the lowest block that's in its way" {
  var pool = pool_with_quarantine()
  pool.reserve(span(100, 109), start)
  db = Block { range: pool.allocate("db", 5, start), status: :leased("db") }
  pool.confirm("web", web_release)
  web = pool.blocks[1]

  expect pool.reserve(span(100, 129), start) fails :in_use(web)
  expect pool.reserve(span(100, 129), start + 1h) fails :in_use(db)
}

test "reserving the same range again changes nothing" {
  var pool = Pool.new(span(100, 199), 1h)
  for _ in 0..2 { pool.reserve(span(110, 120), start) }
  expect pool.blocks.size == 1
}

// These are few enough that ranges often repeat, or begin at the same ID.
type FewIds = Int where 0 <= it <= 3

test "a new pool's reservations are as if each was made in turn" (ends: List<(FewIds, FewIds)>) {
  reserved = ends.map(((a, b)) => span(min(a, b), max(a, b)))
  var pool = Pool.new(span(1, 2), 1h)
  for range in reserved { pool.reserve(range, start) }
  expect Pool.new(span(1, 2), 1h, reserved).blocks == pool.blocks
}

test "one tenant can hold every ID that there is" {
  var pool = Pool.new(span(0, ids.max_id), 1h)
  expect pool.allocate("web", ids.max_id + 1, start) == span(0, ids.max_id)
}

test "a name is one field of one line" {
  expect is_valid_name(each("web", "db-1.eu_west", "café"))
  expect not is_valid_name(each("", "a b", "a:b", "a\nb", "a\tb", "\u{1b}[2J"))
}

test "no control character or line break can be anywhere in a name" {
  for code in 0..0x2100 {
    if code is 0..=0x20 | 0x3a | 0x7f..=0x9f | 0x2028 | 0x2029 {
      c = Char.of(u32(code)) else panic("only surrogates aren't characters")
      expect ["{c}", "{c}web", "w{c}b", "web{c}"].all(name => not is_valid_name(name))
    }
  }
}

// Returns a pool of 100-129 in which web has just released 110-119, with free IDs on both sides.
fn pool_with_quarantine(waiting_period: WaitingPeriod = 1h) -> Pool {
  var pool = Pool.new(span(100, 129), waiting_period)
  pool.blocks.push(Block { range: span(110, 119), status: :leased("web") })
  expect pool.release("web", start) == web_release
  pool
}

test "waiting alone doesn't end a quarantine" {
  var pool = pool_with_quarantine()
  expect pool.allocate("db", 11, start + 1_000_000h) fails :room_is_quarantined
  pool.confirm("web", web_release)
  expect pool.allocate("db", 30, start + 1_000_000h) == span(100, 129)
}

test "a confirmed range waits out the whole period, and then merges with both neighbors" {
  var pool = pool_with_quarantine()
  pool.confirm("web", web_release)
  expect pool.allocate("db", 11, start + 1h - 1us) fails :room_is_quarantined
  expect pool.allocate("db", 30, start + 1h) == span(100, 129)
}

test "a refusal says whether quarantined space would have made it fit" {
  var pool = pool_with_quarantine()
  expect pool.allocate("db", 30, start) fails :room_is_quarantined
  expect pool.allocate("db", 31, start) fails :no_room
  pool.reserve(span(120, 120), start)
  expect pool.allocate("db", 20, start) fails :room_is_quarantined
  expect pool.allocate("db", 21, start) fails :no_room
}

test "a tenant that comes back doesn't get its old range" {
  var pool = pool_with_quarantine()
  expect pool.allocate("web", 10, start) == span(100, 109)
  _ = pool.release("web", start)
  expect pool.allocate("web", 10, start) == span(120, 129)
}

test "a clock that goes back doesn't end a quarantine" {
  var pool = pool_with_quarantine(each(0s, 1h))
  pool.confirm("web", web_release)
  expect pool.allocate("db", 11, start - 2h) fails :room_is_quarantined
}

test "a period that runs past the last possible time never ends" {
  forever_long = Duration.from_seconds(Int.max_value())
  var pool = pool_with_quarantine(forever_long)
  pool.confirm("web", web_release)
  expect pool.allocate("db", 11, start + forever_long) fails :room_is_quarantined
}

test "a confirmation has to name the tenant, the exact range and the number of its release" {
  var pool = pool_with_quarantine()
  expect pool.confirm("db", web_release) fails :not_in_quarantine
  range = each(span(110, 118), span(100, 129))
  expect pool.confirm("web", Release { ..web_release, range }) fails :not_in_quarantine
  expect pool.confirm("web", Release { ..web_release, number: each(0, 2) }) fails :wrong_number
  held = pool.allocate("db", 5, start)
  expect pool.confirm("db", Release { ..web_release, range: held }) fails :not_in_quarantine
}

test "a confirmation that's repeated late doesn't count for the next tenant, of any name" {
  next: Tenant = each("web", "db")
  var pool = Pool.new(span(100, 109), 0s)
  range = pool.allocate("web", 10, start)
  first = pool.release("web", start)
  pool.confirm("web", first)
  expect pool.allocate(next, 10, start) == range
  expect pool.release(next, start) == Release { range, number: 2 }

  refusal: Refusal = if next == "web" { :wrong_number } else { :not_in_quarantine }
  expect pool.confirm("web", first) fails refusal
  expect pool.free_ranges(start) == []
}

test "after a withdrawal, only the new number confirms" {
  var pool = pool_with_quarantine()
  if each(true, false) { pool.confirm("web", web_release) }
  renumbered = pool.withdraw("web", web_release, start + 1h - 1us)
  expect renumbered == Release { range: span(110, 119), number: 2 }

  expect pool.confirm("web", web_release) fails :wrong_number
  expect pool.withdraw("web", web_release, start + 1h) fails :wrong_number
  expect pool.allocate("db", 11, start + 1_000_000h) fails :room_is_quarantined
  pool.confirm("web", renumbered)
  expect pool.allocate("db", 30, start + 1_000_000h) == span(100, 129)
}

test "a withdrawal doesn't move the end of the wait" {
  var pool = pool_with_quarantine()
  renumbered = pool.withdraw("web", web_release, start + each(0s - 2h, 30m))
  pool.confirm("web", renumbered)
  expect pool.allocate("db", 11, start + 1h - 1us) fails :room_is_quarantined
  expect pool.allocate("db", 30, start + 1h) == span(100, 129)
}

test "a withdrawal is refused once the quarantine has ended, and not just its wait" {
  var pool = pool_with_quarantine()
  renumbered = pool.withdraw("web", web_release, start + 2h)
  pool.confirm("web", renumbered)
  expect pool.withdraw("web", renumbered, start + 1h) fails :not_in_quarantine
  expect pool.free_ranges(start + 1h) == [span(100, 129)] and pool.next_number == 3
}

test "a second release doesn't restart the wait" {
  var pool = pool_with_quarantine()
  expect pool.release("web", start + 1h) fails :holds_nothing
  expect pool.blocks == pool_with_quarantine().blocks
}

test "quarantined IDs can't be reserved until the quarantine ends" {
  var pool = pool_with_quarantine()
  pool.confirm("web", web_release)
  expect pool.reserve(span(119, 125), start) fails :in_use(_)
  pool.reserve(span(119, 125), start + 1h)
  expect pool.allocate("db", 19, start + 1h) == span(100, 118)
}

test "a lease grows into the free IDs straight after it, and never moves" {
  var pool = Pool.new(span(100, 199), 1h, [span(120, 120)])
  _ = pool.allocate("web", 10, start)
  expect pool.resize("web", 21, start) fails no_room_above(20)
  expect pool.resize("web", 20, start) == Resized { range: span(100, 119), release: none }
  expect pool.range_of("web") == span(100, 119) and pool.next_number == 1

  db = pool.allocate("db", 5, start)
  _ = pool.allocate("mail", 5, start)
  expect pool.resize("db", 6, start) fails no_room_above(5)
  expect pool.range_of("db") == db
}

fn no_room_above(largest_count: Count, fits_later: Bool = false) -> Refusal {
  :cannot_grow(Room { largest_count, fits_later })
}

test "a lease stops at the end of the pool, even if a reservation lies beyond it" {
  var pool = Pool.new(span(100, 199), 1h, [span(250, 259)])
  _ = pool.allocate("web", 10, start)
  expect pool.resize("web", each(101, ids.max_id + 1), start) fails no_room_above(100)
  expect pool.resize("web", 100, start).range == span(100, 199)
}

test "a lease can grow to every ID that there is, and shrink to one" {
  var pool = Pool.new(span(0, ids.max_id), 1h)
  _ = pool.allocate("web", 1, start)
  expect pool.resize("web", ids.max_id + 1, start).range == span(0, ids.max_id)
  expect pool.resize("web", 1, start).release == Release { range: span(1, ids.max_id), number: 1 }
}

test "a lease grows into a quarantine only once it has ended" {
  var pool = pool_with_quarantine()
  _ = pool.allocate("db", 5, start)
  pool.confirm("web", web_release)
  count = each(11, 30)
  expect pool.resize("db", count, start + 1h - 1us) fails no_room_above(10, fits_later: true)
  expect pool.resize("db", 31, start) fails no_room_above(10)
  grown = pool.resize("db", count, start + 1h).range
  expect pool.blocks == [Block { range: grown, status: :leased("db") }]
}

test "the IDs that a shrink gives up are in quarantine, even for that tenant" {
  var pool = Pool.new(span(100, 129), 1h)
  _ = pool.allocate("web", 30, start)
  release = Release { range: span(110, 129), number: 1 }
  expect pool.resize("web", 10, start) == Resized { range: span(100, 109), release }
  expect pool.allocate("db", 1, start + 1_000_000h) fails :room_is_quarantined
  expect pool.resize("web", 11, start + 1_000_000h) fails no_room_above(10, fits_later: true)

  pool.confirm("web", release)
  expect pool.allocate("db", 1, start + 1h - 1us) fails :room_is_quarantined
  expect pool.allocate("db", 20, start + 1h) == release.range
}

test "a confirmation that's repeated late doesn't count for a second shrink" {
  var pool = Pool.new(span(100, 129), 0s)
  _ = pool.allocate("web", 30, start)
  first = pool.resize("web", 10, start).release else panic("it shrank")
  pool.confirm("web", first)
  _ = pool.resize("web", 30, start)
  expect pool.resize("web", 10, start).release == Release { ..first, number: 2 }
  expect pool.confirm("web", first) fails :wrong_number
}

test "a resize to the same size changes nothing, and keeps a quarantine that has ended" {
  var pool = pool_with_quarantine()
  db = pool.allocate("db", 10, start)
  pool.confirm("web", web_release)
  before = copy pool
  expect pool.resize("db", 10, start + 1h) == Resized { range: db, release: none }
  expect pool == before
}

test "only a tenant that holds a range can resize it" {
  var pool = pool_with_quarantine()
  expect pool.resize(each("web", "db"), 10, start) fails :holds_nothing
}

test "blocks that break a rule aren't restored" {
  web = Block { range: span(110, 119), status: :leased("web") }
  blocks: List<Block> = each(
    [web, Block { range: span(119, 120), status: :leased("db") }],
    [web, Block { range: span(119, 120), status: :reserved }],
    [
      Block { range: span(0, 110), status: :reserved },
      Block { range: span(1, 2), status: :reserved },
      web,
    ],
    [web, Block { range: span(120, 129), status: :leased("web") }],
    [web, Block { range: span(100, 101), status: :leased("db") }],
    [web, Block { range: span(120, 130), status: :leased("db") }],
  )
  expect Pool.restore(span(100, 129), 1h, [web], 1) is not none
  expect Pool.restore(span(100, 129), 1h, blocks, 1) is none
}

test "a pool isn't restored with a next number that it may have given out" {
  blocks = pool_with_quarantine().blocks
  expect Pool.restore(span(100, 129), 1h, blocks, 2) is not none
  expect Pool.restore(span(100, 129), 1h, blocks, 1) is none
  expect Pool.restore(span(100, 129), 1h, [], 0) is none
}

test "a pool that runs out of numbers refuses a release, a shrink or a withdrawal" {
  var pool = Pool.restore(span(100, 129), 1h, [], Size.largest() - 1) else panic("it's sound")
  _ = pool.allocate("web", 10, start)
  db = pool.allocate("db", 10, start)
  last = pool.release("web", start)
  expect last.number == Size.largest() - 1
  expect pool.withdraw("web", last, start) fails :out_of_numbers
  expect pool.release("db", start) fails :out_of_numbers
  expect pool.resize("db", 9, start) fails :out_of_numbers
  expect pool.range_of("db") == db
  expect pool.resize("db", each(10, 11), start).release is none
}
