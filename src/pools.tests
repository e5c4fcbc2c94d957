import ./helpers { span }

test "tenants get the lowest free IDs, side by side" {
  var pool = Pool.new(span(100, 199))
  expect pool.allocate("web", 10) == span(100, 109)
  expect pool.allocate("db", 90) == span(110, 199)
  expect pool.allocate("mail", 1) fails :no_room
  expect pool.range_of("web") == span(100, 109)
  expect pool.range_of("mail") is none
}

test "a range goes around reservations, and is never split" {
  var pool = Pool.new(span(100, 199))
  for range in [span(150, 250), span(0, 104), span(120, 129), span(125, 126)] {
    pool.reserve(range)
  }

  expect pool.allocate("web", 21) fails :no_room
  expect pool.allocate("web", 20) == span(130, 149)
  expect pool.allocate("db", 15) == span(105, 119)
}

test "a tenant holds one range at a time" {
  var pool = Pool.new(span(100, 199))
  _ = pool.allocate("web", 10)
  expect pool.allocate("web", each(10, 20)) fails :already_holds(Range { first: 100, last: 109 })
}

test "a tenant's IDs can't be reserved" {
  var pool = Pool.new(span(100, 199))
  _ = pool.allocate("web", 10)
  expect pool.reserve(span(109, 120)) fails :in_use(_)
  pool.reserve(span(110, 120))
}

test "reserving the same range again changes nothing" {
  var pool = Pool.new(span(100, 199))
  for _ in 0..2 { pool.reserve(span(110, 120)) }
  expect pool.blocks.size == 1
}

test "one tenant can hold every ID that there is" {
  var pool = Pool.new(span(0, ids.max_id))
  expect pool.allocate("web", ids.max_id + 1) == span(0, ids.max_id)
}

test "a name is one field of one line" {
  expect is_valid_name(each("web", "db-1.eu_west", "café"))
  expect not is_valid_name(each("", "a b", "a:b", "a\nb", "a\tb", "\u{1b}[2J"))
}
