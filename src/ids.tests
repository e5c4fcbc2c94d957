test "a range includes both of its ends" {
  range = Range { first: 10, last: 19 }
  expect range.size() == 10
  expect [9, 10, 19, 20].map(id => range.has(id)) == [false, true, true, false]
  expect Range { first: 0, last: max_id }.size() == 4_294_967_295
}

test "ranges that only touch don't overlap" {
  range = Range { first: 10, last: 19 }
  expect not range.overlaps(Range { first: 0, last: 9 })
  expect not range.overlaps(Range { first: 20, last: 29 })
  expect range.overlaps(Range { first: 19, last: 29 })
  expect range.overlaps(Range { first: 0, last: 29 })
}

test "a range reads back from its text" (range: Range) { expect Range.read("{range}") == range }

test "text that isn't a range of IDs is refused" {
  text = each("", "5", "5-", "-5", "6-5", "+1-2", "1-2-3", "1 -2", "0-4294967295", "a-b")
  expect Range.read(text) is none
  expect Range.read("0-99999999999999999999999") is none
}
