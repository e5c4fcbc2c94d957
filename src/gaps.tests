import ./helpers { span }

expect find(span(10, 19), []) == [span(10, 19)]
expect find(span(10, 19), [span(10, 14), span(15, 19)]) == []

expect find(span(10, 19), [span(11, 12), span(14, 18)])
  == [span(10, 10), span(13, 13), span(19, 19)]

test "taken ranges may nest, and reach outside the bounds" {
  taken = [span(0, 3), span(5, 11), span(13, 17), span(14, 15), span(30, 40)]
  expect find(span(10, 19), taken) == [span(12, 12), span(18, 19)]
}

test "the lowest and highest IDs work like any other" {
  all = span(0, ids.max_id)
  expect find(all, [span(0, 0), span(ids.max_id, ids.max_id)]) == [span(1, ids.max_id - 1)]
  expect find(all, [all]) == []
}
