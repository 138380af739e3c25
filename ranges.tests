fn spans(pairs: [(u64, u64)]) -> List<KeyRange> {
  pairs.map(((a, b)) => KeyRange { first: min(a, b), last: max(a, b) })
}

test "spans that touch or overlap are joined, in any order" {
  expect merge(spans([(9, 9), (3, 5), (0, 2), (4, 4)]), 9) == spans([(0, 5), (9, 9)])
  expect merge([], 1) == []
}

test "the narrowest gaps are the ones that are filled" {
  apart = spans([(0, 0), (3, 3), (20, 20), (22, 22), (30, 30)])
  expect merge(apart, 5) == apart
  expect merge(apart, 3) == spans([(0, 3), (20, 22), (30, 30)])
  expect merge(apart, 1) == spans([(0, 30)])
}

test "gaps that tie don't take the ranges over the limit" {
  expect merge(spans([(0, 0), (2, 2), (4, 4), (6, 6)]), 2) == spans([(0, 0), (2, 6)])
}

test "a span may end at the largest key" {
  top = u64.max_value()
  expect merge(spans([(5, top), (top, top), (0, 1)]), 2) == spans([(0, 1), (5, top)])
}
