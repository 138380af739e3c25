// A whole grid, less the columns between two.
fn grid_less(layout: Layout, after: u64, before: u64) -> Area {
  Area {
    region: Region { low: 0, high: low_bits(layout.key_bits) },
    hole: areas.Hole { axis: 0, after: layout.spread(0, after), before: layout.spread(0, before) },
  }
}

test "keys that follow one another across a hole are one range" {
  // The key 7 is the point [3, 1], and 8 is [0, 2].
  layout = Layout.new([2, 2])
  found = cover(:morton, layout, grid_less(layout, after: 0, before: 3), limit: 7)
  expect found.map(range => (range.first, range.last))
    == [(0, 0), (2, 2), (5, 5), (7, 8), (10, 10), (13, 13), (15, 15)]
}

test "two sides that fill each other's gaps are one range at once, with a huge limit" {
  layout = Layout.new([32, 32])
  area = grid_less(layout, after: 1000, before: 1001)
  expect cover(each(Curve.all), layout, area, Int.max_value())
    == [KeyRange { first: 0, last: u64.max_value() }]
}
