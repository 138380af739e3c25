// A whole grid, less the columns between two.
fn grid_less(layout: Layout, lower_end: u64, upper_start: u64) -> Area {
  Area {
    region: Region { low: 0, high: low_bits(layout.key_bits) },
    hole: areas.Hole {
      axis: 0,
      lower_end: layout.spread(0, lower_end),
      upper_start: layout.spread(0, upper_start),
    },
  }
}

test "keys that follow one another across a hole are one range" {
  // The key 7 is the point [3, 1], and 8 is [0, 2].
  layout = Layout.new([2, 2])
  found = cover(:morton, layout, grid_less(layout, lower_end: 0, upper_start: 3), limit: 7)
  expect found.map(range => (range.first, range.last))
    == [(0, 0), (2, 2), (5, 5), (7, 8), (10, 10), (13, 13), (15, 15)]
}

test "two sides that fill each other's gaps are one range at once, with a huge limit" {
  layout = Layout.new([32, 32])
  area = grid_less(layout, lower_end: 1000, upper_start: 1001)
  expect cover(each(Curve.all), layout, area, Int.max_value())
    == [KeyRange { first: 0, last: u64.max_value() }]
}
