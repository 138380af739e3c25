test "a cut moves one side of each half, and leaves the other axis alone" {
  layout = Layout.new(dimensions: 2, bits: 3)
  (below, rest) = Region { low: code(1, 2), high: code(6, 7) }.cut(layout, axis: 1, at: code(5, 4))
  expect below == Region { low: code(1, 2), high: code(6, 3) }
  expect rest == Region { low: code(1, 4), high: code(6, 7) }
}

fn code(x: u64, y: u64) -> u64 {
  layout = Layout.new(dimensions: 2, bits: 3)
  layout.spread(0, x) | layout.spread(1, y)
}
