test "a cut moves one side of each half, and leaves the other axis alone" {
  layout = Layout.new([3, 3])
  (below, rest) = Region { low: code(1, 2), high: code(6, 7) }.cut(layout, axis: 1, at: code(5, 4))
  expect below == Region { low: code(1, 2), high: code(6, 3) }
  expect rest == Region { low: code(1, 4), high: code(6, 7) }
}

fn code(x: u64, y: u64) -> u64 {
  layout = Layout.new([3, 3])
  layout.spread(0, x) | layout.spread(1, y)
}

test "a cut between two points is across the axis on which they part, whatever its bits" {
  // Axis 0 has only the lowest bit of a code.
  layout = Layout.new([1, 3])
  whole = Region { low: 0, high: 0b111_1 }
  (early, late) = whole.cut_between(layout, early_code: 0b010_0, late_code: 0b001_1)
  expect early == Region { low: 0b010_0, high: 0b111_1 } and early.point_count(layout) == 12
  expect late == Region { low: 0, high: 0b001_1 } and late.point_count(layout) == 4
}
