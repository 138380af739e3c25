fn code(x: u64, y: u64) -> u64 {
  layout = Layout.new([3, 2])
  layout.spread(0, x) | layout.spread(1, y)
}

// Rows 1 and 2 of some columns.
fn columns(from: u64, to: u64) -> Region { Region { low: code(from, 1), high: code(to, 2) } }

fn columns_3_and_4() -> Hole {
  Hole { axis: 0, lower_end: code(2, 0), upper_start: code(5, 0) }
}

test "a hole leaves two sides of a region, or one, or none" {
  (layout, hole) = (Layout.new([3, 2]), columns_3_and_4())
  expect hole.sides_of(layout, columns(1, 7)) == (some(columns(1, 2)), some(columns(5, 7)))
  expect hole.sides_of(layout, columns(2, 4)) == (some(columns(2, 2)), none)
  expect hole.sides_of(layout, columns(6, 7)) == (none, some(columns(6, 7)))
  expect hole.sides_of(layout, columns(3, 4)) == (none, none)
}

test "the points in a hole aren't counted" {
  layout = Layout.new([3, 2])
  area = Area { region: columns(1, 7), hole: columns_3_and_4() }
  expect area.point_count(layout) == 10 and area.part(columns(4, 5)).point_count(layout) == 2
  expect Area { region: columns(1, 7) }.point_count(layout) == 14
}
