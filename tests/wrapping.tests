import curvekeys { Bounds, Curve, Grid, KeyRange }
import ./checks { pairs }

fn small(curve: Curve) -> Grid { Grid.unsigned(curve, dimensions: 2, bits: 3) }

test "a box that crosses the line has both sides" {
  bounds = Bounds.wrapping([6, 2], [1, 3], axis: 0, first: 0, last: 7)
  expect pairs(small(:hilbert).ranges(bounds, limit: 16)) == [(12, 15), (48, 51)]
  expect pairs(small(:morton).ranges(bounds, limit: 16)) == [(8, 11), (28, 31)]
  expect [[6, 2], [7, 3], [0, 2], [1, 3]].all(point => bounds.has(point))
  expect not [[5, 2], [2, 3], [7, 4]].any(point => bounds.has(point))
}

test "an axis can wrap short of the grid's ends" {
  bounds = Bounds.wrapping([2, 5], [3, 1], axis: 1, first: 1, last: 5)
  expect pairs(small(:hilbert).ranges(bounds, limit: 16)) == [(6, 7), (28, 29)]
  expect pairs(small(:morton).ranges(bounds, limit: 16)) == [(6, 7), (38, 39)]
  expect not bounds.has(each([2, 0], [2, 6]))
}

test "a wrapping box that doesn't cross is a plain box" {
  wide = Bounds.wrapping([2, 2], [5, 3], axis: 0, first: 0, last: 7)
  column = Bounds.wrapping([5, 2], [5, 3], axis: 0, first: 0, last: 7)
  expect pairs(small(:hilbert).ranges(wide, limit: 16)) == [(8, 11), (52, 55)]
  expect pairs(small(:hilbert).ranges(column, limit: 16)) == [(52, 52), (55, 55)]
  expect wide == Bounds([2, 2], [5, 3]) and column == Bounds([5, 2], [5, 3])
}

test "a side that's off the grid is cut away" {
  bounds = Bounds.wrapping([9, 2], [1, 3], axis: 0, first: -10, last: 10)
  expect pairs(small(:hilbert).ranges(bounds, limit: 16)) == [(12, 15)]
  expect pairs(small(:morton).ranges(bounds, limit: 16)) == [(8, 11)]
  expect bounds.has([-10, 2])

  both_off = Bounds.wrapping([8, 2], [-1, 3], axis: 0, first: -10, last: 10)
  expect pairs(small(each(Curve.all)).ranges(both_off, limit: 16)) == []
}

test "if only the low corner's side is on the grid, that side is kept" {
  bounds = Bounds.wrapping([6, 2], [-3, 3], axis: 0, first: -10, last: 10)
  expect pairs(small(:hilbert).ranges(bounds, limit: 16)) == [(48, 51)]
  expect pairs(small(:morton).ranges(bounds, limit: 16)) == [(28, 31)]
}

test "a wrapping axis can have just one coordinate" {
  bounds = Bounds.wrapping([4, 1], [4, 1], axis: 0, first: 4, last: 4)
  expect pairs(small(:hilbert).ranges(bounds, limit: 16)) == [(57, 57)]
  expect pairs(small(:morton).ranges(bounds, limit: 16)) == [(18, 18)]
}

test "the two sides share a tight limit" {
  bounds = Bounds.wrapping([5, 0], [1, 2], axis: 0, first: 0, last: 6)
  expect pairs(small(:hilbert).ranges(bounds, limit: 5))
    == [(0, 3), (13, 14), (50, 50), (55, 56), (59, 61)]
  expect pairs(small(:hilbert).ranges(bounds, limit: 2)) == [(0, 14), (50, 61)]
  expect pairs(small(:hilbert).ranges(bounds, limit: 1)) == [(0, 61)]
  expect pairs(small(:morton).ranges(bounds, limit: 2)) == [(0, 9), (17, 28)]
}

test "a box can cross the line and overhang a grid whose axes' bits differ" {
  hilbert = Grid.with_axis_bits(:hilbert, [-2, 10, 0], [2, 1, 3])
  morton = Grid.with_axis_bits(:morton, [-2, 10, 0], [2, 1, 3])
  bounds = Bounds.wrapping([-1, 10, 6], [0, 99, 0], axis: 2, first: 0, last: 6)
  expect pairs(hilbert.ranges(bounds, limit: 5)) == [(1, 2), (26, 26), (29, 29), (37, 38), (57, 58)]
  expect pairs(hilbert.ranges(bounds, limit: 3)) == [(1, 2), (26, 38), (57, 58)]
  expect pairs(morton.ranges(bounds, limit: 2)) == [(1, 10), (49, 58)]
}

test "a viewport over Fiji finds Suva and Apia" {
  grid = Grid.with_axis_bits(each(Curve.all), [-180000000, -90000000], [29, 28])
  places = [
    ("Suva", grid.encode([178441900, -18141600])),
    ("Apia", grid.encode([-171751400, -13833300])),
    ("Noumea", grid.encode([166458000, -22275800])),
    ("Papeete", grid.encode([-149566700, -17533300])),
    ("Auckland", grid.encode([174763300, -36848500])),
  ]
  (low, high) = ([170000000, -25000000], [-165000000, -10000000])
  viewport = Bounds.wrapping(low, high, axis: 0, first: -180000000, last: 179999999)
  ranges = grid.ranges(viewport, limit: each(1, 2, 16))
  found = places.filter(((_, key)) => {
    ranges.any(range => range.has(key)) and viewport.has(grid.decode(key))
  })

  expect found.map(place => place.0) == ["Suva", "Apia"]
}

test "the widest axis can wrap" {
  grid = Grid.signed(each(Curve.all), dimensions: 1, bits: 64)
  (first, last, top) = (Int.min_value(), Int.max_value(), u64.max_value())
  ends = Bounds.wrapping([last], [first + 1], 0, first, last)
  all_round = Bounds.wrapping([1], [0], 0, first, last)
  expect pairs(grid.ranges(ends, limit: 16)) == [(0, 1), (top, top)]
  expect pairs(grid.ranges(all_round, limit: 16)) == [(0, top)]
}

test "a wrapping box that makes no sense is refused" {
  (low, high) = ([6, 2], [1, 3])
  expect Bounds.wrapping(low, high, axis: 2, first: 0, last: 7) fails :no_such_axis(2, 2)
  expect Bounds.wrapping(low, high, axis: -1, first: 0, last: 7) fails :no_such_axis(-1, 2)
  expect Bounds.wrapping([], [], axis: 0, first: 0, last: 7) fails :no_such_axis(0, 0)
  expect Bounds.wrapping(low, high, axis: 0, first: 7, last: 0) fails :first_above_last(7, 0)
  expect Bounds.wrapping(low, high, axis: 0, first: 0, last: 5) fails :corner_off_axis(6, 0, 5)
  expect Bounds.wrapping(low, high, axis: 0, first: 2, last: 7) fails :corner_off_axis(1, 2, 7)
  expect Bounds.wrapping(low, high, axis: 1, first: 0, last: 7) fails :inside_out(0)
  expect Bounds(low, high) fails :inside_out(0)
  expect Bounds.wrapping(low, [1], axis: 0, first: 0, last: 7) fails :wrong_dimensions(2, 1)
}

test "a wrapping box that's wrong in every way is refused for one thing at a time" {
  too_long = [1, 2, 8]
  expect Bounds.wrapping([9, 3], too_long, axis: 5, first: 7, last: 0) fails :wrong_dimensions(2, 3)
  expect Bounds.wrapping([9, 3], [8, 2], axis: 5, first: 7, last: 0) fails :no_such_axis(5, 2)
  expect Bounds.wrapping([9, 3], [8, 2], axis: 0, first: 7, last: 0) fails :first_above_last(7, 0)
  expect Bounds.wrapping([9, 3], [8, 2], axis: 0, first: 0, last: 7) fails :corner_off_axis(9, 0, 7)
  expect Bounds.wrapping([6, 3], [8, 2], axis: 0, first: 0, last: 7) fails :corner_off_axis(8, 0, 7)
  expect Bounds.wrapping([6, 3], [1, 2], axis: 0, first: 0, last: 7) fails :inside_out(1)
}

test "a corner past the ends is refused even if the box doesn't cross, and the low one first" {
  expect Bounds.wrapping([350], [370], 0, first: 0, last: 359) fails :corner_off_axis(370, 0, 359)
  expect Bounds.wrapping([-5], [370], 0, first: 0, last: 359) fails :corner_off_axis(-5, 0, 359)
}

test "a query that makes no sense is refused for a wrapping box too" {
  headings = Bounds.wrapping([350], [10], axis: 0, first: 0, last: 359)
  expect headings.has([0, 0]) fails :wrong_dimensions(1, 2)
  expect small(:hilbert).ranges(headings, 4) fails :wrong_dimensions(2, 1)
  expect Grid.unsigned(:hilbert, 1, 9).ranges(headings, 0) fails :bad_limit(0)
}

test "a box that crosses the line can spend its whole limit, and get one range" {
  readings = Grid.with_axis_bits(:hilbert, [0, 0], [42, 16])
  wide = Bounds.wrapping([0, 1002], [(1 << 42) - 1, 1000], axis: 1, first: 0, last: 65535)
  narrow = Bounds.wrapping([0, 65535], [Int.max_value(), 0], axis: 1, first: 0, last: 65535)
  expect readings.ranges(each(wide, narrow), 1000) == [KeyRange { first: 0, last: (1 << 58) - 1 }]
}

test "one of the slowest boxes gets the one range of every key" {
  grid = Grid.with_axis_bits(:hilbert, [0, 0, 0, 0], [2, 2, 2, 58])
  bounds = Bounds.wrapping([0, 0, 3, 0], [3, 3, 1, (1 << 58) - 1], axis: 2, first: 0, last: 3)
  expect grid.ranges(bounds, 1000) == [KeyRange { first: 0, last: u64.max_value() }]
}
