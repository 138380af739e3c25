// Boxes that wrap round an axis, and their ranges.
import curvekeys { Bounds, Curve, Grid, KeyRange }
import random
import ./checks { are_tidy, check_against_every_key, pairs }
import ./samples {
  all_points, any_bounds, any_crossing, any_point_in, centered, crossing, uneven_shapes,
  ways_to_share,
}

fn small(curve: Curve) -> Grid { Grid.unsigned(curve, dimensions: 2, bits: 3) }

test "a box that crosses the line has both sides" {
  bounds = Bounds.wrapping([6, 2], [1, 3], axis: 0, first: 0, last: 7)
  expect pairs(small(:hilbert).ranges(bounds, limit: 16)) == [(12, 15), (48, 51)]
  expect pairs(small(:morton).ranges(bounds, limit: 16)) == [(8, 11), (28, 31)]
  expect [[6, 2], [7, 3], [0, 2], [1, 3]].all(point => bounds.has(point))
  expect not [[5, 2], [2, 3], [7, 4]].any(point => bounds.has(point))
}

test "an axis can wrap short of the grid's ends" {
  bounds = Bounds.wrapping([2, 5], [3, 1], axis: 1, first: 1, last: 5)
  expect pairs(small(:hilbert).ranges(bounds, limit: 16)) == [(6, 7), (28, 29)]
  expect pairs(small(:morton).ranges(bounds, limit: 16)) == [(6, 7), (38, 39)]
  expect not bounds.has(each([2, 0], [2, 6]))
}

test "a wrapping box that doesn't cross is a plain box" {
  wide = Bounds.wrapping([2, 2], [5, 3], axis: 0, first: 0, last: 7)
  column = Bounds.wrapping([5, 2], [5, 3], axis: 0, first: 0, last: 7)
  expect pairs(small(:hilbert).ranges(wide, limit: 16)) == [(8, 11), (52, 55)]
  expect pairs(small(:hilbert).ranges(column, limit: 16)) == [(52, 52), (55, 55)]
  expect wide == Bounds([2, 2], [5, 3]) and column == Bounds([5, 2], [5, 3])
}

test "a side that's off the grid is cut away" {
  bounds = Bounds.wrapping([9, 2], [1, 3], axis: 0, first: -10, last: 10)
  expect pairs(small(:hilbert).ranges(bounds, limit: 16)) == [(12, 15)]
  expect pairs(small(:morton).ranges(bounds, limit: 16)) == [(8, 11)]
  expect bounds.has([-10, 2])

  both_off = Bounds.wrapping([8, 2], [-1, 3], axis: 0, first: -10, last: 10)
  expect pairs(small(each(Curve.all)).ranges(both_off, limit: 16)) == []
}

test "if only the low corner's side is on the grid, that side is kept" {
  bounds = Bounds.wrapping([6, 2], [-3, 3], axis: 0, first: -10, last: 10)
  expect pairs(small(:hilbert).ranges(bounds, limit: 16)) == [(48, 51)]
  expect pairs(small(:morton).ranges(bounds, limit: 16)) == [(28, 31)]
}

test "a wrapping axis can have just one coordinate" {
  bounds = Bounds.wrapping([4, 1], [4, 1], axis: 0, first: 4, last: 4)
  expect pairs(small(:hilbert).ranges(bounds, limit: 16)) == [(57, 57)]
  expect pairs(small(:morton).ranges(bounds, limit: 16)) == [(18, 18)]
}

test "the two sides share a tight limit" {
  bounds = Bounds.wrapping([5, 0], [1, 2], axis: 0, first: 0, last: 6)
  expect pairs(small(:hilbert).ranges(bounds, limit: 5))
    == [(0, 3), (13, 14), (50, 50), (55, 56), (59, 61)]
  expect pairs(small(:hilbert).ranges(bounds, limit: 2)) == [(0, 14), (50, 61)]
  expect pairs(small(:hilbert).ranges(bounds, limit: 1)) == [(0, 61)]
  expect pairs(small(:morton).ranges(bounds, limit: 2)) == [(0, 9), (17, 28)]
}

test "a box can cross the line and overhang a grid whose axes' bits differ" {
  hilbert = Grid.with_axis_bits(:hilbert, [-2, 10, 0], [2, 1, 3])
  morton = Grid.with_axis_bits(:morton, [-2, 10, 0], [2, 1, 3])
  bounds = Bounds.wrapping([-1, 10, 6], [0, 99, 0], axis: 2, first: 0, last: 6)
  expect pairs(hilbert.ranges(bounds, limit: 5)) == [(1, 2), (26, 26), (29, 29), (37, 38), (57, 58)]
  expect pairs(hilbert.ranges(bounds, limit: 3)) == [(1, 2), (26, 38), (57, 58)]
  expect pairs(morton.ranges(bounds, limit: 2)) == [(1, 10), (49, 58)]
}

test "a viewport over Fiji finds Suva, Apia and a place on the line" {
  grid = Grid.with_axis_bits(each(Curve.all), [-180000000, -90000000], [29, 28])
  places = [
    ("Suva", grid.encode([178441900, -18141600])),
    ("Apia", grid.encode([-171751400, -13833300])),
    ("Noumea", grid.encode([166458000, -22275800])),
    ("Papeete", grid.encode([-149566700, -17533300])),
    ("Auckland", grid.encode([174763300, -36848500])),
    ("180 east", grid.encode([180000000, -16800000])),
  ]
  (low, high) = ([170000000, -25000000], [-165000000, -10000000])
  viewport = Bounds.wrapping(low, high, axis: 0, first: -180000000, last: 180000000)
  ranges = grid.ranges(viewport, limit: each(1, 2, 16))
  found = places.filter(((_, key)) => {
    ranges.any(range => range.has(key)) and viewport.has(grid.decode(key))
  })

  expect found.map(place => place.0) == ["Suva", "Apia", "180 east"]
}

test "the widest axis can wrap" {
  grid = Grid.signed(each(Curve.all), dimensions: 1, bits: 64)
  (first, last, top) = (Int.min_value(), Int.max_value(), u64.max_value())
  ends = Bounds.wrapping([last], [first + 1], 0, first, last)
  all_round = Bounds.wrapping([1], [0], 0, first, last)
  expect pairs(grid.ranges(ends, limit: 16)) == [(0, 1), (top, top)]
  expect pairs(grid.ranges(all_round, limit: 16)) == [(0, top)]
}

// Every choice of ends for `crossing` between two coordinates.
fn all_ends(least: Int, most: Int) -> List<List<Int>> {
  var all = List<List<Int>>()
  for first in least..most {
    for high in first..most {
      for low in high + 1..=most {
        for last in low..=most { all.push([first, high, low, last]) }
      }
    }
  }

  all
}

test "every way to cross the line on a tiny grid, or just off it, is covered" {
  var rng = random.new(1)
  curve = each(Curve.all)
  for bits in ways_to_share(each(1..=6)).filter(shape => shape.all(count => count <= 3)) {
    grid = centered(curve, bits)
    points = all_points(grid)
    for axis, start in grid.origin {
      for ends in all_ends(start - 2, 1 - start) {
        (bounds, sides) = crossing(any_bounds(edit rng, grid), axis, ends)
        expect points.all(point => bounds.has(point) == sides.any(side => side.has(point)))
        check_against_every_key(grid, points, bounds)
      }
    }
  }
}

test "a box that crosses the line, but misses the grid on another axis, has no ranges" {
  grid = Grid.unsigned(each(Curve.all), dimensions: 2, bits: 3)
  expect grid.ranges(Bounds.wrapping([6, 8], [1, 9], axis: 0, first: 0, last: 7), 4) == []
}

test "both sides of the line are covered on a grid of any shape" (seed: u64) {
  var rng = random.new(seed)
  curve = each(Curve.all)
  cubes: List<List<Int>> = [[64], [32, 32], [21, 21, 21]]
  for bits in cubes + uneven_shapes(edit rng) {
    grid = centered(curve, bits)
    ((bounds, sides), limit) = (any_crossing(edit rng, grid), rng.between(1, 20))
    ranges = grid.ranges(bounds, limit)
    expect are_tidy(grid, bounds, ranges, limit)
    for turn in 0..20 {
      point = any_point_in(edit rng, grid, sides[turn % 2])
      key = grid.encode(point)
      expect bounds.has(point) and ranges.any(range => range.has(key))
    }
  }
}

// Each side alone has millions of exact ranges.
test "a box that goes all the way round gets the whole axis's ranges at once, at any limit" {
  bits: List<Int> = each([32, 32], [29, 28], [16, 42])
  grid = centered(each(Curve.all), bits)
  (first, last, top) = (grid.origin[0], -grid.origin[0] - 1, Int.max_value())
  round = Bounds.wrapping([12_345, 1 << 20], [12_344, top], 0, first, last)
  limit = each(1, 16, Int.max_value())
  expect grid.ranges(round, limit) == grid.ranges(Bounds([first, 1 << 20], [last, top]), limit)
}

test "a wrapping box that makes no sense is refused" {
  (low, high) = ([6, 2], [1, 3])
  expect Bounds.wrapping(low, high, axis: 2, first: 0, last: 7) fails :no_such_axis(2, 2)
  expect Bounds.wrapping(low, high, axis: -1, first: 0, last: 7) fails :no_such_axis(-1, 2)
  expect Bounds.wrapping([], [], axis: 0, first: 0, last: 7) fails :no_such_axis(0, 0)
  expect Bounds.wrapping(low, high, axis: 0, first: 7, last: 0) fails :first_above_last(7, 0)
  expect Bounds.wrapping(low, high, axis: 0, first: 0, last: 5) fails :corner_off_axis(6, 0, 5)
  expect Bounds.wrapping(low, high, axis: 0, first: 2, last: 7) fails :corner_off_axis(1, 2, 7)
  expect Bounds.wrapping(low, high, axis: 1, first: 0, last: 7) fails :inside_out(0)
  expect Bounds(low, high) fails :inside_out(0)
  expect Bounds.wrapping(low, [1], axis: 0, first: 0, last: 7) fails :wrong_dimensions(2, 1)
}

test "a wrapping box that's wrong in every way is refused for one thing at a time" {
  too_long = [1, 2, 8]
  expect Bounds.wrapping([9, 3], too_long, axis: 5, first: 7, last: 0) fails :wrong_dimensions(2, 3)
  expect Bounds.wrapping([9, 3], [8, 2], axis: 5, first: 7, last: 0) fails :no_such_axis(5, 2)
  expect Bounds.wrapping([9, 3], [8, 2], axis: 0, first: 7, last: 0) fails :first_above_last(7, 0)
  expect Bounds.wrapping([9, 3], [8, 2], axis: 0, first: 0, last: 7) fails :corner_off_axis(9, 0, 7)
  expect Bounds.wrapping([6, 3], [8, 2], axis: 0, first: 0, last: 7) fails :corner_off_axis(8, 0, 7)
  expect Bounds.wrapping([6, 3], [1, 2], axis: 0, first: 0, last: 7) fails :inside_out(1)
}

test "a corner past the ends is refused even if the box doesn't cross, and the low one first" {
  expect Bounds.wrapping([350], [370], 0, first: 0, last: 359) fails :corner_off_axis(370, 0, 359)
  expect Bounds.wrapping([-5], [370], 0, first: 0, last: 359) fails :corner_off_axis(-5, 0, 359)
}

test "a query that makes no sense is refused for a wrapping box too" {
  headings = Bounds.wrapping([350], [10], axis: 0, first: 0, last: 359)
  expect headings.has([0, 0]) fails :wrong_dimensions(1, 2)
  expect small(:hilbert).ranges(headings, 4) fails :wrong_dimensions(2, 1)
  expect Grid.unsigned(:hilbert, 1, 9).ranges(headings, 0) fails :bad_limit(0)
}

test "a box that crosses the line can spend its whole limit, and get one range" {
  readings = Grid.with_axis_bits(:hilbert, [0, 0], [42, 16])
  wide = Bounds.wrapping([0, 1002], [(1 << 42) - 1, 1000], axis: 1, first: 0, last: 65535)
  narrow = Bounds.wrapping([0, 65535], [Int.max_value(), 0], axis: 1, first: 0, last: 65535)
  expect readings.ranges(each(wide, narrow), 1000) == [KeyRange { first: 0, last: (1 << 58) - 1 }]
}

test "one of the slowest boxes gets the one range of every key" {
  grid = Grid.with_axis_bits(:hilbert, [0, 0, 0, 0], [2, 2, 2, 58])
  bounds = Bounds.wrapping([0, 0, 3, 0], [3, 3, 1, (1 << 58) - 1], axis: 2, first: 0, last: 3)
  expect grid.ranges(bounds, 1000) == [KeyRange { first: 0, last: u64.max_value() }]
}
