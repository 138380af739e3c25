// The ranges of plain boxes: they cover the box, and are exact if the limit allows.
import curvekeys { Bounds, Curve, Grid }
import random
import ./checks { are_tidy, check_against_every_key, pairs, ranges_of_cells }
import ./samples {
  all_points, any_bounds, any_box_of_cells, any_point_in, centered, shapes, uneven_shapes,
  ways_to_share,
}

test "ranges, worked by hand" {
  // This box has the keys 2, 6, 7, 8, 9 and 13.
  grid = Grid.unsigned(:hilbert, dimensions: 2, bits: 2)
  bounds = Bounds([1, 1], [2, 3])
  expect pairs(grid.ranges(bounds, limit: 3)) == [(2, 2), (6, 9), (13, 13)]
  expect pairs(grid.ranges(bounds, limit: Int.max_value())) == [(2, 2), (6, 9), (13, 13)]
  expect pairs(grid.ranges(bounds, limit: 1)) == [(2, 13)]
}

test "a box is cut to the grid" {
  grid = Grid.signed(each(Curve.all), dimensions: 2, bits: 32)
  (least, most) = (Int.min_value(), Int.max_value())
  expect pairs(grid.ranges(Bounds([least, least], [most, most]), 9)) == [(0, u64.max_value())]
  expect grid.ranges(Bounds([0, 1 << 31], [5, most]), 9) == []
  expect grid.ranges(Bounds([least, 0], [-(1 << 31) - 1, 5]), 9) == []
  expect grid.ranges(Bounds([7, least], [most, 9]), 9)
    == grid.ranges(Bounds([7, -(1 << 31)], [(1 << 31) - 1, 9]), 9)
}

test "a query that makes no sense is refused" {
  grid = Grid.unsigned(:hilbert, dimensions: 2, bits: 8)
  expect Bounds([0, 5], [9, 4]) fails :inside_out(1)
  expect Bounds([0, 5], [9]) fails :wrong_dimensions(2, 1)
  expect Bounds([0, 5], [9, 9]).has([1]) fails :wrong_dimensions(2, 1)
  expect grid.ranges(Bounds([0], [9]), 4) fails :wrong_dimensions(2, 1)
  expect grid.ranges(Bounds([0, 0], [9, 9]), 0) fails :bad_limit(0)
}

test "a query is checked even if its box misses the grid, and its dimensions first" {
  grid = Grid.unsigned(each(Curve.all), dimensions: 2, bits: 3)
  expect grid.ranges(Bounds([20, 20], [30, 30]), limit: 1) == []
  expect grid.ranges(Bounds([20, 20], [30, 30]), limit: 0) fails :bad_limit(0)
  expect grid.ranges(Bounds([20], [30]), limit: 0) fails :wrong_dimensions(2, 1)
}

test "a box has its edges, and nothing beyond them" {
  bounds = Bounds([-1, 5], [3, 5])
  expect bounds.has([-1, 5]) and bounds.has([3, 5])
  expect not bounds.has(each([-2, 5], [4, 5], [0, 4], [0, 6]))
}

fn check_every_box(grid: Grid) {
  points = all_points(grid)
  for low in points {
    for high in points {
      if every axis in 0..low.size { low[axis] <= high[axis] } {
        check_against_every_key(grid, points, Bounds(low, high))
      }
    }
  }
}

test "every box on a tiny grid is covered" {
  (dimensions, bits) = each((1, 4), (2, 3), (3, 2), (6, 1))
  check_every_box(Grid.signed(each(Curve.all), dimensions, bits))
}

test "every box on a tiny grid is covered, however its axes share the bits" {
  curve = each(Curve.all)
  for bits in ways_to_share(each(3..=6)) { check_every_box(centered(curve, bits)) }
}

test "boxes on a small grid are covered" (seed: u64) {
  var rng = random.new(seed)
  (dimensions, bits) = each((2, 5), (3, 3), (4, 2), (5, 2))
  grid = Grid.unsigned(each(Curve.all), dimensions, bits)
  points = all_points(grid)
  for _ in 0..5 {
    check_against_every_key(grid, points, any_bounds(edit rng, grid))
  }
}

fn check_any_box(edit rng: random.Rng, grid: Grid) {
  (bounds, limit) = (any_bounds(edit rng, grid), rng.between(1, 20))
  ranges = grid.ranges(bounds, limit)
  expect are_tidy(grid, bounds, ranges, limit)
  for _ in 0..20 {
    key = grid.encode(any_point_in(edit rng, grid, bounds))
    expect ranges.any(range => range.has(key))
  }
}

test "boxes on a grid of any shape are covered" (seed: u64) {
  var rng = random.new(seed)
  curve = each(Curve.all)
  all = shapes(64)
  for (dimensions, bits) in [(2, 32), (3, 21), (4, 16), (64, 1)] + rng.sample(all, 6) {
    check_any_box(edit rng, Grid.signed(curve, dimensions, bits))
  }
}

test "boxes are covered when the axes' bits differ" (seed: u64) {
  var rng = random.new(seed)
  curve = each(Curve.all)
  for bits in uneven_shapes(edit rng) { check_any_box(edit rng, centered(curve, bits)) }
}

// With the largest limit, a search that went on after the last gap would never finish.
fn check_exact_ranges(edit rng: random.Rng, grid: Grid) {
  for scale in [0, rng.below(grid.bits())] {
    (bounds, corners) = any_box_of_cells(edit rng, grid, scale)
    exact = ranges_of_cells(grid, corners, scale)
    expect grid.ranges(bounds, limit: exact.size) == exact
    expect grid.ranges(bounds, limit: Int.max_value()) == exact
  }
}

test "the ranges are exact at full width, with a limit that's just enough or huge" (seed: u64) {
  var rng = random.new(seed)
  curve = each(Curve.all)
  widest = [(1, 64), (2, 32), (3, 21), (4, 16), (8, 8), (32, 2), (64, 1)]
  for (dimensions, bits) in widest + rng.sample(shapes(64), 3) {
    check_exact_ranges(edit rng, Grid.signed(curve, dimensions, bits))
  }
}

test "the ranges are exact at full width when the axes' bits differ" (seed: u64) {
  var rng = random.new(seed)
  curve = each(Curve.all)
  for bits in uneven_shapes(edit rng) { check_exact_ranges(edit rng, centered(curve, bits)) }
}

// Leaving out the grid's outermost points makes as many exact ranges as any box has, or nearly.
test "a huge box with tiny gaps all round it is split at once" {
  (dimensions, bits) = each((2, 32), (3, 21), (8, 8), (32, 2))
  grid = Grid.unsigned(each(Curve.all), dimensions, bits)
  bounds = Bounds(List.filled(dimensions, 1), List.filled(dimensions, (1 << bits) - 2))
  ranges = grid.ranges(bounds, limit: 50)
  expect ranges.size == 50 and are_tidy(grid, bounds, ranges, 50)
}

test "keys that follow one another are one range, however far apart the cube has them" {
  hilbert = Grid.with_axis_bits(:hilbert, [0, 0], [3, 1])
  morton = Grid.with_axis_bits(:morton, [0, 0], [3, 1])
  bounds = each(Bounds([1, 0], [6, 1]), Bounds([1, -5], [6, 7]))
  expect pairs(hilbert.ranges(bounds, limit: each(1, 2, 3, Int.max_value()))) == [(2, 13)]
  expect pairs(morton.ranges(bounds, limit: 3)) == [(1, 1), (3, 12), (14, 14)]
}

test "a box that only the cube has any of has no ranges" {
  grid = Grid.with_axis_bits(each(Curve.all), [0, 0], [3, 1])
  expect grid.ranges(Bounds([0, 2], [7, 7]), limit: 3) == []
}

test "a huge box on a thin grid gets its one range at once, with a huge limit" {
  grid = Grid.with_axis_bits(each(Curve.all), [0, -32768], [42, 16])
  bounds = Bounds([65536, -32768], [(1 << 42) - 65537, 32767])
  expect pairs(grid.ranges(bounds, Int.max_value())) == [(4294967296, 288230371856744447)]
}

test "a cube has the same ranges when it's made from each axis's bits" (seed: u64) {
  var rng = random.new(seed)
  curve = each(Curve.all)
  for (dimensions, bits) in [(2, 32)] + rng.sample(shapes(64), 3) {
    cube = Grid.signed(curve, dimensions, bits)
    again = Grid.with_axis_bits(cube.curve, cube.origin, cube.axis_bits())
    (bounds, limit) = (any_bounds(edit rng, cube), rng.between(1, 20))
    expect again.ranges(bounds, limit) == cube.ranges(bounds, limit)
  }
}
