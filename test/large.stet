// Runs the package at full size: a million points, and huge boxes with large limits.
import curvekeys { Bounds, Curve, Grid }
import random

// Each split here takes a few seconds at most. If its work grew with the square of the limit, half
// a million ranges would take many minutes.
const time_limit = 60s

// Scanning the ranges and filtering finds as many points as looking at them all does.
fn search(grid: Grid, points: [List<Int>], bounds: Bounds) {
  keys = points.map(point => grid.encode(point)).sorted()
  expected = points.count(point => bounds.has(point))
  for limit in [1, 16, 10_000] {
    var found = 0
    for range in grid.ranges(bounds, limit) {
      start = keys.partition_point(key => key < range.first)
      end = keys.partition_point(key => key <= range.last)
      found += keys[start..end].count(key => bounds.has(grid.decode(key)))
    }

    if found != expected {
      panic("{grid.curve.name}, limit {limit}: found {found} of {expected}")
    }
  }
}

fn search_a_million_points(curve: Curve) {
  var rng = random.new(7)
  grid = Grid.signed(curve, dimensions: 2, bits: 32)
  points = List<List<Int>>.filled_by(1_000_000, _ => [
    Int(i32.wrap(rng.next())),
    Int(i32.wrap(rng.next())),
  ])
  search(grid, points, Bounds([-123_456_789, -987_654_321], [555_555_555, 12_345]))
  (low, high) = ([1_700_000_000, -987_654_321], [-1_650_000_000, 12_345])
  search(grid, points, Bounds.wrapping(low, high, 0, first: -1_800_000_000, last: 1_799_999_999))
}

fn search_a_million_readings(curve: Curve) {
  var rng = random.new(7)
  grid = Grid.with_axis_bits(curve, origin: [0, -32_768], bits: [42, 16])
  points = List<List<Int>>.filled_by(1_000_000, i => [
    1_800_000_000_000 + 1000 * i,
    rng.between(-500, 3500),
  ])
  search(grid, points, Bounds([1_800_036_000_000, 3000], [1_800_399_599_999, Int.max_value()]))
}

// The box is the whole grid but for a rim, so its gaps are tiny, and lie deep.
fn split_a_huge_box(curve: Curve, axis_bits: [Int], limit: Int) {
  grid = Grid.with_axis_bits(curve, axis_bits.map(_ => 0), axis_bits)
  split(grid, Bounds(axis_bits.map(_ => 1), axis_bits.map(bits => (1 << bits) - 2)), limit, limit)
}

// The box goes round the first axis, and lacks just one of its coordinates.
fn split_a_huge_wrapping_box(curve: Curve, axis_bits: [Int], limit: Int) {
  grid = Grid.with_axis_bits(curve, axis_bits.map(_ => 0), axis_bits)
  ends = axis_bits.map(bits => (1 << bits) - 1)
  var low = copy grid.origin, high = copy ends
  low[0] = 1002
  high[0] = 1000

  // This is the worst case. Its gaps lie too deep to turn up, so every cut is made.
  split(grid, Bounds.wrapping(low, high, axis: 0, first: 0, last: ends[0]), limit, expected: 1)

  // If the axis stops short of the grid's ends, there are gaps that do turn up.
  split(grid, Bounds.wrapping(low, high, axis: 0, first: 1, last: ends[0] - 1), limit, limit)
}

fn split(grid: Grid, bounds: Bounds, limit: Int, expected: Int) {
  start = Clock.monotonic()
  count = grid.ranges(bounds, limit).size
  time = Clock.monotonic() - start
  Console.print("{grid.curve.name} {grid.axis_bits()}: {count} ranges in {time}")
  if count != expected { panic("expected {expected} ranges") }
  if time > time_limit { panic("took more than {time_limit}") }
}

fn main() {
  for curve in Curve.all {
    search_a_million_points(curve)
    for dimensions in [2, 3, 4, 8, 16, 32] {
      split_a_huge_box(curve, List.filled(dimensions, 64 / dimensions), limit: 20_000)
    }

    split_a_huge_box(curve, [32, 32], limit: 500_000)

    search_a_million_readings(curve)
    split_a_huge_box(curve, [2, 62], limit: 20_000)
    split_a_huge_box(curve, [32, 20, 12], limit: 20_000)
    split_a_huge_box(curve, List.filled(15, 2) + [34], limit: 20_000)
    split_a_huge_box(curve, [42, 16], limit: 500_000)

    split_a_huge_wrapping_box(curve, [32, 20, 12], limit: 20_000)
    split_a_huge_wrapping_box(curve, [32, 32], limit: 20_000)
  }
}
