// Runs the package at full size: a million points, and huge boxes with large limits.
import curvekeys { Bounds, Curve, Grid }
import random

// Each split here takes a few seconds at most. If its work grew with the square of the limit, half
// a million ranges would take many minutes.
const time_limit = 60s

// Scanning the ranges and filtering finds as many points as looking at them all does.
fn search_a_million_points(curve: Curve) {
  var rng = random.new(7)
  grid = Grid.signed(curve, dimensions: 2, bits: 32)
  points = List.filled_by(1_000_000, _ => [Int(i32.wrap(rng.next())), Int(i32.wrap(rng.next()))])
  keys = points.map(point => grid.encode(point)).sorted()
  bounds = Bounds([-123_456_789, -987_654_321], [555_555_555, 12_345])
  expected = points.count(point => bounds.has(point))
  for limit in [1, 16, 10_000] {
    var found = 0
    for range in grid.ranges(bounds, limit) {
      start = keys.partition_point(key => key < range.first)
      end = keys.partition_point(key => key <= range.last)
      found += keys[start..end].count(key => bounds.has(grid.decode(key)))
    }

    if found != expected {
      panic("{curve.name}, limit {limit}: found {found} of {expected}")
    }
  }
}

// The box is the whole grid but for a rim, so its gaps are tiny, and lie deep.
fn split_a_huge_box(curve: Curve, dimensions: Int, limit: Int) {
  bits = 64 / dimensions
  grid = Grid.unsigned(curve, dimensions, bits)
  bounds = Bounds(List.filled(dimensions, 1), List.filled(dimensions, (1 << bits) - 2))
  start = Clock.monotonic()
  count = grid.ranges(bounds, limit).size
  time = Clock.monotonic() - start
  Console.print("{curve.name} {dimensions}x{bits}: {count} ranges in {time}")
  if count != limit { panic("expected {limit} ranges") }
  if time > time_limit { panic("took more than {time_limit}") }
}

fn main() {
  for curve in Curve.all {
    search_a_million_points(curve)
    for dimensions in [2, 3, 4, 8, 16, 32] { split_a_huge_box(curve, dimensions, limit: 20_000) }
    split_a_huge_box(curve, dimensions: 2, limit: 500_000)
  }
}
