// How few keys the ranges have when the limit is too tight for them to be exact.
import curvekeys { Bounds, Curve, Grid, KeyRange }
import random
import ./checks { exact_ranges, ranges_of_cells }
import ./samples { all_points, any_bounds, any_box_of_cells, any_crossing, centered }

fn key_count(ranges: [KeyRange]) -> Int { ranges.sum(range => Int(range.last - range.first) + 1) }

// The best that any ranges could do is to fill the narrowest gaps between the exact ones.
fn fewest_keys(exact: [KeyRange], limit: Int) -> Int {
  gaps = List.filled_by(exact.size - 1, i => Int(exact[i + 1].first - exact[i].last) - 1).sorted()
  key_count(exact) + gaps[..max(exact.size - limit, 0)].sum()
}

test "tight limits scan within 2% of the fewest keys possible, over many boxes" {
  var rng = random.new(1)
  (dimensions, bits) = each((2, 6), (3, 4), (4, 3))
  grid = Grid.unsigned(each(Curve.all), dimensions, bits)
  points = all_points(grid)
  var scanned = 0, fewest = 0
  for _ in 0..30 {
    bounds = any_bounds(edit rng, grid)
    exact = exact_ranges(points, bounds)
    for limit in [2, 5, 16] {
      scanned += key_count(grid.ranges(bounds, limit))
      fewest += fewest_keys(exact, limit)
    }
  }

  expect scanned * 100 <= fewest * 102
}

// The gaps differ hugely in width here, so each query counts the same, however many keys it scans.
test "tight limits average within 2% of the fewest keys possible, on wide keys" {
  var rng = random.new(1)
  (dimensions, bits) = each((2, 31), (3, 20), (4, 15))
  grid = Grid.unsigned(each(Curve.all), dimensions, bits)
  var ratios = List<F64>()
  for _ in 0..40 {
    scale = rng.below(bits)
    (bounds, corners) = any_box_of_cells(edit rng, grid, scale)
    exact = ranges_of_cells(grid, corners, scale)
    for limit in [2, 5] {
      ratios.push(F64(key_count(grid.ranges(bounds, limit))) / F64(fewest_keys(exact, limit)))
    }
  }

  expect ratios.sum() / F64(ratios.size) <= 1.02
}

// How many times as many keys as the best possible the boxes get at tight limits, on average. Large
// boxes have too many exact ranges to list, so a far longer search stands in for them.
fn ratio_to_long_search(grid: Grid, boxes: [Bounds]) -> F64 {
  var ratios = List<F64>()
  for bounds in boxes {
    finer = grid.ranges(bounds, limit: 500)
    for limit in [4, 16] {
      ratios.push(F64(key_count(grid.ranges(bounds, limit))) / F64(fewest_keys(finer, limit)))
    }
  }

  ratios.sum() / F64(ratios.size)
}

test "on large boxes, tight limits average within 5% of the best that a long search finds" {
  var rng = random.new(1)
  bits: List<Int> =
    each([31, 31], [20, 20, 20], List.filled(8, 7), List.filled(15, 4), [42, 16], [12, 30, 20])
  grid = Grid.with_axis_bits(each(Curve.all), bits.map(_ => 0), bits)
  boxes = List.filled_by(20, _ => any_bounds(edit rng, grid))
  expect ratio_to_long_search(grid, boxes) <= 1.05
}

test "across the line, tight limits average within 5% of the best that a long search finds" {
  var rng = random.new(1)
  bits: List<Int> = each([31, 31], [29, 28], [20, 20, 20])
  grid = centered(each(Curve.all), bits)
  boxes = List.filled_by(20, _ => any_crossing(edit rng, grid).0)
  expect ratio_to_long_search(grid, boxes) <= 1.05
}
