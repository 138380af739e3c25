// What the tests compare ranges with: a box's exact ranges, found the slow way.
import curvekeys { Bounds, Grid, KeyRange }
import ./plain
import ./samples { last_offset }

// Ranges, in a form that's short to write out.
pub fn pairs(ranges: [KeyRange]) -> List<(u64, u64)> {
  ranges.map(range => (range.first, range.last))
}

// Joins each run of keys to the one before it, if they touch. The runs are in order.
fn joined(runs: [KeyRange]) -> List<KeyRange> {
  var ranges = List<KeyRange>()
  for run in runs {
    if edit ranges.last() is some(previous) and previous.last + 1 == run.first {
      previous.last = run.last
    } else {
      ranges.push(run)
    }
  }

  ranges
}

// Looks at every key. `points` has the point for each.
pub fn exact_ranges(points: [List<Int>], bounds: Bounds) -> List<KeyRange> {
  var runs = List<KeyRange>()
  for key, point in points {
    if bounds.has(point) { runs.push(KeyRange { first: u64(key), last: u64(key) }) }
  }

  joined(runs)
}

// On either curve, a cell's keys are all those that start as its corner's key does. So this finds
// the exact ranges of a box of any size, and uses only the plain curves.
pub fn ranges_of_cells(grid: Grid, corners: [List<u64>], scale: Int) -> List<KeyRange> {
  tail = last_offset(grid.axis_bits().sum(bits => min(bits, scale)))
  keys = corners.map(corner => plain.points_before(grid.curve, corner, grid.axis_bits()) & ~tail)
  joined(keys.sorted().map(key => KeyRange { first: key, last: key | tail }))
}

// The ranges are sorted, disjoint and within the limit, and each starts and ends in the box.
pub fn are_tidy(grid: Grid, bounds: Bounds, ranges: [KeyRange], limit: Int) -> Bool {
  ranges.size <= limit
    and (every i in 1..ranges.size { i128(ranges[i - 1].last) + 1 < ranges[i].first })
    and ranges.all(range => {
      bounds.has(grid.decode(range.first)) and bounds.has(grid.decode(range.last))
    })
}

// Tries a few tight limits, and then the smallest that allows the exact ranges.
pub fn check_against_every_key(grid: Grid, points: [List<Int>], bounds: Bounds) {
  exact = exact_ranges(points, bounds)
  for limit in [1, 2, 3, max(exact.size - 1, 1)] {
    ranges = grid.ranges(bounds, limit)
    expect are_tidy(grid, bounds, ranges, limit)
    expect exact.all(run => ranges.any(range => range.has(run.first) and range.has(run.last)))
  }

  expect grid.ranges(bounds, max(exact.size, 1)) == exact
}
