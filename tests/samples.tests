// Grids, points and boxes for the tests to try.
import curvekeys { Bounds, Curve, Grid }
import random

// Every number of dimensions and of bits whose keys have at most `key_bits` bits.
pub fn shapes(key_bits: Int) -> List<(Int, Int)> {
  var all = List<(Int, Int)>()
  for dimensions in 1..=key_bits {
    for bits in 1..=key_bits / dimensions { all.push((dimensions, bits)) }
  }

  all
}

// Every way to share exactly `key_bits` bits among some axes.
pub fn ways_to_share(key_bits: Int) -> List<List<Int>> {
  var all: List<List<Int>> = [[key_bits]]
  for last in 1..key_bits {
    for others in ways_to_share(key_bits - last) { all.push(others + [last]) }
  }

  all
}

// The bits of some grids that are long and thin or use a whole key, and of a few at random.
pub fn uneven_shapes(edit rng: random.Rng) -> List<List<Int>> {
  var all: List<List<Int>> = [[42, 16], [63, 1], [33, 31], [32, 20, 12], [30, 12, 12, 10]]
  all.push(List.filled(31, 1) + [33])
  all.push(List.filled(62, 1) + [2])
  for most in [3, 8, 20, 32] {
    var bits = List.filled_by(2, _ => rng.between(1, most))
    while bits.sum() < 64 and rng.below(8) > 0 {
      bits.push(rng.between(1, min(most, 64 - bits.sum())))
    }

    all.push(bits)
  }

  for edit bits in all { rng.shuffle(edit bits) }
  all
}

// A grid with 0 in the middle of each axis.
pub fn centered(curve: Curve, axis_bits: [Int]) -> Grid {
  Grid.with_axis_bits(curve, axis_bits.map(bits => -1 << (bits - 1)), axis_bits)
}

pub fn last_offset(bits: Int) -> u64 { u64((i128(1) << bits) - 1) }

// A distance from the origin, which is often at or beside a place where the curve turns.
pub fn any_offset(edit rng: random.Rng, bits: Int) -> u64 {
  noise = rng.next()
  tail = last_offset(rng.below(bits + 1))
  offset = match rng.below(6) {
    0 => noise & ~tail
    1 => noise | tail
    2 => noise & tail
    3 => noise | ~tail
    else => noise
  }

  offset & last_offset(bits)
}

pub fn any_offsets(edit rng: random.Rng, grid: Grid) -> List<u64> {
  grid.axis_bits().map(bits => any_offset(edit rng, bits))
}

pub fn point_at(grid: Grid, offsets: [u64]) -> List<Int> {
  List.filled_by(offsets.size, axis => Int(i128(grid.origin[axis]) + offsets[axis]))
}

pub fn offsets_of(grid: Grid, point: [Int]) -> List<u64> {
  List.filled_by(point.size, axis => u64(i128(point[axis]) - grid.origin[axis]))
}

pub fn all_points(grid: Grid) -> List<List<Int>> {
  List.filled_by(Int(grid.last_key()) + 1, key => grid.decode(u64(key)))
}

pub fn any_bounds(edit rng: random.Rng, grid: Grid) -> Bounds {
  (a, b) = (any_offsets(edit rng, grid), any_offsets(edit rng, grid))
  Bounds(
    point_at(grid, List.filled_by(a.size, axis => min(a[axis], b[axis]))),
    point_at(grid, List.filled_by(a.size, axis => max(a[axis], b[axis]))),
  )
}

// A coordinate is often on the box's edge, or else as near as it can be to a turn of the curve.
pub fn any_point_in(edit rng: random.Rng, grid: Grid, bounds: Bounds) -> List<Int> {
  anywhere = point_at(grid, any_offsets(edit rng, grid))
  List.filled_by(anywhere.size, axis => anywhere[axis].clamp(bounds.low[axis], bounds.high[axis]))
}

// A box of a few dozen cells at most, each 2^scale points wide, and the lowest corner of each cell.
// It often straddles a place where the curve turns, so that its gaps are both high and deep.
// On an axis that's narrower than a cell, the box has the whole axis.
pub fn any_box_of_cells(edit rng: random.Rng, grid: Grid, scale: Int) -> (Bounds, List<List<u64>>) {
  scales = grid.axis_bits().map(bits => min(bits, scale))
  var corners: List<List<u64>> = [List.filled(grid.dimensions(), u64(0))]
  var axes = List.filled_by(grid.dimensions(), axis => axis)
  rng.shuffle(edit axes)
  for axis in axes {
    cell_bits = grid.axis_bits()[axis] - scales[axis]
    (center, last_cell) = (any_offset(edit rng, cell_bits), last_offset(cell_bits))
    reach = if corners.size < 12 { 3 } else { 1 }
    first = center - min(center, u64(rng.below(reach)))
    last = center + min(last_cell - center, u64(rng.below(reach)))
    corners = corners.flat_map(corner => {
      List.filled_by(Int(last - first) + 1, step => {
        var moved = copy corner
        moved[axis] = (first + u64(step)) << scale
        moved
      })
    })
  }

  high =
    List.filled_by(scales.size, axis => corners[corners.size - 1][axis] | last_offset(scales[axis]))
  (Bounds(point_at(grid, corners[0]), point_at(grid, high)), corners)
}

fn with_item(items: [Int], at: Size, item: Int) -> List<Int> {
  var changed = copy items
  changed[at] = item
  changed
}

// Makes a box cross the line on one axis, where it has the first two of the sorted `ends` and the
// last two. Also returns those sides as plain boxes, cut by hand.
pub fn crossing(box: Bounds, axis: Size, ends: [Int]) -> (Bounds, List<Bounds>) {
  (low, high) = (with_item(box.low, axis, ends[2]), with_item(box.high, axis, ends[1]))
  (
    Bounds.wrapping(low, high, axis, first: ends[0], last: ends[3]),
    [Bounds(with_item(low, axis, ends[0]), high), Bounds(low, with_item(high, axis, ends[3]))],
  )
}

pub fn any_crossing(edit rng: random.Rng, grid: Grid) -> (Bounds, List<Bounds>) {
  axis = rng.below(grid.dimensions())
  loop {
    ends = List.filled_by(4, _ => point_at(grid, any_offsets(edit rng, grid))[axis]).sorted()
    if ends[1] < ends[2] { return crossing(any_bounds(edit rng, grid), axis, ends) }
  }
}
