// The rules that take more than one call to state.

part of curvekeys

// Decoding a key gives back exactly the point that was encoded.
pub proof fn decode_undoes_encode(grid: Grid, point: [Int]) {
  require grid.fits(point)
  claim grid.decode(grid.encode(point)) == point

  key = grid.encode(point)
  one_point_per_key(grid, key, grid.decode(key), point)
}

// Every key up to the last is some point's.
pub proof fn encode_undoes_decode(grid: Grid, key: u64) {
  require key <= grid.last_key()
  claim grid.encode(grid.decode(key)) == key

  point = grid.decode(key)
  one_key_per_point(grid, point, grid.encode(point), key)
}

// Whether `a` comes before `b` on the cube that has this grid's curve and origin, and its widest
// axis's bits on every axis. That cube's keys needn't fit in 64 bits.
pub spec fn Grid.is_earlier_in_cube(self, a: [Int], b: [Int]) -> Bool {
  require @fits(a), @fits(b)

  (from, to) = (offsets_from(@origin, a), offsets_from(@origin, b))
  match @curve {
    :hilbert => hilbert.is_earlier(@dimensions(), @bits(), from, to)
    :morton => morton.is_earlier(@dimensions(), @bits(), from, to)
  }
}

// Points sort as the cube's curve visits them. Since every key has just one point, a point's key is
// the number of the grid's points that come before it there.
pub proof fn keys_sort_as_the_cube_visits(grid: Grid, a: [Int], b: [Int]) {
  require grid.fits(a), grid.fits(b)
  claim (grid.encode(a) < grid.encode(b)) == grid.is_earlier_in_cube(a, b)

  (layout, key_a, key_b) = (grid.layout, grid.encode(a), grid.encode(b))
  (from, to) = (offsets_from(grid.origin, a), offsets_from(grid.origin, b))
  (code_a, code_b) = (grid.curve.plain_code(layout, key_a), grid.curve.plain_code(layout, key_b))
  code_has_the_offsets(grid, a, key_a)
  code_has_the_offsets(grid, b, key_b)
  if grid.curve is :hilbert {
    hilbert.round_trip(layout, key_a)
    hilbert.round_trip(layout, key_b)
    hilbert.keys_sort_as_the_cube(layout, code_a, code_b, from, to)
  } else {
    morton.codes_sort_as_the_cube(layout, code_a, code_b, from, to)
  }
}

// So the narrower axes' bits never change the order of two points. In particular, a grid agrees
// with its real cube, if that's small enough to be made.
pub proof fn grids_of_one_cube_sort_alike(grid: Grid, other: Grid, a: [Int], b: [Int]) {
  require grid.curve == other.curve, grid.origin == other.origin, grid.bits() == other.bits()
  require grid.fits(a), grid.fits(b), other.fits(a), other.fits(b)
  claim (grid.encode(a) < grid.encode(b)) == (other.encode(a) < other.encode(b))

  keys_sort_as_the_cube_visits(grid, a, b)
  keys_sort_as_the_cube_visits(other, a, b)
}

// Any grid can be made again from its curve, its origin and its axes' bits. That gives the very
// same grid, and so the same keys and ranges.
pub proof fn a_grid_can_be_made_again(grid: Grid) {
  claim identical(Grid.with_axis_bits(grid.curve, grid.origin, grid.axis_bits()), grid)

  again = Grid.with_axis_bits(grid.curve, grid.origin, grid.axis_bits())
  morton.same_bits_same_layout(again.layout, grid.layout)
}

// On a cube, a Morton key interleaves the bits of a point's distances from the origin, with the
// first axis lowest. That fixes every bit of it, so no later version can give a point another key.
pub proof fn morton_keys_interleave(grid: Grid, point: [Int], axis: Size, level: Size) {
  require grid.curve is :morton,
    grid.has_equal_bits(),
    grid.fits(point),
    axis < point.size,
    level < grid.bits()
  claim has_bit(grid.encode(point), level * point.size + axis)
    == has_bit(u64(point[axis] - grid.origin[axis]), level)

  key = grid.encode(point)
  morton.gather_undoes_spread(grid.layout, axis, u64(point[axis] - grid.origin[axis]), key)
  equal_bits_make_a_cube(grid)
  morton.cube_gather_has_bit(grid.layout, axis, key, level)
}

// With equal bits, the Hilbert curve never jumps. From one key to the next, a point moves by 1
// along just one axis.
pub proof fn hilbert_keys_in_a_row_are_neighbors(grid: Grid, key: u64) {
  require grid.curve is :hilbert, grid.has_equal_bits(), 0 < key <= grid.last_key()
  claim if grid.decode(key - 1) returns from and grid.decode(key) returns to {
    any moved in 0..grid.dimensions() {
      every axis in 0..grid.dimensions() {
        (to[axis] - from[axis]).abs() == if axis == moved { 1 } else { 0 }
      }
    }
  }

  (from, to, layout) = (grid.decode(key - 1), grid.decode(key), grid.layout)
  moved = hilbert.axis_into(layout, key)
  prove every axis in 0..grid.dimensions() {
    (to[axis] - from[axis]).abs() == if axis == moved { 1 } else { 0 }
  } by {
    hilbert.never_jumps(layout, key, axis)
  }
}

// Every point that has a key and is in the box has that key in one of the ranges.
pub proof fn ranges_miss_no_point(grid: Grid, bounds: Bounds, limit: Int, point: [Int]) {
  require bounds.contains(point)
  claim if grid.encode(point) returns key and grid.ranges(bounds, limit) returns found {
    any range in found { range.first <= key <= range.last }
  }

  if grid.encode(point) returns key { key_is_in_box(grid, bounds, point, key) }
}

// A scan of the ranges that's filtered by `has` keeps a stored point just when it's in the box.
pub proof fn a_query_finds_just_the_box(grid: Grid, bounds: Bounds, limit: Int, point: [Int]) {
  require bounds.low.size == point.size
  claim if grid.encode(point) returns key and grid.ranges(bounds, limit) returns found {
    (ranges.covers(found, key) and bounds.has(grid.decode(key))) == bounds.contains(point)
  }

  if grid.fits(point) {
    // The filter is given the very point that was stored.
    decode_undoes_encode(grid, point)
    if bounds.has(point) { ranges_miss_no_point(grid, bounds, limit, point) }
  }
}

// That holds on both sides of the line. This goes by just what `wrapping` was given, and shares no
// terms with the claims on boxes.
pub proof fn a_wrapping_query_finds_both_sides(
  grid: Grid,
  low: [Int],
  high: [Int],
  axis: Size,
  first: Int,
  last: Int,
  limit: Int,
  point: [Int],
) {
  require grid.fits(point), low.size == point.size, high.size == point.size, limit >= 1
  claim if Bounds.wrapping(low, high, axis, first, last) returns bounds {
    grid.encode(point) returns key
      and grid.ranges(bounds, limit) returns found
      and (ranges.covers(found, key) and bounds.has(grid.decode(key))) == every i, at in point {
        if i == axis and low[i] > high[i] {
          low[i] <= at <= last or first <= at <= high[i]
        } else {
          low[i] <= at <= high[i]
        }
      }
  }

  if Bounds.wrapping(low, high, axis, first, last) returns bounds {
    a_query_finds_just_the_box(grid, bounds, limit, point)
  }
}

// A plain box never wraps: it has just the points between its corners.
pub proof fn a_plain_box_never_wraps(low: [Int], high: [Int], point: [Int]) {
  require low.size == point.size, high.size == point.size
  claim if Bounds(low, high) returns bounds {
    bounds.has(point) == every axis, at in point { low[axis] <= at <= high[axis] }
  }
}

// A wrapping box that doesn't cross the line is the plain box, and so has the same answers.
pub proof fn a_box_that_stays_on_one_side_is_plain(
  low: [Int],
  high: [Int],
  axis: Size,
  first: Int,
  last: Int,
) {
  claim if Bounds.wrapping(low, high, axis, first, last) returns bounds
      and low[axis] <= high[axis] {
    Bounds(low, high) returns plain and identical(bounds, plain)
  }
}

// Whether a box's corners and wrap make the very same box again.
pub spec fn Bounds.can_be_made_again(self) -> Bool {
  match @wrap {
    some(wrap) => Bounds.wrapping(@low, @high, wrap.axis, wrap.first, wrap.last) returns again
      and identical(again, self)
    none => Bounds(@low, @high) returns again and identical(again, self)
  }
}

// That's so of a box that's made in either way.
pub proof fn a_box_can_be_made_again(low: [Int], high: [Int], axis: Int, first: Int, last: Int) {
  claim if Bounds(low, high) returns bounds { bounds.can_be_made_again() }
  claim if Bounds.wrapping(low, high, axis, first, last) returns bounds {
    bounds.can_be_made_again()
  }
}

// Each range starts and ends at a point that's in the box. So none goes past the last key, and a
// box that misses the grid has no ranges.
pub proof fn ranges_end_in_the_box(grid: Grid, bounds: Bounds, limit: Int, index: Size) {
  claim if grid.ranges(bounds, limit) returns found and found.get(index) is some(range) {
    range.last <= grid.last_key()
      and bounds.has(grid.decode(range.first))
      and bounds.has(grid.decode(range.last))
  }

  if grid.ranges(bounds, limit) returns found and found.get(index) is some(range) {
    key_is_in_box(grid, bounds, grid.decode(range.first), range.first)
  }
}

pub proof fn a_box_off_the_grid_has_no_ranges(grid: Grid, bounds: Bounds, limit: Int, axis: Size) {
  require axis < grid.origin.size, bounds.low.size == grid.origin.size
  require every offset in 0..1 << grid.bits_on(axis) {
    not bounds.spans(axis, grid.origin[axis] + offset)
  }

  claim if grid.ranges(bounds, limit) returns found { found.is_empty() }

  if grid.ranges(bounds, limit) returns found and found.first() is some(range) {
    morton.spread_undoes_gather(grid.layout, axis, grid.curve.plain_code(grid.layout, range.first))
  }
}

// If some list of ranges has just the box's keys and is within the limit, no outside point gets in.
pub proof fn ranges_are_exact_if_they_can_be(
  grid: Grid,
  bounds: Bounds,
  limit: Int,
  exact: [KeyRange],
  key: u64,
) {
  require ranges.are_apart(exact), exact.size <= limit
  require every other: u64 { ranges.covers(exact, other) == grid.is_inside(bounds, other) }
  claim if grid.ranges(bounds, limit) returns found and ranges.covers(found, key) {
    key <= grid.last_key() and bounds.has(grid.decode(key))
  }

  ranges.one_run_each(exact)
  prove every other in 0..=1 << 64 { ranges.covers(exact, other) == grid.is_inside(bounds, other) }
  prove grid.exact_count(bounds) == exact.size
}

// The claims on `ranges` and `has` mean the same by "in the box".
proof fn key_is_in_box(grid: Grid, bounds: Bounds, point: [Int], key: u64) {
  require key <= grid.last_key(), grid.is_key_of(key, point), bounds.low.size == point.size
  claim grid.is_inside(bounds, key) == bounds.contains(point)

  code = grid.curve.plain_code(grid.layout, key)
  prove every axis, start in grid.origin {
    start + grid.layout.gather(axis, code) == point[axis]
  } by {
    morton.gather_undoes_spread(grid.layout, axis, u64(point[axis] - start), code)
  }
}

// On this axis, the region's sides are those of the box, cut to the grid.
spec fn Grid.has_sides_of(self, region: Region, bounds: Bounds, axis: Size) -> Bool {
  require axis < @origin.size, bounds.low.size == @origin.size

  low = max(bounds.low[axis] - @origin[axis], 0)
  high = min(bounds.high[axis] - @origin[axis], @layout.last_offset(axis))
  low <= high
    and region.low & @layout.axis_mask(axis) == @layout.spread(axis, u64(low))
    and region.high & @layout.axis_mask(axis) == @layout.spread(axis, u64(high))
}

proof fn side_is_the_box(grid: Grid, bounds: Bounds, region: Region, code: u64, axis: Size) {
  require axis < grid.origin.size, bounds.low.size == grid.origin.size
  require max(max(region.low, region.high), code) <= grid.last_key()
  require grid.has_sides_of(region, bounds, axis)

  spec layout = grid.layout
  spec mask = layout.axis_mask(axis)
  claim region.low & mask <= region.high & mask
  claim (region.low & mask <= code & mask <= region.high & mask)
    == (bounds.low[axis] <= grid.origin[axis] + layout.gather(axis, code) <= bounds.high[axis])

  low = max(bounds.low[axis] - grid.origin[axis], 0)
  high = min(bounds.high[axis] - grid.origin[axis], layout.last_offset(axis))
  morton.gather_undoes_spread(layout, axis, u64(low), region.low)
  morton.gather_undoes_spread(layout, axis, u64(high), region.high)
  morton.spread_undoes_gather(layout, axis, code)
  morton.masking_is_gathering(layout, axis, region.low, region.high)
  morton.masking_is_gathering(layout, axis, region.low, code)
  morton.masking_is_gathering(layout, axis, code, region.high)
}

proof fn region_is_the_box(grid: Grid, bounds: Bounds, region: Region) {
  require bounds.low.size == grid.origin.size, bounds.wrap is none
  require max(region.low, region.high) <= grid.last_key()
  require every axis in 0..grid.origin.size { grid.has_sides_of(region, bounds, axis) }
  claim region.is_valid(grid.layout)
  claim every axis, start in grid.origin {
    start + grid.layout.gather(axis, region.low) == max(bounds.low[axis], start)
  } by {
    morton.gather_undoes_spread(
      grid.layout,
      axis,
      u64(max(bounds.low[axis] - start, 0)),
      region.low,
    )
  }

  claim every code: u64 {
    grid.is_in_box(code, bounds) == region.has(grid.layout, code)
  } by {
    if code <= grid.last_key() {
      prove every axis, start in grid.origin {
        mask = grid.layout.axis_mask(axis)
        (region.low & mask <= code & mask <= region.high & mask)
          == (bounds.low[axis] <= start + grid.layout.gather(axis, code) <= bounds.high[axis])
      } by {
        side_is_the_box(grid, bounds, region, code, axis)
      }
    }
  }

  prove every axis in 0..grid.origin.size {
    region.low & grid.layout.axis_mask(axis) <= region.high & grid.layout.axis_mask(axis)
  } by {
    side_is_the_box(grid, bounds, region, 0, axis)
  }
}

// A hole's codes are ordered as its coordinates are.
proof fn hole_is_between(layout: Layout, axis: Size, lower_end: u64, upper_start: u64) {
  require axis < layout.dimensions, lower_end < upper_start <= layout.last_offset(axis)

  spec hole = Hole {
    axis,
    lower_end: layout.spread(axis, lower_end),
    upper_start: layout.spread(axis, upper_start),
  }

  claim hole.is_valid(layout)
  claim every code: u64 {
    if code <= low_bits(layout.key_bits) {
      hole.has(layout, code) == (lower_end < layout.gather(axis, code) < upper_start)
    }
  } by {
    morton.masking_is_gathering(layout, axis, code, hole.lower_end)
    morton.masking_is_gathering(layout, axis, hole.upper_start, code)
  }

  morton.adding_an_axis(layout, 0, axis, lower_end)
  morton.adding_an_axis(layout, 0, axis, upper_start)
  morton.gather_undoes_spread(layout, axis, lower_end, hole.lower_end)
  morton.gather_undoes_spread(layout, axis, upper_start, hole.upper_start)
  morton.masking_is_gathering(layout, axis, hole.upper_start, hole.lower_end)
}

proof fn area_has_the_same_runs(grid: Grid, bounds: Bounds, area: Area) {
  require every code: u64 { grid.is_in_box(code, bounds) == area.has(grid.layout, code) }

  claim runs_in_area(grid.curve, grid.layout, area) == grid.exact_count(bounds)

  prove every key in 0..=1 << 64 {
    grid.is_inside(bounds, key) == grid.curve.is_inside(grid.layout, area, key)
  }
}

proof fn one_point_per_key(grid: Grid, key: u64, a: [Int], b: [Int]) {
  require grid.is_key_of(key, a), grid.is_key_of(key, b)
  claim a == b

  code = grid.curve.plain_code(grid.layout, key)
  prove every axis, start in grid.origin { a[axis] == b[axis] } by {
    morton.gather_undoes_spread(grid.layout, axis, u64(a[axis] - start), code)
    morton.gather_undoes_spread(grid.layout, axis, u64(b[axis] - start), code)
  }
}

proof fn one_key_per_point(grid: Grid, point: [Int], a: u64, b: u64) {
  require a <= grid.last_key(), b <= grid.last_key()
  require grid.is_key_of(a, point), grid.is_key_of(b, point)
  claim a == b

  (curve, layout) = (grid.curve, grid.layout)
  morton.axes_make_the_code(layout, curve.plain_code(layout, a), curve.plain_code(layout, b))
  curves.round_trip(curve, layout, a)
  curves.round_trip(curve, layout, b)
}

proof fn equal_bits_make_a_cube(grid: Grid) {
  require grid.has_equal_bits()
  claim grid.layout.is_cube()
}

spec fn offsets_from(origin: [Int], point: [Int]) -> [u64] {
  opaque

  require point.size == origin.size
  require every axis, start in origin { 0 <= point[axis] - start < 1 << 64 }
  claim result.size == origin.size
    and every axis, start in origin { result[axis] == point[axis] - start }

  range_list(0, origin.size).map(axis => u64(point[axis] - origin[axis]))
}

proof fn code_has_the_offsets(grid: Grid, point: [Int], key: u64) {
  require grid.fits(point), grid.is_key_of(key, point)

  spec code = grid.curve.plain_code(grid.layout, key)
  claim morton.is_code_of(grid.layout, code, offsets_from(grid.origin, point))

  prove every axis, start in grid.origin {
    grid.layout.gather(axis, code) == point[axis] - start
  } by {
    morton.gather_undoes_spread(grid.layout, axis, u64(point[axis] - start), code)
  }
}
