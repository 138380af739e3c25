// The rules that take more than one call to state.

part of curvekeys

// Decoding a key gives back exactly the point that was encoded.
pub proof fn decode_undoes_encode(grid: Grid, point: [Int]) {
  require grid.fits(point)
  claim grid.decode(grid.encode(point)) == point

  key = grid.encode(point)
  one_point_per_key(grid, key, grid.decode(key), point)
}

// Every key up to the last is some point's.
pub proof fn encode_undoes_decode(grid: Grid, key: u64) {
  require key <= grid.last_key()
  claim grid.encode(grid.decode(key)) == key

  point = grid.decode(key)
  one_key_per_point(grid, point, grid.encode(point), key)
}

// Every point that has a key and is in the box has that key in one of the ranges.
pub proof fn ranges_miss_no_point(grid: Grid, bounds: Bounds, limit: Int, point: [Int]) {
  require bounds.low.size == point.size
  require every axis in 0..point.size { bounds.low[axis] <= point[axis] <= bounds.high[axis] }
  claim if grid.encode(point) returns key and grid.ranges(bounds, limit) returns found {
    any range in found { range.first <= key <= range.last }
  }

  if grid.encode(point) returns key { key_is_in_box(grid, bounds, point, key) }
}

// A scan of the ranges that's filtered by `has` keeps a stored point just when it's in the box.
pub proof fn a_query_finds_just_the_box(grid: Grid, bounds: Bounds, limit: Int, point: [Int]) {
  require bounds.low.size == point.size
  claim if grid.encode(point) returns key and grid.ranges(bounds, limit) returns found {
    (ranges.covers(found, key) and bounds.has(grid.decode(key)))
      == every axis in 0..point.size { bounds.low[axis] <= point[axis] <= bounds.high[axis] }
  }

  if grid.fits(point) {
    decode_undoes_encode(grid, point)
    if bounds.has(point) { ranges_miss_no_point(grid, bounds, limit, point) }
  }
}

proof fn key_is_in_box(grid: Grid, bounds: Bounds, point: [Int], key: u64) {
  require key <= grid.last_key(), grid.is_key_of(key, point), bounds.low.size == point.size
  require every axis in 0..point.size { bounds.low[axis] <= point[axis] <= bounds.high[axis] }

  spec code = grid.curve.plain_code(grid.layout, key)
  claim grid.is_in_box(code, bounds) and grid.curve.plain_key(grid.layout, code) == key

  curves.round_trip(grid.curve, grid.layout, key)
  prove every axis, start in grid.origin {
    start + grid.layout.gather(axis, code) == point[axis]
  } by {
    morton.gather_undoes_spread(grid.layout, axis, u64(point[axis] - start), code)
  }
}

proof fn side_is_ordered(grid: Grid, bounds: Bounds, code: u64, axis: Size) {
  require axis < grid.origin.size, grid.is_in_box(code, bounds)

  spec layout = grid.layout
  spec low = max(bounds.low[axis] - grid.origin[axis], 0)
  spec high = min(bounds.high[axis] - grid.origin[axis], low_bits(layout.bits))
  claim low <= high
  claim layout.spread(axis, u64(low))
    <= code & layout.axis_mask(axis)
    <= layout.spread(axis, u64(high))

  morton.spread_undoes_gather(layout, axis, code)
  morton.spread_keeps_order(layout, axis, u64(low), layout.gather(axis, code))
  morton.spread_keeps_order(layout, axis, layout.gather(axis, code), u64(high))
}

proof fn one_point_per_key(grid: Grid, key: u64, a: [Int], b: [Int]) {
  require grid.is_key_of(key, a), grid.is_key_of(key, b)
  claim a == b

  code = grid.curve.plain_code(grid.layout, key)
  prove every axis, start in grid.origin { a[axis] == b[axis] } by {
    morton.gather_undoes_spread(grid.layout, axis, u64(a[axis] - start), code)
    morton.gather_undoes_spread(grid.layout, axis, u64(b[axis] - start), code)
  }
}

proof fn one_key_per_point(grid: Grid, point: [Int], a: u64, b: u64) {
  require a <= grid.last_key(), b <= grid.last_key()
  require grid.is_key_of(a, point), grid.is_key_of(b, point)
  claim a == b

  (curve, layout) = (grid.curve, grid.layout)
  morton.axes_make_the_code(layout, curve.plain_code(layout, a), curve.plain_code(layout, b))
  curves.round_trip(curve, layout, a)
  curves.round_trip(curve, layout, b)
}
