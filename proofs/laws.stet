// The rules that take more than one call to state.

part of curvekeys

// Decoding a key gives back exactly the point that was encoded.
pub proof fn decode_undoes_encode(grid: Grid, point: [Int]) {
  require grid.fits(point)
  claim grid.decode(grid.encode(point)) == point

  key = grid.encode(point)
  one_point_per_key(grid, key, grid.decode(key), point)
}

// Every key up to the last is some point's.
pub proof fn encode_undoes_decode(grid: Grid, key: u64) {
  require key <= grid.last_key()
  claim grid.encode(grid.decode(key)) == key

  point = grid.decode(key)
  one_key_per_point(grid, point, grid.encode(point), key)
}

proof fn one_point_per_key(grid: Grid, key: u64, a: [Int], b: [Int]) {
  require grid.is_key_of(key, a), grid.is_key_of(key, b)
  claim a == b

  code = grid.curve.plain_code(grid.layout, key)
  prove every axis, start in grid.origin { a[axis] == b[axis] } by {
    morton.gather_undoes_spread(grid.layout, axis, u64(a[axis] - start), code)
    morton.gather_undoes_spread(grid.layout, axis, u64(b[axis] - start), code)
  }
}

proof fn one_key_per_point(grid: Grid, point: [Int], a: u64, b: u64) {
  require a <= grid.last_key(), b <= grid.last_key()
  require grid.is_key_of(a, point), grid.is_key_of(b, point)
  claim a == b

  (curve, layout) = (grid.curve, grid.layout)
  morton.axes_make_the_code(layout, curve.plain_code(layout, a), curve.plain_code(layout, b))
  curves.round_trip(curve, layout, a)
  curves.round_trip(curve, layout, b)
}
