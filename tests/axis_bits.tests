// Grids whose axes each have their own number of bits, and their keys.
import curvekeys { Curve, Grid }
import ./samples { shapes }

test "Hilbert keys on a thin grid, which jump where the cube's curve leaves it" {
  grid = Grid.with_axis_bits(:hilbert, [0, 0], [3, 1])
  points = [
    [0, 0],
    [0, 1],
    [1, 1],
    [1, 0],
    [2, 0],
    [3, 0],
    [3, 1],
    [2, 1],
    [5, 1],
    [4, 1],
    [4, 0],
    [5, 0],
    [6, 0],
    [6, 1],
    [7, 1],
    [7, 0],
  ]
  for key, point in points {
    expect grid.encode(point) == key and grid.decode(u64(key)) == point
  }

  expect Grid.with_axis_bits(:hilbert, [0, 0, 0], [2, 1, 3]).encode([3, 0, 2]) == 23
}

test "Morton keys on a thin grid" {
  grid = Grid.with_axis_bits(:morton, [0, 0], [3, 1])
  expect grid.encode([2, 1]) == 6 and grid.encode([5, 0]) == 9
  expect Grid.with_axis_bits(:morton, [0, 0, 0], [2, 1, 3]).encode([3, 0, 2]) == 25
}

test "a point or a key that only the cube has is refused" {
  grid = Grid.with_axis_bits(each(Curve.all), [0, 0], [3, 1])
  expect grid.decode(16) fails :key_off_grid(16)
  expect grid.encode([0, 2]) fails :point_off_grid(1, 2)
}

test "keys for milliseconds by a 16-bit reading" {
  (curve, key) = each((Curve.hilbert, 117964802311076924), (Curve.morton, 117964801098917928))
  grid = Grid.with_axis_bits(curve, [0, -32768], [42, 16])
  expect grid.last_key() == 288230376151711743
  expect grid.encode([1800000000000, 2150]) == key
  expect grid.decode(u64(key)) == [1800000000000, 2150]
  expect grid.encode([1800000000000, 32768]) fails :point_off_grid(1, 32768)
  expect grid.axis_bits() == [42, 16] and grid.bits() == 42
}

test "the axes can use all 64 bits" {
  (origin, point) = ([1700000000, 0, -2048], [1800000000, 777777, -5])
  expect Grid.with_axis_bits(:hilbert, origin, [32, 20, 12]).encode(point) == 398358380024909752
  expect Grid.with_axis_bits(:morton, origin, [32, 20, 12]).encode(point) == 430585682949531686

  (key, most) = (u64.max_value(), Int.max_value())
  expect Grid.with_axis_bits(:hilbert, [0, 0], [63, 1]).decode(key) == [most, 0]
  expect Grid.with_axis_bits(:morton, [0, 0], [63, 1]).decode(key) == [most, 1]
}

test "bits that don't make a grid are refused" {
  (curve, most) = (each(Curve.all), Int.max_value())
  expect Grid.with_axis_bits(curve, [0, 0], [42, 23]) fails :too_many_bits(65)
  expect Grid.with_axis_bits(curve, [0, 0], [8, 0]) fails :too_few_bits(1, 0)
  expect Grid.with_axis_bits(curve, [0, 0], [66, -2]) fails :too_few_bits(1, -2)
  expect Grid.with_axis_bits(curve, [0, 0], [most, most]) fails :too_many_bits(total)
    and total == 2 * i128(most)
  expect Grid.with_axis_bits(curve, [0, 0], [8, 8, 8]) fails :wrong_bit_counts(2, 3)
  expect Grid.with_axis_bits(curve, [0, 0], []) fails :wrong_bit_counts(2, 0)
  expect Grid.with_axis_bits(curve, [], []) fails :no_axes
}

test "an axis has to end by the largest Int, by its own bits" {
  (curve, origin) = (each(Curve.all), [0, Int.max_value() - 3])
  expect Grid.with_axis_bits(curve, origin, [40, 3]) fails :axis_overflows(1)

  (grid, corner) = (Grid.with_axis_bits(curve, origin, [40, 2]), [0, Int.max_value()])
  expect grid.decode(grid.encode(corner)) == corner
}

test "a stored key stays good if its grid is made again from each axis's bits" {
  (curve, key) = each((Curve.hilbert, 5629161980970351), (Curve.morton, 4878608195880314))
  (origin, point) = ([1700000000, -27315], [1800000060, -300])
  expect Grid.starting_at(curve, origin, 32).encode(point) == key
  expect Grid.with_axis_bits(curve, origin, [32, 32]).encode(point) == key
}

test "each axis's bits can be read back from any grid" {
  for (dimensions, bits) in shapes(64) {
    expect Grid.signed(:morton, dimensions, bits).axis_bits() == List.filled(dimensions, bits)
  }

  grid = Grid.with_axis_bits(:hilbert, [0, 0, 0], [2, 9, 4])
  expect grid.axis_bits() == [2, 9, 4] and grid.bits() == 9 and grid.dimensions() == 3
}
