// Grids whose axes each have their own number of bits, and their keys.
import curvekeys { Curve, Grid }
import random
import ./plain
import ./samples {
  any_offset, any_offsets, centered, offsets_of, point_at, shapes, uneven_shapes, ways_to_share,
}

test "Hilbert keys on a thin grid, which jump where the cube's curve leaves it" {
  grid = Grid.with_axis_bits(:hilbert, [0, 0], [3, 1])
  points = [
    [0, 0],
    [0, 1],
    [1, 1],
    [1, 0],
    [2, 0],
    [3, 0],
    [3, 1],
    [2, 1],
    [5, 1],
    [4, 1],
    [4, 0],
    [5, 0],
    [6, 0],
    [6, 1],
    [7, 1],
    [7, 0],
  ]
  for key, point in points {
    expect grid.encode(point) == key and grid.decode(u64(key)) == point
  }

  expect Grid.with_axis_bits(:hilbert, [0, 0, 0], [2, 1, 3]).encode([3, 0, 2]) == 23
}

test "Morton keys on a thin grid" {
  grid = Grid.with_axis_bits(:morton, [0, 0], [3, 1])
  expect grid.encode([2, 1]) == 6 and grid.encode([5, 0]) == 9
  expect Grid.with_axis_bits(:morton, [0, 0, 0], [2, 1, 3]).encode([3, 0, 2]) == 25
}

test "a point or a key that only the cube has is refused" {
  grid = Grid.with_axis_bits(each(Curve.all), [0, 0], [3, 1])
  expect grid.decode(16) fails :key_off_grid(16)
  expect grid.encode([0, 2]) fails :point_off_grid(1, 2)
}

test "keys for milliseconds by a 16-bit reading" {
  (curve, key) = each((Curve.hilbert, 117964802311076924), (Curve.morton, 117964801098917928))
  grid = Grid.with_axis_bits(curve, [0, -32768], [42, 16])
  expect grid.last_key() == 288230376151711743
  expect grid.encode([1800000000000, 2150]) == key
  expect grid.decode(u64(key)) == [1800000000000, 2150]
  expect grid.encode([1800000000000, 32768]) fails :point_off_grid(1, 32768)
  expect grid.axis_bits() == [42, 16] and grid.bits() == 42
}

test "the axes can use all 64 bits" {
  (origin, point) = ([1700000000, 0, -2048], [1800000000, 777777, -5])
  expect Grid.with_axis_bits(:hilbert, origin, [32, 20, 12]).encode(point) == 398358380024909752
  expect Grid.with_axis_bits(:morton, origin, [32, 20, 12]).encode(point) == 430585682949531686

  (key, most) = (u64.max_value(), Int.max_value())
  expect Grid.with_axis_bits(:hilbert, [0, 0], [63, 1]).decode(key) == [most, 0]
  expect Grid.with_axis_bits(:morton, [0, 0], [63, 1]).decode(key) == [most, 1]
}

test "bits that don't make a grid are refused" {
  (curve, most) = (each(Curve.all), Int.max_value())
  expect Grid.with_axis_bits(curve, [0, 0], [42, 23]) fails :too_many_bits(65)
  expect Grid.with_axis_bits(curve, [0, 0], [8, 0]) fails :too_few_bits(1, 0)
  expect Grid.with_axis_bits(curve, [0, 0], [66, -2]) fails :too_few_bits(1, -2)
  expect Grid.with_axis_bits(curve, [0, 0], [most, most]) fails :too_many_bits(total)
    and total == 2 * i128(most)
  expect Grid.with_axis_bits(curve, [0, 0], [8, 8, 8]) fails :wrong_bit_counts(2, 3)
  expect Grid.with_axis_bits(curve, [0, 0], []) fails :wrong_bit_counts(2, 0)
  expect Grid.with_axis_bits(curve, [], []) fails :no_axes
}

test "a grid that's wrong in several ways is refused for the first of them" {
  curve = each(Curve.all)
  expect Grid.with_axis_bits(curve, [0, 0], [0, 70, 5]) fails :wrong_bit_counts(2, 3)
  expect Grid.with_axis_bits(curve, [], [8]) fails :wrong_bit_counts(0, 1)
  expect Grid.with_axis_bits(curve, [0, 0], [70, 0]) fails :too_few_bits(1, 0)
  expect Grid.with_axis_bits(curve, [Int.max_value(), 0], [40, 40]) fails :too_many_bits(80)
}

test "an axis has to end by the largest Int, by its own bits" {
  (curve, origin) = (each(Curve.all), [0, Int.max_value() - 3])
  expect Grid.with_axis_bits(curve, origin, [40, 3]) fails :axis_overflows(1)

  (grid, corner) = (Grid.with_axis_bits(curve, origin, [40, 2]), [0, Int.max_value()])
  expect grid.decode(grid.encode(corner)) == corner
}

test "a stored key stays good if its grid is made again from each axis's bits" {
  (curve, key) = each((Curve.hilbert, 5629161980970351), (Curve.morton, 4878608195880314))
  (origin, point) = ([1700000000, -27315], [1800000060, -300])
  expect Grid.starting_at(curve, origin, 32).encode(point) == key
  expect Grid.with_axis_bits(curve, origin, [32, 32]).encode(point) == key
}

test "each axis's bits can be read back from any grid" {
  for (dimensions, bits) in shapes(64) {
    expect Grid.signed(:morton, dimensions, bits).axis_bits() == List.filled(dimensions, bits)
  }

  grid = Grid.with_axis_bits(:hilbert, [0, 0, 0], [2, 9, 4])
  expect grid.axis_bits() == [2, 9, 4] and grid.bits() == 9 and grid.dimensions() == 3
}

test "on every small grid, each key has a point, and they sort as the cube's curve visits them" {
  curve = each(Curve.all)
  for bits in ways_to_share(each(1..=8)) {
    grid = centered(curve, bits)
    cube = Grid.starting_at(curve, grid.origin, grid.bits())
    expect grid.last_key() == (1 << bits.sum()) - 1
    for key in 0..=grid.last_key() {
      point = grid.decode(key)
      expect grid.encode(point) == key
      expect key == 0 or cube.encode(grid.decode(key - 1)) < cube.encode(point)
    }
  }
}

test "a key counts the grid's points that the cube's curve visits first" (seed: u64) {
  var rng = random.new(seed)
  curve = each(Curve.all)
  for bits in uneven_shapes(edit rng) {
    grid = centered(curve, bits)
    offsets = any_offsets(edit rng, grid)
    expect grid.encode(point_at(grid, offsets)) == plain.points_before(curve, offsets, bits)

    key = any_offset(edit rng, bits.sum())
    expect plain.points_before(curve, offsets_of(grid, grid.decode(key)), bits) == key
  }
}

test "keys in a row are in the cube's order, even if its keys wouldn't fit" (seed: u64) {
  var rng = random.new(seed)
  curve = each(Curve.all)
  for bits in uneven_shapes(edit rng) {
    grid = centered(curve, bits)
    key = max(any_offset(edit rng, bits.sum()), 1)
    (from, to) = (offsets_of(grid, grid.decode(key - 1)), offsets_of(grid, grid.decode(key)))
    expect plain.long_key(curve, from, grid.bits()) < plain.long_key(curve, to, grid.bits())
  }
}

test "a point just past either end of its own axis is refused" {
  curve = each(Curve.all)
  for bits in ways_to_share(7) {
    grid = centered(curve, bits)
    for axis, start in grid.origin {
      var point = List.filled(bits.size, 0)
      for coordinate in [start - 1, -start] {
        point[axis] = coordinate
        expect grid.encode(point) fails :point_off_grid(at, found)
          and at == axis
          and found == coordinate
      }
    }
  }
}

test "a cube of any shape has the same keys when it's made from each axis's bits" (seed: u64) {
  var rng = random.new(seed)
  curve = each(Curve.all)
  for (dimensions, bits) in shapes(64) {
    cube = Grid.signed(curve, dimensions, bits)
    again = Grid.with_axis_bits(cube.curve, cube.origin, cube.axis_bits())
    point = point_at(cube, any_offsets(edit rng, cube))
    expect again.encode(point) == cube.encode(point)
  }
}
