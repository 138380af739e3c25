import curvekeys { Grid }
import random
import ./plain
import ./samples { any_offsets, last_offset, point_at, shapes }

test "Morton keys, worked by hand" {
  grid = Grid.unsigned(dimensions: 2, bits: 3)
  expect grid.encode([1, 0]) == 1 and grid.encode([0, 1]) == 2
  expect grid.encode([0b101, 0b011]) == 0b01_10_11
  expect grid.decode(63) == [7, 7]
}

test "keys of every shape match the plain version, and decode to their points" (seed: u64) {
  var rng = random.new(seed)
  for (dimensions, bits) in shapes(64) {
    grid = Grid.signed(dimensions, bits)
    offsets = any_offsets(edit rng, grid)
    point = point_at(grid, offsets)
    key = grid.encode(point)
    expect key == plain.morton_key(offsets, bits)
    expect grid.decode(key) == point
  }
}

test "each key of a small grid has a point of its own" {
  for (dimensions, bits) in shapes(9) {
    grid = Grid.unsigned(dimensions, bits)
    for key in 0..=grid.last_key() { expect grid.encode(grid.decode(key)) == key }
  }
}

test "a point just past either end of any axis is refused" {
  for (dimensions, bits) in shapes(63) {
    grid = Grid.signed(dimensions, bits)
    for axis in 0..dimensions {
      var point = List.filled(dimensions, 0)
      half = 1 << (bits - 1)
      for coordinate in [-half - 1, half, Int.min_value(), Int.max_value()] {
        point[axis] = coordinate
        expect grid.encode(point) fails :point_off_grid(at, found)
          and at == axis
          and found == coordinate
      }
    }
  }
}

test "a key past the last one is refused" {
  for (dimensions, bits) in shapes(63) {
    grid = Grid.unsigned(dimensions, bits)
    expect grid.last_key() == last_offset(dimensions * bits)
    expect grid.decode(grid.last_key() + 1) fails :key_off_grid(_)
  }
}

test "a point needs one coordinate for each dimension" {
  grid = Grid.unsigned(dimensions: 2, bits: 8)
  expect grid.encode([]) fails :wrong_dimensions(2, 0)
  expect grid.encode([1, 2, 3]) fails :wrong_dimensions(2, 3)
}

test "each axis starts at the origin" {
  grid = Grid.starting_at([1000, -40], bits: 4)
  expect grid.encode([1000, -40]) == 0 and grid.encode([1015, -25]) == 255
  expect grid.encode([999, -40]) fails :point_off_grid(0, 999)
  expect grid.encode([1000, -24]) fails :point_off_grid(1, -24)
}

test "one signed axis can hold every Int" {
  grid = Grid.signed(dimensions: 1, bits: 64)
  expect grid.encode([Int.min_value()]) == 0
  expect grid.decode(u64.max_value()) == [Int.max_value()]
}

test "a grid whose keys or coordinates wouldn't fit is refused" {
  for (dimensions, bits) in [(0, 8), (2, 0), (-2, -2), (2, 33), (65, 1), (1 << 62, 4)] {
    expect Grid.unsigned(dimensions, bits) fails :bad_shape(_, _)
    expect Grid.signed(dimensions, bits) fails :bad_shape(_, _)
  }

  expect Grid.starting_at([], bits: 8) fails :bad_shape(0, 8)
  expect Grid.unsigned(dimensions: 1, bits: 64) fails :axis_overflows(0)
  expect Grid.starting_at([0, Int.max_value() - 254], bits: 8) fails :axis_overflows(1)
  expect Grid.starting_at([0, Int.max_value() - 255], bits: 8) succeeds
}
