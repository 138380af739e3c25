import curvekeys { Curve, Grid }
import random
import ./plain
import ./samples { any_offset, any_offsets, last_offset, offsets_of, point_at, shapes }

test "Morton keys, worked by hand" {
  grid = Grid.unsigned(:morton, dimensions: 2, bits: 3)
  expect grid.encode([1, 0]) == 1 and grid.encode([0, 1]) == 2
  expect grid.encode([0b101, 0b011]) == 0b01_10_11
  expect grid.decode(63) == [7, 7]
}

test "keys of every shape match the plain version, and decode to their points" (seed: u64) {
  curve = each(Curve.all)
  var rng = random.new(seed)
  for (dimensions, bits) in shapes(64) {
    grid = Grid.signed(curve, dimensions, bits)
    offsets = any_offsets(edit rng, grid)
    point = point_at(grid, offsets)
    key = grid.encode(point)
    expect key == plain.key(curve, offsets, bits)
    expect grid.decode(key) == point
  }
}

test "each key of a small grid has a point of its own" {
  curve = each(Curve.all)
  for (dimensions, bits) in shapes(9) {
    grid = Grid.unsigned(curve, dimensions, bits)
    for key in 0..=grid.last_key() { expect grid.encode(grid.decode(key)) == key }
  }
}

test "a point just past either end of any axis is refused" {
  curve = each(Curve.all)
  for (dimensions, bits) in shapes(63) {
    grid = Grid.signed(curve, dimensions, bits)
    for axis in 0..dimensions {
      var point = List.filled(dimensions, 0)
      half = 1 << (bits - 1)
      for coordinate in [-half - 1, half, Int.min_value(), Int.max_value()] {
        point[axis] = coordinate
        expect grid.encode(point) fails :point_off_grid(at, found)
          and at == axis
          and found == coordinate
      }
    }
  }
}

test "a key past the last one is refused" {
  curve = each(Curve.all)
  for (dimensions, bits) in shapes(63) {
    grid = Grid.unsigned(curve, dimensions, bits)
    expect grid.last_key() == last_offset(dimensions * bits)
    expect grid.decode(grid.last_key() + 1) fails :key_off_grid(_)
  }
}

test "a point needs one coordinate for each dimension" {
  grid = Grid.unsigned(:morton, dimensions: 2, bits: 8)
  expect grid.encode([]) fails :wrong_dimensions(2, 0)
  expect grid.encode([1, 2, 3]) fails :wrong_dimensions(2, 3)
}

test "each axis starts at the origin" {
  grid = Grid.starting_at(:morton, [1000, -40], bits: 4)
  expect grid.encode([1000, -40]) == 0 and grid.encode([1015, -25]) == 255
  expect grid.encode([999, -40]) fails :point_off_grid(0, 999)
  expect grid.encode([1000, -24]) fails :point_off_grid(1, -24)
}

test "one signed axis can hold every Int" {
  curve = each(Curve.all)
  grid = Grid.signed(curve, dimensions: 1, bits: 64)
  expect grid.encode([Int.min_value()]) == 0
  expect grid.decode(u64.max_value()) == [Int.max_value()]
}

test "a grid whose keys or coordinates wouldn't fit is refused" {
  for (dimensions, bits) in [(0, 8), (2, 0), (-2, -2), (2, 33), (65, 1), (1 << 62, 4)] {
    expect Grid.unsigned(:morton, dimensions, bits) fails :bad_shape(_, _)
    expect Grid.signed(:morton, dimensions, bits) fails :bad_shape(_, _)
  }

  expect Grid.starting_at(:morton, [], bits: 8) fails :bad_shape(0, 8)
  expect Grid.unsigned(:morton, dimensions: 1, bits: 64) fails :axis_overflows(0)
  expect Grid.starting_at(:morton, [0, Int.max_value() - 254], bits: 8) fails :axis_overflows(1)
  expect Grid.starting_at(:morton, [0, Int.max_value() - 255], bits: 8) succeeds
}

test "Hilbert keys, worked by hand" {
  grid = Grid.unsigned(:hilbert, dimensions: 2, bits: 2)
  rows = [[0, 1, 14, 15], [3, 2, 13, 12], [4, 7, 8, 11], [5, 6, 9, 10]]
  for y, row in rows {
    for x, key in row { expect grid.encode([x, y]) == key }
  }
}

test "Hilbert keys in two dimensions are the textbook's" (x: u32, y: u32) {
  for bits in 1..=32 {
    (column, row) = (Int(x) >> (32 - bits), Int(y) >> (32 - bits))
    grid = Grid.unsigned(:hilbert, dimensions: 2, bits)
    expect grid.encode([column, row]) == plain.flat_hilbert_key(column, row, bits)
  }
}

fn are_neighbors(a: [Int], b: [Int]) -> Bool {
  var distance = i128(0)
  for axis, coordinate in a { distance += (i128(coordinate) - b[axis]).abs() }
  distance == 1
}

test "the Hilbert curve never jumps on a small grid" {
  for (dimensions, bits) in shapes(10) {
    grid = Grid.unsigned(:hilbert, dimensions, bits)
    for key in 0..grid.last_key() { expect are_neighbors(grid.decode(key), grid.decode(key + 1)) }
  }
}

test "the Hilbert curve never jumps on a grid of any shape" (seed: u64) {
  var rng = random.new(seed)
  for (dimensions, bits) in shapes(64) {
    grid = Grid.signed(:hilbert, dimensions, bits)
    key = max(any_offset(edit rng, dimensions * bits), 1)
    expect are_neighbors(grid.decode(key - 1), grid.decode(key))
  }
}

// Users store keys, so these mustn't change, even if the plain version does.
test "a point's Hilbert key is the same in every version" {
  expect Grid.unsigned(:hilbert, 2, 32).encode([4000000000, 123456789]) == 0xfee927205cbb013b
  expect Grid.unsigned(:hilbert, 3, 21).encode([1234567, 7654, 2000000]) == 0x42c44c6a493fcc01
  expect Grid.unsigned(:hilbert, 4, 16).encode([65535, 0, 31415, 27182]) == 0xfd7eb7594bd02ffc
  expect Grid.unsigned(:hilbert, 5, 10).encode([1, 2, 3, 500, 1000]) == 0x1e687a015de88
}

const odd = u64(0x9e3779b97f4a7c15)

fn mixed(digest: u64, word: u64) -> u64 { (digest ^ (digest >> 32) ^ word) *% odd }

// Folds the keys of some scattered points, on a grid of each shape, into one number.
fn digest_of_keys(curve: Curve) -> u64 {
  var digest = u64(0), noise = u64(0)
  for (dimensions, bits) in shapes(64) {
    grid = Grid.signed(curve, dimensions, bits)
    for _ in 0..8 {
      var offsets = List<u64>()
      for _ in 0..dimensions {
        noise = noise *% odd +% 1
        offsets.push(noise >> (64 - bits))
      }

      digest = mixed(digest, grid.encode(point_at(grid, offsets)))
    }
  }

  digest
}

test "the keys on a grid of any shape are the same in every version" {
  expect digest_of_keys(:hilbert) == 0x6dd82a64eb8e27cf
  expect digest_of_keys(:morton) == 0x5781b92c18e7ac25
}

// How the curve turns depends on the run of equal bits that a digit ends in, and scattered points
// hardly ever have a long one. These keys have a run of each length, at each level.
fn keys_with_every_turn(dimensions: Int, bits: Int) -> List<u64> {
  last_digit = last_offset(dimensions)
  var keys = List<u64>(), noise = u64(0)
  for level in 0..bits {
    shift = level * dimensions
    for run in 0..=dimensions {
      for digit in [last_offset(run), (last_offset(run) +% 1) & last_digit] {
        noise = noise *% odd +% 1
        others = (noise >> (64 - dimensions * bits)) & ~(last_digit << shift)
        keys.push(others | (digit << shift))
      }
    }
  }

  keys
}

test "at every kind of turn, Hilbert keys match the plain version and those of every version" {
  var digest = u64(0)
  for (dimensions, bits) in shapes(64) {
    grid = Grid.signed(:hilbert, dimensions, bits)
    for key in keys_with_every_turn(dimensions, bits) {
      offsets = offsets_of(grid, grid.decode(key))
      expect plain.key(:hilbert, offsets, bits) == key
      for offset in offsets { digest = mixed(digest, offset) }
    }
  }

  expect digest == 0xee12eb2138654ad9
}
