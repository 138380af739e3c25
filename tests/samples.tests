// Grids and points for the tests to try.
import curvekeys { Grid }
import random

// Every number of dimensions and of bits whose keys have at most `key_bits` bits.
pub fn shapes(key_bits: Int) -> List<(Int, Int)> {
  var all = List<(Int, Int)>()
  for dimensions in 1..=key_bits {
    for bits in 1..=key_bits / dimensions { all.push((dimensions, bits)) }
  }

  all
}

pub fn last_offset(bits: Int) -> u64 { u64((i128(1) << bits) - 1) }

// A distance from the origin, which is often at or beside a place where the curve turns.
pub fn any_offset(edit rng: random.Rng, bits: Int) -> u64 {
  noise = rng.next()
  tail = last_offset(rng.below(bits + 1))
  offset = match rng.below(6) {
    0 => noise & ~tail
    1 => noise | tail
    2 => noise & tail
    3 => noise | ~tail
    else => noise
  }

  offset & last_offset(bits)
}

pub fn any_offsets(edit rng: random.Rng, grid: Grid) -> List<u64> {
  List.filled_by(grid.dimensions(), _ => any_offset(edit rng, grid.bits()))
}

pub fn point_at(grid: Grid, offsets: [u64]) -> List<Int> {
  List.filled_by(offsets.size, axis => Int(i128(grid.origin[axis]) + offsets[axis]))
}
