// Slow, obvious versions of the curves. They call nothing in the package.
import curvekeys { Curve }

pub fn key(curve: Curve, offsets: [u64], bits: Int) -> u64 {
  match curve {
    :hilbert => hilbert_key(offsets, bits)
    :morton => morton_key(offsets, bits)
  }
}

// Takes one bit at a time from each coordinate in turn.
fn morton_key(offsets: [u64], bits: Int) -> u64 {
  var key = u64(0)
  for level in reverse 0..bits {
    for offset in reverse offsets { key = key * 2 + ((offset >> level) & 1) }
  }

  key
}

// Hamilton's algorithm, with a list of bits in place of each word.
fn hilbert_key(offsets: [u64], bits: Int) -> u64 {
  n = offsets.size
  var key = u64(0), entry = List.filled(n, u64(0)), direction = 0
  for level in reverse 0..bits {
    var rank = u64(0)
    for i in reverse 0..n {
      axis = (i + direction + 1) % n
      bit = (rank % 2) ^ ((offsets[axis] >> level) & 1) ^ entry[axis]
      (rank, key) = (rank * 2 + bit, key * 2 + bit)
    }

    if rank > 0 {
      even = (rank - 1) / 2 * 2
      for i in 0..n {
        entry[(i + direction + 1) % n] ^= ((even ^ (even / 2)) >> i) & 1
      }

      direction += trailing_ones(if rank % 2 == 0 { rank - 1 } else { rank })
    }

    direction = (direction + 1) % n
  }

  key
}

fn trailing_ones(n: u64) -> Int {
  if n % 2 == 0 { 0 } else { 1 + trailing_ones(n / 2) }
}

// The usual definition in two dimensions: a square's curve is its four quarters' curves, with the
// first and the last flipped about a diagonal.
pub fn flat_hilbert_key(x: Int, y: Int, bits: Int) -> u64 {
  if bits == 0 { return 0 }
  half = 1 << (bits - 1)
  (quarter, inner_x, inner_y) = match (x >= half, y >= half) {
    (false, false) => (0, y, x)
    (false, true) => (1, x, y - half)
    (true, true) => (2, x - half, y - half)
    (true, false) => (3, half - 1 - y, 2 * half - 1 - x)
  }

  u64(quarter) * u64(half) * u64(half) + flat_hilbert_key(inner_x, inner_y, bits - 1)
}
