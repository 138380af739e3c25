// Slow, obvious versions of the curves. They call nothing in the package.
import curvekeys { Curve }

// The curve takes one half of a box before the other. This says which bit of which coordinate
// tells the halves apart, and whether a point is in the later one.
data Halving { axis: Int, level: Int, is_late: Bool }

// How the cube's curve closes in on a point.
fn halvings(curve: Curve, offsets: [u64], bits: Int) -> List<Halving> {
  match curve {
    :hilbert => hilbert_halvings(offsets, bits)
    :morton => morton_halvings(offsets, bits)
  }
}

// A point's key on a cube of any size, with its highest bit first.
pub fn long_key(curve: Curve, offsets: [u64], bits: Int) -> List<Bool> {
  halvings(curve, offsets, bits).map(halving => halving.is_late)
}

pub fn key(curve: Curve, offsets: [u64], bits: Int) -> u64 {
  var key = u64(0)
  for is_set in long_key(curve, offsets, bits) {
    key = key * 2 + if is_set { 1 } else { 0 }
  }

  key
}

// How many of a grid's points its cube's curve visits before this one. Those are the ones in each
// earlier half.
pub fn points_before(curve: Curve, offsets: [u64], axis_bits: [Int]) -> u64 {
  // The part of the grid that's in the current box, from `starts` up to but not including `ends`.
  var starts = axis_bits.map(_ => i128(0)), ends = axis_bits.map(bits => i128(1) << bits)
  var count = i128(0)
  for halving in halvings(curve, offsets, axis_bits.max() else panic("no axes")) {
    Halving { axis, level, is_late } = halving
    both = volume(starts, ends)
    starts[axis] = i128(offsets[axis] >> level) << level
    ends[axis] = min(ends[axis], starts[axis] + (i128(1) << level))
    if is_late { count += both - volume(starts, ends) }
  }

  u64(count)
}

fn volume(starts: [i128], ends: [i128]) -> i128 {
  var product = i128(1)
  for axis, start in starts { product *= ends[axis] - start }
  product
}

// Takes one bit at a time from each coordinate in turn.
fn morton_halvings(offsets: [u64], bits: Int) -> List<Halving> {
  var found = List<Halving>()
  for level in reverse 0..bits {
    for axis, offset in reverse offsets {
      found.push(Halving { axis, level, is_late: (offset >> level) & 1 == 1 })
    }
  }

  found
}

// Hamilton's algorithm, with a list of bits in place of each word.
fn hilbert_halvings(offsets: [u64], bits: Int) -> List<Halving> {
  n = offsets.size
  var found = List<Halving>(), entry = List.filled(n, u64(0)), direction = 0
  for level in reverse 0..bits {
    var rank = u64(0)
    for i in reverse 0..n {
      axis = (i + direction + 1) % n
      bit = (rank % 2) ^ ((offsets[axis] >> level) & 1) ^ entry[axis]
      rank = rank * 2 + bit
      found.push(Halving { axis, level, is_late: bit == 1 })
    }

    if rank > 0 {
      even = (rank - 1) / 2 * 2
      for i in 0..n {
        entry[(i + direction + 1) % n] ^= ((even ^ (even / 2)) >> i) & 1
      }

      direction += trailing_ones(if rank % 2 == 0 { rank - 1 } else { rank })
    }

    direction = (direction + 1) % n
  }

  found
}

fn trailing_ones(n: u64) -> Int {
  if n % 2 == 0 { 0 } else { 1 + trailing_ones(n / 2) }
}

// The usual definition in two dimensions: a square's curve is its four quarters' curves, with the
// first and the last flipped about a diagonal.
pub fn flat_hilbert_key(x: Int, y: Int, bits: Int) -> u64 {
  if bits == 0 { return 0 }
  half = 1 << (bits - 1)
  (quarter, inner_x, inner_y) = match (x >= half, y >= half) {
    (false, false) => (0, y, x)
    (false, true) => (1, x, y - half)
    (true, true) => (2, x - half, y - half)
    (true, false) => (3, half - 1 - y, 2 * half - 1 - x)
  }

  u64(quarter) * u64(half) * u64(half) + flat_hilbert_key(inner_x, inner_y, bits - 1)
}
