// Morton codes: a point's coordinates, with their bits interleaved in one word.
//
// Bit `level` of the coordinate on `axis` is bit `level * dimensions + axis` of the code. So a code
// is a row of digits, one for each level, and a digit has one bit for each axis.

part proofs/morton

pub const max_key_bits = 64

// A number of dimensions, or of bits in a coordinate or a key.
pub type Width = Int where 1 <= it <= max_key_bits

// A word whose lowest `count` bits are set.
pub fn low_bits(count: Width) -> u64 {
  claim result == (1 << count) - 1

  u64.max_value() >> (max_key_bits - count)
}

// A coordinate is spread out in rounds, each of which cuts its runs of bits in half. Five rounds
// take 32 bits down to single ones, and a longer coordinate has the code to itself.
const rounds = 5

pub type Layout {
  pub readonly dimensions: Width,
  pub readonly bits: Width,
  pub readonly key_bits: Width,
  // Where a coordinate's bits are while they're in runs of 1, 2, 4, 8, 16 and 32.
  masks: [u64; rounds + 1],
  // How far a run of 1, 2, 4, 8 or 16 bits moves.
  shifts: [u8; rounds],
} where key_bits == dimensions * bits
  claim every round in 0..rounds + 1 { @masks[round] == run_mask(@dimensions, 1 << round) }
  claim every round in 0..rounds { @shifts[round] == run_shift(@dimensions, 1 << round) }

pub fn Layout.new(dimensions: Width, bits: Width) -> Layout {
  require dimensions * bits <= max_key_bits
  claim result.dimensions == dimensions and result.bits == bits

  var masks = [u64(0); rounds + 1], shifts = [u8(0); rounds]
  for round in 0..rounds + 1 { masks[round] = run_mask(dimensions, 1 << round) }
  for round in 0..rounds { shifts[round] = run_shift(dimensions, 1 << round) }
  Layout { dimensions, bits, key_bits: dimensions * bits, masks, shifts }
}

// Has `run` bits set at the start of every `run * dimensions`.
fn run_mask(dimensions: Width, run: Width) -> u64 {
  var mask = low_bits(run), period = run * dimensions
  while period < max_key_bits {
    mask |= mask <<% period
    period *= 2
  }

  mask
}

// If a second run wouldn't fit in a key, no coordinate has one, and so nothing moves.
fn run_shift(dimensions: Width, run: Width) -> u8 {
  if run * dimensions < max_key_bits { u8(run * (dimensions - 1)) } else { 0 }
}

// The bits of a code that belong to an axis.
pub fn Layout.axis_mask(self, axis: Size) -> u64 {
  require axis < @dimensions

  @masks[0] <<% axis
}

// Returns the bits that a coordinate contributes to a code.
pub fn Layout.spread(self, axis: Size, coordinate: u64) -> u64 {
  require axis < @dimensions

  var word = coordinate
  for round in reverse 0..rounds { word = (word | (word <<% @shifts[round])) & @masks[round] }
  word <<% axis
}

// Returns one coordinate of a code.
pub fn Layout.gather(self, axis: Size, code: u64) -> u64 {
  require axis < @dimensions

  var word = (code >> axis) & @masks[0]
  for round in 0..rounds { word = (word | (word >> @shifts[round])) & @masks[round + 1] }
  word
}
