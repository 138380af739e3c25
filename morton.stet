// Morton codes: a point's coordinates, with their bits interleaved in one word.
//
// A code is a row of digits, one for each level. A digit has that level's bit of each coordinate,
// with the first axis lowest. An axis drops out once its bits are used up, so the digits above the
// narrowest axis are short. A cube, whose axes all have the same bits, has only full digits.

part proofs/places, proofs/morton, proofs/digits, proofs/morton_order

import ./packing { deposit, extract, ones }

pub const max_key_bits = 64

// A number of dimensions, or of bits in a coordinate or a key.
pub type Width = Int where 1 <= it <= max_key_bits

// A word whose lowest `count` bits are set.
pub fn low_bits(count: Width) -> u64 {
  claim result == (1 << count) - 1

  u64.max_value() >> (max_key_bits - count)
}

// A coordinate is spread out in rounds, each of which cuts its runs of bits in half. Five rounds
// take 32 bits down to single ones, and a longer coordinate has the code to itself.
const rounds = 5

// The limit keeps guards out of `spread` and `gather`.
type Shift = u8 where it < max_key_bits

// One level of a code. It starts at the bit `shift`, and has a bit for each axis in the set `axes`.
pub data Digit { axes: u64, shift: Size } where shift < max_key_bits

// Which child of its cell a point is in. That has a bit for every axis, which is 0 if the digit
// leaves the axis out.
pub inline fn Digit.child_of(self, code: u64) -> u64 { deposit(code >> @shift, @axes) }

pub type Layout {
  pub readonly axis_bits: List<Width>,
  pub readonly dimensions: Width,
  // The bits of the narrowest axis, of the widest, and of all of them.
  pub readonly full_levels: Width,
  pub readonly bits: Width,
  pub readonly key_bits: Width,
  // In a cube, where a coordinate's bits are while they're in runs of 1, 2, 4, 8, 16 and 32.
  masks: [u64; rounds + 1],
  // In a cube, how far a run of 1, 2, 4, 8 or 16 bits moves.
  shifts: [Shift; rounds],
  // Where each axis's bits are, and each level's. A cube's are evenly spaced, so it leaves these
  // empty.
  axis_masks: List<u64>,
  digits: List<Digit>,
}
  where axis_bits.size == dimensions
    and (full_levels == bits or (axis_masks.size == dimensions and digits.size == bits))
  claim every round in 0..rounds + 1 { @masks[round] == run_mask(@dimensions, 1 << round) }
  claim every round in 0..rounds { @shifts[round] == run_shift(@dimensions, 1 << round) }
  claim @axis_bits.has(@full_levels) and @axis_bits.has(@bits)
  claim every count in @axis_bits { @full_levels <= count <= @bits }
  claim @full_levels <= @bits and @key_bits == @axis_bits.sum()
  claim if @full_levels == @bits {
    @key_bits == @dimensions * @bits and @axis_masks.is_empty() and @digits.is_empty()
  }
  claim if @full_levels != @bits {
    every axis, mask in @axis_masks { mask == places_of(@axis_bits, axis, @axis_bits[axis]) }
  }
  claim every level, digit in @digits {
    digit.axes == axes_with(@axis_bits, level, @dimensions)
      and digit.shift == bits_before(@axis_bits, 0, level, @dimensions)
  }

pub fn Layout.new(take axis_bits: List<Width>) -> Layout {
  proved require axis_bits.size >= 1 and axis_bits.sum() <= max_key_bits
  claim result.axis_bits == old axis_bits
  claim never panics

  (dimensions, key_bits) = (axis_bits.size, axis_bits.sum())
  full_levels = axis_bits.min() else never
  bits = axis_bits.max() else never

  var masks = [u64(0); rounds + 1], shifts: [Shift; rounds] = [0; rounds]
  for round in 0..rounds + 1 { masks[round] = run_mask(dimensions, 1 << round) }
  for round in 0..rounds { shifts[round] = run_shift(dimensions, 1 << round) }

  var axis_masks = List<u64>(), digits = List<Digit>()
  if full_levels != bits {
    axis_masks = List.filled_by(dimensions, axis => mask_for(axis_bits, axis))
    digits = List.filled_by(bits, level => digit_for(axis_bits, level))
  }

  proof sum_of_widths(axis_bits, bits)
  Layout { axis_bits, dimensions, full_levels, bits, key_bits, masks, shifts, axis_masks, digits }
}

pub inline fn Layout.is_cube(self) -> Bool { @full_levels == @bits }

// The largest coordinate that an axis has room for.
pub fn Layout.last_offset(self, axis: Size) -> u64 {
  require axis < @dimensions

  low_bits(if @is_cube() { @bits } else { @axis_bits[axis] })
}

// Where a coordinate's bit goes in a code: above all the lower levels, and above the earlier axes
// at its own level.
fn place_for(axis_bits: [Width], axis: Size, level: Size) -> Int {
  require axis_bits.size <= max_key_bits, level < max_key_bits
  claim result == bits_before(axis_bits, axis, level, axis_bits.size)

  var place = 0
  for other, bits in axis_bits {
    place += min(bits, if other < axis { level + 1 } else { level })
  }

  place
}

fn mask_for(axis_bits: [Width], axis: Size) -> u64 {
  require axis < axis_bits.size <= max_key_bits
  proved require axis_bits.sum() <= max_key_bits
  claim result == places_of(axis_bits, axis, axis_bits[axis])
  claim never panics

  var mask = u64(0)
  for level in 0..axis_bits[axis] {
    invariant mask == places_of(axis_bits, axis, level)

    mask |= u64(1) << place_for(axis_bits, axis, level)
  }

  mask
}

fn digit_for(axis_bits: [Width], level: Size) -> Digit {
  require axis_bits.size <= max_key_bits, level < max_key_bits
  proved require axis_bits.sum() <= max_key_bits and any bits in axis_bits { level < bits }
  claim result.axes == axes_with(axis_bits, level, axis_bits.size)
  claim result.shift == bits_before(axis_bits, 0, level, axis_bits.size)
  claim never panics

  var axes = u64(0)
  for axis, bits in axis_bits {
    invariant axes == axes_with(axis_bits, level, axis)

    if level < bits { axes |= u64(1) << axis }
  }

  proof if axis_bits.find_where(bits => level < bits) is some(axis) {
    used_place_fits(axis_bits, axis, level)
  }

  Digit { axes, shift: place_for(axis_bits, 0, level) }
}

// Has `run` bits set at the start of every `run * dimensions`.
fn run_mask(dimensions: Width, run: Width) -> u64 {
  var mask = low_bits(run), period = run * dimensions
  while period < max_key_bits {
    mask |= mask <<% period
    period *= 2
  }

  mask
}

// If a second run wouldn't fit in a key, no coordinate has one, and so nothing moves.
fn run_shift(dimensions: Width, run: Width) -> Shift {
  if run * dimensions < max_key_bits { u8(run * (dimensions - 1)) } else { 0 }
}

// The bits of a code that belong to an axis.
pub fn Layout.axis_mask(self, axis: Size) -> u64 {
  require axis < @dimensions

  if @is_cube() { @masks[0] <<% axis } else { @axis_masks[axis] }
}

// The same, for proofs alone. A `proved require` mustn't call `axis_mask` or `is_cube`, which are
// code (see evidence.stet).
pub spec fn Layout.spec_axis_mask(self, axis: Size) -> u64 {
  require axis < @dimensions

  if @full_levels == @bits { @masks[0] <<% axis } else { @axis_masks[axis] }
}

// The axis that a bit of a code belongs to.
pub fn Layout.axis_of(self, bit: Size) -> Size {
  proved require bit < @key_bits
  claim result == @axis_at(bit)
  claim never panics

  proof if @is_cube() { places_in_a_cube(self, bit) }
  prove every axis in 0..@dimensions {
    has_bit(@axis_mask(axis), bit) == (axis == @axis_at(bit))
  } by {
    mask_has_bit(self, axis, bit)
  }

  proof mask_has_bit(self, @axis_at(bit), bit)
  if @is_cube() { return bit % @dimensions }
  @axis_masks.find_where(mask => (mask >> bit) & 1 == 1) else never
}

// The digit at a level that some axes don't reach.
pub inline fn Layout.short_digit(self, level: Size) -> Digit {
  require @full_levels <= level < @bits

  @digits[level]
}

// Returns the bits that a coordinate contributes to a code.
pub fn Layout.spread(self, axis: Size, coordinate: u64) -> u64 {
  require axis < @dimensions

  if not @is_cube() { return deposit(coordinate, @axis_masks[axis]) }
  var word = coordinate
  for round in reverse 0..rounds { word = (word | (word <<% @shifts[round])) & @masks[round] }
  word <<% axis
}

// Returns one coordinate of a code.
pub fn Layout.gather(self, axis: Size, code: u64) -> u64 {
  require axis < @dimensions

  if not @is_cube() { return extract(code, @axis_masks[axis]) }
  var word = (code >> axis) & @masks[0]
  for round in 0..rounds { word = (word | (word >> @shifts[round])) & @masks[round + 1] }
  word
}
