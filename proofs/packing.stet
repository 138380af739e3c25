// Where packing puts each bit, and why depositing undoes extracting.

part of packing

import ./bits {
  below, bit_of_below, bit_of_both, bit_of_only, differing_bit, no_bit_above, only, top_bit,
  top_bit_decides, top_is_highest,
}

// How many of the mask's bits are below this one. That's where packing puts it.
pub spec fn ones(mask: u64, bit: Int) -> Int {
  opaque

  decreases max(bit, 0)
  claim 0 <= result <= max(bit, 0)

  if bit <= 0 {
    0
  } else {
    ones(mask, bit - 1) + if has_bit(mask, bit - 1) { 1 } else { 0 }
  }
}

// These go through the lowest `count` bits, whether the mask has them or not.
pub spec fn extracted(word: u64, mask: u64, count: Size) -> u64 {
  opaque

  if count == 0 { return 0 }
  bit = count - 1
  extracted(word, mask, bit)
    | if has_bit(mask, bit) and has_bit(word, bit) { only(ones(mask, bit)) } else { 0 }
}

pub spec fn deposited(packed: u64, mask: u64, count: Size) -> u64 {
  opaque

  if count == 0 { return 0 }
  bit = count - 1
  deposited(packed, mask, bit)
    | if has_bit(mask, bit) and has_bit(packed, ones(mask, bit)) { only(bit) } else { 0 }
}

// The state of either loop when it has done the mask's lowest `done` bits.
spec fn is_past(mask: u64, done: Size, rest: u64, next: u64) -> Bool {
  rest == mask & ~below(done) and next == only(ones(mask, done))
}

proof fn nothing_between(word: u64, mask: u64, from: Size, to: Size) {
  require from <= to <= 64, mask & ~below(from) & below(to) == 0
  decreases to
  claim ones(mask, to) == ones(mask, from)
  claim extracted(word, mask, to) == extracted(word, mask, from)
  claim deposited(word, mask, to) == deposited(word, mask, from)

  if from < to {
    prove not has_bit(mask, to - 1) and mask & ~below(from) & below(to - 1) == 0 by bits
    nothing_between(word, mask, from, to - 1)
  }
}

proof fn lowest_of_the_rest(mask: u64, done: Size, rest: u64, bit: Size) {
  require done <= 64, rest == mask & ~below(done), rest != 0, bit == rest.trailing_zeros()
  claim done <= bit < 64 and has_bit(mask, bit) and rest & below(bit) == 0 by bits
  claim lowest_bit(rest) == only(bit) by bits
  claim rest & (rest -% 1) == mask & ~below(bit + 1) by bits
}

proof fn testing_one_bit(word: u64, bit: Size) {
  require bit < 64
  claim (word & only(bit) != 0) == has_bit(word, bit) by bits
  claim only(bit) <<% 1 == only(bit + 1) by bits
}

proof fn past_the_next_bit(word: u64, mask: u64, done: Size, rest: u64, next: u64) {
  require done <= 64, is_past(mask, done, rest, next), rest != 0

  spec after = rest.trailing_zeros() + 1
  claim done < after <= 64 and is_past(mask, after, rest & (rest -% 1), next <<% 1)
  claim extracted(word, mask, after)
    == extracted(word, mask, done) | if word & lowest_bit(rest) != 0 { next } else { 0 }
  claim deposited(word, mask, after)
    == deposited(word, mask, done) | if word & next != 0 { lowest_bit(rest) } else { 0 }

  bit = rest.trailing_zeros()
  lowest_of_the_rest(mask, done, rest, bit)
  nothing_between(word, mask, done, bit)
  testing_one_bit(word, bit)
  testing_one_bit(word, ones(mask, bit))
}

pub proof fn ones_grow(mask: u64, low: Size, high: Size) {
  decreases high
  claim if low <= high { ones(mask, low) <= ones(mask, high) }
  claim if low < high and has_bit(mask, low) { ones(mask, low) < ones(mask, high) }

  if low < high { ones_grow(mask, low, high - 1) }
}

// The bit of the mask, below `end`, that's packed into this place.
pub spec fn nth_one(mask: u64, place: Size, end: Size) -> Size {
  opaque

  require place < ones(mask, end)
  decreases end
  claim result < end and has_bit(mask, result) and ones(mask, result) == place

  if place < ones(mask, end - 1) { nth_one(mask, place, end - 1) } else { end - 1 }
}

proof fn bit_of_deposited(packed: u64, mask: u64, count: Size, bit: Size) {
  require count <= 64, bit < 64
  decreases count
  claim has_bit(deposited(packed, mask, count), bit)
    == (bit < count and has_bit(mask, bit) and has_bit(packed, ones(mask, bit)))

  if count > 0 {
    bit_of_deposited(packed, mask, count - 1, bit)
    bit_of_both(deposited(packed, mask, count - 1), only(count - 1), bit)
    bit_of_only(count - 1, bit)
  }
}

pub proof fn bit_of_deposit(packed: u64, mask: u64, bit: Size) {
  require bit < 64
  claim has_bit(deposit(packed, mask), bit)
    == (has_bit(mask, bit) and has_bit(packed, ones(mask, bit)))

  bit_of_deposited(packed, mask, 64, bit)
}

proof fn bit_of_extracted(word: u64, mask: u64, count: Size, place: Size) {
  require count <= 64, place < 64
  decreases count
  claim has_bit(extracted(word, mask, count), place)
    == (place < ones(mask, count) and has_bit(word, nth_one(mask, place, count)))

  if count > 0 {
    bit_of_extracted(word, mask, count - 1, place)
    bit_of_both(extracted(word, mask, count - 1), only(ones(mask, count - 1)), place)
    bit_of_only(ones(mask, count - 1), place)
  }
}

pub proof fn place_of_extract(word: u64, mask: u64, place: Size) {
  require place < 64
  claim has_bit(extract(word, mask), place)
    == (place < ones(mask, 64) and has_bit(word, nth_one(mask, place, 64)))

  bit_of_extracted(word, mask, 64, place)
}

pub proof fn bit_of_extract(word: u64, mask: u64, bit: Size) {
  require has_bit(mask, bit)
  claim ones(mask, bit) < ones(mask, 64)
  claim has_bit(extract(word, mask), ones(mask, bit)) == has_bit(word, bit)

  found = nth_one(mask, ones(mask, bit), 64)
  place_of_extract(word, mask, ones(mask, bit))
  ones_grow(mask, bit, found)
  ones_grow(mask, found, bit)
}

pub proof fn deposit_undoes_extract(word: u64, mask: u64) {
  claim deposit(extract(word, mask), mask) == word & mask

  back = deposit(extract(word, mask), mask)
  if back != word & mask {
    bit = differing_bit(back, word & mask)
    bit_of_deposit(extract(word, mask), mask, bit)
    bit_of_both(word, mask, bit)
    if has_bit(mask, bit) { bit_of_extract(word, mask, bit) }
  }
}

// A word has some packed bits in the mask's places just when extracting gives those.
pub proof fn both_ways(word: u64, mask: u64, packed: u64) {
  spec kept = packed & below(ones(mask, 64))
  claim (word & mask == deposit(packed, mask)) == (extract(word, mask) == kept)

  if word & mask != deposit(packed, mask) {
    one_bit_both_ways(word, mask, packed, differing_bit(word & mask, deposit(packed, mask)))
  } else if extract(word, mask) != kept {
    place = differing_bit(extract(word, mask), kept)
    place_of_extract(word, mask, place)
    bit_of_both(packed, below(ones(mask, 64)), place)
    bit_of_below(ones(mask, 64), place)
    one_bit_both_ways(word, mask, packed, nth_one(mask, place, 64))
  }
}

proof fn one_bit_both_ways(word: u64, mask: u64, packed: u64, bit: Size) {
  require bit < 64

  spec place = ones(mask, bit)
  claim (has_bit(word & mask, bit) != has_bit(deposit(packed, mask), bit))
    == (has_bit(mask, bit)
      and has_bit(extract(word, mask), place) != has_bit(packed & below(ones(mask, 64)), place))

  bit_of_deposit(packed, mask, bit)
  bit_of_below(ones(mask, 64), place)
  if has_bit(mask, bit) { bit_of_extract(word, mask, bit) }
}

pub proof fn extract_fits(word: u64, mask: u64) {
  claim extract(word, mask) <= below(ones(mask, 64))

  packed = extract(word, mask)
  if packed != 0 {
    place_of_extract(word, mask, top_bit(packed))
    bits.top_bit_fits(packed, ones(mask, 64))
  }
}

pub proof fn deposit_fits(packed: u64, mask: u64) {
  claim deposit(packed, mask) & mask == deposit(packed, mask)

  word = deposit(packed, mask)
  if word & mask != word {
    bit = differing_bit(word & mask, word)
    bit_of_deposit(packed, mask, bit)
  }
}

// Two words stay in order if the mask has the bit in which they part.
pub proof fn extract_keeps_order(a: u64, b: u64, mask: u64) {
  require a < b, has_bit(mask, differing_bit(a, b))
  claim extract(a, mask) < extract(b, mask)

  (bit, packed_a, packed_b) = (differing_bit(a, b), extract(a, mask), extract(b, mask))
  bit_of_extract(a, mask, bit)
  bit_of_extract(b, mask, bit)
  if packed_b < packed_a {
    place = differing_bit(packed_b, packed_a)
    top_bit_decides(packed_b, packed_a, ones(mask, bit))
    place_of_extract(a, mask, place)
    place_of_extract(b, mask, place)
    source = nth_one(mask, place, 64)
    top_bit_decides(a, b, source)
    ones_grow(mask, source, bit)
  }
}

// Two stretches with the same bits have the same number of ones.
pub proof fn same_bits_same_ones(a: u64, a_start: Size, b: u64, b_start: Size, count: Size) {
  require every bit in 0..count { has_bit(a, a_start + bit) == has_bit(b, b_start + bit) }
  decreases count
  claim ones(a, a_start + count) - ones(a, a_start) == ones(b, b_start + count) - ones(b, b_start)

  if count > 0 {
    bit = count - 1
    same_bits_same_ones(a, a_start, b, b_start, bit)
  }
}

pub proof fn no_bits_no_ones(mask: u64, from: Size, to: Size) {
  require from <= to, every bit in from..to { not has_bit(mask, bit) }
  decreases to
  claim ones(mask, to) == ones(mask, from)

  if from < to { no_bits_no_ones(mask, from, to - 1) }
}

pub proof fn no_ones_above(mask: u64, count: Size) {
  require count <= 64, mask <= below(count)
  claim ones(mask, 64) == ones(mask, count)

  prove every bit in count..64 { not has_bit(mask, bit) }
}

pub proof fn ones_of_below(count: Size, bit: Size) {
  require count <= 64, bit <= 64
  decreases bit
  claim ones(below(count), bit) == min(count, bit)

  if bit > 0 { ones_of_below(count, bit - 1) }
}

// A mask of the lowest bits moves nothing.
pub proof fn low_mask_moves_nothing(word: u64, count: Size) {
  require count <= 64
  claim deposit(word, below(count)) == word & below(count)
  claim extract(word, below(count)) == word & below(count)

  mask = below(count)
  if deposit(word, mask) != word & mask {
    bit = differing_bit(deposit(word, mask), word & mask)
    bit_of_deposit(word, mask, bit)
    bit_of_both(word, mask, bit)
    bit_of_below(count, bit)
    ones_of_below(count, bit)
  }

  both_ways(word, mask, word)
}
