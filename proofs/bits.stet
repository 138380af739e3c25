// Facts about single bits. To show that two words are equal or in order, the other proofs look at
// the highest bit in which they differ.

pub spec fn top_bit(word: u64) -> Int {
  require word != 0
  claim 0 <= result < 64 and has_bit(word, result)

  word.bit_width() - 1
}

pub spec fn differing_bit(a: u64, b: u64) -> Int {
  require a != b
  claim 0 <= result < 64 and has_bit(a, result) != has_bit(b, result)

  top_bit(a ^ b)
}

// A mask of the lowest `count` bits, where that may be none or all of them. A `proved require`
// reaches this, so it doesn't call `low_bits` or `u64.max_value` (see evidence.stet).
pub spec fn below(count: Int) -> u64 {
  if count <= 0 { 0 } else if count >= 64 { ~u64(0) } else { ~u64(0) >> (64 - count) }
}

pub proof fn bit_of_both(a: u64, b: u64, bit: Size) {
  require bit < 64
  claim has_bit(a & b, bit) == (has_bit(a, bit) and has_bit(b, bit))
  claim has_bit(a & ~b, bit) == (has_bit(a, bit) and not has_bit(b, bit))
  claim has_bit(a | b, bit) == (has_bit(a, bit) or has_bit(b, bit))
  claim has_bit(a ^ b, bit) == (has_bit(a, bit) != has_bit(b, bit))
}

pub proof fn no_bit_above(word: u64, count: Size, bit: Size) {
  require word <= below(count), count <= bit < 64
  claim not has_bit(word, bit)
}

// The highest bit in which two numbers differ says which is greater.
pub proof fn top_bit_decides(a: u64, b: u64, bit: Size) {
  require a < b, bit < 64
  claim has_bit(b, top_bit(a ^ b)) and not has_bit(a, top_bit(a ^ b))
  claim if bit > top_bit(a ^ b) { has_bit(a, bit) == has_bit(b, bit) }
}

pub proof fn or_fits(a: u64, b: u64, count: Size) {
  require a <= below(count), b <= below(count), count <= 64
  claim a | b <= below(count)
}

pub proof fn bit_of_shift(word: u64, count: Size, bit: Size) {
  require count < 64, bit < 64
  claim has_bit(word >> count, bit) == has_bit(word, bit + count)
  claim has_bit(word <<% count, bit) == has_bit(word, bit - count)
}

pub proof fn bit_of_below(count: Size, bit: Size) {
  require count <= 64, bit < 64
  claim has_bit(below(count), bit) == (bit < count)
}

pub proof fn fitting_is_masking(word: u64, count: Size) {
  require count <= 64
  claim (word <= below(count)) == (word & below(count) == word) by bits
  claim (word <= below(count)) == (word & ~below(count) == 0) by bits
}

pub proof fn top_is_highest(a: u64, b: u64, bit: Size) {
  require bit < 64, has_bit(a, bit) != has_bit(b, bit)
  claim a != b and bit <= top_bit(a ^ b)
}

// Two words are the same in every bit that's higher than this one.
pub spec fn agree_above(a: u64, b: u64, bit: Int) -> Bool {
  a & ~below(bit + 1) == b & ~below(bit + 1)
}

pub proof fn agreeing_bit(a: u64, b: u64, bit: Size, other: Size) {
  require bit < 128, other <= 64, agree_above(a, b, bit)
  claim other <= bit or has_bit(a, other) == has_bit(b, other) by bits
}

pub proof fn still_agree_above(a: u64, b: u64, bit: Size, higher: Size) {
  require bit <= higher < 128, agree_above(a, b, bit)
  claim agree_above(a, b, higher) by bits
}

// The words that agree above a bit make a block. This word starts the upper half of its block.
pub spec fn is_middle(word: u64, bit: Int) -> Bool { has_bit(word, bit) and word & below(bit) == 0 }

pub proof fn around_the_middle(middle: u64, bit: Size, other: Size) {
  require bit < 64, other <= 64, is_middle(middle, bit)
  claim middle > 0 and agree_above(middle -% 1, middle, bit) by bits
  claim if other <= bit { has_bit(middle, other) == (other == bit) } by bits
  claim has_bit(middle -% 1, other) == (has_bit(middle, other) != (other <= bit)) by bits
}

// The word that has just this bit, or 0 if a word has no such bit.
pub spec fn only(bit: Int) -> u64 {
  if 0 <= bit < 64 { u64(1) <<% bit } else { 0 }
}

pub proof fn bit_of_only(bit: Int, other: Int) {
  claim has_bit(only(bit), other) == (0 <= bit < 64 and other == bit)
}

pub proof fn top_bit_fits(word: u64, count: Size) {
  require word != 0, count <= 64
  claim (word <= below(count)) == (top_bit(word) < count) by bits
}

pub proof fn differing_bit_fits(a: u64, b: u64, count: Size) {
  require a != b, max(a, b) <= below(count), count <= 64
  claim differing_bit(a, b) < count by bits
}

pub proof fn subset_is_no_greater(word: u64, mask: u64) {
  claim (word & mask == word) == (word & ~mask == 0) by bits
  claim if word & mask == word { word <= mask } by bits
}

pub proof fn agree_above_the_difference(a: u64, b: u64, count: Size) {
  require (a ^ b).bit_width() <= count <= 64
  claim a & ~below(count) == b & ~below(count) by bits
}
