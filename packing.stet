// Packs the bits that a mask picks out of a word, and puts them back. Each call takes one step for
// each bit of the mask.

// Returns the word's bits that are in the mask, side by side and in the same order.
pub fn extract(word: u64, mask: u64) -> u64 {
  var packed = u64(0), next = u64(1), rest = mask
  while rest != 0 {
    packed |= if word & lowest_bit(rest) != 0 { next } else { 0 }
    next <<%= 1
    rest &= rest - 1
  }

  packed
}

// Undoes `extract`: moves the lowest bits of `packed` to the mask's places, and drops the others.
pub fn deposit(packed: u64, mask: u64) -> u64 {
  var word = u64(0), next = u64(1), rest = mask
  while rest != 0 {
    word |= if packed & next != 0 { lowest_bit(rest) } else { 0 }
    next <<%= 1
    rest &= rest - 1
  }

  word
}

inline fn lowest_bit(word: u64) -> u64 { word & ~(word -% 1) }
