// Packs the bits that a mask picks out of a word, and puts them back. Each call takes one step for
// each bit of the mask.

part proofs/packing

// Returns the word's bits that are in the mask, side by side and in the same order.
pub fn extract(word: u64, mask: u64) -> u64 {
  claim result == extracted(word, mask, 64)
  claim never panics
  claim terminates

  var packed = u64(0), next = u64(1), rest = mask
  spec var done: Size = 0
  while rest != 0 {
    invariant done <= 64
      and is_past(mask, done, rest, next)
      and packed == extracted(word, mask, done)
    decreases 64 - done

    proof past_the_next_bit(word, mask, done, rest, next)
    spec done = rest.trailing_zeros() + 1
    packed |= if word & lowest_bit(rest) != 0 { next } else { 0 }
    next <<%= 1
    rest &= rest - 1
  }

  proof nothing_between(word, mask, done, 64)
  packed
}

// Undoes `extract`: moves the lowest bits of `packed` to the mask's places, and drops the others.
pub fn deposit(packed: u64, mask: u64) -> u64 {
  claim result == deposited(packed, mask, 64)
  claim never panics
  claim terminates

  var word = u64(0), next = u64(1), rest = mask
  spec var done: Size = 0
  while rest != 0 {
    invariant done <= 64
      and is_past(mask, done, rest, next)
      and word == deposited(packed, mask, done)
    decreases 64 - done

    proof past_the_next_bit(packed, mask, done, rest, next)
    spec done = rest.trailing_zeros() + 1
    word |= if packed & next != 0 { lowest_bit(rest) } else { 0 }
    next <<%= 1
    rest &= rest - 1
  }

  proof nothing_between(packed, mask, done, 64)
  word
}

inline fn lowest_bit(word: u64) -> u64 { word & ~(word -% 1) }
