test "packing, worked by hand" {
  expect extract(0b1001_0110, mask: 0b1100_0101) == 0b10_10
  expect deposit(0b111_10_10, mask: 0b1100_0101) == 0b1000_0100
}

test "an empty mask picks nothing, and a full one picks everything" (word: u64) {
  expect extract(word, 0) == 0 and deposit(word, 0) == 0
  expect extract(word, u64.max_value()) == word and deposit(word, u64.max_value()) == word
}

test "depositing puts back the bits that were extracted" (word: u64, mask: u64) {
  expect deposit(extract(word, mask), mask) == word & mask
  expect extract(word, mask).bit_width() <= mask.count_ones()
}
