test "an axis drops out of the code once its bits are used up" {
  layout = Layout.new([2, 1, 3])
  expect List.filled_by(3, axis => layout.axis_mask(axis)) == [0b0_01_001, 0b0_00_010, 0b1_10_100]
  expect List.filled_by(6, bit => layout.axis_of(bit)) == [0, 1, 2, 0, 2, 2]
  expect layout.spread(2, 0b101) == 0b1_00_100
  expect layout.gather(0, 0b1_11_110) == 0b10
}

test "the widest axis can have the top bit of a word" {
  layout = Layout.new([1, 63])
  expect layout.spread(1, low_bits(63)) == u64.max_value() - 1
  expect layout.gather(1, u64.max_value()) == low_bits(63) and layout.axis_of(63) == 1
}
