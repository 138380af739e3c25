test "on a thin grid, the keys skip the points that only the cube has" {
  // The 4 x 4 cube's curve takes the left half of the two lowest rows first, and the right half
  // last.
  layout = Layout.new([2, 1])
  order = [(0, 0), (1, 0), (1, 1), (0, 1), (3, 1), (2, 1), (2, 0), (3, 0)]
  for key, (x, y) in order {
    code = layout.spread(0, u64(x)) | layout.spread(1, u64(y))
    expect key_of(layout, code) == key and code_of(layout, u64(key)) == code
  }
}
