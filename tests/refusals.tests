import curvekeys { Refusal }

test "each refusal says what was wrong" {
  expect "{Refusal.bad_shape(3, 22)}" == "3 dimensions of 22 bits don't make a key of 1 to 64 bits"
  expect "{Refusal.axis_overflows(1)}" == "axis 1 would end past the largest Int"
  expect "{Refusal.wrong_dimensions(2, 3)}" == "expected 2 coordinates, but found 3"
  expect "{Refusal.point_off_grid(1, -7)}" == "-7 is off the grid on axis 1"
  expect "{Refusal.key_off_grid(256)}" == "no point on the grid has the key 256"
  expect "{Refusal.inside_out(2)}" == "the box's low corner is above its high corner on axis 2"
  expect "{Refusal.bad_limit(-4)}" == "the limit must be at least 1 range, but is -4"
  expect "{Refusal.wrong_bit_counts(2, 3)}" == "expected 2 bit counts, but found 3"
  expect "{Refusal.no_axes}" == "a grid must have at least 1 axis"
  expect "{Refusal.too_few_bits(1, -2)}" == "axis 1 must have at least 1 bit, but has -2"
  expect "{Refusal.too_many_bits(65)}" == "the axes have 65 bits in all, but a key has only 64"
  expect "{Refusal.no_such_axis(-1, 2)}" == "a box of 2 dimensions has no axis -1 to wrap"
  expect "{Refusal.first_above_last(7, 0)}"
    == "the wrapping axis's first coordinate, 7, is above its last, 0"
  expect "{Refusal.corner_off_axis(6, 0, 5)}"
    == "a corner is at 6 on the wrapping axis, which runs from 0 to 5"
}
