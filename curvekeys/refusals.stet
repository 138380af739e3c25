// Why a call was refused, and how that reads.

part of curvekeys

// Why a call was refused. Axes are numbered from 0.
pub type Refusal =
  | bad_shape(dimensions: Int, bits: Int)
  | axis_overflows(axis: Size)
  | wrong_dimensions(expected: Size, found: Size)
  | point_off_grid(axis: Size, coordinate: Int)
  | key_off_grid(key: u64)
  | inside_out(axis: Size)
  | bad_limit(limit: Int)
  | wrong_bit_counts(expected: Size, found: Size)
  | no_axes
  | too_few_bits(axis: Size, bits: Int)
  | too_many_bits(total: i128)
  | no_such_axis(axis: Int, dimensions: Size)
  | first_above_last(first: Int, last: Int)
  | corner_off_axis(coordinate: Int, first: Int, last: Int)

Refusal is Shown {
  fn text(self) -> Text {
    match self {
      :bad_shape(dimensions, bits) =>
        "{dimensions} dimensions of {bits} bits don't make a key of 1 to {max_key_bits} bits"
      :axis_overflows(axis) => "axis {axis} would end past the largest Int"
      :wrong_dimensions(expected, found) => "expected {expected} coordinates, but found {found}"
      :point_off_grid(axis, coordinate) => "{coordinate} is off the grid on axis {axis}"
      :key_off_grid(key) => "no point on the grid has the key {key}"
      :inside_out(axis) => "the box's low corner is above its high corner on axis {axis}"
      :bad_limit(limit) => "the limit must be at least 1 range, but is {limit}"
      :wrong_bit_counts(expected, found) => "expected {expected} bit counts, but found {found}"
      :no_axes => "a grid must have at least 1 axis"
      :too_few_bits(axis, bits) => "axis {axis} must have at least 1 bit, but has {bits}"
      :too_many_bits(total) =>
        "the axes have {total} bits in all, but a key has only {max_key_bits}"
      :no_such_axis(axis, dimensions) =>
        "a box of {dimensions} dimensions has no axis {axis} to wrap"
      :first_above_last(first, last) =>
        "the wrapping axis's first coordinate, {first}, is above its last, {last}"
      :corner_off_axis(coordinate, first, last) =>
        "a corner is at {coordinate} on the wrapping axis, which runs from {first} to {last}"
    }
  }
}
