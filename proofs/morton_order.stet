// The order in which a cube's Morton curve visits its points, and why a grid's keys keep it.
//
// That order is defined on coordinates, with no codes or keys, so the cube can be of any size.

part of morton

// Which child of its cell a point is in at this level, going by its first `axes` axes.
pub spec fn child_in_cube(point: [u64], level: Size, axes: Size) -> u64 {
  opaque

  require axes <= point.size

  if axes == 0 { return 0 }
  child_in_cube(point, level, axes - 1)
    | if has_bit(point[axes - 1], level) { only(axes - 1) } else { 0 }
}

// Whether the Morton curve visits `a` before `b`. It takes a cell's children in their own order.
pub spec fn is_earlier(dimensions: Width, levels: Size, a: [u64], b: [u64]) -> Bool {
  require a.size == dimensions, b.size == dimensions

  if levels == 0 { return false }
  level = levels - 1
  (child_a, child_b) = (child_in_cube(a, level, dimensions), child_in_cube(b, level, dimensions))
  if child_a != child_b { return child_a < child_b }
  is_earlier(dimensions, level, a, b)
}

pub spec fn is_code_of(layout: Layout, code: u64, point: [u64]) -> Bool {
  code <= low_bits(layout.key_bits)
    and point.size == layout.dimensions
    and every axis, coordinate in point { coordinate_of(layout, axis, code) == coordinate }
}

proof fn bit_of_child_in_cube(point: [u64], level: Size, axes: Size, axis: Size) {
  require axes <= point.size, axis < 64
  decreases axes
  claim has_bit(child_in_cube(point, level, axes), axis)
    == (axis < axes and has_bit(point[axis], level))

  if axes > 0 {
    bit_of_child_in_cube(point, level, axes - 1, axis)
    bit_of_both(child_in_cube(point, level, axes - 1), only(axes - 1), axis)
    bits.bit_of_only(axes - 1, axis)
  }
}

pub proof fn child_is_the_cubes(layout: Layout, code: u64, point: [u64], level: Size) {
  require is_code_of(layout, code, point), level < layout.bits

  spec on_grid = layout.digit(level).child_of(code)
  spec in_cube = child_in_cube(point, level, layout.dimensions)
  claim on_grid == in_cube

  if on_grid != in_cube {
    axis = differing_bit(on_grid, in_cube)
    child_has_bit(layout, code, level, axis)
    if axis < layout.dimensions { bit_of_coordinate(layout, code, level, axis) }
    bit_of_child_in_cube(point, level, layout.dimensions, axis)
  }
}

proof fn codes_sort_in_a_cell(
  layout: Layout,
  code_a: u64,
  code_b: u64,
  a: [u64],
  b: [u64],
  levels: Size,
) {
  require is_code_of(layout, code_a, a), is_code_of(layout, code_b, b), levels <= layout.bits
  require above(layout, code_a, levels) == above(layout, code_b, levels)
  decreases levels
  claim (code_a < code_b) == is_earlier(layout.dimensions, levels, a, b)

  if levels == 0 {
    above_the_ends(layout, code_a)
    above_the_ends(layout, code_b)
  } else {
    level = levels - 1
    child_is_the_cubes(layout, code_a, a, level)
    digit = layout.digit(level)
    if digit.child_of(code_a) < digit.child_of(code_b) {
      children_order_codes(layout, code_a, code_b, level)
    } else if digit.child_of(code_b) < digit.child_of(code_a) {
      children_order_codes(layout, code_b, code_a, level)
    } else {
      same_digit_same_child(layout, code_a, code_b, level)
      agree_one_level_more(layout, code_a, code_b, level)
      codes_sort_in_a_cell(layout, code_a, code_b, a, b, level)
    }
  }
}

proof fn children_order_codes(layout: Layout, a: u64, b: u64, level: Size) {
  require level < layout.bits, above(layout, a, level + 1) == above(layout, b, level + 1)

  spec digit = layout.digit(level)

  require digit.child_of(a) < digit.child_of(b)

  claim a < b

  axis = differing_bit(digit.child_of(a), digit.child_of(b))
  packing.bit_of_deposit(a >> digit.shift, digit.axes, axis)
  packing.bit_of_deposit(b >> digit.shift, digit.axes, axis)
  packing.extract_keeps_order(digit.child_of(a), digit.child_of(b), digit.axes)
  packing.deposit_fits(a >> digit.shift, digit.axes)
  packing.deposit_fits(b >> digit.shift, digit.axes)
  packing.both_ways(digit.child_of(a), digit.axes, a >> digit.shift)
  packing.both_ways(digit.child_of(b), digit.axes, b >> digit.shift)
  first_digit_orders_words(layout, a, b, level)
}

pub proof fn codes_sort_as_the_cube(layout: Layout, code_a: u64, code_b: u64, a: [u64], b: [u64]) {
  require is_code_of(layout, code_a, a), is_code_of(layout, code_b, b)
  claim (code_a < code_b) == is_earlier(layout.dimensions, layout.bits, a, b)

  above_the_ends(layout, code_a)
  above_the_ends(layout, code_b)
  codes_sort_in_a_cell(layout, code_a, code_b, a, b, layout.bits)
}
