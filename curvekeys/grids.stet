// Grids: how to make one, and how to read its shape back.

part of curvekeys

// The points that can have keys. An axis of b bits has 2^b coordinates, starting at the origin's.
pub type Grid { pub readonly curve: Curve, pub readonly origin: List<Int>, layout: Layout }
  where origin.size == layout.dimensions
  claim every axis, start in @origin {
    start + (1 << @layout.axis_bits[axis]) - 1 <= Int.max_value()
  }

// A grid whose coordinates run from 0 to 2^bits - 1.
pub fn Grid.unsigned(curve: Curve, dimensions: Int, bits: Int) -> Grid fails Refusal {
  claim succeeds == (is_shape(dimensions, bits) and bits < 64)
  claim if succeeds {
    result.is_of(curve, dimensions, bits) and every start in result.origin { start == 0 }
  }

  claim if fails Refusal(why) {
    why.is_for_shape(dimensions, bits) or (why is :axis_overflows(0) and bits == 64)
  }

  claim never panics

  check_shape(dimensions, bits)
  Grid.starting_at(curve, List.filled(dimensions, 0), bits)
}

// A grid whose coordinates run from -2^(bits - 1) to 2^(bits - 1) - 1.
pub fn Grid.signed(curve: Curve, dimensions: Int, bits: Int) -> Grid fails Refusal {
  claim succeeds == is_shape(dimensions, bits)
  claim if succeeds {
    result.is_of(curve, dimensions, bits)
      and every start in result.origin { start == -(1 << (bits - 1)) }
  }

  claim if fails Refusal(why) { why.is_for_shape(dimensions, bits) }
  claim never panics

  check_shape(dimensions, bits)
  Grid.starting_at(curve, List.filled(dimensions, -1 << (bits - 1)), bits)
}

// A grid whose lowest corner is `origin`, which has a coordinate for each dimension.
pub fn Grid.starting_at(curve: Curve, origin: [Int], bits: Int) -> Grid fails Refusal {
  claim succeeds
    == (is_shape(origin.size, bits)
      and every start in origin { start + (1 << bits) - 1 <= Int.max_value() })
  claim if succeeds {
    result.is_of(curve, origin.size, bits) and result.origin == origin
  }

  claim if fails Refusal(why) {
    why.is_for_shape(origin.size, bits)
      or (why is :axis_overflows(axis)
        and is_shape(origin.size, bits)
        and axis < origin.size
        and origin[axis] + (1 << bits) - 1 > Int.max_value())
  }

  claim never panics

  check_shape(origin.size, bits)
  Grid.of_layout(curve, origin, Layout.new(List<Width>.filled(origin.size, bits)))
}

// A grid whose lowest corner is `origin`, and whose axes each have their own number of bits.
pub fn Grid.with_axis_bits(curve: Curve, origin: [Int], bits: [Int]) -> Grid fails Refusal {
  claim succeeds
    == (are_axis_bits(origin.size, bits)
      and every axis, start in origin { start + (1 << bits[axis]) - 1 <= Int.max_value() })
  claim if succeeds {
    result.curve == curve and result.origin == origin and result.axis_bits() == bits
  }

  claim if fails Refusal(why) {
    why.is_for_axis_bits(origin.size, bits)
      or (why is :axis_overflows(axis)
        and are_axis_bits(origin.size, bits)
        and axis < origin.size
        and origin[axis] + (1 << bits[axis]) - 1 > Int.max_value())
  }

  claim never panics
  claim terminates

  if bits.size != origin.size { fail :wrong_bit_counts(origin.size, bits.size) }
  if bits.is_empty() { fail :no_axes }

  var total = i128(0)
  for axis, count in bits {
    if count < 1 { fail :too_few_bits(axis, count) }
    total += count
  }

  if total > max_key_bits { fail :too_many_bits(total) }
  layout = Layout.new(bits.map(count => Width(count)))
  prove every axis, count in bits { layout.axis_bits[axis] == count }
  Grid.of_layout(curve, origin, layout)
}

fn Grid.of_layout(curve: Curve, origin: [Int], take layout: Layout) -> Grid fails Refusal {
  require origin.size == layout.dimensions

  spec bits = (old layout).axis_bits
  claim succeeds == every axis, start in origin { start + (1 << bits[axis]) - 1 <= Int.max_value() }
  claim if succeeds {
    result.curve == curve and result.origin == origin and identical(result.layout, old layout)
  }

  claim if fails Refusal(why) {
    why is :axis_overflows(axis)
      and axis < origin.size
      and origin[axis] + (1 << bits[axis]) - 1 > Int.max_value()
  }

  claim never panics

  for axis, start in origin {
    if i128(start) + layout.last_offset(axis) > Int.max_value() { fail :axis_overflows(axis) }
  }

  Grid { curve, origin, layout }
}

fn check_shape(dimensions: Int, bits: Int) fails Refusal {
  claim succeeds == is_shape(dimensions, bits)
  claim if succeeds {
    1 <= dimensions <= max_key_bits and 1 <= bits <= max_key_bits
  }

  if dimensions < 1 or bits < 1 or i128(dimensions) * bits > max_key_bits {
    fail :bad_shape(dimensions, bits)
  }
}

pub fn Grid.dimensions(self) -> Size { @layout.dimensions }

// The bits of the widest axis.
pub fn Grid.bits(self) -> Size {
  claim @axis_bits().has(result) and every count in @axis_bits() { count <= result }

  @layout.bits
}

// The bits of each axis. Given these, the curve and the origin, `with_axis_bits` makes this grid
// again.
pub fn Grid.axis_bits(self) -> List<Int> {
  claim result.size == @dimensions() and every axis, count in result { count == @bits_on(axis) }

  @layout.axis_bits.map(count => Int(count))
}

// Every key from 0 to this one belongs to exactly one point.
pub fn Grid.last_key(self) -> u64 {
  claim result == (1 << @axis_bits().sum()) - 1

  low_bits(@layout.key_bits)
}
