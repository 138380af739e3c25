// The terms that the claims of the public calls are written in. They're for proofs alone, and stay
// separate from the code that they check.

part of curvekeys

pub spec fn is_shape(dimensions: Int, bits: Int) -> Bool {
  dimensions >= 1 and bits >= 1 and dimensions * bits <= 64
}

// The shape is a bad one, and the refusal names it.
pub spec fn Refusal.is_for_shape(self, dimensions: Int, bits: Int) -> Bool {
  not is_shape(dimensions, bits) and self is :bad_shape(d, b) and d == dimensions and b == bits
}

pub spec fn are_axis_bits(dimensions: Int, bits: [Int]) -> Bool {
  bits.size == dimensions
    and dimensions >= 1
    and bits.sum() <= 64
    and every count in bits { count >= 1 }
}

// The refusal names something that's wrong with the bits.
pub spec fn Refusal.is_for_axis_bits(self, dimensions: Int, bits: [Int]) -> Bool {
  match self {
    :wrong_bit_counts(e, f) => e == dimensions and f == bits.size and e != f
    :no_axes => dimensions == 0
    :too_few_bits(axis, count) => bits.get(axis) == count and count < 1
    :too_many_bits(total) => total == bits.sum() and total > 64
    else => false
  }
}

// The sizes differ, and the refusal names them.
pub spec fn Refusal.is_for_size(self, expected: Int, found: Int) -> Bool {
  expected != found and self is :wrong_dimensions(e, f) and e == expected and f == found
}

// Whether the box has a coordinate on an axis.
pub spec fn Bounds.spans(self, axis: Size, coordinate: Int) -> Bool {
  require axis < @low.size

  if @wrap is some(wrap) and wrap.axis == axis {
    @low[axis] <= coordinate <= wrap.last or wrap.first <= coordinate <= @high[axis]
  } else {
    @low[axis] <= coordinate <= @high[axis]
  }
}

pub spec fn Bounds.contains(self, point: [Int]) -> Bool {
  point.size == @low.size and every axis in 0..point.size { @spans(axis, point[axis]) }
}

pub spec fn Grid.is_of(self, curve: Curve, dimensions: Int, bits: Int) -> Bool {
  @curve == curve and @dimensions() == dimensions and @bits() == bits and @has_equal_bits()
}

pub spec fn Grid.bits_on(self, axis: Size) -> Size {
  require axis < @dimensions()

  @layout.axis_bits[axis]
}

pub spec fn Grid.has_equal_bits(self) -> Bool {
  every axis in 0..@dimensions() { @bits_on(axis) == @bits() }
}

// Whether a point is on the grid.
pub spec fn Grid.fits(self, point: [Int]) -> Bool {
  point.size == @origin.size
    and every axis, start in @origin { start <= point[axis] < start + (1 << @bits_on(axis)) }
}

// Whether the curve is at this point when it reaches this key.
pub spec fn Grid.is_key_of(self, key: u64, point: [Int]) -> Bool {
  point.size == @origin.size and @has_axes(@curve.plain_code(@layout, key), point, point.size)
}

// Whether a code has the point's first `count` coordinates, and nothing else.
spec fn Grid.has_axes(self, code: u64, point: [Int], count: Size) -> Bool {
  require count <= point.size, point.size == @origin.size

  code <= @last_key() and every axis in 0..point.size {
    offset = if axis < count { point[axis] - @origin[axis] } else { 0 }
    0 <= offset <= @layout.last_offset(axis)
      and code & @layout.axis_mask(axis)
        == if axis < count { @layout.spread(axis, u64(offset)) } else { 0 }
  }
}

// Whether a code is that of a point on the grid and in the box.
spec fn Grid.is_in_box(self, code: u64, bounds: Bounds) -> Bool {
  bounds.low.size == @origin.size
    and code <= @last_key()
    and every axis, start in @origin { bounds.spans(axis, start + @layout.gather(axis, code)) }
}

// Whether a key is that of a point on the grid and in the box.
pub spec fn Grid.is_inside(self, bounds: Bounds, key: Int) -> Bool {
  0 <= key <= @last_key() and @is_in_box(@curve.plain_code(@layout, u64(key)), bounds)
}

// How many ranges it takes to have the box's keys and no others: one for each unbroken run.
pub spec fn Grid.exact_count(self, bounds: Bounds) -> Int {
  range_list(0, 1 << 64).count(key => @is_inside(bounds, key) and not @is_inside(bounds, key + 1))
}
