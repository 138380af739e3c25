// Query boxes: how to make one, and whether it has a point.

part of curvekeys

// An axis on which the coordinate `last` is followed by `first`.
pub data Wrap { axis: Size, first: Int, last: Int }

// A query box: the points from the corner `low` to the corner `high`, including both. It has a
// `wrap` only if it goes round the end of an axis to get there.
pub type Bounds {
  pub readonly low: List<Int>,
  pub readonly high: List<Int>,
  pub readonly wrap: Wrap?,
} where low.size == high.size and if wrap is some(round) { round.axis < low.size } else { true }
  claim if @wrap is some(wrap) {
    wrap.first <= @high[wrap.axis] < @low[wrap.axis] <= wrap.last
  }

// A box that's inside out is refused rather than empty, since it's more likely a mistake, such as a
// viewport that crosses the date line. Make that with `Bounds.wrapping`.
pub fn Bounds.new(low: [Int], high: [Int]) -> Bounds fails Refusal {
  claim succeeds
    == (low.size == high.size and every axis in 0..low.size { low[axis] <= high[axis] })
  claim if succeeds {
    result.low == low and result.high == high and result.wrap is none
  }

  claim if fails Refusal(why) {
    why.is_for_size(low.size, high.size)
      or (why is :inside_out(axis) and axis < min(low.size, high.size) and low[axis] > high[axis])
  }

  claim never panics

  if high.size != low.size { fail :wrong_dimensions(low.size, high.size) }
  for axis in 0..low.size {
    if low[axis] > high[axis] { fail :inside_out(axis) }
  }

  Bounds { low, high, wrap: none }
}

// A box with one axis that wraps round, such as a heading from 0 to 359. If `low` is above `high`
// on that axis, the box has the coordinates from `low` to `last`, and from `first` to `high`.
// Otherwise it's the same as `Bounds(low, high)`. It never has a point that's outside `first` to
// `last`, so those must take in every coordinate that you store.
pub fn Bounds.wrapping(low: [Int], high: [Int], axis: Int, first: Int, last: Int) -> Bounds
    fails Refusal {
  spec has_axis = low.size == high.size and 0 <= axis < low.size
  claim succeeds
    == (has_axis
      and first <= low[axis] <= last
      and first <= high[axis] <= last
      and every other in 0..low.size { other == axis or low[other] <= high[other] })
  claim if succeeds {
    result.low == low and result.high == high and match result.wrap {
      some(wrap) => wrap.axis == axis and wrap.first == first and wrap.last == last
      none => low[axis] <= high[axis]
    }
  }

  claim if fails Refusal(why) {
    match why {
      :no_such_axis(a, d) => a == axis and d == low.size and not (0 <= a < d)
      :first_above_last(f, l) => f == first and l == last and f > l
      :corner_off_axis(c, f, l) => has_axis
        and (c == low[axis] or c == high[axis])
        and f == first
        and l == last
        and not (f <= c <= l)
      :inside_out(other) =>
        has_axis and other != axis and other < low.size and low[other] > high[other]
      else => why.is_for_size(low.size, high.size)
    }
  }

  claim never panics

  if high.size != low.size { fail :wrong_dimensions(low.size, high.size) }
  if not (0 <= axis < low.size) { fail :no_such_axis(axis, low.size) }
  if first > last { fail :first_above_last(first, last) }
  if not (first <= low[axis] <= last) { fail :corner_off_axis(low[axis], first, last) }
  if not (first <= high[axis] <= last) { fail :corner_off_axis(high[axis], first, last) }
  for other in 0..low.size {
    if other != axis and low[other] > high[other] { fail :inside_out(other) }
  }

  Bounds { low, high, wrap: if low[axis] > high[axis] { Wrap { axis, first, last } } else { none } }
}

// Whether a point is in the box. Use it to filter what a scan finds.
pub fn Bounds.has(self, point: [Int]) -> Bool fails Refusal {
  claim succeeds == (point.size == @low.size)
  claim if succeeds { result == @contains(point) }
  claim if fails Refusal(why) { why.is_for_size(@low.size, point.size) }
  claim never panics

  if point.size != @low.size { fail :wrong_dimensions(@low.size, point.size) }
  wrap = @wrap else return every axis in 0..point.size { @low[axis] <= point[axis] <= @high[axis] }
  every axis, coordinate in point {
    if axis == wrap.axis {
      wrap.first <= coordinate <= wrap.last and not (@high[axis] < coordinate < @low[axis])
    } else {
      @low[axis] <= coordinate <= @high[axis]
    }
  }
}
