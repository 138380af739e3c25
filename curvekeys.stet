// Turns integer points into sortable keys along a space-filling curve, and back.

pub module

// A panic would stop a user's query, so every guard here and in the other modules has to be proved.
// evidence.stet says what it takes for a user's program to have this line too.
must not panic

part proofs/laws

import ./areas { Area, Hole }
import ./cover { cover, runs_in_area }
import ./curves
import ./hilbert
import ./morton { Layout, Width, low_bits, max_key_bits }
import ./ranges
import ./regions { Region }

// The order in which keys visit the grid: `:hilbert` or `:morton`.
pub type Curve = curves.Curve

// The keys from `first` to `last`, including both.
pub type KeyRange = ranges.KeyRange

// Why a call was refused. Axes are numbered from 0.
pub type Refusal =
  | bad_shape(dimensions: Int, bits: Int)
  | axis_overflows(axis: Size)
  | wrong_dimensions(expected: Size, found: Size)
  | point_off_grid(axis: Size, coordinate: Int)
  | key_off_grid(key: u64)
  | inside_out(axis: Size)
  | bad_limit(limit: Int)
  | wrong_bit_counts(expected: Size, found: Size)
  | no_axes
  | too_few_bits(axis: Size, bits: Int)
  | too_many_bits(total: i128)
  | no_such_axis(axis: Int, dimensions: Size)
  | first_above_last(first: Int, last: Int)
  | corner_off_axis(coordinate: Int, first: Int, last: Int)

Refusal is Shown {
  fn text(self) -> Text {
    match self {
      :bad_shape(dimensions, bits) =>
        "{dimensions} dimensions of {bits} bits don't make a key of 1 to {max_key_bits} bits"
      :axis_overflows(axis) => "axis {axis} would end past the largest Int"
      :wrong_dimensions(expected, found) => "expected {expected} coordinates, but found {found}"
      :point_off_grid(axis, coordinate) => "{coordinate} is off the grid on axis {axis}"
      :key_off_grid(key) => "no point on the grid has the key {key}"
      :inside_out(axis) => "the box's low corner is above its high corner on axis {axis}"
      :bad_limit(limit) => "the limit must be at least 1 range, but is {limit}"
      :wrong_bit_counts(expected, found) => "expected {expected} bit counts, but found {found}"
      :no_axes => "a grid must have at least 1 axis"
      :too_few_bits(axis, bits) => "axis {axis} must have at least 1 bit, but has {bits}"
      :too_many_bits(total) =>
        "the axes have {total} bits in all, but a key has only {max_key_bits}"
      :no_such_axis(axis, dimensions) =>
        "a box of {dimensions} dimensions has no axis {axis} to wrap"
      :first_above_last(first, last) =>
        "the wrapping axis's first coordinate, {first}, is above its last, {last}"
      :corner_off_axis(coordinate, first, last) =>
        "a corner is at {coordinate} on the wrapping axis, which runs from {first} to {last}"
    }
  }
}

// An axis on which the coordinate `last` is followed by `first`.
pub data Wrap { axis: Size, first: Int, last: Int }

// A query box: the points from the corner `low` to the corner `high`, including both. It has a
// `wrap` only if it goes round the end of an axis to get there.
pub type Bounds {
  pub readonly low: List<Int>,
  pub readonly high: List<Int>,
  pub readonly wrap: Wrap?,
} where low.size == high.size and if wrap is some(round) { round.axis < low.size } else { true }
  claim if @wrap is some(wrap) {
    wrap.first <= @high[wrap.axis] < @low[wrap.axis] <= wrap.last
  }

// A box that's inside out is refused rather than empty, since it's more likely a mistake, such as a
// viewport that crosses the date line. Make that with `Bounds.wrapping`.
pub fn Bounds.new(low: [Int], high: [Int]) -> Bounds fails Refusal {
  claim succeeds
    == (low.size == high.size and every axis in 0..low.size { low[axis] <= high[axis] })
  claim if succeeds {
    result.low == low and result.high == high and result.wrap is none
  }

  claim if fails Refusal(why) {
    why.is_for_size(low.size, high.size)
      or (why is :inside_out(axis) and axis < min(low.size, high.size) and low[axis] > high[axis])
  }

  claim never panics

  if high.size != low.size { fail :wrong_dimensions(low.size, high.size) }
  for axis in 0..low.size {
    if low[axis] > high[axis] { fail :inside_out(axis) }
  }

  Bounds { low, high, wrap: none }
}

// A box with one axis that wraps round, such as a heading from 0 to 359. If `low` is above `high`
// on that axis, the box has the coordinates from `low` to `last`, and from `first` to `high`.
// Otherwise it's the same as `Bounds(low, high)`. It never has a point that's outside `first` to
// `last`, so those must take in every coordinate that you store.
pub fn Bounds.wrapping(low: [Int], high: [Int], axis: Int, first: Int, last: Int) -> Bounds
    fails Refusal {
  spec has_axis = low.size == high.size and 0 <= axis < low.size
  claim succeeds
    == (has_axis
      and first <= low[axis] <= last
      and first <= high[axis] <= last
      and every other in 0..low.size { other == axis or low[other] <= high[other] })
  claim if succeeds {
    result.low == low and result.high == high and match result.wrap {
      some(wrap) => wrap.axis == axis and wrap.first == first and wrap.last == last
      none => low[axis] <= high[axis]
    }
  }

  claim if fails Refusal(why) {
    match why {
      :no_such_axis(a, d) => a == axis and d == low.size and not (0 <= a < d)
      :first_above_last(f, l) => f == first and l == last and f > l
      :corner_off_axis(c, f, l) => has_axis
        and (c == low[axis] or c == high[axis])
        and f == first
        and l == last
        and not (f <= c <= l)
      :inside_out(other) =>
        has_axis and other != axis and other < low.size and low[other] > high[other]
      else => why.is_for_size(low.size, high.size)
    }
  }

  claim never panics

  if high.size != low.size { fail :wrong_dimensions(low.size, high.size) }
  if not (0 <= axis < low.size) { fail :no_such_axis(axis, low.size) }
  if first > last { fail :first_above_last(first, last) }
  if not (first <= low[axis] <= last) { fail :corner_off_axis(low[axis], first, last) }
  if not (first <= high[axis] <= last) { fail :corner_off_axis(high[axis], first, last) }
  for other in 0..low.size {
    if other != axis and low[other] > high[other] { fail :inside_out(other) }
  }

  Bounds { low, high, wrap: if low[axis] > high[axis] { Wrap { axis, first, last } } else { none } }
}

// Whether a point is in the box. Use it to filter what a scan finds.
pub fn Bounds.has(self, point: [Int]) -> Bool fails Refusal {
  claim succeeds == (point.size == @low.size)
  claim if succeeds { result == @contains(point) }
  claim if fails Refusal(why) { why.is_for_size(@low.size, point.size) }
  claim never panics

  if point.size != @low.size { fail :wrong_dimensions(@low.size, point.size) }
  wrap = @wrap else return every axis in 0..point.size { @low[axis] <= point[axis] <= @high[axis] }
  every axis, coordinate in point {
    if axis == wrap.axis {
      wrap.first <= coordinate <= wrap.last and not (@high[axis] < coordinate < @low[axis])
    } else {
      @low[axis] <= coordinate <= @high[axis]
    }
  }
}

// The points that can have keys. An axis of b bits has 2^b coordinates, starting at the origin's.
pub type Grid { pub readonly curve: Curve, pub readonly origin: List<Int>, layout: Layout }
  where origin.size == layout.dimensions
  claim every axis, start in @origin {
    start + (1 << @layout.axis_bits[axis]) - 1 <= Int.max_value()
  }

// A grid whose coordinates run from 0 to 2^bits - 1.
pub fn Grid.unsigned(curve: Curve, dimensions: Int, bits: Int) -> Grid fails Refusal {
  claim succeeds == (is_shape(dimensions, bits) and bits < 64)
  claim if succeeds {
    result.is_of(curve, dimensions, bits) and every start in result.origin { start == 0 }
  }

  claim if fails Refusal(why) {
    why.is_for_shape(dimensions, bits) or (why is :axis_overflows(0) and bits == 64)
  }

  claim never panics

  check_shape(dimensions, bits)
  Grid.starting_at(curve, List.filled(dimensions, 0), bits)
}

// A grid whose coordinates run from -2^(bits - 1) to 2^(bits - 1) - 1.
pub fn Grid.signed(curve: Curve, dimensions: Int, bits: Int) -> Grid fails Refusal {
  claim succeeds == is_shape(dimensions, bits)
  claim if succeeds {
    result.is_of(curve, dimensions, bits)
      and every start in result.origin { start == -(1 << (bits - 1)) }
  }

  claim if fails Refusal(why) { why.is_for_shape(dimensions, bits) }
  claim never panics

  check_shape(dimensions, bits)
  Grid.starting_at(curve, List.filled(dimensions, -1 << (bits - 1)), bits)
}

// A grid whose lowest corner is `origin`, which has a coordinate for each dimension.
pub fn Grid.starting_at(curve: Curve, origin: [Int], bits: Int) -> Grid fails Refusal {
  claim succeeds
    == (is_shape(origin.size, bits)
      and every start in origin { start + (1 << bits) - 1 <= Int.max_value() })
  claim if succeeds {
    result.is_of(curve, origin.size, bits) and result.origin == origin
  }

  claim if fails Refusal(why) {
    why.is_for_shape(origin.size, bits)
      or (why is :axis_overflows(axis)
        and is_shape(origin.size, bits)
        and axis < origin.size
        and origin[axis] + (1 << bits) - 1 > Int.max_value())
  }

  claim never panics

  check_shape(origin.size, bits)
  Grid.of_layout(curve, origin, Layout.new(List<Width>.filled(origin.size, bits)))
}

// A grid whose lowest corner is `origin`, and whose axes each have their own number of bits.
pub fn Grid.with_axis_bits(curve: Curve, origin: [Int], bits: [Int]) -> Grid fails Refusal {
  claim succeeds
    == (are_axis_bits(origin.size, bits)
      and every axis, start in origin { start + (1 << bits[axis]) - 1 <= Int.max_value() })
  claim if succeeds {
    result.curve == curve and result.origin == origin and result.axis_bits() == bits
  }

  claim if fails Refusal(why) {
    why.is_for_axis_bits(origin.size, bits)
      or (why is :axis_overflows(axis)
        and are_axis_bits(origin.size, bits)
        and axis < origin.size
        and origin[axis] + (1 << bits[axis]) - 1 > Int.max_value())
  }

  claim never panics
  claim terminates

  if bits.size != origin.size { fail :wrong_bit_counts(origin.size, bits.size) }
  if bits.is_empty() { fail :no_axes }

  var total = i128(0)
  for axis, count in bits {
    if count < 1 { fail :too_few_bits(axis, count) }
    total += count
  }

  if total > max_key_bits { fail :too_many_bits(total) }
  layout = Layout.new(bits.map(count => Width(count)))
  prove every axis, count in bits { layout.axis_bits[axis] == count }
  Grid.of_layout(curve, origin, layout)
}

fn Grid.of_layout(curve: Curve, origin: [Int], take layout: Layout) -> Grid fails Refusal {
  require origin.size == layout.dimensions

  spec bits = (old layout).axis_bits
  claim succeeds == every axis, start in origin { start + (1 << bits[axis]) - 1 <= Int.max_value() }
  claim if succeeds {
    result.curve == curve and result.origin == origin and identical(result.layout, old layout)
  }

  claim if fails Refusal(why) {
    why is :axis_overflows(axis)
      and axis < origin.size
      and origin[axis] + (1 << bits[axis]) - 1 > Int.max_value()
  }

  claim never panics

  for axis, start in origin {
    if i128(start) + layout.last_offset(axis) > Int.max_value() { fail :axis_overflows(axis) }
  }

  Grid { curve, origin, layout }
}

fn check_shape(dimensions: Int, bits: Int) fails Refusal {
  claim succeeds == is_shape(dimensions, bits)
  claim if succeeds {
    1 <= dimensions <= max_key_bits and 1 <= bits <= max_key_bits
  }

  if dimensions < 1 or bits < 1 or i128(dimensions) * bits > max_key_bits {
    fail :bad_shape(dimensions, bits)
  }
}

pub fn Grid.dimensions(self) -> Size { @layout.dimensions }

// The bits of the widest axis.
pub fn Grid.bits(self) -> Size {
  claim @axis_bits().has(result) and every count in @axis_bits() { count <= result }

  @layout.bits
}

// The bits of each axis. Given these, the curve and the origin, `with_axis_bits` makes this grid
// again.
pub fn Grid.axis_bits(self) -> List<Int> {
  claim result.size == @dimensions() and every axis, count in result { count == @bits_on(axis) }

  @layout.axis_bits.map(count => Int(count))
}

// Every key from 0 to this one belongs to exactly one point.
pub fn Grid.last_key(self) -> u64 {
  claim result == (1 << @axis_bits().sum()) - 1

  low_bits(@layout.key_bits)
}

// Returns a point's key, or fails if the point isn't on the grid.
pub inline fn Grid.encode(self, point: [Int]) -> u64 fails Refusal {
  claim succeeds == @fits(point)
  claim if succeeds { result <= @last_key() and @is_key_of(result, point) }
  claim if fails Refusal(why) {
    why.is_for_size(@dimensions(), point.size)
      or (why is :point_off_grid(axis, coordinate)
        and axis < @dimensions()
        and point.get(axis) == coordinate
        and not (0 <= coordinate - @origin[axis] < 1 << @bits_on(axis)))
  }

  claim never panics
  claim terminates

  if point.size != @dimensions() { fail :wrong_dimensions(@dimensions(), point.size) }

  // A cube gets its own copy of the loop, which doesn't ask again for each axis. All of a cube's
  // path is inlined, since a caller's loop otherwise takes about 1.4 times as long.
  code = if @layout.is_cube() { @interleave(point) } else { @interleave_uneven(point) }
  proof curves.round_trip(@curve, @layout, code)
  @curve.key_of(@layout, code)
}

// Returns a point's Morton code, or fails if the point isn't on the grid.
inline fn Grid.interleave(self, point: [Int]) -> u64 fails Refusal {
  require point.size == @origin.size

  var code = u64(0)
  for axis, coordinate in point {
    invariant @has_axes(code, point, axis)

    offset = i128(coordinate) - @origin[axis]
    if offset < 0 or offset > @layout.last_offset(axis) { fail :point_off_grid(axis, coordinate) }
    proof morton.adding_an_axis(@layout, code, axis, u64(offset))
    code |= @layout.spread(axis, u64(offset))
  }

  code
}

fn Grid.interleave_uneven(self, point: [Int]) -> u64 fails Refusal {
  require point.size == @origin.size

  @interleave(point)
}

// Returns the point that has this key, or fails if the key is past the last one.
pub fn Grid.decode(self, key: u64) -> List<Int> fails Refusal {
  claim succeeds == (key <= @last_key())
  claim if succeeds { @fits(result) and @is_key_of(key, result) }
  claim if fails Refusal(why) { why == :key_off_grid(key) }
  claim never panics
  claim terminates

  if key > @last_key() { fail :key_off_grid(key) }

  code = @curve.code_of(@layout, key)
  proof curves.round_trip(@curve, @layout, key)
  prove every axis in 0..@dimensions() {
    @layout.gather(axis, code) <= @layout.last_offset(axis)
      and @layout.spread(axis, @layout.gather(axis, code)) == code & @layout.axis_mask(axis)
  } by {
    morton.spread_undoes_gather(@layout, axis, code)
  }

  List.filled_by(@dimensions(), axis => Int(i128(@origin[axis]) + @layout.gather(axis, code)))
}

// Returns at most `limit` ranges, sorted and disjoint, that have the key of every point in the box.
// If the limit is too tight to be exact they have other keys too, so filter what you scan. The box
// may reach past the grid, and has no ranges if it misses the grid altogether.
pub fn Grid.ranges(self, bounds: Bounds, limit: Int) -> List<KeyRange> fails Refusal {
  claim fails == (bounds.low.size != @origin.size or limit < 1)
  claim if fails Refusal(why) {
    why.is_for_size(@dimensions(), bounds.low.size) or (why == :bad_limit(limit) and limit < 1)
  }

  claim if succeeds { ranges.are_apart(result) and result.size <= limit }
  claim if succeeds {
    every key: u64 {
      if @is_inside(bounds, key) { ranges.covers(result, key) }
    }
  }

  claim if succeeds {
    every range in result {
      @is_inside(bounds, range.first) and @is_inside(bounds, range.last)
    }
  }

  claim if succeeds and @exact_count(bounds) <= limit {
    every key: u64 { ranges.covers(result, key) == @is_inside(bounds, key) }
  }

  claim never panics
  claim terminates

  // `cover` bounds its work by its own limit and its area's runs, so those have to be the user's.
  // A hole doubles some of the walks, so a plain box mustn't get one.
  claim cover.cover.calls.size <= 1
  claim before cover.cover(curve, layout, on_grid, most) {
    most == limit
      and (on_grid.hole is none or bounds.wrap is not none)
      and layout.key_bits == @axis_bits().sum()
      and runs_in_area(curve, layout, on_grid) == @exact_count(bounds)
  }

  if bounds.low.size != @dimensions() { fail :wrong_dimensions(@dimensions(), bounds.low.size) }
  if limit < 1 { fail :bad_limit(limit) }

  area = @area_of(bounds) else return []
  proof area_has_the_same_runs(self, bounds, area)
  cover(@curve, @layout, area, limit)
}

// The part of a box that's on the grid, if any is.
fn Grid.area_of(self, bounds: Bounds) -> Area? {
  require bounds.low.size == @origin.size
  claim if result is some(area) {
    area.is_valid(@layout) and if bounds.wrap is none { area.hole is none }
  }

  claim every code: u64 {
    @is_in_box(code, bounds) == (result is some(area) and area.has(@layout, code))
  }

  Wrap { axis, first, last } = bounds.wrap else return Area { region: try @region_of(bounds) }

  // The box's lower side runs up to its high corner, and its upper side runs from its low corner.
  lower_end = i128(bounds.high[axis]) - @origin[axis]
  upper_start = i128(bounds.low[axis]) - @origin[axis]

  prove every code: u64 {
    if code <= @last_key() { @layout.gather(axis, code) <= @layout.last_offset(axis) }
  } by {
    morton.spread_undoes_gather(@layout, axis, code)
  }

  // If the hole reaches an end of the grid, only the other side can be on it.
  if lower_end < 0 {
    return Area { region: try @region_of(bounds.unwrapped(axis, bounds.low[axis], last)) }
  }

  if upper_start > @layout.last_offset(axis) {
    return Area { region: try @region_of(bounds.unwrapped(axis, first, bounds.high[axis])) }
  }

  proof hole_is_between(@layout, axis, u64(lower_end), u64(upper_start))
  hole = Hole {
    axis,
    lower_end: @layout.spread(axis, u64(lower_end)),
    upper_start: @layout.spread(axis, u64(upper_start)),
  }

  Area { region: try @region_of(bounds.unwrapped(axis, first, last)), hole }
}

// A plain box with these coordinates on one axis, and this box's on the others.
fn Bounds.unwrapped(self, axis: Size, from: Int, to: Int) -> Bounds {
  require axis < @low.size

  var low = @low, high = @high
  low[axis] = from
  high[axis] = to
  Bounds { low, high, wrap: none }
}

// The part of a plain box that's on the grid, if any is.
fn Grid.region_of(self, bounds: Bounds) -> Region? {
  require bounds.low.size == @origin.size, bounds.wrap is none
  claim if result is some(region) {
    region.is_valid(@layout) and every axis, start in @origin {
      start + @layout.gather(axis, region.low) == max(bounds.low[axis], start)
    }
  }

  claim every code: u64 {
    @is_in_box(code, bounds) == (result is some(region) and region.has(@layout, code))
  }

  var region = Region { low: 0, high: 0 }
  for axis, start in @origin {
    invariant every later in axis..@origin.size {
      region.low & @layout.axis_mask(later) == 0 and region.high & @layout.axis_mask(later) == 0
    }

    invariant every done in 0..axis { @has_sides_of(region, bounds, done) }

    low = max(i128(bounds.low[axis]) - start, 0)
    high = min(i128(bounds.high[axis]) - start, @layout.last_offset(axis))
    prove every code: u64 {
      if @is_in_box(code, bounds) { low <= high }
    } by {
      morton.spread_undoes_gather(@layout, axis, code)
    }

    if low > high { return none }
    proof morton.adding_an_axis(@layout, region.low, axis, u64(low))
    proof morton.adding_an_axis(@layout, region.high, axis, u64(high))
    region.low |= @layout.spread(axis, u64(low))
    region.high |= @layout.spread(axis, u64(high))
  }

  proof region_is_the_box(self, bounds, region)
  region
}

// The claims above are written in these terms.

pub spec fn is_shape(dimensions: Int, bits: Int) -> Bool {
  dimensions >= 1 and bits >= 1 and dimensions * bits <= 64
}

// The shape is a bad one, and the refusal names it.
pub spec fn Refusal.is_for_shape(self, dimensions: Int, bits: Int) -> Bool {
  not is_shape(dimensions, bits) and self is :bad_shape(d, b) and d == dimensions and b == bits
}

pub spec fn are_axis_bits(dimensions: Int, bits: [Int]) -> Bool {
  bits.size == dimensions
    and dimensions >= 1
    and bits.sum() <= 64
    and every count in bits { count >= 1 }
}

// The refusal names something that's wrong with the bits.
pub spec fn Refusal.is_for_axis_bits(self, dimensions: Int, bits: [Int]) -> Bool {
  match self {
    :wrong_bit_counts(e, f) => e == dimensions and f == bits.size and e != f
    :no_axes => dimensions == 0
    :too_few_bits(axis, count) => bits.get(axis) == count and count < 1
    :too_many_bits(total) => total == bits.sum() and total > 64
    else => false
  }
}

// The sizes differ, and the refusal names them.
pub spec fn Refusal.is_for_size(self, expected: Int, found: Int) -> Bool {
  expected != found and self is :wrong_dimensions(e, f) and e == expected and f == found
}

// Whether the box has a coordinate on an axis.
pub spec fn Bounds.spans(self, axis: Size, coordinate: Int) -> Bool {
  require axis < @low.size

  if @wrap is some(wrap) and wrap.axis == axis {
    @low[axis] <= coordinate <= wrap.last or wrap.first <= coordinate <= @high[axis]
  } else {
    @low[axis] <= coordinate <= @high[axis]
  }
}

pub spec fn Bounds.contains(self, point: [Int]) -> Bool {
  point.size == @low.size and every axis in 0..point.size { @spans(axis, point[axis]) }
}

pub spec fn Grid.is_of(self, curve: Curve, dimensions: Int, bits: Int) -> Bool {
  @curve == curve and @dimensions() == dimensions and @bits() == bits and @has_equal_bits()
}

pub spec fn Grid.bits_on(self, axis: Size) -> Size {
  require axis < @dimensions()

  @layout.axis_bits[axis]
}

pub spec fn Grid.has_equal_bits(self) -> Bool {
  every axis in 0..@dimensions() { @bits_on(axis) == @bits() }
}

// Whether a point is on the grid.
pub spec fn Grid.fits(self, point: [Int]) -> Bool {
  point.size == @origin.size
    and every axis, start in @origin { start <= point[axis] < start + (1 << @bits_on(axis)) }
}

// Whether the curve is at this point when it reaches this key.
pub spec fn Grid.is_key_of(self, key: u64, point: [Int]) -> Bool {
  point.size == @origin.size and @has_axes(@curve.plain_code(@layout, key), point, point.size)
}

// Whether a code has the point's first `count` coordinates, and nothing else.
spec fn Grid.has_axes(self, code: u64, point: [Int], count: Size) -> Bool {
  require count <= point.size, point.size == @origin.size

  code <= @last_key() and every axis in 0..point.size {
    offset = if axis < count { point[axis] - @origin[axis] } else { 0 }
    0 <= offset <= @layout.last_offset(axis)
      and code & @layout.axis_mask(axis)
        == if axis < count { @layout.spread(axis, u64(offset)) } else { 0 }
  }
}

// Whether a code is that of a point on the grid and in the box.
spec fn Grid.is_in_box(self, code: u64, bounds: Bounds) -> Bool {
  bounds.low.size == @origin.size
    and code <= @last_key()
    and every axis, start in @origin { bounds.spans(axis, start + @layout.gather(axis, code)) }
}

// Whether a key is that of a point on the grid and in the box.
pub spec fn Grid.is_inside(self, bounds: Bounds, key: Int) -> Bool {
  0 <= key <= @last_key() and @is_in_box(@curve.plain_code(@layout, u64(key)), bounds)
}

// How many ranges it takes to have the box's keys and no others: one for each unbroken run.
pub spec fn Grid.exact_count(self, bounds: Bounds) -> Int {
  range_list(0, 1 << 64).count(key => @is_inside(bounds, key) and not @is_inside(bounds, key + 1))
}
