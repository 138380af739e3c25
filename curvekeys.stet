// Turns integer points into sortable keys along a space-filling curve, and back.

pub module

import ./cover { cover }
import ./curves
import ./morton { Layout, low_bits, max_key_bits }
import ./ranges
import ./regions { Region }

// The order in which keys visit the grid: `:hilbert` or `:morton`.
pub type Curve = curves.Curve

// The keys from `first` to `last`, including both.
pub type KeyRange = ranges.KeyRange

// Why a call was refused. Axes are numbered from 0.
pub type Refusal =
  | bad_shape(dimensions: Int, bits: Int)
  | axis_overflows(axis: Size)
  | wrong_dimensions(expected: Size, found: Size)
  | point_off_grid(axis: Size, coordinate: Int)
  | key_off_grid(key: u64)
  | inside_out(axis: Size)
  | bad_limit(limit: Int)

Refusal is Shown {
  fn text(self) -> Text {
    match self {
      :bad_shape(dimensions, bits) =>
        "{dimensions} dimensions of {bits} bits don't make a key of 1 to {max_key_bits} bits"
      :axis_overflows(axis) => "axis {axis} would end past the largest Int"
      :wrong_dimensions(expected, found) => "expected {expected} coordinates, but found {found}"
      :point_off_grid(axis, coordinate) => "{coordinate} is off the grid on axis {axis}"
      :key_off_grid(key) => "no point on the grid has the key {key}"
      :inside_out(axis) => "the box's low corner is above its high corner on axis {axis}"
      :bad_limit(limit) => "the limit must be at least 1 range, but is {limit}"
    }
  }
}

// A query box: the points from the corner `low` to the corner `high`, including both.
pub type Bounds { pub readonly low: List<Int>, pub readonly high: List<Int> }
  where low.size == high.size

// A box that's inside out is refused rather than empty, since it's more likely a mistake, such as a
// viewport that crosses the date line. Query that as two boxes.
pub fn Bounds.new(low: [Int], high: [Int]) -> Bounds fails Refusal {
  if high.size != low.size { fail :wrong_dimensions(low.size, high.size) }
  for axis in 0..low.size {
    if low[axis] > high[axis] { fail :inside_out(axis) }
  }

  Bounds { low, high }
}

// Whether a point is in the box. Use it to filter what a scan finds.
pub fn Bounds.has(self, point: [Int]) -> Bool fails Refusal {
  if point.size != @low.size { fail :wrong_dimensions(@low.size, point.size) }
  every axis in 0..point.size { @low[axis] <= point[axis] <= @high[axis] }
}

// The points that can have keys. Each axis has 2^bits coordinates, starting at the origin's.
pub type Grid { pub readonly curve: Curve, pub readonly origin: List<Int>, layout: Layout }
  where origin.size == layout.dimensions

// A grid whose coordinates run from 0 to 2^bits - 1.
pub fn Grid.unsigned(curve: Curve, dimensions: Int, bits: Int) -> Grid fails Refusal {
  layout = layout_for(dimensions, bits)
  Grid.starting_at(curve, List.filled(layout.dimensions, 0), bits)
}

// A grid whose coordinates run from -2^(bits - 1) to 2^(bits - 1) - 1.
pub fn Grid.signed(curve: Curve, dimensions: Int, bits: Int) -> Grid fails Refusal {
  layout = layout_for(dimensions, bits)
  Grid.starting_at(curve, List.filled(layout.dimensions, -1 << (layout.bits - 1)), bits)
}

// A grid whose lowest corner is `origin`, which has a coordinate for each dimension.
pub fn Grid.starting_at(curve: Curve, origin: [Int], bits: Int) -> Grid fails Refusal {
  layout = layout_for(origin.size, bits)
  for axis, start in origin {
    if i128(start) + low_bits(layout.bits) > Int.max_value() { fail :axis_overflows(axis) }
  }

  Grid { curve, origin, layout }
}

fn layout_for(dimensions: Int, bits: Int) -> Layout fails Refusal {
  if dimensions < 1 or bits < 1 or i128(dimensions) * bits > max_key_bits {
    fail :bad_shape(dimensions, bits)
  }

  Layout.new(dimensions, bits)
}

pub fn Grid.dimensions(self) -> Size { @layout.dimensions }

pub fn Grid.bits(self) -> Size { @layout.bits }

// Every key from 0 to this one belongs to exactly one point.
pub fn Grid.last_key(self) -> u64 { low_bits(@layout.key_bits) }

// Returns a point's key, or fails if the point isn't on the grid.
pub fn Grid.encode(self, point: [Int]) -> u64 fails Refusal {
  if point.size != @dimensions() { fail :wrong_dimensions(@dimensions(), point.size) }

  var code = u64(0)
  for axis, coordinate in point {
    offset = i128(coordinate) - @origin[axis]
    if offset < 0 or offset > low_bits(@layout.bits) { fail :point_off_grid(axis, coordinate) }
    code |= @layout.spread(axis, u64(offset))
  }

  @curve.key_of(@layout, code)
}

// Returns the point that has this key, or fails if the key is past the last one.
pub fn Grid.decode(self, key: u64) -> List<Int> fails Refusal {
  if key > @last_key() { fail :key_off_grid(key) }

  code = @curve.code_of(@layout, key)
  List.filled_by(@dimensions(), axis => Int(i128(@origin[axis]) + @layout.gather(axis, code)))
}

// Returns at most `limit` ranges, sorted and disjoint, that have the key of every point in the box.
// If the limit is too tight to be exact they have other keys too, so filter what you scan. The box
// may reach past the grid, and has no ranges if it misses the grid altogether.
pub fn Grid.ranges(self, bounds: Bounds, limit: Int) -> List<KeyRange> fails Refusal {
  claim fails == (bounds.low.size != @origin.size or limit < 1)
  claim if succeeds { ranges.are_apart(result) and result.size <= limit }
  claim terminates

  if bounds.low.size != @dimensions() { fail :wrong_dimensions(@dimensions(), bounds.low.size) }
  if limit < 1 { fail :bad_limit(limit) }

  region = @region_of(bounds) else return []
  cover(@curve, @layout, region, limit)
}

// The part of a box that's on the grid, if any is.
fn Grid.region_of(self, bounds: Bounds) -> Region? {
  require bounds.low.size == @origin.size

  var region = Region { low: 0, high: 0 }
  for axis, start in @origin {
    low = max(i128(bounds.low[axis]) - start, 0)
    high = min(i128(bounds.high[axis]) - start, low_bits(@layout.bits))
    if low > high { return none }
    region.low |= @layout.spread(axis, u64(low))
    region.high |= @layout.spread(axis, u64(high))
  }

  region
}
