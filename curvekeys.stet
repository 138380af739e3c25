// Turns integer points into sortable keys and back, and query boxes into ranges of those keys.
//
// Make a `Grid`, and store each point under the key that `encode` gives it. To search, make a
// `Bounds`, scan the keys in its `ranges`, and keep the points that it `has`.

pub module

must not panic  // An importer can have this line too, if the package keeps to evidence.stet.

part curvekeys/grids, curvekeys/bounds, curvekeys/refusals
part curvekeys/clipping, curvekeys/terms, proofs/laws

import ./areas { Area, Hole }
import ./cover { cover, runs_in_area }
import ./curves
import ./hilbert
import ./morton { Layout, Width, low_bits, max_key_bits }
import ./ranges
import ./regions { Region }

// The order in which keys visit the grid: `:hilbert` or `:morton`.
pub type Curve = curves.Curve

// The keys from `first` to `last`, including both.
pub type KeyRange = ranges.KeyRange

// Returns a point's key, or fails if the point isn't on the grid.
pub inline fn Grid.encode(self, point: [Int]) -> u64 fails Refusal {
  claim succeeds == @fits(point)
  claim if succeeds { result <= @last_key() and @is_key_of(result, point) }
  claim if fails Refusal(why) {
    why.is_for_size(@dimensions(), point.size)
      or (why is :point_off_grid(axis, coordinate)
        and axis < @dimensions()
        and point.get(axis) == coordinate
        and not (0 <= coordinate - @origin[axis] < 1 << @bits_on(axis)))
  }

  claim never panics
  claim terminates

  if point.size != @dimensions() { fail :wrong_dimensions(@dimensions(), point.size) }

  // A cube gets its own copy of the loop, which doesn't ask again for each axis. All of a cube's
  // path is inlined, since a caller's loop otherwise takes about 1.4 times as long.
  code = if @layout.is_cube() { @interleave(point) } else { @interleave_uneven(point) }
  proof curves.round_trip(@curve, @layout, code)
  @curve.key_of(@layout, code)
}

// Returns a point's Morton code, or fails if the point isn't on the grid.
inline fn Grid.interleave(self, point: [Int]) -> u64 fails Refusal {
  require point.size == @origin.size

  var code = u64(0)
  for axis, coordinate in point {
    invariant @has_axes(code, point, axis)

    offset = i128(coordinate) - @origin[axis]
    if offset < 0 or offset > @layout.last_offset(axis) { fail :point_off_grid(axis, coordinate) }
    proof morton.adding_an_axis(@layout, code, axis, u64(offset))
    code |= @layout.spread(axis, u64(offset))
  }

  code
}

// The same, for a grid that isn't a cube. This isn't `inline`, so that `encode` brings only the
// cube's copy of the loop into its callers.
fn Grid.interleave_uneven(self, point: [Int]) -> u64 fails Refusal {
  require point.size == @origin.size

  @interleave(point)
}

// Returns the point that has this key, or fails if the key is past the last one.
pub fn Grid.decode(self, key: u64) -> List<Int> fails Refusal {
  claim succeeds == (key <= @last_key())
  claim if succeeds { @fits(result) and @is_key_of(key, result) }
  claim if fails Refusal(why) { why == :key_off_grid(key) }
  claim never panics
  claim terminates

  if key > @last_key() { fail :key_off_grid(key) }

  code = @curve.code_of(@layout, key)
  proof curves.round_trip(@curve, @layout, key)
  prove every axis in 0..@dimensions() {
    @layout.gather(axis, code) <= @layout.last_offset(axis)
      and @layout.spread(axis, @layout.gather(axis, code)) == code & @layout.axis_mask(axis)
  } by {
    morton.spread_undoes_gather(@layout, axis, code)
  }

  List.filled_by(@dimensions(), axis => Int(i128(@origin[axis]) + @layout.gather(axis, code)))
}

// Returns at most `limit` ranges, sorted and disjoint, that have the key of every point in the box.
// If the limit is too tight to be exact they have other keys too, so filter what you scan. The box
// may reach past the grid, and has no ranges if it misses the grid altogether.
pub fn Grid.ranges(self, bounds: Bounds, limit: Int) -> List<KeyRange> fails Refusal {
  claim fails == (bounds.low.size != @origin.size or limit < 1)
  claim if fails Refusal(why) {
    why.is_for_size(@dimensions(), bounds.low.size) or (why == :bad_limit(limit) and limit < 1)
  }

  claim if succeeds { ranges.are_apart(result) and result.size <= limit }
  claim if succeeds {
    every key: u64 {
      if @is_inside(bounds, key) { ranges.covers(result, key) }
    }
  }

  claim if succeeds {
    every range in result {
      @is_inside(bounds, range.first) and @is_inside(bounds, range.last)
    }
  }

  claim if succeeds and @exact_count(bounds) <= limit {
    every key: u64 { ranges.covers(result, key) == @is_inside(bounds, key) }
  }

  claim never panics
  claim terminates

  // `cover` bounds its work by its own limit and its area's runs, so those have to be the user's.
  // A hole doubles some of the walks, so a plain box mustn't get one.
  claim cover.cover.calls.size <= 1
  claim before cover.cover(curve, layout, on_grid, most) {
    most == limit
      and (on_grid.hole is none or bounds.wrap is not none)
      and layout.key_bits == @axis_bits().sum()
      and runs_in_area(curve, layout, on_grid) == @exact_count(bounds)
  }

  if bounds.low.size != @dimensions() { fail :wrong_dimensions(@dimensions(), bounds.low.size) }
  if limit < 1 { fail :bad_limit(limit) }

  area = @area_of(bounds) else return []
  proof area_has_the_same_runs(self, bounds, area)
  cover(@curve, @layout, area, limit)
}
