// Turns a query box into an `Area`, which is what the box has of the grid.

part of curvekeys

// The part of a box that's on the grid, if any is.
fn Grid.area_of(self, bounds: Bounds) -> Area? {
  require bounds.low.size == @origin.size
  claim if result is some(area) {
    area.is_valid(@layout) and if bounds.wrap is none { area.hole is none }
  }

  claim every code: u64 {
    @is_in_box(code, bounds) == (result is some(area) and area.has(@layout, code))
  }

  Wrap { axis, first, last } = bounds.wrap else return Area { region: try @region_of(bounds) }

  // The box's lower side runs up to its high corner, and its upper side runs from its low corner.
  lower_end = i128(bounds.high[axis]) - @origin[axis]
  upper_start = i128(bounds.low[axis]) - @origin[axis]

  prove every code: u64 {
    if code <= @last_key() { @layout.gather(axis, code) <= @layout.last_offset(axis) }
  } by {
    morton.spread_undoes_gather(@layout, axis, code)
  }

  // If the hole reaches an end of the grid, only the other side can be on it.
  if lower_end < 0 {
    return Area { region: try @region_of(bounds.unwrapped(axis, bounds.low[axis], last)) }
  }

  if upper_start > @layout.last_offset(axis) {
    return Area { region: try @region_of(bounds.unwrapped(axis, first, bounds.high[axis])) }
  }

  proof hole_is_between(@layout, axis, u64(lower_end), u64(upper_start))
  hole = Hole {
    axis,
    lower_end: @layout.spread(axis, u64(lower_end)),
    upper_start: @layout.spread(axis, u64(upper_start)),
  }

  Area { region: try @region_of(bounds.unwrapped(axis, first, last)), hole }
}

// A plain box with these coordinates on one axis, and this box's on the others.
fn Bounds.unwrapped(self, axis: Size, from: Int, to: Int) -> Bounds {
  require axis < @low.size

  var low = @low, high = @high
  low[axis] = from
  high[axis] = to
  Bounds { low, high, wrap: none }
}

// The part of a plain box that's on the grid, if any is.
fn Grid.region_of(self, bounds: Bounds) -> Region? {
  require bounds.low.size == @origin.size, bounds.wrap is none
  claim if result is some(region) {
    region.is_valid(@layout) and every axis, start in @origin {
      start + @layout.gather(axis, region.low) == max(bounds.low[axis], start)
    }
  }

  claim every code: u64 {
    @is_in_box(code, bounds) == (result is some(region) and region.has(@layout, code))
  }

  var region = Region { low: 0, high: 0 }
  for axis, start in @origin {
    invariant every later in axis..@origin.size {
      region.low & @layout.axis_mask(later) == 0 and region.high & @layout.axis_mask(later) == 0
    }

    invariant every done in 0..axis { @has_sides_of(region, bounds, done) }

    low = max(i128(bounds.low[axis]) - start, 0)
    high = min(i128(bounds.high[axis]) - start, @layout.last_offset(axis))
    prove every code: u64 {
      if @is_in_box(code, bounds) { low <= high }
    } by {
      morton.spread_undoes_gather(@layout, axis, code)
    }

    if low > high { return none }
    proof morton.adding_an_axis(@layout, region.low, axis, u64(low))
    proof morton.adding_an_axis(@layout, region.high, axis, u64(high))
    region.low |= @layout.spread(axis, u64(low))
    region.high |= @layout.spread(axis, u64(high))
  }

  proof region_is_the_box(self, bounds, region)
  region
}
