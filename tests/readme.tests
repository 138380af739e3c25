// Tests README.md's examples on boxes, since users copy them. demo/readings.stet is its first
// example. slow/importer.sh runs this file in another project, so it imports no helpers.
import curvekeys { Bounds, Curve, Grid, KeyRange }

fn fiji() -> (Grid, Bounds, List<KeyRange>) {
  // README.md's example starts here.
  grid = Grid.with_axis_bits(:hilbert, origin: [-180_000_000, -90_000_000], bits: [29, 28])
  viewport = Bounds.wrapping(
    low: [170_000_000, -25_000_000],
    high: [-165_000_000, -10_000_000],
    axis: 0,
    first: -180_000_000,
    last: 180_000_000,
  )
  ranges = grid.ranges(viewport, limit: 16)

  // README.md's example ends here.
  (grid, viewport, ranges)
}

// Any viewport, on the example's wrapping axis.
fn viewport(low: [Int], high: [Int]) -> Bounds {
  wrap = fiji().1.wrap else panic("the example's viewport doesn't cross the line")
  Bounds.wrapping(low, high, wrap.axis, wrap.first, wrap.last)
}

// Stores a place on the example's grid, and says whether scanning and filtering finds it.
fn finds(curve: Curve, bounds: Bounds, place: [Int]) -> Bool {
  example = fiji().0
  grid = Grid.with_axis_bits(curve, example.origin, example.axis_bits())
  key = grid.encode(place)
  grid.ranges(bounds, limit: 16).any(range => range.has(key)) and bounds.has(grid.decode(key))
}

const places: List<(Text, [Int; 2])> = [
  ("Suva", [178441900, -18141600]),
  ("Apia", [-171751400, -13833300]),
  ("Noumea", [166458000, -22275800]),
  ("East", [180000000, -16800000]),
  ("West", [-180000000, -16800000]),
]

fn names_in(curve: Curve, bounds: Bounds) -> List<Text> {
  places.filter(place => finds(curve, bounds, place.1)).map(place => place.0)
}

test "the viewport over Fiji finds the places at 180 east and west" {
  expect names_in(each(Curve.all), fiji().1) == ["Suva", "Apia", "East", "West"]
}

test "a viewport can run up to 180 east, which isn't 180 west" {
  curve = each(Curve.all)
  expect names_in(curve, viewport([-180000000, -90000000], [180000000, 90000000]))
    == ["Suva", "Apia", "Noumea", "East", "West"]
  expect names_in(curve, viewport([170000000, -25000000], [180000000, -10000000]))
    == ["Suva", "East"]
}

// Drawn values lean toward the ends of these ranges.
type Longitude = Int where -180_000_000 <= it <= 180_000_000
type Latitude = Int where -90_000_000 <= it <= 90_000_000

test "any viewport on Earth finds just the places in it" (
  curve: Curve,
  west: Longitude,
  east: Longitude,
  latitudes: (Latitude, Latitude),
  place: (Longitude, Latitude),
) {
  (south, north) = (min(latitudes.0, latitudes.1), max(latitudes.0, latitudes.1))
  bounds = viewport([west, south], [east, north])
  for x in [place.0, west, east, -180_000_000, 180_000_000] {
    for y in [place.1, south, north] {
      is_across = if west <= east { west <= x <= east } else { x >= west or x <= east }
      expect finds(curve, bounds, [x, y]) == (is_across and south <= y <= north)
    }
  }
}

fn made_again(viewport: Bounds) -> Bounds {
  // README.md's example starts here.
  // Read back what you'll save. `wrap` is none, or has the `axis`, `first` and `last`.
  (low, high, wrap) = (viewport.low, viewport.high, viewport.wrap)

  // Make the same box again.
  again = match wrap {
    some(round) => Bounds.wrapping(low, high, round.axis, round.first, round.last)
    none => Bounds(low, high)
  }

  // README.md's example ends here.
  again
}

test "a box that crosses the line reads back its wrap, and is made again" {
  bounds = Bounds.wrapping([6, 2], [1, 3], axis: 0, first: 0, last: 7)
  Bounds { low, high, .. } = bounds
  expect low == [6, 2] and high == [1, 3]
  expect bounds.wrap == curvekeys.Wrap { axis: 0, first: 0, last: 7 }
  expect made_again(bounds) == bounds

  ranges = Grid.unsigned(:hilbert, dimensions: 2, bits: 3).ranges(made_again(bounds), limit: 16)
  expect ranges.map(range => (range.first, range.last)) == [(12, 15), (48, 51)]
}

test "a box that doesn't cross the line reads back no wrap, and is made again" {
  bounds = Bounds.wrapping([2, 2], [5, 3], axis: 0, first: 0, last: 7)
  expect bounds.wrap is none and bounds == Bounds([2, 2], [5, 3])
  expect made_again(bounds) == bounds
}
