// How many keys an hour's query gets, which README.md's advice on units and bits rests on.
import curvekeys { Bounds, Curve, Grid }
import random
import ./checks { pairs }

const hour_ms = 3_600_000
const start_of_2027 = 1_798_761_600_000

// Time is on the first axis.
fn grid_of(curve: Curve, bits: [Int]) -> Grid { Grid.with_axis_bits(curve, bits.map(_ => 0), bits) }

// Every reading in the hour from `start`.
fn hour_from(grid: Grid, start: Int) -> Bounds {
  var low = copy grid.origin, high = grid.axis_bits().map(bits => (1 << bits) - 1)
  low[0] = start
  high[0] = start + hour_ms - 1
  Bounds(low, high)
}

// How many hours' keys the ranges have.
fn hours_in(grid: Grid, bounds: Bounds, limit: Int) -> F64 {
  keys = grid.ranges(bounds, limit).sum(range => F64(range.last - range.first + 1))
  keys / F64(hour_ms << grid.axis_bits()[1..].sum())
}

fn worst_hour_of_2027(grid: Grid, limit: Int) -> F64 {
  var worst = 0.0
  for hour in 0..365 * 24 {
    worst = max(worst, hours_in(grid, hour_from(grid, start_of_2027 + hour * hour_ms), limit))
  }

  worst
}

test "with three axes, the Hilbert curve can leave an hour and come back" {
  grid = grid_of(:hilbert, [42, 10, 12])
  hour = Bounds([1821063600000, 0, 0], [1821067199999, 1023, 4095])
  expect pairs(grid.ranges(hour, limit: 1)) == [(5780616412334653440, 5940749285803950079)]
  expect pairs(grid.ranges(hour, limit: 2))
    == [(5780616412334653440, 5780629606474186751), (5940743844617256960, 5940749285803950079)]
}

// Each row has the bits, and the hours' keys at limits 1, 2 and 4.
const worst_hours: List<(Curve, List<Int>, Text)> = [
  (:hilbert, [42, 16], "1.0 1.0 1.0"),
  (:hilbert, [42, 10, 12], "10605.2 1.6 1.0"),
  (:hilbert, [42, 8, 7, 7], "8272.1 1.7 1.1"),
  (:hilbert, [42, 22], "2.3 1.6 1.3"),
  (:morton, [42, 16], "1.0 1.0 1.0"),
  (:morton, [42, 10, 12], "1.0 1.0 1.0"),
  (:morton, [42, 8, 7, 7], "1.0 1.0 1.0"),
  (:morton, [42, 22], "1.9 1.6 1.4"),
]

test "the worst hour of a year gets as many keys as README.md's table says" {
  set_time_limit(120s)
  (curve, bits, figures) = worst_hours[each(0..worst_hours.size)]
  worst = [1, 2, 4].map(limit => worst_hour_of_2027(grid_of(curve, bits), limit).to_fixed(1))
  expect worst.join(" ") == figures
}

test "limit 2 keeps an hour's query under two hours' keys, whatever its readings" (seed: Int) {
  var rng = random.new(seed)
  shapes: List<List<Int>> = [[42, 16], [42, 10, 12], [42, 8, 7, 7], [42, 5, 5, 4, 4, 4]]
  grid = grid_of(each(Curve.all), shapes[each(0..shapes.size)])
  hour = hour_from(grid, rng.below((1 << 42) - hour_ms))
  var low = copy hour.low, high = copy hour.high
  for axis in 1..low.size {
    low[axis] = rng.between(0, high[axis])
    high[axis] = rng.between(low[axis], high[axis])
  }

  expect hours_in(grid, hour, limit: 2) < 2.0
  expect hours_in(grid, Bounds(low, high), limit: 2) < 2.0
}
