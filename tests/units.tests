// README.md's advice on units and bits: how many keys an hour's query gets, and how many rows.
import curvekeys { Bounds, Curve, Grid }
import random
import ./checks { pairs }

const hour_ms = 3_600_000
const start_of_2027 = 1_798_761_600_000

// Time is on the first axis.
fn grid_of(curve: Curve, bits: [Int]) -> Grid { Grid.with_axis_bits(curve, bits.map(_ => 0), bits) }

// Every reading in the hour from `start`.
fn hour_from(grid: Grid, start: Int) -> Bounds {
  var low = copy grid.origin, high = grid.axis_bits().map(bits => (1 << bits) - 1)
  low[0] = start
  high[0] = start + hour_ms - 1
  Bounds(low, high)
}

// How many hours' keys the ranges have.
fn hours_in(grid: Grid, bounds: Bounds, limit: Int) -> F64 {
  keys = grid.ranges(bounds, limit).sum(range => F64(range.last - range.first + 1))
  keys / F64(hour_ms << grid.axis_bits()[1..].sum())
}

fn worst_hour_of_2027(grid: Grid, limit: Int) -> F64 {
  var worst = 0.0
  for hour in 0..365 * 24 {
    worst = max(worst, hours_in(grid, hour_from(grid, start_of_2027 + hour * hour_ms), limit))
  }

  worst
}

test "with three axes, the Hilbert curve can leave an hour and come back" {
  grid = grid_of(:hilbert, [42, 10, 12])
  hour = Bounds([1821063600000, 0, 0], [1821067199999, 1023, 4095])
  expect pairs(grid.ranges(hour, limit: 1)) == [(5780616412334653440, 5940749285803950079)]
  expect pairs(grid.ranges(hour, limit: 2))
    == [(5780616412334653440, 5780629606474186751), (5940743844617256960, 5940749285803950079)]
}

// Each row has the bits, and the hours' keys at limits 1, 2 and 4.
const worst_hours: List<(Curve, List<Int>, Text)> = [
  (:hilbert, [42, 16], "1.0 1.0 1.0"),
  (:hilbert, [42, 10, 12], "10605.2 1.6 1.0"),
  (:hilbert, [42, 8, 7, 7], "8272.1 1.7 1.1"),
  (:hilbert, [42, 22], "2.3 1.6 1.3"),
  (:morton, [42, 16], "1.0 1.0 1.0"),
  (:morton, [42, 10, 12], "1.0 1.0 1.0"),
  (:morton, [42, 8, 7, 7], "1.0 1.0 1.0"),
  (:morton, [42, 22], "1.9 1.6 1.4"),
]

test "the worst hour of a year gets as many keys as README.md's table says" {
  set_time_limit(120s)
  (curve, bits, figures) = worst_hours[each(0..worst_hours.size)]
  worst = [1, 2, 4].map(limit => worst_hour_of_2027(grid_of(curve, bits), limit).to_fixed(1))
  expect worst.join(" ") == figures
}

test "limit 2 keeps an hour's query under two hours' keys, whatever its readings" (seed: Int) {
  var rng = random.new(seed)
  shapes: List<List<Int>> = [[42, 16], [42, 10, 12], [42, 8, 7, 7], [42, 5, 5, 4, 4, 4]]
  grid = grid_of(each(Curve.all), shapes[each(0..shapes.size)])
  hour = hour_from(grid, rng.below((1 << 42) - hour_ms))
  var low = copy hour.low, high = copy hour.high
  for axis in 1..low.size {
    low[axis] = rng.between(0, high[axis])
    high[axis] = rng.between(low[axis], high[axis])
  }

  expect hours_in(grid, hour, limit: 2) < 2.0
  expect hours_in(grid, Bounds(low, high), limit: 2) < 2.0
}

// The readings of README.md's table, one every 10 seconds. Time is in units of `unit_ms`.
fn readings(unit_ms: Int) -> List<List<Int>> {
  List.filled_by(10_000, i => [(1800000000000 + 10000 * i) / unit_ms, (37 * i) % 4000 - 500])
}

// One hour, 30 degrees and up.
fn warm_hour(unit_ms: Int) -> Bounds {
  Bounds([1800036000000 / unit_ms, 3000], [1800039599999 / unit_ms, Int.max_value()])
}

// The readings that a query for that hour scans, before it filters them.
fn scanned_readings(curve: Curve, unit_ms: Int, bits: [Int]) -> List<List<Int>> {
  grid = Grid.with_axis_bits(curve, [0, -32768], bits)
  ranges = grid.ranges(warm_hour(unit_ms), limit: 16)
  keys = readings(unit_ms).map(reading => grid.encode(reading))
  keys.filter(key => ranges.any(range => range.has(key))).map(key => grid.decode(key))
}

test "an hour of high readings scans little more than that hour" {
  scanned = scanned_readings(each(Curve.all), unit_ms: 1, bits: [42, 16])
  expect scanned.size <= 367
  expect scanned.count(reading => warm_hour(unit_ms: 1).has(reading)) == 39
}

test "units and bits change what a query scans, as README.md's table says" {
  (unit_ms, bits, hilbert_rows, morton_rows) =
    each((1000, [32, 32], 10_000, 5874), (1, [42, 16], 346, 353), (1000, [32, 16], 110, 156))
  expect scanned_readings(:hilbert, unit_ms, bits).size == hilbert_rows
  expect scanned_readings(:morton, unit_ms, bits).size == morton_rows
}
