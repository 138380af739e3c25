import curvekeys { Bounds, Grid }

fn main() {
  // Readings by time and temperature: 42 bits of milliseconds since 1970, and 16 of hundredths of
  // a degree.
  grid = Grid.with_axis_bits(:hilbert, origin: [0, -32_768], bits: [42, 16])
  readings = [[1_800_000_000_000, 2150], [1_800_000_060_000, -300], [1_800_090_000_000, -450]]
  keys = readings.map(reading => grid.encode(reading)).sorted()

  // Which were below freezing, in one hour?
  bounds = Bounds(low: [1_800_000_000_000, Int.min_value()], high: [1_800_003_599_999, -1])
  for range in grid.ranges(bounds, limit: 16) {
    start = keys.partition_point(key => key < range.first)
    end = keys.partition_point(key => key <= range.last)
    for key in keys[start..end] {
      reading = grid.decode(key)
      if bounds.has(reading) { Console.print("{reading}") }  // Always filter.
    }
  }
}
