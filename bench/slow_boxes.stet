// Times the slowest boxes that are known, and a usual one to compare them with.
import curvekeys { Bounds, Curve, Grid }
import extra/timing

const limit = 1000

data Case { axis_bits: List<Int>, name: Text, bounds: Bounds }

fn ends_of(axis_bits: [Int]) -> List<Int> { axis_bits.map(bits => (1 << bits) - 1) }

// The whole grid, but for one axis, which wraps round and runs from `from` to `to`.
fn band(axis_bits: [Int], axis: Size, from: Int, to: Int) -> Case {
  var low = axis_bits.map(_ => 0), high = ends_of(axis_bits)
  last = high[axis]
  low[axis] = from
  high[axis] = to
  bounds = Bounds.wrapping(low, high, axis, first: 0, last)
  Case { axis_bits, name: "{from} to {to} on axis {axis}", bounds }
}

fn main() {
  usual = Bounds([1_000_000_000_000, 1002], [3_000_000_000_000, 40_000])
  cases = [
    Case { axis_bits: [42, 16], name: "a usual box", bounds: usual },
    band([32, 32], axis: 1, from: 0, to: (1 << 32) - 2),
    band([32, 32], axis: 0, from: 1002, to: 1000),
    band(List.filled(8, 8), axis: 5, from: 200, to: 198),
    band([42, 16], axis: 1, from: 1002, to: 1000),
    band([42, 16], axis: 1, from: 65_535, to: 0),
    band([2, 2, 2, 58], axis: 2, from: 3, to: 1),
    band([1, 1, 2, 60], axis: 2, from: 0, to: 2),
    band(List.filled(15, 1) + [2, 47], axis: 15, from: 3, to: 1),
  ]

  for curve in Curve.all {
    report = timing.run(timing.Options { time_per_case: 2s, rounds: 5 }, (edit bench) => {
      for case in cases {
        grid = Grid.with_axis_bits(curve, case.axis_bits.map(_ => 0), case.axis_bits)
        name = "{curve.name} {case.axis_bits}, {case.name}"
        bench.time(name, timing.inputs([case.bounds]), bounds => grid.ranges(bounds, limit))
      }
    })

    Console.print(report.text())
  }
}
