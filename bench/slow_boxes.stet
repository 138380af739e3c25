// Times the slowest boxes that are known, and a usual one to compare them with. test/work.sh counts
// their work, and calls the functions here by name.
import curvekeys { Bounds, Curve, Grid }
import extra/timing

const limit = 1000

// A box, and the bits of its grid, whose origin is all zeros.
data Case { bits: List<Int>, bounds: Bounds }

fn Case.grid(self, curve: Curve) -> Grid { Grid.with_axis_bits(curve, @bits.map(_ => 0), @bits) }

fn box(bits: [Int], low: [Int], high: [Int]) -> Case { Case { bits, bounds: Bounds(low, high) } }

fn last_of(bits: Int) -> Int { Int((i128(1) << bits) - 1) }

// The whole grid, but for one axis, which runs from `from` to `to`, and wraps round if it has to.
fn band(bits: [Int], axis: Size, from: Int, to: Int) -> Case {
  var low = bits.map(_ => 0), high = bits.map(count => last_of(count))
  last = high[axis]
  low[axis] = from
  high[axis] = to
  Case { bits, bounds: Bounds.wrapping(low, high, axis, first: 0, last) }
}

// The whole grid, but for the last coordinate of one axis.
fn all_but_last(bits: [Int], axis: Size) -> Case {
  band(bits, axis, from: 0, to: last_of(bits[axis]) - 1)
}

fn usual_on_42_16() -> Case {
  box([42, 16], low: [1_000_000_000_000, 1002], high: [3_000_000_000_000, 40_000])
}

fn no_top_row_on_2x32() -> Case { all_but_last([32, 32], axis: 1) }

fn one_column_short_on_2x32() -> Case { band([32, 32], axis: 0, from: 1002, to: 1000) }

fn one_short_on_8x8(axis: Size) -> Case { band(List.filled(8, 8), axis, from: 200, to: 198) }

fn one_row_short_on_42_16() -> Case { band([42, 16], axis: 1, from: 1002, to: 1000) }

fn two_rows_on_42_16() -> Case {
  bounds = Bounds.wrapping([0, 65_535], [Int.max_value(), 0], axis: 1, first: 0, last: 65_535)
  Case { bits: [42, 16], bounds }
}

fn one_short_on_2_2_2_58() -> Case { band([2, 2, 2, 58], axis: 2, from: 3, to: 1) }

fn main() {
  cases = [
    ("a usual box", usual_on_42_16()),
    ("no top row", no_top_row_on_2x32()),
    ("one column short", one_column_short_on_2x32()),
    ("one short on axis 5", one_short_on_8x8(axis: 5)),
    ("one row short", one_row_short_on_42_16()),
    ("two rows", two_rows_on_42_16()),
    ("one short on axis 2", one_short_on_2_2_2_58()),
    ("0 to 2 on axis 2", band([1, 1, 2, 60], axis: 2, from: 0, to: 2)),
    ("one short on axis 15", band(List.filled(15, 1) + [2, 47], axis: 15, from: 3, to: 1)),
  ]

  for curve in Curve.all {
    report = timing.run(timing.Options { time_per_case: 2s, rounds: 5 }, (edit bench) => {
      for (name, case) in cases {
        grid = case.grid(curve)
        title = "{curve.name} {case.bits}, {name}"
        bench.time(title, timing.inputs([case.bounds]), bounds => grid.ranges(bounds, limit))
      }
    })

    Console.print(report.text())
  }
}
