// Times encoding, decoding and splitting, on keys of the full width or nearly.
import curvekeys { Bounds, Curve, Grid }
import random
import extra/timing

data Load { name: Text, grid: Grid, points: List<List<Int>>, keys: List<u64>, boxes: List<Bounds> }

fn load_for(curve: Curve, axis_bits: [Int]) -> Load {
  grid = Grid.with_axis_bits(curve, axis_bits.map(_ => 0), axis_bits)
  var rng = random.new(1)
  points = List.filled_by(4096, _ => axis_bits.map(bits => rng.below(1 << bits)))
  Load {
    name: "{curve.name} {axis_bits}",
    grid,
    points,
    keys: points.map(point => grid.encode(point)),
    boxes: points[..128].chunks(2).map(pair => box_between(pair[0], pair[1])),
  }
}

fn box_between(a: [Int], b: [Int]) -> Bounds {
  Bounds(
    List.filled_by(a.size, axis => min(a[axis], b[axis])),
    List.filled_by(a.size, axis => max(a[axis], b[axis])),
  )
}

fn main() {
  cubes = [2, 3, 4, 8].map(dimensions => List.filled(dimensions, 64 / dimensions))
  uneven: List<List<Int>> = [[42, 16], [32, 20, 12]]
  shapes = cubes + uneven
  for curve in Curve.all {
    for axis_bits in shapes {
      Load { name, grid, points, keys, boxes } = load_for(curve, axis_bits)
      (point_inputs, key_inputs) = (timing.inputs(points), timing.inputs(keys))
      box_inputs = timing.inputs(boxes)
      report = timing.run(timing.Options { time_per_case: 200ms, rounds: 10 }, (edit bench) => {
        bench.time("{name} encode", point_inputs, point => grid.encode(point))
        bench.time("{name} decode", key_inputs, key => grid.decode(key))
        for limit in [16, 1000] {
          bench.time("{name} {limit} ranges", box_inputs, bounds => grid.ranges(bounds, limit))
        }
      })

      Console.print(report.text())
    }
  }
}
