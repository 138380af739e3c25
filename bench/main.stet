// Times encoding, decoding and splitting, on keys of the full width.
import curvekeys { Bounds, Curve, Grid }
import random
import extra/timing

data Load { name: Text, grid: Grid, points: List<List<Int>>, keys: List<u64>, boxes: List<Bounds> }

fn load_for(curve: Curve, dimensions: Int) -> Load {
  bits = 64 / dimensions
  grid = Grid.unsigned(curve, dimensions, bits)
  var rng = random.new(1)
  points = List.filled_by(4096, _ => List.filled_by(dimensions, _ => rng.below(1 << bits)))
  Load {
    name: "{curve.name} {dimensions}x{bits}",
    grid,
    points,
    keys: points.map(point => grid.encode(point)),
    boxes: points[..128].chunks(2).map(pair => box_between(pair[0], pair[1])),
  }
}

fn box_between(a: [Int], b: [Int]) -> Bounds {
  Bounds(
    List.filled_by(a.size, axis => min(a[axis], b[axis])),
    List.filled_by(a.size, axis => max(a[axis], b[axis])),
  )
}

fn main() {
  for curve in Curve.all {
    for dimensions in [2, 3, 4, 8] {
      Load { name, grid, points, keys, boxes } = load_for(curve, dimensions)
      (point_inputs, key_inputs) = (timing.inputs(points), timing.inputs(keys))
      box_inputs = timing.inputs(boxes)
      report = timing.run(timing.Options { time_per_case: 200ms, rounds: 10 }, (edit bench) => {
        bench.time("{name} encode", point_inputs, point => grid.encode(point))
        bench.time("{name} decode", key_inputs, key => grid.decode(key))
        for limit in [16, 1000] {
          bench.time("{name} {limit} ranges", box_inputs, bounds => grid.ranges(bounds, limit))
        }
      })

      Console.print(report.text())
    }
  }
}
