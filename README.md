# curvekeys

Turns integer points into sortable keys on the Hilbert or the Morton curve, and back, and turns a query box into a limited number of key ranges. Keep your points in any sorted collection, such as a list, a B-tree or a database's index, and it can answer spatial queries.

Add it with `stet add PATH/TO/THIS/FOLDER geo/curvekeys`, and then:

```stet
import geo/curvekeys { Bounds, Grid }

fn main() {
  // Readings by time and temperature: seconds since 2023-11-14, and hundredths of a degree.
  grid = Grid.starting_at(:hilbert, origin: [1_700_000_000, -27_315], bits: 32)
  readings = [[1_800_000_000, 2150], [1_800_000_060, -300], [1_800_090_000, -450]]
  keys = readings.map(reading => grid.encode(reading)).sorted()

  // Which were below freezing, in one hour?
  bounds = Bounds(low: [1_800_000_000, Int.min_value()], high: [1_800_003_599, -1])
  for range in grid.ranges(bounds, limit: 16) {
    start = keys.partition_point(key => key < range.first)
    end = keys.partition_point(key => key <= range.last)
    for key in keys[start..end] {
      reading = grid.decode(key)
      if bounds.has(reading) { Console.print("{reading}") }  // Always filter.
    }
  }
}
```

That prints `[1800000060, -300]`. demo/main.stet finds the cities in a map's viewport.

| Call | What it gives |
|-|-|
| `Grid.unsigned(curve, dimensions, bits)` | A grid with coordinates from 0 to 2^bits - 1 |
| `Grid.signed(curve, dimensions, bits)` | One from -2^(bits - 1) to 2^(bits - 1) - 1 |
| `Grid.starting_at(curve, origin, bits)` | One whose axes each start where you say |
| `grid.encode(point)` | The point's key, from 0 to `grid.last_key()` |
| `grid.decode(key)` | The key's point |
| `Bounds(low, high)` | A box that includes both corners. `bounds.has(point)` tests a point |
| `grid.ranges(bounds, limit)` | At most `limit` ranges, each from `first` to `last` inclusive |

A call that's given something that doesn't fit fails with a `Refusal`, which says why.

## Choices
- **A key is a `u64`,** so dimensions times bits is at most 64: 2 x 32, 3 x 21, 4 x 16 and so on. If your store's integers are signed, use at most 63 bits, or store `key.be_bytes()`.
- **A key means something only on its own grid.** Keep the curve, the origin and the bits for as long as you keep the keys.
- **`:hilbert` usually needs fewer ranges, and `:morton` is quicker to compute.** Morton keys have the first axis in their lowest bit. Hilbert keys follow Hamilton's "Compact Hilbert Indices", which in two dimensions is the textbook curve.
- **The range with the most outside keys is refined first,** and the widest gaps that turn up are kept. If the limit is enough for the exact ranges, you get those. For a large box, the limit is all that bounds time and memory, so don't let a stranger choose it.
- **A box may reach past the grid,** so `Int.min_value()` and `Int.max_value()` make open ends. It can't wrap around: query a viewport that crosses the date line as two boxes.

## Speed
These are from bench/main.stet, on one core of a Xeon server, with boxes between two random points.

| Grid | Encode or decode | 16 ranges | 1,000 ranges |
|-|-:|-:|-:|
| Hilbert, 2 x 32 | 35 ns | 80 µs | 4.4 ms |
| Hilbert, 3 x 21 | 35 ns | 35 µs | 2.7 ms |
| Hilbert, 8 x 8 | 70 to 115 ns | 18 µs | 1.0 ms |
| Morton, 2 x 32 | 14 ns | 5 µs | 0.4 ms |

The worst boxes take about 15 times as long. A Hilbert 2 x 32 box that lacks only the grid's top row makes every cut that the limit allows, finds no gap, and gets one range. That takes about 60 µs and 4 KB for each range allowed, so a limit of 500,000 costs 20 s and 1.7 GB.

## What's proved
These hold for every grid, and for both curves unless they name one. proofs/laws.stet and the claims in curvekeys.stet and cover.stet state them.
- Decoding a key gives back exactly the point that was encoded, and every key up to the last has a point.
- `encode` refuses exactly the points that aren't on the grid, and `decode` the keys past the last. `ranges` refuses only a limit below 1, or a box with the wrong number of dimensions.
- A `Refusal` names something that really was wrong with the call, such as the axis and the coordinate that's off the grid.
- The ranges that you get are sorted, disjoint and within the limit, and every point that's in the box and on the grid has its key in one of them.
- Each range starts and ends at a point in the box. So none goes past `last_key()`, and a box that misses the grid has none.
- If the limit is enough for the box's exact ranges, no outside point gets in.
- `bounds.has` is true of just the points in the box. So scanning the ranges and filtering finds a stored point exactly when it's in the box. The scan itself is your code.
- No call panics, short of running out of memory.
- Splitting always ends, and makes at most (n - 1) x dimensions x bits cuts, however large the box is. Here n is the limit, or the number of exact ranges if that's less. If that bound is c, it walks down the curve at most 4c + 2 times, and merges at most c + 1 pieces.
- A Morton key has the bits of the point's distances from the origin, interleaved with the first axis lowest.
- The Hilbert curve never jumps: from one key to the next, a point moves by 1 along just one axis.

## What's only tested
- That Hilbert keys follow Hamilton's curve, and stay the same between versions. The claims would also hold for some other curves that never jump, such as its mirror image. Keys are compared with a plain version, and with pinned values, at every shape of grid and every kind of turn.
- How good the ranges are when the limit is too tight to be exact. The proofs would allow one range from the box's first key to its last. In tests on 2 to 4 dimensions they average within 2% of the fewest keys possible, for any boxes on small grids and for boxes of a few dozen cells on keys of about 60 bits. Large boxes, in up to 15 dimensions, average within 5% of the best that a far longer search finds. One query can do worse: on the Hilbert curve, 1.25 times as many keys has been seen in 2 dimensions, and twice as many in 16.
- The work inside a walk, and in the heap and the sorts. test/work.sh counts all of the work and memory on a 2 x 32 grid, for a few boxes that include the worst. They grow about in step with the limit, and a huge limit costs no more than one that's enough. Times are only measured.
- The wording of each `Refusal`.
