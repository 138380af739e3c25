# curvekeys

This package lets any sorted collection, such as a list, a B-tree or a database's index, find the points that are in a box. A map can find the places in a viewport with it, and a telemetry store can search by time and reading together. You keep the collection, and the package works out the keys to store and the keys to scan.

## How it works
A *space-filling curve* is a path that visits every point of a grid once. A point's *key* is the number of points that the path visits before it, so points whose keys are close are usually close too. There are two curves to choose from, Hilbert and Morton. This is the Hilbert curve on a grid of 4 x 4 points, with a box marked on it:

```text
y = 3    5  [6   9] 10
y = 2    4  [7   8] 11
y = 1    3  [2  13] 12
y = 0    0   1  14  15
```

The curve goes in and out of the box, so the box's keys make three runs: 2, 6 to 9, and 13. Those are its *exact ranges*, and the keys between two of them are a *gap*. A large box can have billions of exact ranges, so you give a *limit*, which is the most ranges that you'll accept. If that's too few, some gaps are scanned too. With a limit of 1, this box gets the range 2 to 13, which has six points from outside it. **So always filter what you scan,** with `bounds.has`.

## Your first query
In a Stet project, which `stet new . tool empty` makes in an empty folder, add the package with `stet add PATH/TO/THIS/FOLDER geo/curvekeys`. Put this in src/main.stet, and run it with `stet run`:

```stet
import geo/curvekeys { Bounds, Grid }

fn main() {
  // Readings by time and temperature: 42 bits of milliseconds since 1970, and 16 of hundredths of
  // a degree.
  grid = Grid.with_axis_bits(:hilbert, origin: [0, -32_768], bits: [42, 16])
  readings = [[1_800_000_000_000, 2150], [1_800_000_060_000, -300], [1_800_090_000_000, -450]]
  keys = readings.map(reading => grid.encode(reading)).sorted()

  // Which were below freezing, in one hour?
  bounds = Bounds(low: [1_800_000_000_000, Int.min_value()], high: [1_800_003_599_999, -1])
  for range in grid.ranges(bounds, limit: 16) {
    start = keys.partition_point(key => key < range.first)
    end = keys.partition_point(key => key <= range.last)
    for key in keys[start..end] {
      reading = grid.decode(key)
      if bounds.has(reading) { Console.print("{reading}") }  // Always filter.
    }
  }
}
```

It prints `[1800000060000, -300]`. In this folder, `stet run demo/readings.stet` runs the same program, and `stet run demo/main.stet` finds the cities in a map's viewport.

A point is a list of Ints, with one coordinate for each axis. A grid says where each axis starts and how many bits it has, so an axis of 16 bits has 65,536 coordinates.

| Call | What it gives |
|-|-|
| `Grid.unsigned(curve, dimensions, bits)` | A grid with coordinates from 0 to 2^bits - 1 |
| `Grid.signed(curve, dimensions, bits)` | One from -2^(bits - 1) to 2^(bits - 1) - 1 |
| `Grid.starting_at(curve, origin, bits)` | One whose axes each start where you say |
| `Grid.with_axis_bits(curve, origin, bits)` | One whose axes each have their own bits too, such as `[42, 16]` |
| `grid.axis_bits()` | Each axis's bits, for any grid. `grid.bits()` is the widest axis's |
| `grid.encode(point)` | The point's key, from 0 to `grid.last_key()` |
| `grid.decode(key)` | The key's point |
| `Bounds(low, high)` | A box that includes both corners. `bounds.has(point)` tests a point |
| `Bounds.wrapping(low, high, axis, first, last)` | A box that may go round the end of one axis, from `last` to `first` |
| `grid.ranges(bounds, limit)` | At most `limit` ranges, each from `first` to `last` inclusive |

A call that's given something that doesn't fit fails with a `Refusal`, which says why. Know these before you store any keys:
- **A key means something only on its own grid.** Keep `grid.curve`, `grid.origin` and `grid.axis_bits()` for as long as you keep the keys. From those, `Grid.with_axis_bits` makes the same grid again, however it was first made.
- **A key is a `u64`,** so the axes' bits add up to at most 64: 2 x 32, 3 x 21, 42 + 16 and so on. If your store's integers are signed, use at most 63 bits, or store `key.be_bytes()`. Every coordinate is an Int, so one axis of 64 bits has to be signed.
- **`:hilbert` usually needs fewer ranges, and `:morton` is quicker to compute.** Your units matter too, so read [Choosing units and bits](#choosing-units-and-bits).
- **Don't let a stranger choose the limit.** For a large box, it's all that bounds time and memory. [Speed](#speed) says what each range costs.
- **A box may reach past the grid,** and is clipped to each axis's own ends. So `Int.min_value()` and `Int.max_value()` make open ends, and a box that misses the grid has no ranges.
- **`Bounds(low, high)` never wraps.** It refuses a box that's *inside out*, with `low` above `high` on some axis. For a viewport that may cross the date line, or headings from 350 to 10, you need a [wrapping box](#crossing-the-date-line), which *crosses the line* when it goes round the end of its axis.

## What's proved
Stet's compiler proves these for every grid, whatever its bits, for both curves, and for plain and wrapping boxes, unless they say otherwise. proofs/laws.stet states them, with the claims in curvekeys.stet, curvekeys/ and cover.stet.

Keys:
- Decoding a key gives back exactly the point that was encoded, and every key up to the last has a point.
- Where the axes' bits differ, points sort just as they do on the *cube* round the grid, even if that cube's keys wouldn't fit in 64 bits. That cube has the same curve and origin, and the widest axis's bits on every axis.
- Given any grid's curve, origin and `axis_bits()`, `with_axis_bits` makes the very same grid.
- With equal bits, a Morton key has the bits of the point's distances from the origin, interleaved with the first axis lowest.
- With equal bits, the Hilbert curve never jumps: from one key to the next, a point moves by 1 along just one axis. That stored Hilbert keys stay good in a later version is only tested.

Queries:
- The ranges that you get are sorted and within the limit, and never overlap or touch. Every point that's in the box and on the grid has its key in one of them.
- Each range starts and ends at a point in the box. So none goes past `last_key()`, and a box that misses the grid has none.
- If the limit is enough for the box's exact ranges, no outside point gets in.
- `bounds.has` is true of just the points in the box. So scanning the ranges and filtering finds a stored point exactly when it's in the box. The scan itself is your code.
- A wrapping box that crosses the line has just `low` to `last` and `first` to `high` on its axis, and a query finds both sides. One that doesn't cross is the very same box as `Bounds(low, high)`, which never wraps.
- Given any box's `low`, `high` and `wrap`, you can make the very same box (see [Saving a box](#saving-a-box)).

Refusals and panics:
- `with_axis_bits` accepts just the grids that have at least one axis, a count of at least 1 bit for each, at most 64 in all, and no axis that ends past the largest Int.
- `encode` refuses exactly the points that aren't on the grid, and `decode` the keys past the last. `ranges` refuses only a limit below 1, or a box with the wrong number of dimensions.
- `Bounds(low, high)` always refuses a box that's inside out.
- `Bounds.wrapping` refuses exactly these: corners of different sizes, an axis that the box doesn't have, `first` above `last`, a corner outside those, or another axis that's inside out.
- A `Refusal` names something that really was wrong with the call, such as the axis and the coordinate that's off the grid.
- No call panics, short of running out of memory. To prove that in your own program, begin it with `must not panic`, which allows every call here, on any grid and box. Stet then does the package's proofs again, so your first release can take a couple of minutes.

Work, counted in steps and not in time or memory:
- `ranges` always ends. It looks for gaps by cutting the box in two, and then cutting the pieces. It makes at most (n - 1) x b such *cuts*, however large the box or thin the grid is. Here b is the total of the axes' bits, and n is the limit, or the number of exact ranges if that's less.
- If that bound is c, it merges at most c + 1 pieces, and takes at most 4c + 2 walks, or 6c + 4 if the box crosses the line. A *walk* is one pass over a key's bits, to find its point or one end of a piece.

## What's only tested
- **Hilbert keys follow Hamilton's "Compact Hilbert Indices", and stay the same between versions.** The claims would also hold for some other curves that never jump, such as its mirror image. Keys are compared with a plain version, and with pinned values, at every shape of cube and every kind of turn. With unequal bits, they're compared with a plain count of the earlier points, on a sample of shapes, and a few are pinned.
- **On average, the ranges are nearly the best possible when the limit is too tight to be exact.** The proofs would allow one range from the box's first key to its last. In tests on cubes of 2 to 4 dimensions they average within 2% of the fewest keys possible, for any boxes on small grids and for boxes of a few dozen cells on keys of about 60 bits. Large boxes, on cubes of up to 15 dimensions and on two grids with unequal bits, average within 5% of the best that a far longer search finds. So do boxes that cross the line, on three grids. One query can do worse: on the Hilbert curve, 1.25 times as many keys has been seen in 2 dimensions, and twice as many in 16.
- **The advice on units and bits holds.** Tests check the figures in its two tables, and that limit 2 keeps an hour's query under two hours' keys, on four grids of 2 to 6 axes.
- **All of a query's work is bounded by its limit,** including what's inside a walk, and the sorting of the pieces. test/work.sh counts all of the work and memory on a 2 x 32 grid, for a few boxes that include the worst. They grow about in step with the limit, and a huge limit costs no more than one that's enough. It also bounds them on some long, thin grids, and for a few boxes that cross the line, and holds the slow ones on four grids to 70 times a usual box's work. Times are only measured.
- **Stet releases a program that imports this package under `must not panic`.** slow/importer.sh tries every public call from a separate program, and this page's examples too. It takes minutes, so `stet test --scripts` doesn't run it.
- **Each `Refusal` is worded as it should be.**

## Crossing the date line
Name the axis that wraps round, and its first and last coordinates, which needn't be the grid's ends. This viewport over Fiji runs from 170 degrees east to 165 west, in millionths of a degree:

```stet
grid = Grid.with_axis_bits(:hilbert, origin: [-180_000_000, -90_000_000], bits: [29, 28])
viewport = Bounds.wrapping(
  low: [170_000_000, -25_000_000],
  high: [-165_000_000, -10_000_000],
  axis: 0,
  first: -180_000_000,
  last: 180_000_000,
)
ranges = grid.ranges(viewport, limit: 16)
```

Scan those ranges and filter by `viewport.has`, as with any box. That finds Suva at 178 east and Apia at 172 west, but not Noumea at 166 east.
- **`first` and `last` must take in every coordinate that you store on that axis.** A point that's past them can still get a key, but a box that's made with them silently leaves it out.
- **180 east and 180 west stay two coordinates,** with different keys. A viewport that crosses the line has both. One that only runs up to 180 east doesn't find a place that's stored at 180 west.
- If `low` is above `high` on that axis, the box has `low` to `last` and `first` to `high`, with all four ends. The two sides share the limit.
- Otherwise it's the same as `Bounds(low, high)`, so you can make every viewport this way.
- A corner that's outside `first` to `last` isn't brought round. It's refused, even if the box doesn't cross the line, so the wrapping axis has no open ends. A box that's inside out on another axis is refused too.

## Saving a box
Save a box's `low`, `high` and `wrap`. The corners alone won't do for one that crosses the line, since `Bounds(low, high)` refuses them as inside out.

```stet
// Read back what you'll save. `wrap` is none, or has the `axis`, `first` and `last`.
(low, high, wrap) = (viewport.low, viewport.high, viewport.wrap)

// Make the same box again.
again = match wrap {
  some(round) => Bounds.wrapping(low, high, round.axis, round.first, round.last)
  none => Bounds(low, high)
}
```

A box that doesn't cross the line has no `wrap`, even if `Bounds.wrapping` made it. A pattern that takes just the corners needs `..`, as in `Bounds { low, high, .. } = viewport`.

## Choosing units and bits
Keys keep points together in cells that are equally many units wide on every axis. A query scans least when its box is about as many units wide on each axis, or else spans all of an axis. If it's far longer on one, a tight limit can't follow its narrow sides.
- **Units set the trade between axes.** With milliseconds and hundredths of a degree, a second counts as much as 10 degrees. Finer units on an axis make ranges follow a box's sides on that axis more closely, and those on the others less.
- **Give each axis only the bits that it needs.** The widest axis's extra bits come first in a key. So `[42, 16]` keeps each 2^16 ms, or about a minute, together, and a query for an hour scans about that hour's rows, whatever their readings. That holds at any limit with two axes, or on Morton, if the query spans many such stretches of time. Spare bits also make an open end reach further, and the limit is then spent where you have no points.
- **With three or more axes on Hilbert, don't use limit 1.** The curve can leave an hour and come back much later, and one range has to take in all that's between. On `[42, 10, 12]`, about one hour in a hundred gets 58 hours' keys or more. Use a limit of at least 2, or better 4. If you can only scan one range, use `:morton`.

Ask for each hour of 2027 in turn, with time in milliseconds, and all of the other axes. This is how many hours' keys the worst of them gets. Where that's in the thousands, other years have worse hours still.

| Bits | Hilbert, limit 1 | Limit 2 | Limit 4 | Morton, limit 1 | Limit 2 | Limit 4 |
|-|-:|-:|-:|-:|-:|-:|
| `[42, 16]` | 1.0 | 1.0 | 1.0 | 1.0 | 1.0 | 1.0 |
| `[42, 10, 12]` | 10,605 | 1.6 | 1.0 | 1.0 | 1.0 | 1.0 |
| `[42, 8, 7, 7]` | 8,272 | 1.7 | 1.1 | 1.0 | 1.0 | 1.0 |
| `[42, 22]`, which keeps 70 minutes together | 2.3 | 1.6 | 1.3 | 1.9 | 1.6 | 1.4 |

Take 10,000 readings, one every 10 seconds, and ask for "one hour, 30 degrees and up" at limit 16. That hour has 360 rows, of which 39 match.

| Time in | Bits | Rows scanned on Hilbert | On Morton |
|-|-|-:|-:|
| Seconds | `[32, 32]` | 10,000 | 5,874 |
| Milliseconds | `[42, 16]` | 346 | 353 |
| Seconds | `[32, 16]` | 110 | 156 |

## Speed
These times are from bench/main.stet, on one core of a Xeon server, with boxes between two random points.

| Grid | Encode or decode | 16 ranges | 1,000 ranges |
|-|-:|-:|-:|
| Hilbert, 2 x 32 | 35 ns | 80 µs | 4.4 ms |
| Hilbert, 3 x 21 | 35 ns | 35 µs | 2.7 ms |
| Hilbert, 8 x 8 | 70 to 115 ns | 18 µs | 1.0 ms |
| Hilbert, 42 + 16 | 260 to 340 ns | 60 µs | 3.4 ms |
| Morton, 2 x 32 | 14 ns | 5 µs | 0.4 ms |
| Morton, 42 + 16 | 45 ns | 9 µs | 0.5 ms |

To find its ranges, a query keeps cutting the piece of the box whose range has the most outside keys, and in the end it leaves out the widest gaps that turned up. The worst boxes take up to about 70 times as long as a usual box on the same grid. They make every cut that the limit allows, find no gap, and get one range. These are the slowest found, from bench/slow_boxes.stet at limit 1,000. Each box spans all of its other axes, and the times are **for each range allowed**.

| Bits | Box | Hilbert | Morton |
|-|-|-:|-:|
| 42 + 16 | A usual one, to compare | 4 µs | 0.6 µs |
| 2 x 32 | Lacks the top row | 40 µs | 0.5 µs |
| 2 x 32 | Crosses the line, and lacks one column | 65 µs | 10 µs |
| 8 x 8 | Crosses the line, and lacks one coordinate | 55 µs | 25 µs |
| 42 + 16 | Crosses the line from 1002 to 1000, so lacks one row | 190 µs | 35 µs |
| 42 + 16 | Crosses the line from 65535 to 0, so has only two rows | 190 µs | 45 µs |
| `[1, 1, 2, 60]` | Has 0 to 2 on the third axis | 260 µs | 0.7 µs |
| `[2, 2, 2, 58]` | Crosses the line from 3 to 1 on the third axis | 380 µs | 55 µs |
| 15 x 1 + 2 + 47 | Crosses the line from 3 to 1 on the axis of 2 bits | 450 µs | 60 µs |

- **To choose a limit for any grid and box, allow 700 µs and 4 KB for each range,** or 100 µs on Morton, and measure on your own machine. On a slower one, the `[2, 2, 2, 58]` box took 470 to 530 µs, where the usual box took 5 to 7.
- **Time and memory grow in step with the limit.** The box that lacks the top row takes 20 s and 1.7 GB at a limit of 500,000.
- **A narrow box across the line can spend its whole limit, and still get one range.** The box with only two rows gets every key of its grid at limit 1,000, so you'd scan all of your points.

## How the keys are ordered
You need this only to compare keys with another program's, or to rely on their order.
- **Morton keys interleave the coordinates' bits,** with the first axis in the lowest bit. Hilbert keys follow Hamilton's "Compact Hilbert Indices", which in two dimensions is the textbook curve.
- **Where the bits differ, keys follow the cube round the grid.** A point's key is the number of the grid's points that the cube's curve visits before it, so no key is unused. For Hilbert that's Hamilton's compact index, and for Morton an axis drops out of the interleaving once its bits are used up.
- **Where the bits differ, the Hilbert order may jump,** since the cube's curve can leave the grid and come back. With bits `[3, 1]`, key 7 is `[2, 1]` and key 8 is `[5, 1]`. Keys that follow one another still make one range. With equal bits it never jumps.

## Working on the package
Start at curvekeys.stet, whose other parts are in curvekeys/. The other modules are beside it, and their lemmas are in proofs/. NOTES.md has the rules that a change has to keep. Read evidence.stet before you change a `proved require`.

`stet prove --thorough` proves the claims. The tests are in four places:

| Where | What they are | What runs them |
|-|-|-|
| Beside a module, such as cover.tests | Tests of that module's own functions | `stet test` |
| tests/ | Tests of the public calls, and the helpers and slow models that they share | `stet test` |
| test/ | Scripts that run the package at full size, or count its work | `stet test --scripts`, which looks for that folder's name |
| slow/ | A script that takes minutes | You do, by running `slow/importer.sh` before you finish a change |
