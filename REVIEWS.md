# Reviews
The owner has settled questions 1 to 6 below, in the ticket "A lost place at 180 east, and four more faults". README.md has the answers.

## 2027-01-06, at bab1892
**No bug found.**

### Tried
All of it ran from a separate project, against a separate Python version of both curves.
- Keys both ways for 30,000 points, on random grids of 1 to 64 bits, equal and not, with origins at both ends of Int.
- 12,000 small boxes, of which 4,168 cross the line, against their exact ranges and `has`. Many overhang the grid. The limits were 1, 2, 5, one too few, just enough and the largest Int.
- 60,000 calls of `Bounds.wrapping` on extreme values, for the order and wording of its refusals. `Grid.signed` and `Grid.unsigned` at every shape up to 66 x 66, and at absurd ones.
- Tight limits on 33,000 large or thin boxes, against a longer search. The worst scanned 1.26 times the keys in 2 dimensions, and 1.47 times in 32, which is about what README.md says.
- Limits up to 1,000,000, on boxes with many equal gaps too. Time grew in step with the limit.
- README.md's two examples, and headings from 350 to 10 by time. Changing or forging a `Bounds`, or changing a `Grid`, from outside doesn't compile.

### For the owner to decide
1. **Should a box that nearly goes all the way round give up sooner?** On Hilbert with origin [0, 0] and bits [42, 16], let axis 1 wrap from 0 to 65535. The box [0, 1002] to [2^42 - 1, 1000] takes 177 ms at limit 1,000, against 3.7 ms for a usual box, and gets one range. That's within the proved bound, but README.md's "about 15 times as long" doesn't carry over from 2 x 32: it's nearly 50 times here, and on 8 x 8. Its slowest box, at 210 µs for each range allowed, is beaten too. With bits [2, 2, 2, 58] and axis 2 wrapping from 0 to 3, [0, 0, 3, 0] to [3, 3, 1, 2^58 - 1] takes 325 µs.
2. **Is it all right that a narrow box can spend its whole limit for nothing?** On that [42, 16] grid and wrapping axis, [0, 65535] to [Int.max_value(), 0] has 2 rows of the 65,536. It gets one range on either curve at limits 10,000, 100,000 and 1,000,000. The last takes 187 s on Hilbert, and 35 s on Morton. The answer is right, and the work is in step with the limit, as the spec asks. Even the best million ranges would save only a few percent of the scan.
3. **Do callers need `must not panic`?** A program with that line is refused a release if it calls `encode`, `decode` or `ranges`, even just `Grid.unsigned(:hilbert, 2, 8).encode([1, 2])`. Stet says that the call "may panic", though the package's own proofs pass there by `stet prove deps`. I saw no panic. `must only panic explicitly` works.
4. **Should README.md warn about exactly 180 degrees east?** Its Fiji example has `last: 179_999_999`, as the ticket does. A place at [180000000, -16800000] gets a key, but that viewport silently leaves it out, and finds it only if it's stored at -180000000. A whole-world viewport up to 180000000 is refused. Both follow the ticket's rules. With `last: 180_000_000`, the place is in the viewport.

## 2027-01-07, at d48594b
**No bug found.** This looked where the review above didn't. Its four questions are still open.

### Tried
All of it ran from callers that aren't committed, or in a spare clone.
- Earlier versions. Keys, points, ranges and refusals match those of 19574e2, 5a32b2e and 04dabee, on 48,000 calls each, with origins at both ends of Int. At limit 1,000, `ranges` is as fast as it was, or at most 7% slower.
- Other builds. A `--dev` build matches the optimized one on 48,000 calls, with wrapping boxes too. The tests of keys, axis bits, ranges and wrapping pass as JavaScript and as Wasm. `stet release` passes, with no guards left.
- What a caller does with the values: `==` on grids and boxes, a box as a Map's key, a grid as a `const`, one grid in 64 tasks, and a curve and 64-bit ranges written as JSON. A `Bounds` can't be forged through JSON, nor a `Grid` through bytes.
- 300 viewports over 200,000 clustered places, many of them at the same point, against a plain search. Ten crossed the line.
- 25,000 wrapping boxes against cutting each in two by hand, with half of the limit for each side. The worst scanned 1.11 times the keys, and one more range never made a scan longer.
- A hill-climbing search for bad boxes, on ten shapes of 2 to 64 dimensions. Against a longer search, the worst scanned 1.54 times the keys in 4 dimensions, and 1.6 times in 8. The slowest were of the kinds in questions 1 and 2 above.
- README.md's figures. Its table of rows scanned is exact, and its worst box took 23 s and 1.7 GB. An hour on `[42, 16]` scans at most 1.02 hours' keys wherever it falls, at limits 1 to 16, and with time on either axis.

### For the owner to decide
5. **Does "today's calls keep their form" cover taking a box apart?** With `b = Bounds([1, 1], [5, 2])`, the line `Bounds { low, high } = b` compiles at 04dabee. Now it's refused, since it "leaves out `wrap`". That's a pattern and not a call, README.md never shows it, and `Bounds { low, high, .. } = b` works. But README.md doesn't mention the public field `wrap` either, and a caller who stores a wrapping box needs it.
6. **Should README.md say that its advice on an hour's query doesn't carry over to three axes at limit 1?** On Hilbert with origin [0, 0, 0] and bits [42, 10, 12], the hour [1821063600000, 0, 0] to [1821067199999, 1023, 4095] gets one range with 10,605 hours' keys. About one hour in a hundred gets 58 or more. No single range could do better, since the curve leaves that hour and comes back. Limit 2 gives that box 1.23 hours' keys, and Morton gives about 1 at limit 1.
