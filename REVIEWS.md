# Reviews

## 2027-01-06, at bab1892
**No bug found.**

### Tried
All of it ran from a separate project, against a separate Python version of both curves.
- Keys both ways for 30,000 points, on random grids of 1 to 64 bits, equal and not, with origins at both ends of Int.
- 12,000 small boxes, of which 4,168 cross the line, against their exact ranges and `has`. Many overhang the grid. The limits were 1, 2, 5, one too few, just enough and the largest Int.
- 60,000 calls of `Bounds.wrapping` on extreme values, for the order and wording of its refusals. `Grid.signed` and `Grid.unsigned` at every shape up to 66 x 66, and at absurd ones.
- Tight limits on 33,000 large or thin boxes, against a longer search. The worst scanned 1.26 times the keys in 2 dimensions, and 1.47 times in 32, which is about what README.md says.
- Limits up to 1,000,000, on boxes with many equal gaps too. Time grew in step with the limit.
- README.md's two examples, and headings from 350 to 10 by time. Changing or forging a `Bounds`, or changing a `Grid`, from outside doesn't compile.

### For the owner to decide
1. **Should a box that nearly goes all the way round give up sooner?** On Hilbert with origin [0, 0] and bits [42, 16], let axis 1 wrap from 0 to 65535. The box [0, 1002] to [2^42 - 1, 1000] takes 177 ms at limit 1,000, against 3.7 ms for a usual box, and gets one range. That's within the proved bound, but README.md's "about 15 times as long" doesn't carry over from 2 x 32: it's nearly 50 times here, and on 8 x 8. Its slowest box, at 210 µs for each range allowed, is beaten too. With bits [2, 2, 2, 58] and axis 2 wrapping from 0 to 3, [0, 0, 3, 0] to [3, 3, 1, 2^58 - 1] takes 325 µs.
2. **Is it all right that a narrow box can spend its whole limit for nothing?** On that [42, 16] grid and wrapping axis, [0, 65535] to [Int.max_value(), 0] has 2 rows of the 65,536. It gets one range on either curve at limits 10,000, 100,000 and 1,000,000. The last takes 187 s on Hilbert, and 35 s on Morton. The answer is right, and the work is in step with the limit, as the spec asks. Even the best million ranges would save only a few percent of the scan.
3. **Do callers need `must not panic`?** A program with that line is refused a release if it calls `encode`, `decode` or `ranges`, even just `Grid.unsigned(:hilbert, 2, 8).encode([1, 2])`. Stet says that the call "may panic", though the package's own proofs pass there by `stet prove deps`. I saw no panic. `must only panic explicitly` works.
4. **Should README.md warn about exactly 180 degrees east?** Its Fiji example has `last: 179_999_999`, as the ticket does. A place at [180000000, -16800000] gets a key, but that viewport silently leaves it out, and finds it only if it's stored at -180000000. A whole-world viewport up to 180000000 is refused. Both follow the ticket's rules. With `last: 180_000_000`, the place is in the viewport.
