# Notes

## Open questions about the spec
None.

## Rules that must always hold
1. Decoding a key gives me back exactly the point that I encoded.
2. A point that doesn't fit is refused, and every point that does fit gets a key. Each coordinate has to fit its own axis's bits.
3. Whatever the bits, I never miss a point: each one in my box has its key in one of the ranges.
4. The ranges are sorted and disjoint, and there are no more than I said I'd accept.
5. A huge box doesn't stall me: the work of splitting depends on the limit and the total bits, and not on how long or thin the grid is. Nor does a huge limit, if my box has few exact ranges.
6. Whatever the bits, if my limit is enough for the box's exact ranges, no outside point gets in. Keys that follow one another are one range, however far apart their points are.
7. The keys that I've stored stay good: a grid gives a point the same key in every version, also if I make it again by giving each axis's bits.
8. Each range starts and ends at a point in my box.
9. `bounds.has` keeps just the points in my box, edges included.
10. No call panics, whatever I give it. My own program can begin with `must not panic` and be released, whichever calls it makes.
11. On every grid, each key from 0 to the last belongs to exactly one point, and points sort as the cube's curve visits them. That cube has the same curve and origin, and the widest axis's bits on every axis.
12. If every axis has the same bits, the Hilbert curve never jumps.
13. Scanning a wrapping box's ranges and filtering finds just the stored points in it, on both sides of the line. The rules above hold for that box as a whole: its sides share one limit, and its exact ranges are those of both sides together.
14. A box made by `Bounds(low, high)` never wraps, and is refused if it's inside out.
15. If I follow the README's date-line example, a viewport finds every stored place in it, at 180 east or west too.
16. A box that I read back and make again is the same box.

## Other rules
- A box that overhangs is cut to each axis's own ends. One that misses the grid altogether has no ranges, and isn't refused.
- A wrapping box's corners have to be within first to last even if it doesn't cross the line. So its wrapping axis has no open ends past those.
- If a wrapping box is wrong in several ways, the refusal names the first of these: the corners' sizes, the wrapping axis, first above last, the low corner, the high corner, another axis that's inside out.
- A limit below 1 is refused, since no ranges could then cover a box.
- A grid needs at least one axis, a bit count for each, at least 1 bit on each, and at most 64 in all.
- A grid whose axis would end past the largest Int, by its own bits, is refused. So one axis of 64 bits has to be signed.
- If a grid's bits are wrong in several ways, the refusal names the first of these: the number of bit counts, no axes, an axis with too few bits, the total, an axis's end.
- Ranges never touch: two that would are returned as one.
