# Notes

## Open questions about the spec
None.

## Rules that must always hold
1. Each point that fits the grid, by its own axes' bits, has a key that decodes to exactly that point. Any other point is refused. Each key from 0 to the last belongs to one point, and points sort as the curve visits them on the cube round the grid. That cube has the same curve and origin, and the widest axis's bits on every axis.
2. If every axis has the same bits, the Hilbert curve never jumps.
3. The keys that I've stored stay good: a grid gives a point the same key in every version, however I make that grid.
4. Scanning a box's ranges and filtering by `bounds.has` finds just the stored points in it, edges included. That's so on both sides of the line for a wrapping box, and at 180 east and west if I follow the README's date-line example.
5. The ranges are sorted and never overlap or touch, and there are no more than I said I'd accept. A wrapping box's two sides share that limit.
6. Each range starts and ends at a point in my box.
7. If my limit is enough for the box's exact ranges, no outside point gets in. Keys that follow one another are one range, however far apart their points are, and even if they're on opposite sides of the line.
8. A huge box doesn't stall me: the work of splitting depends on the limit and the total bits, and not on how long or thin the grid is. Nor does a huge limit, if my box has few exact ranges.
9. A box that I read back and make again is the same box.
10. No call panics, whatever I give it. My own program can begin with `must not panic` and be released, whichever calls it makes.

## Other rules
If a call is wrong in several ways, its refusal names the first of these:
- `Grid.with_axis_bits`: the number of bit counts, no axes, an axis with too few bits, the total, an axis's end.
- `Bounds.wrapping`: the corners' sizes, the wrapping axis, first above last, the low corner, the high corner, another axis that's inside out.
- `grid.ranges`: the box's dimensions, the limit. Both are checked even if the box misses the grid.
