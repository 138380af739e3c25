# Notes

## Open questions about the spec
- **Does "bits per coordinate" allow a different number for each axis?** It's read as one number for all of them. An axis that needs fewer bits leaves part of the grid unused.
- **What about a box that isn't all on the grid, or is inside out?** The spec refuses points that don't fit, but says nothing of boxes. One that hangs over the edge is cut to the grid, since viewports do that. One whose low corner is above its high corner is refused, since an empty answer would hide the mistake.
- **Is the worst box's work small enough?** The spec says that it should stay small, and gives no figure. A search that finds no gaps goes on until it has used every cut that the limit allows, which takes about 15 times as long as a usual box (README.md has the figures). It could give up once the exact ranges are known not to fit, but then other boxes might get looser ranges.

## Rules that must always hold
1. Decoding a key gives me back exactly the point that I encoded.
2. A point that doesn't fit is refused, and every point that does fit gets a key.
3. I never miss a point: each one in my box has its key in one of the ranges.
4. The ranges are sorted and disjoint, and there are no more than I said I'd accept.
5. A huge box doesn't stall me: the work of splitting depends on the limit and the key's size. Nor does a huge limit, if my box has few exact ranges.
6. If my limit is enough for the box's exact ranges, no outside point gets in.
7. The keys that I've stored stay good: a grid gives a point the same key in every version.
8. Each range starts and ends at a point in my box.
9. `bounds.has` keeps just the points in my box, edges included.
10. No call panics, whatever I give it.

## Other rules
- A box that misses the grid altogether has no ranges, and isn't refused.
- A limit below 1 is refused, since no ranges could then cover a box.
- A grid whose axis would end past the largest Int is refused. So one axis of 64 bits has to be signed.
- Ranges never touch: two that would are returned as one.
