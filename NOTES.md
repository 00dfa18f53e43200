# Notes

## Open questions
None.

## Rules that must always hold
1. Every surface honors every reading. Where I measured, it has exactly that value, and where I gave a non-detect, it's never above the limit, not even by a rounding error.
2. If a measurement contradicts another measurement or a non-detect at its location, I'm told so, and get no surfaces.
3. Every target is filled once: none is skipped, and none is drawn again.
4. A neighbor is always a value that's already known and within my search limits, and no octant gives more than any limit that I set for it. Rounding may decide the search's edge, within README.md's limit, and hidden values may be revised while they're settled.
5. The exceedance counts are what I'd get by counting the surfaces myself.
6. Between the measurements and around non-detects, the surfaces vary as my model says, in each direction, given everything that I reported.
7. The same inputs and the same random numbers give me the same surfaces, even if I move all my readings and targets by the same amount, so long as that rounds no coordinate.
8. One surface tells me nothing about another, except for the order of visits if I asked them to share a path.
9. Cells change only the histogram, so a reading is a neighbor however small its share is.
10. No reading's share depends on the targets, or on the order in which I list the readings.
11. A non-detect's share of the histogram lies wholly at or below its limit, whatever else I measured.

## Other rules
These are the ones that neither SPEC.md nor README.md gives.

### Input
- "One location" means equal coordinates, with no tolerance, and 0.0 and -0.0 are the same coordinate. A measurement isn't moved to the nearest target.
- Each location counts once, however many readings repeat it. The non-detect that stands there keeps its own place in the list, and of two with equal limits, the first stands.
- A histogram's bounds have to suit even a limit that doesn't stand. With `:normal`, there needn't be any measurements.
- A grid's nodes are worked out as on paper, so three steps of 0.1 land on a measurement at 0.3, and three of 1.0 / 3.0 on one at 1. An origin or a step of more than 11 digits is read as a fraction, if it's the float for one whose two parts multiply to at most 1e11. A node that takes more than about 18 digits, or 15 with a fraction, is worked out in floats.
- Numbers, including limits, have to be from -1e50 to 1e50, and radii and grid steps at least 1e-50 long, so that squared distances fit in a float.
- A threshold can be anything but NaN, and a value that equals it doesn't exceed it.
- A negative count, a `surfaces_per_path` of 0, or a `Grid.index` outside the grid is the caller's bug, and panics.

### Drawing
- The distribution that's fitted to the neighbors is simple kriging's, around one mean for the whole field, with no trend or local mean. A target with no neighbors is drawn from the whole distribution.
- A gaussian structure treats 1e-4 of its sill as nugget, and the other shapes 1e-9.
- Hidden values are all settled before any target is drawn. Their order is random, except that those with a limit a standard deviation or more below the mean come first, the lowest foremost. Each fit is within the search, but one reading can still affect another through a chain of them, as targets do.
- A surface is `:unstable` if a drawn score is larger than 10 plus three times the largest measured score, hidden score or normal number that the surface's own draws used, ignoring signs. It's also `:unstable` if a hidden score is larger than 10 plus three times the largest measured score that settling used, or the lowest limit's distance below the mean if that's more.
- Asking for more surfaces from the same seed leaves the earlier ones the same, apart from those on a path that had fewer than `surfaces_per_path`.

### The histogram
- In the measurements' own histogram, each stands in the middle of its starting share.
- A measurement's score comes from where it stands once the non-detects have added their shares, and equal ones have the score of their middle. A limit stands at the lowest share where the lines reach it.
