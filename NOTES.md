# Notes

## Open questions
None.

## Rules that must always hold
1. Wherever I measured, every surface has exactly the value that I measured.
2. Every target is filled once: none is skipped, and none is drawn again.
3. A value that's outside my search limits is never a neighbor, and nor is one that isn't known yet. Rounding may decide the search's edge, within README.md's limit, and hidden values may be revised while they're settled.
4. If I give two different values for one location, I'm told so, and get no surfaces.
5. The exceedance counts are what I'd get by counting the surfaces myself.
6. Between the measurements, the surfaces vary as my model says, in each direction.
7. The same inputs and the same random numbers give me the same surfaces.
8. Moving all my measurements and targets by the same amount, without rounding any coordinate, leaves my surfaces the same.
9. One surface tells me nothing about another, except for the order of visits if I asked them to share a path.
10. Where I gave a non-detect, no surface is ever above its limit, not even by a rounding error.
11. If a measurement contradicts a non-detect, I'm told so, and get no surfaces.
12. Around non-detects, the surfaces vary as my model says, given everything that I reported.
13. Cells change only the histogram. Every reading is still honored, and is still a neighbor.
14. No reading's share depends on the targets, or on the order in which I list the readings.
15. A non-detect's share of the histogram lies wholly at or below its limit, whatever else I measured.
16. If I limit the neighbors from each octant, no octant gives more, and none comes from outside my search.

## Other rules
- "One location" means equal coordinates, with no tolerance. A measurement isn't moved to the nearest target.
- A value that equals the threshold doesn't exceed it.
- The distribution that's fitted to the neighbors is simple kriging's, around one mean for the whole field. There's no trend or local mean.
- A measurement that repeats another's location and value counts once. Targets at one location get one value, and 0.0 and -0.0 are the same coordinate.
- A grid's nodes are worked out as on paper, so three steps of 0.1 land on a measurement at 0.3, and three of 1.0 / 3.0 on one at 1. An origin or a step of more than 11 digits is read as a fraction, if it's the float for one whose two parts multiply to at most 1e11. A node that takes more than about 18 digits, or 15 with a fraction, is worked out in floats.
- Each surface has its own hidden value at each non-detect, whether or not a target lies there. They're all settled before any target is drawn, and lean only on readings within the search limits.
- Non-detects are fitted in a random order for each surface, except that those with a limit a standard deviation or more below the mean come first, the lowest foremost. Each fit is within the search, but one reading can still affect another through a chain of them, as targets do.
- Of two non-detects at one location, the lower limit stands, in its own place in the list. If they're equal, the first does. A measurement at or below a limit stands alone. Each location counts once.
- Measurements, hidden values and drawn values share `max_neighbors`. Among equally near ones, measurements come first, then non-detects and then targets, each as listed.
- With a limit for each octant, the nearest in each are kept up to that limit, and then the nearest of those up to `max_neighbors`. Hidden values are fitted the same way. An octant is given by the signs of an offset along x, y and z, whatever the search's angles are, and both 0.0 and -0.0 count as positive.
- A limit for each octant has to be 1 or more, and a second one replaces the first.
- A target with no neighbors is drawn from the whole distribution. With `:normal`, there needn't be any measurements.
- `:like_measurements` starts each measured or non-detect location with the same share, unless it's given a cell size. Then each cell that has a reading starts with the same share, and splits it equally among its locations.
- Along each axis, the first cell starts a quarter of a cell before the lowest coordinate of any reading. So cells move with the survey, as rule 8 needs. A reading on a face between two cells is in the higher one, and no rounding decides it.
- The histogram's lines are first drawn for the measurements alone. Equal ones pool their starting shares and split them equally, and each stands in the middle of its own.
- Then, from the lowest limit up, each non-detect adds its starting share to the part that's below its limit, in proportion to what's already there. A measurement's score comes from where it then stands, and equal ones share the score of their middle. A limit stands at the lowest share where the lines reach it.
- A histogram needs a measurement, and each limit has to be above its lower bound and at most its upper. That goes even for a limit that doesn't stand.
- A cell size has to be from 1e-50 to 1e50, and the normal distribution takes none. A second size replaces the first.
- A gaussian structure treats 1e-4 of its sill as nugget, and the other shapes 1e-9.
- A surface is `:unstable` if a drawn score is larger than 10 plus three times the largest measured score, hidden score or normal number that the surface's own draws used, ignoring signs. A score counts standard deviations from the mean.
- It's also `:unstable` if a hidden score is larger than 10 plus three times the largest measured score that settling used, or the lowest limit's distance below the mean if that's more.
- Numbers, including limits, have to be from -1e50 to 1e50, and radii and grid steps at least 1e-50 long, so that squared distances fit in a float. A threshold can be anything but NaN.
- A negative count, a `surfaces_per_path` of 0, or a `Grid.index` outside the grid is the caller's bug, and panics.
- Asking for more surfaces from the same seed leaves the earlier ones the same, apart from those on a path that had fewer than `surfaces_per_path`.
- A caller who brings random numbers to a field with non-detects also brings a seed for each surface, and is refused without one.
- A program that gives no non-detects still builds, even if it matches every `Refusal` or takes a `RandomNumbers` apart. So neither type has a case or a field for them.
- A program that gives no cell size still builds too, and gets the same surfaces. So a cell size has its own call and its own type of refusal, and isn't part of `Distribution`.
- A program that gives no limit for each octant still builds, even if it takes a `Search` apart, and gets the same neighbors. So that limit also has its own call and its own type of refusal.
