# Notes

## Open questions
- **Where rounding settles the search's edge, may it let in a value that's outside by a rounding error?** Here it may, within README.md's limit, and that's the only exception to rule 3. Always leaning inward would drop values that were meant to be on the edge, such as (0.3, 0.4) in a radius of 0.5.
- **Should `:like_measurements` break ties between equal readings?** Here they share the score of their middle rank, which bends rule 6. On a grid of 200 by 200 with a range of 20, and 1,000 readings of which 80% were equal, 7.6% of the values were over a threshold that 9.6% of the readings were over. Ranking ties by the readings around them gave 10.3%, and ranking them at random gave 8.1%. Either would change the surfaces of every survey that has a tie.
- **Should `:unstable` be stricter?** Here it only stops a surface that's far out of range, by the rule below. A gaussian model with no nugget, visited row by row on a grid of 120 by 120, gave 20 times its variance and wasn't refused. A shuffled one whose search was a tenth of its range had a spike of 10 standard deviations. A lower limit would refuse those, but also a steep slope that two close measurements really imply.

## Rules that must always hold
1. Wherever I measured, every surface has exactly the value that I measured.
2. Every target is filled once: none is skipped, and none is drawn again.
3. A value that's outside my search limits is never a neighbor, and nor is one that isn't known yet.
4. If I give two different values for one location, I'm told so, and get no surfaces.
5. The exceedance counts are what I'd get by counting the surfaces myself.
6. Between the measurements, the surfaces vary as my model says, in each direction.
7. The same inputs and the same random numbers give me the same surfaces.
8. Moving all my measurements and targets by the same amount, without rounding any coordinate, leaves my surfaces the same.
9. One surface tells me nothing about another, except for the order of visits if I asked them to share a path.

## Other rules
- "One location" means equal coordinates, with no tolerance. A measurement isn't moved to the nearest target.
- A value that equals the threshold doesn't exceed it.
- The distribution that's fitted to the neighbors is simple kriging's, around one mean for the whole field. There's no trend or local mean.
- A measurement that repeats another's location and value counts once. Targets at one location get one value, and 0.0 and -0.0 are the same coordinate.
- A grid's nodes are worked out as on paper, so three steps of 0.1 land on a measurement at 0.3, and three of 1.0 / 3.0 on one at 1. An origin or a step of more than 11 digits is read as a fraction, if it's the float for one whose two parts multiply to at most 1e11. A node that takes more than about 18 digits, or 15 with a fraction, is worked out in floats.
- Measurements and drawn values share `max_neighbors`. Among equally near ones, a measurement comes first, and then whichever was listed first.
- A target with no neighbors is drawn from the whole distribution. With `:normal`, there needn't be any measurements.
- `:like_measurements` gives each measured location the same weight, so clustered samples count for more in the histogram.
- A gaussian structure treats 1e-4 of its sill as nugget, and the other shapes 1e-9.
- A surface is `:unstable` if a drawn score is larger than 10 plus three times the largest measured score or normal number that the surface's own draws used, ignoring signs. A score counts standard deviations from the mean.
- Numbers have to be from -1e50 to 1e50, and radii and grid steps at least 1e-50 long, so that squared distances fit in a float. A threshold can be anything but NaN.
- A negative count, a `surfaces_per_path` of 0, or a `Grid.index` outside the grid is the caller's bug, and panics.
- Asking for more surfaces from the same seed leaves the earlier ones the same, apart from those on a path that had fewer than `surfaces_per_path`.
