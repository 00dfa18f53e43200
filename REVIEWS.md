# Reviews

## 2027-01-08, at f4c6745
One bug, in speed. The first item under "For the owner to decide" matters more, since it gives wrong odds with no warning, but it follows the tickets' own rule.

Unless an input says otherwise, the distribution is `:like_measurements(0.0, 100.0)`, the variogram is one spherical structure with a sill of 1 and a range of 10, the search is a sphere of radius 10, and the generator is `random.new(1)`.

### Bug: with a cell size, drawing inside a large crowd on shared paths takes minutes and not seconds
- **Input.** For each i from 0 to 99,999, let c = i % 400 and r = i / 400, rounded down. There's a measurement of i / 10,000 at (10c, 10r), and one of 50 + i / 10,000 at (1 + c / 80, 1 + r / 50). That's an even survey, and a dense scan of one hot spot. The million targets are at (1.001 + a / 200, 1.001 + b / 200), for a and b from 0 to 999. Call `with_cell_size(10.0)`, and then `draw(100, edit rng, surfaces_per_path: 25)`.
- **Right answer.** About 20 seconds at most. Without the cell size this draw takes 10 seconds, and README.md says that drawing "took up to twice as long with every target inside a cell of 100,000 readings".
- **What it did.** The draw took 331 seconds on four cores, which is 32 times as long.
- **A quicker check.** Keep every fifth target each way. The draw takes 0.45 seconds without the size, and 12.4 with it. Four surfaces on paths of their own take 0.19 and 0.99.
- **Smaller surveys.** With 10,000 even readings, a crowd of 10,000 took 5 times as long, and one of 100,000 took 7 times. With 64 even readings there was hardly a difference.

### For the owner to decide
1. **One measurement just below a detection limit distorts the odds over the whole site.** Labs do report such trace values, and README.md gives no warning.
   - For each i from 0 to 19, put a measurement of 10 + 4i at (50i, 0). For each from 0 to 78, put a non-detect with a limit of 5 at (50i, 50). Add one measurement at (-50, 0), and draw 10,000 surfaces, 10 to a path. In both rows, 20% of the readings are over 5.

     | The added measurement | Over 5, at (0, 1000) | Over 7, there | Over 10, at (-49, 0) |
     |-|-|-|-|
     | 5 | 21% | 21% | 38% |
     | 4.99 | 60% | 44% | 2% |

   - It can hide risk too. I repeated case 7 of the non-detects' ticket, where 20% of 360 readings are over the limit and 10% over a higher threshold. The surfaces gave 20.9% and 10.5%. With just the highest non-detect entered as its true value, they gave 29.3% and 8.2%. That's nearly back at the 7.9% which that ticket set out to cure. A middling or low trace value did no harm there.
   - The program does what the tickets and NOTES.md say: that measurement is handed every non-detect's share and stands in the middle of it, so half of that share is spread up to the next measurement, mostly above the limit. Should a share that's handed down stay below its limit? That would change the figures in the tickets' own cases.
2. **A gaussian shape with no nugget returns wild surfaces around two close readings.** Take `:normal(0.0)`, a gaussian range and a search of 20, a grid of 60 by 60, and measurements of 0 at (30, 30) and 0.5 at (30.1, 30), as a duplicate sample might give. Over 100 surfaces, the mean at (35, 30) is 8.8 standard deviations, and nothing is refused. With 1 in place of 0.5, it's `:unstable`. A nugget of 0.01 brings that mean to 0.36. This is what such a model implies, and README.md says that a surface may be too wild, but it only advises a nugget for very few neighbors. Should it advise one always?
3. **Three gaps that README.md names can understate risk, with no warning from the call.** Each was about as large as it says. Cells of one spacing gave 7.9% where the truth was 9.5%. With 80% of the measurements equal, 10% became 7.7%. A gaussian shape with a search of a quarter of its range lost 25% of its variance.

### What I tried, and found right
All of it went through a separate program that added the package with `stet add`.
- 4,000 histograms matched a model in exact fractions, to 2e-12. They had many ties, repeats, signed zeros, values at the bounds, non-detects, readings on cells' faces, tiny and huge coordinates, cell sizes from 1e-50 to 1e50, and a second size after a first.
- 400 whole surfaces matched a separate simulation, to 2e-12, in three dimensions with nested and tilted structures, limited searches, repeated targets and cells.
- On 12 small surveys, each with two non-detects that nearly coincide, hidden values had the means and spreads of rejection sampling, to 0.03.
- 20,000 inputs made of extreme numbers caused no panic, hang, NaN or broken reading. Three were refused as `:unstable`, all with a gaussian shape and no nugget.
- No ordinary survey with 80% non-detects was refused, with any shape and 4, 8 or 24 neighbors. Nor were 100 limits that are 40 deviations below the mean.
- Settling 40,000 non-detects, whether packed, spread out or in a line, took 5 to 15 seconds for a surface, where README.md reports about 4.

## 2027-01-08, a second review, at 4d93c93
No new bug. The code hasn't changed since the review above, so its bug and its questions still stand. The first item below can hide risk with no warning, but it follows README.md's rule for neighbors.

Unless an input says otherwise, the distribution is `:normal(0.0)`, the variogram is one structure with a sill of 1 and no nugget, the search is a sphere of its range with 24 neighbors, and the generator is `random.new(1)`.

### For the owner to decide
1. **One borehole or crowd can take all 24 places, and hide a hot one that's barely farther.** README.md only warns of a short search or very few neighbors, and then of lost variance.
   - For each k from 0 to 30, put a measurement of -1 at (0, 0, k / 10), and one of 3 at (10, 0, k / 10). The shape is spherical, with a range of 40. Draw 10,000 surfaces, and count those over 1.

     | The only target | Kriging from all 62 readings | The package | With `max_neighbors: 62` |
     |-|-|-|-|
     | (4.8, 0, 1.5) | 44% | 0.03% | 44% |
     | (5.2, 0, 1.5) | 61% | 99.8% | 61% |

   - Hidden values suffer too. A non-detect at (4.8, 0, 1.5) with a limit of 2 has a mean of -0.86, where the model gives 0.93. That's an error of 1.8 deviations, and README.md's row for a spherical shape and tight clusters has 0.16 as its largest.
   - It happens with readings that are drawn from the model itself. Among nine such boreholes, 10 apart, a lone target's odds of being over 0 were out by more than 20 points in 35 of 200 surveys, and by up to 54.
   - A full grid of targets helps, but isn't a cure. It took the two figures above to 39% and 57%. On a map with 12 crowds of 40 readings and a full grid, odds were still out by up to 18 points with a spherical shape, and 61 with a gaussian one and a 1% nugget. With 200 scattered readings, those were 6 and 22.
   - Should the search spread its neighbors over directions or boreholes? Or should README.md say that `max_neighbors` has to be well above the size of a crowd?
2. **A generous upper bound invents risk.** The comment on `:like_measurements` asks for the "highest possible" value, which in mg/kg is a million, and README.md doesn't say how to choose one. For each i from 0 to 9, put a measurement of 10 + 4i at (50i, 0), so the highest is 46. The shape is spherical, with a range of 10. These are over 10,000 surfaces:

   | Bounds | Mean at (0, 1000) | Over 90, there | Over 90, at (450.1, 0) |
   |-|-|-|-|
   | 0 to 100 | 29 | 1% | 0% |
   | 0 to 1,000,000 | 24,000 | 5% | 44% |

   That's the tickets' straight line out to the bound. Should README.md advise a bound that's near the readings?
3. **On shared paths, memory grows with measurements times surfaces, however few the targets.** With 200,000 measurements and 10 targets, `draw(4000, edit rng, surfaces_per_path: 1000)` took 6 GB to return 40,000 numbers. With 25 to a path it took 0.2 GB, and under a third of the time. README.md presents sharing only as a saving, and a larger draw could run out of memory.
4. **Beside a steep slope, a gaussian shape with no nugget settles worse than any row of README.md's table.** On the x axis, with a range of 100, put a measurement of 2 at 0, a non-detect with a limit of 0 at 3, and ten with limits of 2 at 30, 30.1, …, 30.9. Every reading is in reach of every other. At 30.9, the model gives a mean of -13.85 and a spread of 0.33, and 1,000 surfaces gave -10.56 and 1.21, with no refusal. The model's own answer is wild here, and with a 1% nugget the two agree to 0.06. So this adds to the first review's case for always advising one.

### What I tried, and found right
All but the demo went through a separate program that added the package with `stet add`.
- I drew 192 true surveys along lines, down boreholes and on grids, and reported 85% of their 400 readings as non-detects. The hidden values' errors were 0.95 to 1.12 times their own spreads, for each layout and shape, and none was refused.
- 480 small surveys had clusters of non-detects with mixed limits. Importance sampling could answer 451, and 449 of those matched it to 0.07. The other two were gaussian with no nugget, as in item 4.
- On 30,000 grids, I compared nodes with exact fractions. They differed only where both the origin and the step had many digits, or where a fraction such as 41/4096 met one such as 719/12. Those that I looked at were a rounding apart, and past NOTES.md's limit on digits.
- A tilted survey with non-detects kept its surfaces, to 2e-12, when I changed its units or turned it by 90 degrees. Moved to map coordinates, or run on one core, it gave identical ones.
- Seeds of 0, 1, 2 and so on gave 200,000 different hidden values, with no correlation between nearby seeds.
- Gaussian lines, maps and volumes had no spikes or refusals with 4 to 24 neighbors. With 24, they kept at least 92% of their variance. A map's average varied as the model says, to 2% with a small nugget and 15% with one of half the variance.
- Very long, thin or tilted searches, and 100,000 measurements on a diagonal or a ring, made drawing at most 1.3 times as slow. With 8,000 non-detects in three dimensions, four surfaces took about 6 seconds at most.
- No targets, no surfaces, a huge `surfaces_per_path`, equal bounds, a nugget alone and the demo all worked.
