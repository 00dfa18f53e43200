# Reviews

## 2027-01-08, at f4c6745
One bug, in speed. The first item under "For the owner to decide" matters more, since it gives wrong odds with no warning, but it follows the tickets' own rule.

Unless an input says otherwise, the distribution is `:like_measurements(0.0, 100.0)`, the variogram is one spherical structure with a sill of 1 and a range of 10, the search is a sphere of radius 10, and the generator is `random.new(1)`.

### Bug: with a cell size, drawing inside a large crowd on shared paths takes minutes and not seconds
- **Input.** For each i from 0 to 99,999, let c = i % 400 and r = i / 400, rounded down. There's a measurement of i / 10,000 at (10c, 10r), and one of 50 + i / 10,000 at (1 + c / 80, 1 + r / 50). That's an even survey, and a dense scan of one hot spot. The million targets are at (1.001 + a / 200, 1.001 + b / 200), for a and b from 0 to 999. Call `with_cell_size(10.0)`, and then `draw(100, edit rng, surfaces_per_path: 25)`.
- **Right answer.** About 20 seconds at most. Without the cell size this draw takes 10 seconds, and README.md says that drawing "took up to twice as long with every target inside a cell of 100,000 readings".
- **What it did.** The draw took 331 seconds on four cores, which is 32 times as long.
- **A quicker check.** Keep every fifth target each way. The draw takes 0.45 seconds without the size, and 12.4 with it. Four surfaces on paths of their own take 0.19 and 0.99.
- **Smaller surveys.** With 10,000 even readings, a crowd of 10,000 took 5 times as long, and one of 100,000 took 7 times. With 64 even readings there was hardly a difference.

### For the owner to decide
1. **One measurement just below a detection limit distorts the odds over the whole site.** Labs do report such trace values, and README.md gives no warning.
   - For each i from 0 to 19, put a measurement of 10 + 4i at (50i, 0). For each from 0 to 78, put a non-detect with a limit of 5 at (50i, 50). Add one measurement at (-50, 0), and draw 10,000 surfaces, 10 to a path. In both rows, 20% of the readings are over 5.

     | The added measurement | Over 5, at (0, 1000) | Over 7, there | Over 10, at (-49, 0) |
     |-|-|-|-|
     | 5 | 21% | 21% | 38% |
     | 4.99 | 60% | 44% | 2% |

   - It can hide risk too. I repeated case 7 of the non-detects' ticket, where 20% of 360 readings are over the limit and 10% over a higher threshold. The surfaces gave 20.9% and 10.5%. With just the highest non-detect entered as its true value, they gave 29.3% and 8.2%. That's nearly back at the 7.9% which that ticket set out to cure. A middling or low trace value did no harm there.
   - The program does what the tickets and NOTES.md say: that measurement is handed every non-detect's share and stands in the middle of it, so half of that share is spread up to the next measurement, mostly above the limit. Should a share that's handed down stay below its limit? That would change the figures in the tickets' own cases.
2. **A gaussian shape with no nugget returns wild surfaces around two close readings.** Take `:normal(0.0)`, a gaussian range and a search of 20, a grid of 60 by 60, and measurements of 0 at (30, 30) and 0.5 at (30.1, 30), as a duplicate sample might give. Over 100 surfaces, the mean at (35, 30) is 8.8 standard deviations, and nothing is refused. With 1 in place of 0.5, it's `:unstable`. A nugget of 0.01 brings that mean to 0.36. This is what such a model implies, and README.md says that a surface may be too wild, but it only advises a nugget for very few neighbors. Should it advise one always?
3. **Three gaps that README.md names can understate risk, with no warning from the call.** Each was about as large as it says. Cells of one spacing gave 7.9% where the truth was 9.5%. With 80% of the measurements equal, 10% became 7.7%. A gaussian shape with a search of a quarter of its range lost 25% of its variance.

### What I tried, and found right
All of it went through a separate program that added the package with `stet add`.
- 4,000 histograms matched a model in exact fractions, to 2e-12. They had many ties, repeats, signed zeros, values at the bounds, non-detects, readings on cells' faces, tiny and huge coordinates, cell sizes from 1e-50 to 1e50, and a second size after a first.
- 400 whole surfaces matched a separate simulation, to 2e-12, in three dimensions with nested and tilted structures, limited searches, repeated targets and cells.
- On 12 small surveys, each with two non-detects that nearly coincide, hidden values had the means and spreads of rejection sampling, to 0.03.
- 20,000 inputs made of extreme numbers caused no panic, hang, NaN or broken reading. Three were refused as `:unstable`, all with a gaussian shape and no nugget.
- No ordinary survey with 80% non-detects was refused, with any shape and 4, 8 or 24 neighbors. Nor were 100 limits that are 40 deviations below the mean.
- Settling 40,000 non-detects, whether packed, spread out or in a line, took 5 to 15 seconds for a surface, where README.md reports about 4.
