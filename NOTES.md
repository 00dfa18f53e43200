# Notes

## Open questions
- **What is "one location"?** Here it's equal coordinates, with no tolerance, since any tolerance would depend on the caller's units. A measurement isn't moved to the nearest target.
- **Does a value that equals the threshold exceed it?** Here it doesn't.

## Rules that must always hold
1. Wherever I measured, every surface has exactly the value that I measured.
2. Every target is filled once: none is skipped, and none is drawn again.
3. A value is drawn only from neighbors that are within my search limits, and whose values are already known.
4. If I give two different values for one location, I'm told so, and get no surfaces.
5. The exceedance counts are what I'd get by counting the surfaces myself.
6. Between the measurements, the surfaces vary as my model says, in each direction.
7. The same inputs and the same random numbers give me the same surfaces.
