# Notes

## Open questions about the spec
- **What is the misfit?** The spec doesn't say. It's the sum of the squared residuals, at the origin time that makes that sum least. That's the likeliest cell if all picks have the same normal error, but one bad pick can pull an event far away.
- **How many stations are too few?** Fewer than four, since an event has four unknowns: three coordinates and a time. The user can ask for more, but not for fewer.
- **Which waves?** One kind, such as P waves, and only its first arrival.

## Rules that must always hold
1. A sweep never increases a cell's time.
2. The finished grid has the earliest time for every cell. Skipping blocks saves work and never changes an answer.
3. I get the same grids, byte for byte, at any thread count.
4. Each event gets the cell with the smallest misfit.
5. An event that too few stations heard is reported as unlocated, and no other event is.
6. Input that's damaged or out of range is refused with a reason, and never turned into a position.
