# Notes

## Open questions about the spec
tests/questions.tests has a small example of each of the first four. The figures are for random names at a width of 80, and a height of 10 if there are screens.
- **What counts as an arrangement** in "no arrangement with fewer rows would fit"? We take the grids that `ls` prints: each column (down) or row (across) is filled before the next is begun, and only the last is short. Leaving columns short on purpose would save a row in about 40% of listings read down, but it isn't "testing column counts", and it looks like a mistake.
- **What does "fewest rows" mean with screens?** Each screen in turn takes as many items as it can, in the fewest rows that hold them, and has columns of its own. That isn't the fewest rows in all. Ending some screens early would save a row in about 80% of listings, and a whole screen in about 1 in 800. But it would leave those screens part empty, and the very fewest rows would come from putting one row on each.
- **May a screen end with rows to spare?** It does if no taller grid holds more items. With 2% of the names long, about 7% of screens are at least half empty, not counting the last. The alternative is a second band in those rows, whose columns wouldn't line up with the first's.
- **Reading down, what should a long item near the end do?** Items only spill to the right, so the later it comes, the less spilling helps. 99 names of width 6 and one of 70 take 11 rows if that one is early, and about 50 if it's last. The alternative is to give it a row to itself, like an item that's too wide. That takes 12 rows at most, but cuts the listing into bands.
- **How is a listing read down when an item has a row to itself?** We cut it into bands there. The items before that row are above it, those after it are below, and each band has columns of its own.
- **What does a title's being "with" its first entry mean?** We put the entry directly below it, on the same screen. Reading down, a title sits in a column like any item. Reading across, it follows that a title has a row to itself. A screen of one row can't do this, so that's refused.
- **Which items are "rare" and "very long"?** Those that are over twice the median width, and among the widest tenth (rounded up).

## Rules that must always hold
1. Every item gets one cell, and reading the cells in my direction gives my items back in their order.
2. No item runs into another or past the width, and neighbors are at least the gap apart.
3. With spilling off, no grid in my direction would hold more items than a band does in the rows that were left, or as many in fewer rows. No column is wider than it needs to be.
4. An item that's wider than the whole space is flagged and has a row to itself. No other is flagged.
5. A title is never parted from its first entry.
6. No screen is taller than the height that I gave.
7. Turning spilling on never makes my listing longer.
8. The screens show just what the cells say, with no empty row or screen.
9. `arrange` always ends, and never panics.

## Other rules
- A title that's followed by another title, or by nothing, heads an empty section, and may end a column or a screen. Sections don't nest.
- Reading down, a title whose first entry is too wide has a row to itself too.
- Reading across, of the grids with the fewest rows, the one with the most columns is used.
- Spare width is left at the right. Columns aren't stretched.
- No items make no screens.
- The median and the widest tenth are taken over the whole listing, without the items that have a row to themselves. Of two middle widths, the median is the smaller. Items of one width are among the widest tenth only if all of them are.
- An item never spills across a column that would have no item of its own.
