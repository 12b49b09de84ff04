# Notes

## Open questions about the spec
- **Reading down, what should a long item near the end do?** Items only spill to the right, so the later it comes, the less spilling helps. 99 names of width 6 and one of 70 take 11 rows if that one is early, and about 50 if it's last. The alternative is to give it a row to itself, like an item that's too wide. That takes 12 rows at most, but cuts the listing into bands.

## Rules that must always hold
1. Every item gets one cell, and reading the cells in my direction gives my items back in their order.
2. No item runs into another or past the width, and neighbors are at least the gap apart.
3. With spilling off, no grid in my direction would hold more items than a band does in the rows that were left, or as many in fewer rows. No column is wider than it needs to be.
4. An item that's wider than the whole space is flagged and has a row to itself. No other is flagged.
5. A title is never parted from its first entry.
6. No screen is taller than the height that I gave.
7. Turning spilling on never makes my listing longer.
8. The screens show just what the cells say, with no empty row or screen.
9. `arrange` always ends, and never panics.

## Other rules
- An arrangement is a grid whose columns (down) or rows (across) are filled in turn. No column is left short to save a row.
- With a height, each screen in turn takes as many items as it can, in the fewest rows that hold them. None ends early to help a later one, and one may end with rows to spare.
- An item with a row to itself cuts the listing into bands. The items before it are above it, those after it are below, and each band has columns of its own.
- A title goes directly above its first entry, so a height of 1 refuses the pair.
- Rare and very long means over twice the median width, and among the widest tenth (rounded up).
- A title that's followed by another title, or by nothing, heads an empty section, and may end a column or a screen. Sections don't nest.
- Reading down, a title whose first entry is too wide has a row to itself too.
- Reading across, of the grids with the fewest rows, the one with the most columns is used.
- Spare width is left at the right. Columns aren't stretched.
- No items make no screens.
- The median and the widest tenth are taken over the whole listing, without the items that have a row to themselves. Of two middle widths, the median is the smaller. Items of one width are among the widest tenth only if all of them are.
- An item never spills across a column that would have no item of its own.
